// The rules, in a player's words.
import widgets/dialog
import ../paint/tulip as tulip_paint
import ../play
import ../rules/bulb
import ../rules/collectors
import ../rules/commissions
import ../rules/game
import ../rules/genes { Color, Form, Ground, Look, Streak }
import ../rules/market
import ../rules/nursery
import ../words
import ./marks

const commonest = Look { color: :scarlet, ground: :yellow, form: :cup }

pub view Help(on.close) {
  <dialog.Dialog class="help" aria-label="How to play" on.close={on.close()}>
    <h2 tabindex="-1" autofocus>"How to play"</h2>
    <dl>
      <dt>"Spring"</dt>
      <dd>
        "Bulbs of {bulb.flowering_weight} azen flower (an aas is about a twentieth of a gram). Sell a flower with "
        "its bulb, leave it to set seed, or just keep it."
      </dd>
      <dt>"Autumn"</dt>
      <dd>
        "Bulbs are lifted and weighed. Divide those of {bulb.dividing_weight} azen, and arrange the beds. A "
        "daughter has her mother's genes, and her sickness too."
      </dd>
      <dt>"Sickness"</dt>
      <dd>
        "Aphids carry it up to two plots from a sick bulb. It breaks the color into streaks, takes "
        "more weight every year, and has no cure."
      </dd>
      <dt>"Seed"</dt>
      <dd>
        "It always comes clean, mixes its parents' traits, and flowers after {nursery.years_to_flower} years."
      </dd>
      <dt>"Collectors"</dt>
      <dd id="about-commissions">
        "One calls each spring until {game.last_year - 1}, with a commission that you can accept that spring or "
        "autumn. You can hold {commissions.most_held}. Each is due {collectors.years_to_deliver} springs after the call, or in {game.last_year} if that's sooner. "
        "Deliver a flower that fits from its card, for {collectors.broken_rate} times its market price, or {collectors.plain_rate} times if it's "
        "plain. If you lift the bulbs in the due year without delivering, you forfeit "
        "{words.money(commissions.full_forfeit)}, or your whole purse if that's less. The ledger keeps them all."
      </dd>
      <dt>"Marks"</dt>
      <dd id="about-marks">
        "In spring, "
        <marks.Star mark={:wanted}/>
        " is on a flower that you can deliver. In autumn it's on a bulb that will fit a commission you "
        "hold, if its health stays as it is. "
        <marks.Star mark={:wanted_if_broken}/>
        " is on a clean bulb that would fit one once it sickened, so plant it beside the sick. The "
        "bulb's card says who would pay what. There's no mark on a bulb that's too light to flower next "
        "spring, or for a flower or a streak that you haven't yet seen in its variety."
      </dd>
      <dt>"Undo"</dt>
      <dd>
        "It takes back this season's moves, one by one. It ends when the season turns, when you reload or "
        "close the page, or when another tab makes a move."
      </dd>
      <dt>"Prices"</dt>
      <dd>
        "The second flower of a pattern fetches two thirds of the first, the third a half, and so on. "
        "Color sets the price, and each trait below multiplies it."
      </dd>
    </dl>
    <PriceGuide/>
    <footer>
      <button
        on.click={
          on.close()
          play.ask_to_start_over()
        }
      >
        "Start a new garden"
      </button>
      <button class="primary" on.click={on.close()}>"Back to the garden"</button>
    </footer>
  </dialog.Dialog>
}

view PriceGuide() {
  <ul class="guide">
    for color in Color.all {
      look = Look { ..commonest, color }
      <Sample look={look} label={color.name} figure={words.money(market.worth(look))}/>
    }
    <Sample
      look={Look { ..commonest, ground: :white }}
      label="on white"
      figure={times(Ground.white.percent)}
    />
    for form in [Form.pointed, :parrot] {
      <Sample look={Look { ..commonest, form }} label={form.name} figure={times(form.percent)}/>
    }
    for streak in Streak.all {
      <Sample
        look={Look { ..commonest, streak }}
        label={streak.name}
        figure={times(streak.percent)}
      />
    }
  </ul>
}

fn times(percent: Int) -> Text { "×{F64(percent) / 100.0}" }

view Sample(look: Look, label: Str, figure: Str) {
  <li><tulip_paint.Head look={look} hand={1}/>"{label} " <b>{figure}</b></li>
}
