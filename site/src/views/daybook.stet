// What's beside the garden while no tulip is chosen: the season's news, and what to strive for.
import icons { Icon }
import ../news
import ../paint/tulip as tulip_paint
import ../play
import ../rules/ambitions { Ambition }
import ../rules/game
import ../selection
import ../words
import ./pedlar

live is_first_spring = play.current.year == game.first_year and play.is_spring

pub view Daybook() {
  <aside class="daybook">
    if @is_first_spring { <Letter/> } else { <News/> }
    if not play.is_spring { <pedlar.Basket/> }
    <Ambitions/>
  </aside>
}

// On a narrow screen the letter is far below the beds, so this goes above them.
pub view FirstStep() {
  if @is_first_spring {
    <p id="first-step" class="panel">
      <b>"Choose a flower to begin."</b>
      " Sell it or save its seed, then lift the bulbs. "
      <button
        class="link"
        on.click={
          selection.clear()
          Window.focus("letter")
        }
      >
        "Read your aunt's letter"
      </button>
    </p>
  }
}

view Letter() {
  <section id="letter" class="panel letter" tabindex="-1" aria-label="A letter from your aunt">
    <p>"The garden is yours now, child."</p>
    <p>
      "Collectors will pay fortunes for the streaked ones. But the streaks are a sickness. It creeps "
      "to their neighbors, passes to their daughters, and wastes every bulb in the end. Only seed "
      "comes clean."
    </p>
    <p>
      "So keep a plain line alive beside the glorious one, and make your fortune by {game.last_year}. This madness can't last."
    </p>
    <p class="signature">"Aunt Griet"</p>
    for place, item in news.call(play.current) key place {
      <p id="postscript">"P.S. {item.text}"</p>
    }
    <p class="aside">"Choose a flower to begin."</p>
  </section>
}

view News() {
  live items = news.of_season(play.current)

  <section class="panel" aria-label="News">
    <h2>
      if play.is_spring { "The buds have opened" } else { "The bulbs are weighed" }
    </h2>
    <ul class="news" aria-live="polite">
      for place, item in @items key place {
        <li>
          if item.bloom is some(bloom) {
            <tulip_paint.Head
              look={bloom.look}
              hand={tulip_paint.hand_for(bloom.bulb, bloom.year)}
            />
          }
          {item.text}
        </li>
      }
    </ul>
    <p class="aside">
      if play.is_spring {
        "Choose a flower to sell it or save its seed."
      } else {
        "Choose a bulb to divide, move or swap it, or drag it to another plot. A plot's percentage is the chance of sickening there."
      }
    </p>
  </section>
}

view Ambitions() {
  live next = Ambition.all.first_where(ambition => not ambition.is_met(play.current))

  <section class="panel" aria-label="Ambitions">
    <h2>"Ambitions"</h2>
    <ul class="ambitions">
      for ambition in Ambition.all {
        is_met = ambition.is_met(play.current)
        <li class.met={is_met}>
          <Icon name={if is_met { icons.check } else { icons.circle }}/>
          <span>
            {ambition.label}
            if is_met { <span class="sr-only">" (done)"</span> }
            if @next == ambition { <small>{ambition.hint}</small> }
          </span>
        </li>
      }
    </ul>
    <p id="prospect">{prospect(play.current)}</p>
  </section>
}

fn prospect(current: game.Game) -> Text {
  if current.fortune is some(fortune) {
    return "You left the trade with {words.money(fortune)}, for {ambitions.best_home(fortune).label}."
  }

  deadline = "The trade ends after spring {game.last_year}."
  match ambitions.next_home(current.purse()) {
    some(home) =>
      "{deadline} Another {words.money(home.price - current.purse())} would buy {home.label}."
    none => "{deadline} You can already afford {ambitions.best_home(current.purse()).label}."
  }
}
