// This year's caller, and the commissions that the gardener holds.
import icons { Icon }
import ../paint/tulip as tulip_paint
import ../play
import ../rules/collectors { Call }
import ../rules/commissions { full_forfeit, most_held }
import ../rules/genes { Look }
import ../selection
import ../words

live held = play.current.commissions.held()
live offer = play.current.offer()

pub live row_count = @held.size + if @offer is none { 0 } else { 1 }

pub view Board() {
  if @row_count > 0 {
    <section id="commissions" class="panel board" tabindex="-1" aria-label="Commissions">
      <h2>
        if @held.is_empty() { "A collector calls" } else { "Commissions" }
      </h2>
      <ul>
        for call in @held {
          <li class="held"><Terms call={call}/></li>
        }
        if @offer is some(call) { <Offer call={call}/> }
      </ul>
    </section>
  }
}

// On a narrow screen the board is far below the beds, so this goes above them.
pub view CallerNotice() {
  if @offer is not none {
    <button
      id="caller-notice"
      class="small"
      on.click={
        // A tulip's card would lie over the offer.
        selection.clear()
        Window.scroll_to("commissions")
        Window.focus("commissions")
      }
    >
      "A collector is calling"<Icon name={icons.arrow_down}/>
    </button>
  }
}

view Offer(call: Call) {
  live is_full = play.current.commissions.is_full()

  <li class="offer">
    <Terms call={call}/>
    <div class="answer">
      <small id="offer-note">
        if @is_full {
          "You can hold only {most_held} at once."
        } else {
          "Open until this autumn ends. Failing to deliver costs {words.money(full_forfeit)}."
        }
      </small>
      <button
        class="small"
        disabled={@is_full}
        aria-describedby="offer-note"
        on.click={play.accept()}
      >
        "Accept"
      </button>
    </div>
  </li>
}

view Terms(call: Call) {
  <Painting call={call}/>
  <p class="terms">
    <b>{call.collector.label}</b>
    " "
    <small>
      "{call.wish.rate()}× market · "
      <span class.due={call.due() == play.current.year}>"due {call.due()}"</span>
    </small>
    " "
    <span>{words.capitalized(words.wish(call.wish))}</span>
  </p>
}

// A wish that names no color is painted in ink, and one that names no form as a cup.
pub view Painting(call: Call) {
  live wish = call.wish
  live look = Look {
    color: @wish.color() else :scarlet,
    ground: :white,
    form: @wish.form() else :cup,
    streak: @wish.streak(),
  }

  <span class.inked={@wish.color() is none}>
    <tulip_paint.Head look={@look} hand={call.year}/>
  </span>
}
