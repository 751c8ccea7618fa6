// The pedlar's basket.
import ../paint/tulip as tulip_paint
import ../play
import ../rules/wanted
import ../words
import ./marks

pub view Basket() {
  <section class="panel" aria-label="The pedlar">
    <h2>"A pedlar at the gate"</h2>
    <ul>
      for number, lot in play.current.lots() key number {
        is_bought = play.current.lots_bought.has(number)
        <li class="lot">
          <tulip_paint.Head
            look={lot.look()}
            hand={tulip_paint.hand_for(number, play.current.year)}
          />
          <span>
            {words.describe(lot.look())}
            <small>
              "{if lot.health == :clean { "Clean" } else { "Sick" }}, {lot.weight} azen"
            </small>
            if wanted.lot_mark(play.current, number) is some(mark) { <marks.Star mark={mark}/> }
          </span>
          <button
            class="small"
            disabled={is_bought or lot.price > play.current.purse()}
            on.click={play.buy(number)}
          >
            if is_bought {
              "Yours"
            } else if lot.price == 0 {
              "Take as a gift"
            } else {
              "Buy {words.money(lot.price)}"
            }
          </button>
        </li>
      }
    </ul>
  </section>
}
