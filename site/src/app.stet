// The Broken Tulip, a game about tulips whose finest flames come from a sickness.
import widgets/toasts
import ./paint/tulip
import ./play
import ./views/beds
import ./views/card
import ./views/daybook
import ./views/seeds
import ./words

view Page() {
  <div class="game light">
    <header class="masthead">
      <h1>"The Broken Tulip"</h1>
      <p class="purse">"Purse " <b id="purse">{words.money(play.current.purse())}</b></p>
    </header>
    <main class="garden" on.keydown.escape={card.close()}>
      <div class="outdoors"><beds.Scene/><div class="shed"><beds.Shelf/><seeds.Trays/></div></div>
      if play.chosen is some(id) and play.chosen_tulip is some(tulip) {
        <card.Card key={id} id={id} tulip={tulip}/>
      } else {
        <daybook.Daybook/>
      }
    </main>
    <tulip.Pigments/>
    <toasts.ToastList/>
  </div>
}
