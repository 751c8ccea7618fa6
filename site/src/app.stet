// The Broken Tulip, a game about tulips whose finest flames come from a sickness.
import widgets/toasts
import ./paint/tulip
import ./play
import ./views/beds
import ./words

view Page() {
  <div class="game light">
    <header class="masthead">
      <h1>"The Broken Tulip"</h1>
      <p class="purse">"Purse " <b id="purse">{words.money(play.current.purse())}</b></p>
    </header>
    <main class="garden"><beds.Scene/></main>
    <tulip.Pigments/>
    <toasts.ToastList/>
  </div>
}
