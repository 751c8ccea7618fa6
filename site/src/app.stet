// The Broken Tulip, a game about tulips whose finest flames come from a sickness.
import icons { Icon }
import widgets/dialog
import widgets/tabs
import widgets/toasts
import ./paint/tulip as tulip_paint
import ./play
import ./saving
import ./selection
import ./views/album
import ./views/beds
import ./views/card
import ./views/carrying
import ./views/commissions
import ./views/daybook
import ./views/ending
import ./views/help
import ./views/ledger
import ./views/seeds
import ./words

// A garden and its catalog are never thrown away unless the player has said yes.
claim before play.start_over(_) { dialog.confirm(title: "Start a new garden?") returned true }

// One function writes the save, so its claims hold for every move, for Undo and for starting over.
// The other is proved to leave the save alone.
claim never uses Storage.set except [saving.save, saving.store_luck]

// Only Undo and starting over put another game in this one's place. All else is a move.
claim never uses saving.save except [play.attempt, play.take_back, play.start_over]

table Room | label: Str {
  garden   | "Garden"
  catalog  | "Catalog"
  ledger   | "Ledger"
}

var room = Room.garden
var is_helping = false

view Page() {
  <div class="game light">
    <header class="masthead">
      <h1>"The Broken Tulip"</h1>
      <tabs.Tabs
        id="rooms"
        aria-label="Pages"
        items={Room.all}
        selected={@room}
        on.select={@room = value}
      >
        view label(tab) { {tab.label} }
      </tabs.Tabs>
      <p class="purse">"Purse " <b id="purse">{words.money(play.current.purse())}</b></p>
      <button class="ghost" disabled={not play.can_undo} on.click={play.take_back()}>
        <Icon name={icons.undo_2}/><span class="words">"Undo"</span>
      </button>
      <button class="ghost" on.click={@is_helping = true}>
        <Icon name={icons.book_open}/><span class="words">"How to play"</span>
      </button>
    </header>
    <main>
      if saving.is_refused {
        <p id="refused" class="alert warning" role="alert">
          "Your saved garden couldn't be read, so this is a new one. "
          "The old save stays in this browser, in case it can be mended."
        </p>
      }
      <tabs.Panel id="rooms">
        match @room {
          :garden => <Garden/>
          :catalog => <album.Album/>
          :ledger => <ledger.Ledger/>
        }
      </tabs.Panel>
    </main>
    if @is_helping { <help.Help on.close={@is_helping = false}/> }
    if play.is_reckoning and play.current.fortune is some(fortune) {
      <ending.Reckoning fortune={fortune}/>
    }
    <dialog.ConfirmDialog/>
    <tulip_paint.Pigments/>
    <toasts.ToastList/>
  </div>
}

view Garden() {
  <div class="garden" on.keydown.escape={card.close()}>
    <div
      class="outdoors"
      on.touchmove={if carrying.carried is not none { event.prevent_default() }}
    >
      <carrying.BulbInHand/>
      <daybook.FirstStep/>
      <beds.Scene/>
      <div class="shed"><beds.Shelf/><seeds.Trays/></div>
    </div>
    <div class="indoors" style.--commission-rows={commissions.row_count}>
      <commissions.Board/>
      if selection.id is some(id) and selection.tulip is some(tulip) {
        <card.Card key={id} id={id} tulip={tulip}/>
      } else {
        <daybook.Daybook/>
      }
    </div>
  </div>
}
