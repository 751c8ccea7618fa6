// The game that's being played, which is saved in the browser. Views read it, and change it only
// through the functions here.
import storage
import extra/undo
import widgets/dialog
import widgets/toasts
import ./rules/beds { Plot }
import ./rules/bulb
import ./rules/choices
import ./rules/game { Game }
import ./rules/garden { Tulip }
import ./rules/refusal { Refusal }
import ./rules/varieties { Name }
import ./words

fn fresh_luck() -> Int { Random.below(1_000_000_000) }

var first_luck = fresh_luck()

// Undo reaches back to the start of the season, and never over another tab's move.
var history = undo.History<Game>.new()

live saved = storage.slot(
  "game",
  Game(@first_luck),
  from_text: game.from_save,
  on.outside_change: @history.clear(),
)

pub live current = @saved.value
pub live can_undo = @history.can_undo()
pub live is_spring = @current.season == :spring

// The id of the tulip that the player has picked out. Another tab may since have sold it.
pub var chosen: Int? = none

pub live chosen_tulip: Tulip? = if @chosen is some(id) {
  @current.garden.tulips.get(id)
} else {
  none
}

pub fn choose(id: Int?) { @chosen = id }

// Makes a move, or says why it can't be made and returns none.
fn attempt<R: Owned>(change: pure fn(edit Game) -> R fails Refusal) -> R? {
  seen = copy @current

  // The move is made on the newest save, which may be newer than what this tab shows.
  (before, outcome) = @saved.change(
    (edit it) => (copy it, choices.carry_out(edit it, seen, change))
  ) catch refusal {
    toasts.show(refusal.message, kind: :warning)
    return none
  }

  @history.record(before)
  outcome
}

pub fn take_back() {
  shown = copy @current
  var earlier = copy shown

  // If another tab has saved since, its work stands, even though this tab hasn't heard of it yet.
  if @history.undo(edit earlier) {
    @saved.change(it => if it == shown { it = copy earlier })
  }

  // The id of a bulb that's been taken back will be given to another.
  choose(none)
}

pub var is_reckoning = false

pub fn dismiss_reckoning() { @is_reckoning = false }

// The pause stops a double click from running through two seasons.
pub action turn_season() {
  skip if running

  (year, season) = (@current.year, @current.season)
  if not @is_spring and not await is_done_planting() { return }

  has_turned = attempt(it => {
    // Another tab may have moved on, perhaps while the question was open.
    if (it.year, it.season) != (year, season) { return false }
    if season == :spring { it.lift() } else { it.wait_for_spring() }
    true
  })

  @history.clear()
  if has_turned != true { return }
  choose(none)
  @is_reckoning = not @is_spring and @current.year == game.last_year
  await sleep(700ms)
}

fn is_done_planting() -> Bool {
  waiting = @current.garden.shelf().size
  if waiting == 0 { return true }
  await dialog.confirm(
    "Leave {waiting.with_noun("bulb", "bulbs")} on the shelf?",
    detail: "A bulb that isn't planted won't flower, and loses {bulb.drying_loss} azen as it dries.",
    accept: "Go on to spring",
    decline: "Go back",
  )
}

pub fn sell(id: Int) {
  price = attempt(it => it.sell(id)) else return
  choose(none)
  toasts.show("Sold for {words.money(price)}.", kind: :success, duration: 2s)
}

pub fn sow(mother: Int, father: Int) { _ = attempt(it => it.sow(mother, father)) }

// The daughter is left in hand, ready to plant.
pub fn divide(id: Int) { choose(attempt(it => it.divide(id)) else return) }

pub fn move(id: Int, to: Plot?) {
  if attempt(it => it.move(id, to)) is not none { choose(none) }
}

pub fn compost(id: Int) { _ = attempt(it => it.compost(id)) }

pub fn buy(lot: Size) {
  if attempt(it => it.buy(lot)) is not none {
    toasts.show("The bulb is on your shelf.", duration: 2s)
  }
}

pub fn rename(variety: Int, name: Name) { _ = attempt(it => it.rename(variety, name)) }

pub fn lease_canal_bed() { _ = attempt(it => it.lease_canal_bed()) }

pub action ask_to_start_over() {
  skip if running

  is_sure = await dialog.confirm(
    "Start a new garden?",
    detail: "This garden, its catalog and its ledger will be gone for good.",
    accept: "Dig it all up",
    decline: "Keep this one",
    is_destructive: true,
  )

  if is_sure { start_over() }
}

pub fn start_over() {
  // Otherwise Undo would replace the new garden with the one that was dug up.
  claim undo.History.clear called

  @saved.set(Game(fresh_luck()))
  @history.clear()
  choose(none)
  dismiss_reckoning()
}
