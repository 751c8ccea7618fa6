// The game that's being played. Views read it, and change it only through the functions here: the
// moves, Undo and starting over.
import extra/undo
import widgets/toasts
import ./questions
import ./rules/beds { Plot }
import ./rules/choices
import ./rules/collectors { Call }
import ./rules/game { Game }
import ./rules/refusal { Refusal }
import ./rules/varieties { Name }
import ./saving
import ./selection
import ./words

pub live current = saving.current
pub live is_spring = @current.season == :spring

// Undo isn't saved, and never reaches over the turn of a season or another tab's move.
var history = undo.History<Game>.new()

pub live can_undo = @history.can_undo()

// Whether the reckoning of 1637 is showing.
pub var is_reckoning = false

pub fn sell(id: Int) {
  price = attempt(@current, it => it.sell(id)) else return
  selection.clear()
  toasts.show("Sold for {words.money(price)}.", kind: :success, duration: 2s)
}

pub fn deliver(id: Int, call: Call) {
  price = attempt(@current, it => it.deliver(id, call)) else return
  selection.clear()
  toasts.show("{call.collector.label} paid {words.money(price)}.", kind: :success, duration: 2s)
}

pub fn sow(mother: Int, father: Int) { _ = attempt(@current, it => it.sow(mother, father)) }

// The daughter is left in hand, ready to plant.
pub fn divide(id: Int) {
  selection.choose(attempt(@current, it => it.divide(id)) else return)
}

pub fn move(id: Int, to: Plot?) {
  if attempt(@current, it => it.move(id, to)) is not none { selection.clear() }
}

pub fn swap_with(other: Int) {
  id = selection.id else return
  match @current.garden.tulips.get(other)?.plot {
    some(plot) => move(id, plot)
    none => move(other, selection.tulip?.plot)
  }
}

pub fn compost(id: Int) { _ = attempt(@current, it => it.compost(id)) }

pub fn buy(lot: Size) {
  if attempt(@current, it => it.buy(lot)) is not none {
    toasts.show("The bulb is on your shelf.", duration: 2s)
  }
}

pub fn accept() { _ = attempt(@current, it => it.accept()) }

pub fn rename(variety: Int, name: Name) { _ = attempt(@current, it => it.rename(variety, name)) }

pub fn lease_canal_bed() { _ = attempt(@current, it => it.lease_canal_bed()) }

// The pause stops a double click from running through two seasons.
pub action turn_season() {
  skip if running

  seen = copy @current
  is_ready = if @is_spring {
    await questions.ask_before_lifting(seen)
  } else {
    await questions.ask_before_spring(seen)
  }

  if not is_ready { return }

  turned = attempt(seen, it => if it.season == :spring { it.lift() } else { it.wait_for_spring() })
  if turned is none { return }
  @history.clear()
  selection.clear()
  @is_reckoning = not @is_spring and @current.year == game.last_year
  await sleep(700ms)
}

pub fn dismiss_reckoning() { @is_reckoning = false }

pub fn take_back() {
  seen = copy @current
  var earlier = copy seen
  if @history.undo(edit earlier) { _ = save_or_explain(seen, it => it = copy earlier) }

  // The id of a bulb that's been taken back will be given to another.
  selection.clear()
}

pub action ask_to_start_over() {
  skip if running

  seen = copy @current
  if await questions.ask_before_starting_over() { start_over(seen) }
}

pub fn start_over(seen: Game) {
  // Otherwise Undo would replace the new garden with the one that was dug up.
  claim undo.History.clear called

  fresh = Game(saving.fresh_luck())
  _ = save_or_explain(seen, it => it = copy fresh)
  @history.clear()
  selection.clear()
  dismiss_reckoning()
}

// Another tab has saved. In its game, the chosen id may be some other tulip's.
pub fn catch_up() {
  @history.clear()
  selection.clear()
}

// Makes a move, and keeps the game from before it for Undo.
fn attempt<R: Owned>(take seen: Game, move: pure fn(edit Game) -> R fails Refusal) -> R? {
  outcome = try save_or_explain(seen, (edit it) => choices.make_move(edit it, move))
  @history.record(seen)
  outcome
}

// Changes the game that the player saw, or says why that can't be done and returns none.
fn save_or_explain<R: Owned>(seen: Game, change: pure fn(edit Game) -> R fails Refusal) -> R? {
  saving.save(seen, change) catch refusal {
    toasts.show(refusal.message, kind: :warning)
    return none
  }
}
