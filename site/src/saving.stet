// The game that the browser keeps. The page opens the first of these that it has:
//
// 1. The saved game, if it can be read.
// 2. An earlier version's game, if it can be read and this version has saved nothing.
// 3. A new garden with the opening luck.
//
// Opening never writes the saved game. That could bury a refused save, or one that is about to come
// back after a crash.
import storage
import ./play
import ./rules/choices
import ./rules/game { Game }
import ./rules/refusal { Refusal }
import ./rules/saves

const game_key = "game"
const luck_key = "opening_luck"

// Earlier versions saved in :local, where a crash can undo a minute's play. That copy is never
// written, so it's still there for a rollback.
type OlderSave = absent | refused | readable(Game)

var older_save = read_older_save()

// A garden that has no save yet is known by its luck, which every tab and reload has to agree on.
var opening_luck = stored_luck() else fresh_luck()

live slot = storage.slot(
  game_key,
  if @older_save is :readable(older_game) { older_game } else { Game(@opening_luck) },
  from_text: saves.from_save,
  area: :unsent,
  on.outside_change: play.catch_up(),
)

pub live current = @slot.value

// Whether there's a save that would have been opened, if it could be read.
pub live is_refused = @slot.is_unreadable or (@slot.found is none and @older_save is :refused)

// Changes the game that the player saw, unless the rules refuse or another tab has changed it.
pub fn save<R: Owned>(seen: Game, change: pure fn(edit Game) -> R fails Refusal) -> R {
  outcome = @slot.change((edit it) => choices.carry_out(edit it, seen, change))
  if has_used_opening_luck(seen) { renew_opening_luck() }
  outcome
}

// An open tab has to show the game that a reload would.
live watching_game = storage.watch(game_key, on.outside_change: @older_save = read_older_save())

fn read_older_save() -> OlderSave {
  if Storage.get(:unsent, game_key) is not none { return :absent }
  text = Storage.get(:local, game_key) else return :absent
  :readable(saves.from_save(text) else return :refused)
}

live watching_luck = storage.watch(luck_key, on.outside_change: agree_on_luck())

task agree_on_opening { agree_on_luck() }

// Takes up the luck that's stored, or else stores this tab's.
fn agree_on_luck() {
  if stored_luck() is some(stored) { @opening_luck = stored } else { store_luck() }
}

// Whether the garden that had this luck has now been saved or dug up. It's still needed if the
// browser couldn't save, or if a move that changed nothing has left a refused save in place.
fn has_used_opening_luck(played: Game) -> Bool {
  played.has_luck(@opening_luck) and not @slot.has_failed and not @slot.is_unreadable
}

// Otherwise the same garden would come round again, if its save were lost.
fn renew_opening_luck() {
  @opening_luck = fresh_luck()
  store_luck()
}

pub fn fresh_luck() -> Int { Random.below(1_000_000_000) }

fn stored_luck() -> Int? { (try Storage.get(:unsent, luck_key)).to_int() }

// If the browser can't save, the player is told at their first move.
pub fn store_luck() {
  claim before Storage.set(_, written, _) { written != game_key }

  _ = Storage.set(:unsent, luck_key, "{@opening_luck}")
}
