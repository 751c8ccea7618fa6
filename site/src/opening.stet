// The luck of the garden that the page opens by itself, when it has no save that it can read. It's
// kept apart from the game, since saving that garden unasked could bury a refused save, or one that
// is about to come back after a crash.
import storage

const key = "opening_luck"

pub fn fresh_luck() -> Int { Random.below(1_000_000_000) }

fn stored_luck() -> Int? { (try Storage.get(:unsent, key)).to_int() }

pub var luck = stored_luck() else fresh_luck()

live other_tabs = storage.watch(key, on.outside_change: agree())

task agree_on_opening { agree() }

// Takes up the luck that's stored, or else stores this tab's.
fn agree() {
  if stored_luck() is some(stored) { @luck = stored } else { store_luck() }
}

// Once its garden has been saved or dug up, a luck mustn't come round again.
pub fn renew_luck() {
  @luck = fresh_luck()
  store_luck()
}

// If the browser can't save, the player is told at their first move.
pub fn store_luck() {
  claim before Storage.set(_, written, _) { written != "game" }

  _ = Storage.set(:unsent, key, "{@luck}")
}
