// The game that's being played, which is saved in the browser. Views read it, and change it only
// through the functions here.
import storage
import widgets/toasts
import ./rules/game { Game }
import ./rules/refusal { Refusal }

var first_luck = Random.below(1_000_000_000)

live saved = storage.slot("game", Game(@first_luck))

pub live current = @saved.value
pub live is_spring = @current.season == :spring

// Makes a move, or says why it can't be made and returns none.
fn attempt<R: Owned>(move: pure fn(edit Game) -> R fails Refusal) -> R? {
  @saved.change(move) catch refusal {
    toasts.show(refusal.message, kind: :warning)
    return none
  }
}

// The pause stops a double click from running through two seasons.
pub action turn_season() {
  skip if running

  _ = if @is_spring { attempt(it => it.lift()) } else { attempt(it => it.wait_for_spring()) }
  await sleep(700ms)
}
