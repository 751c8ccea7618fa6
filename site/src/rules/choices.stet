// A player decides while looking at one game, and by the time they press, another tab may have
// saved a different one.
import ./game { Game }
import ./refusal { Refusal }

// Makes a change that the player chose while they were looking at `seen`.
pub fn carry_out<R: Owned>(
  edit game: Game,
  seen: Game,
  change: pure fn(edit Game) -> R fails Refusal,
) -> R {
  // A game that the player hasn't seen is left as it is.
  claim if old game != seen { fails and identical(game, old game) }

  if game != seen { fail Refusal.changed_elsewhere }
  change(edit game)
}
