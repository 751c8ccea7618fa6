// A player decides while looking at one game, and by the time they press, another tab may have
// saved a different one.
import ./game { Game }
import ./refusal { Refusal }

// Makes a change that the player chose while they were looking at `seen`.
pub fn carry_out<R: Owned>(
  edit game: Game,
  seen: Game,
  change: pure fn(edit Game) -> R fails Refusal,
) -> R {
  // A game that the player hasn't seen is left as it is.
  claim if old game != seen { fails and identical(game, old game) }

  if game != seen { fail Refusal.changed_elsewhere }
  change(edit game)
}

// The claims on Game are about its methods, and a closure could get round them by assigning a whole
// game. This one is proved of each closure that the page passes.
pub fn make_move<R: Owned>(edit game: Game, move: pure fn(edit Game) -> R fails Refusal) -> R {
  claim game.continues(old game)

  move(edit game)
}
