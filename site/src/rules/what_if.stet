// Moves made on a copy of a game, so that a claim can speak of what they would lead to. Each gives
// none if its move is refused.
import ./beds { Plot }
import ./collectors { Call }
import ./game { Game }
import ./market { Guilders }

pub fn after_lifting(before: Game) -> Game? {
  var game = copy before
  game.lift() catch _ { return none }
  game
}

pub fn after_winter(before: Game) -> Game? {
  var game = copy before
  game.wait_for_spring() catch _ { return none }
  game
}

pub fn after_planting(before: Game, id: Int, plot: Plot) -> Game? {
  var game = copy before
  game.move(id, plot) catch _ { return none }
  game
}

pub fn after_buying(before: Game, number: Size) -> Game? {
  var game = copy before
  game.buy(number) catch _ { return none }
  game
}

pub fn payment(before: Game, id: Int, call: Call) -> Guilders? {
  var game = copy before
  game.deliver(id, call) catch _ { return none }
}
