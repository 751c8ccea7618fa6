import ./rules/game { Game }
import ./staging { accepting, idled, lifted, with_purse }

fn texts(game: Game) -> List<Text> { of_season(game).map(item => item.text) }

// The first autumn, with only these bulbs kept.
fn keeping(ids: [Int]) -> Game {
  var game = lifted(Game(1))
  for id in 0..9 {
    if not ids.has(id) { game.compost(id) }
  }

  game
}

test "a garden of sick bulbs is warned, and the end of a variety is told" {
  var game = keeping([1, 5])
  game.move(5, none)
  game = lifted(idled(game, until: 1624))
  expect texts(game) == [
    "You've lost 1 bulb of Brabanson, and have no more.",
    "Every bulb you have is sick, and will dwindle. Save seed while they still flower.",
  ]
}

test "a bulb that's too light to flower shows the sickness in its leaves" {
  var game = keeping([0, 1, 3, 5])
  game.move(game.divide(3), 7)
  game.wait_for_spring()
  expect texts(game) == [
    "van der Eyck has mottled leaves. It has caught the sickness.",
    "Admiral Reael has called, wishing for a flamed parrot tulip of any color.",
  ]
}

test "seedlings are announced when they're ready, and again at their first flowering alone" {
  var game = Game(1)
  game.sow(3, 3)
  game = lifted(idled(game, until: 1625))
  expect texts(game) == ["3 seedlings have left their trays, ready to plant."]

  debut = "Your seedling Bolwerk is in flower for the first time."
  game.move(9, 11)
  game.wait_for_spring()
  expect texts(game).has(debut)
  game.lift()
  game.wait_for_spring()
  expect not texts(game).has(debut)
}

test "a quiet spring names its dearest flower, if there is one" {
  var game = keeping([2, 3, 7]), bare = keeping([])
  game.wait_for_spring()
  bare.wait_for_spring()
  expect texts(game)[0] == "Nothing has broken this year. The finest to open was van der Eyck."
  expect texts(bare)[0] == "Nothing is in flower this year."
}

test "each forfeit is told in its own autumn alone, with what it cost" {
  var game = with_purse(accepting(1, [1623, 1624], until: 1627), 250)
  expect not texts(game).any(text => text.contains("forfeited"))
  game.lift()
  expect texts(game).filter(text => text.contains("forfeited"))
    == ["Madam Olycan waited in vain for a feathered rose of any form. You've forfeited ƒ200."]
  game = lifted(idled(game, until: 1628))
  expect texts(game).filter(text => text.contains("forfeited")) == [
    "Admiral Reael waited in vain for a flamed parrot tulip of any color. You've forfeited ƒ50.",
  ]
}
