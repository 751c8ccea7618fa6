// Games for tests to start from.
import json { Json }
import ./rules/bulb { Bulb, Weight }
import ./rules/collectors { Wish, call_in }
import ./rules/game { Game }
import ./rules/garden
import ./rules/genes { Form, Genes, Look, Streak }
import ./rules/varieties { Name }

// These are the ids of some of the first garden's bulbs.
pub const small_broken = 0
pub const large_broken = 1
pub const beside_broken = 2
pub const van_der_eyck = 3
pub const too_small = 6
pub const parrot = 7

// The first luck that brings these wishes in these years.
pub fn luck_for(wishes: [(Int, Wish)]) -> Int {
  var luck = 0
  while not wishes.all(((year, wish)) => call_in(luck, year)?.wish == wish) { luck += 1 }
  luck
}

// That year's autumn.
pub fn lifted(take game: Game) -> Game {
  game.lift()
  game
}

// The spring of `until`, for a gardener who from now on only lifts and waits.
pub fn idled(take game: Game, until: Int) -> Game {
  while game.year < until {
    if game.season == :spring { game.lift() }
    game.wait_for_spring()
  }

  game
}

// The spring of `until`, for a gardener who does nothing but accept the callers of these years.
pub fn accepting(luck: Int, years: [Int], until: Int) -> Game {
  var game = Game(luck)
  for year in years {
    game = idled(game, until: year)
    game.accept()
  }

  idled(game, until: until)
}

// The first spring, with a commission held for this wish.
pub fn holding(wish: Wish) -> Game { accepting(luck_for([(1623, wish)]), [1623], until: 1623) }

// The spring of 1626, with something of each kind that a save can hold.
pub fn busy_game() -> Game {
  var game = Game(1)
  game.sow(large_broken, parrot)
  _ = game.sell(small_broken)
  game.lift()
  game.buy(2)
  game.move(game.divide(4), 7)
  game = lifted(idled(game, until: 1625))
  game.move(11, 8)
  game.wait_for_spring()
  game.sow(3, 4)
  _ = game.sell(2)
  game
}

// No move could make the games below, so they're written as saves and read back, which checks them.
fn with_field<T: Json>(game: Game, name: Str, value: T) -> Game {
  var saved = json.parse(json.encode(game)).tree()
  expect saved.get(name) is not none
  _ = saved.put(name, json.parse(json.encode(value)).tree())
  json.decode<Game>(json.encode(saved))
}

// The game with another purse. Its money came from selling patterns that no test grows.
pub fn with_purse(game: Game, purse: Int) -> Game {
  var ledger = copy game.ledger
  rarities = Form.all.flat_map(form => Streak.all.map(streak => Look {
    color: :sable,
    ground: :white,
    form,
    streak,
  }))

  while 60 + ledger.takings() < purse {
    _ = ledger.sell(1623, 0, 0, rarities[ledger.sales.size % rarities.size])
  }

  with_field(with_field(game, "ledger", ledger), "spent", 60 + ledger.takings() - purse)
}

// The game with these bulbs added to its shelf.
pub fn with_shelved(game: Game, bulbs: [Bulb]) -> Game {
  var garden = copy game.garden
  for bulb in bulbs { _ = garden.shelve(bulb) }
  with_field(game, "garden", garden)
}

// The game with another bulb in the place of the one that has this id.
pub fn with_bulb(game: Game, id: Int, bulb: Bulb) -> Game {
  with_field(game, "garden", garden.with_bulb(game.garden, id, bulb))
}

pub fn with_weight(game: Game, id: Int, weight: Weight) -> Game {
  was = game.garden.tulip(id).bulb
  with_bulb(game, id, Bulb(was.variety, was.genes, weight, health: was.health))
}

pub fn with_streak(game: Game, id: Int, streak: Streak) -> Game {
  was = game.garden.tulip(id).bulb
  genes = Genes { ..was.genes, streak }
  with_bulb(game, id, Bulb(was.variety, genes, was.weight, health: was.health))
}

// A game whose varieties each have a name of one word, in the widest letters.
pub fn with_wide_names(letters: Int) -> Game {
  var game = Game(1)
  for variety, last in ["W", "M", "O", "Q", "H"] {
    game.rename(variety, Name("W".repeat(letters - 1) + last))
  }

  game
}
