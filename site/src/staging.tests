// Games for tests to start from.
import json
import ./rules/bulb { Bulb }
import ./rules/collectors { Wish }
import ./rules/game { Game, call_in }
import ./rules/genes { Form, Look, Streak }
import ./rules/varieties { Name }

// The first luck that brings these wishes in these years.
pub fn luck_for(wishes: [(Int, Wish)]) -> Int {
  var luck = 0
  while not wishes.all(((year, wish)) => call_in(luck, year)?.wish == wish) { luck += 1 }
  luck
}

// That year's autumn.
pub fn lifted(take game: Game) -> Game {
  game.lift()
  game
}

// The spring of `until`, for a gardener who from now on only lifts and waits.
pub fn idled(take game: Game, until: Int) -> Game {
  while game.year < until {
    if game.season == :spring { game.lift() }
    game.wait_for_spring()
  }

  game
}

// The spring of `until`, for a gardener who does nothing but accept the callers of these years.
pub fn accepting(luck: Int, years: [Int], until: Int) -> Game {
  var game = Game(luck)
  for year in years {
    game = idled(game, until: year)
    game.accept()
  }

  idled(game, until: until)
}

// The first spring, with a commission held for this wish.
pub fn holding(wish: Wish) -> Game { accepting(luck_for([(1623, wish)]), [1623], until: 1623) }

// The game with another purse. Its money came from selling patterns that no test grows.
pub fn with_purse(game: Game, purse: Int) -> Game {
  var ledger = copy game.ledger
  rarities = Form.all.flat_map(form => Streak.all.map(streak => Look {
    color: :sable,
    ground: :white,
    form,
    streak,
  }))

  while 60 + ledger.takings() < purse {
    _ = ledger.sell(1623, 0, 0, rarities[ledger.sales.size % rarities.size])
  }

  var saved = json.parse(json.encode(game)).tree()
  _ = saved.put("ledger", json.parse(json.encode(ledger)).tree())
  _ = saved.put("spent", json.parse("{60 + ledger.takings() - purse}").tree())
  json.decode<Game>(json.encode(saved))
}

// The game with these bulbs added to its shelf.
pub fn with_shelved(game: Game, bulbs: [Bulb]) -> Game {
  var garden = copy game.garden
  for bulb in bulbs { _ = garden.shelve(bulb) }
  var saved = json.parse(json.encode(game)).tree()
  _ = saved.put("garden", json.parse(json.encode(garden)).tree())
  json.decode<Game>(json.encode(saved))
}

// A game whose varieties each have a name of one word, in the widest letters.
pub fn with_wide_names(letters: Int) -> Game {
  var game = Game(1)
  for variety, last in ["W", "M", "O", "Q", "H"] {
    game.rename(variety, Name("W".repeat(letters - 1) + last))
  }

  game
}
