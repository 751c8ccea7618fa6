// What the page tests share.
import json
import test_tabs { BrowserTab, css, open_tab, wait }
import ./rules/bulb { Bulb }
import ./rules/collectors { Wish }
import ./rules/game { Game, call_in }
import ./rules/genes { Form, Look, Streak }
import ./rules/varieties { Name }

// Windows from the narrowest phone up, with some on each side of where the styles change.
pub const window_widths: List<Int> = [
  320, 340, 360, 390, 430, 559, 560, 639, 640, 700, 959, 960, 1280,
]

// The text of the one element that matches.
pub fn text_of(tab: BrowserTab, selector: Str) -> Text {
  [text] = tab.texts(css(selector)) else panic("{selector} doesn't match just one element")
  text
}

pub fn open_game(game: Game) -> BrowserTab {
  tab = open_tab("/")
  tab.store(:unsent, "game", json.encode(game))
  tab
}

pub fn turn_season(tab: BrowserTab) {
  tab.click(css(".sky .primary"))
  wait(1s)
}

pub fn start_new_garden(tab: BrowserTab) {
  tab.click("How to play")
  tab.click("Start a new garden")
  tab.click("Dig it all up")
}

// The first luck that brings these wishes in these years.
pub fn luck_for(wishes: [(Int, Wish)]) -> Int {
  var luck = 0
  while not wishes.all(((year, wish)) => call_in(luck, year)?.wish == wish) { luck += 1 }
  luck
}

// The spring of `until`, for a gardener who does nothing but accept the callers of these years.
pub fn accepting(luck: Int, years: [Int], until: Int) -> Game {
  var game = Game(luck)
  loop {
    if years.has(game.year) { game.accept() }
    if game.year == until { return game }
    game.lift()
    game.wait_for_spring()
  }
}

// The game with another purse. Its money came from selling patterns that no test grows.
pub fn with_purse(game: Game, purse: Int) -> Game {
  var ledger = copy game.ledger
  rarities = Form.all.flat_map(form => Streak.all.map(streak => Look {
    color: :sable,
    ground: :white,
    form,
    streak,
  }))

  while 60 + ledger.takings() < purse {
    _ = ledger.sell(1623, 0, 0, rarities[ledger.sales.size % rarities.size])
  }

  var saved = json.parse(json.encode(game)).tree()
  _ = saved.put("ledger", json.parse(json.encode(ledger)).tree())
  _ = saved.put("spent", json.parse("{60 + ledger.takings() - purse}").tree())
  json.decode<Game>(json.encode(saved))
}

// The game with these bulbs added to its shelf.
pub fn with_shelved(game: Game, bulbs: [Bulb]) -> Game {
  var garden = copy game.garden
  for bulb in bulbs { _ = garden.shelve(bulb) }
  var saved = json.parse(json.encode(game)).tree()
  _ = saved.put("garden", json.parse(json.encode(garden)).tree())
  json.decode<Game>(json.encode(saved))
}

// A game whose varieties each have a name of one word, in the widest letters.
pub fn with_wide_names(letters: Int) -> Game {
  var game = Game(1)
  for variety, last in ["W", "M", "O", "Q", "H"] {
    game.rename(variety, Name("W".repeat(letters - 1) + last))
  }

  game
}
