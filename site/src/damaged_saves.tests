// A save may have been damaged, or edited by hand. The page either refuses it or can draw it.
import json
import test_tabs { css, open_tab }
import ./helpers {
  caller, open_after_upgrade, open_game, sell_first, start_new_garden, text_of, turn_season,
}
import ./rules/game { Game }
import ./rules/saves { from_save }
import ./staging { accepting, busy_game, luck_for }

const digits = ascii_set("0123456789")

// The save with one number changed: the first after the name `field`, once some have been skipped.
fn with_number(saved: Str, field: Str, skipped: Int, number: Int) -> Text {
  var start = 0, end = saved.find_bytes("\"{field}\"") else panic("the save has no {field}")
  for _ in 0..=skipped {
    start = end + (saved[end..].find_in(digits) else panic("the save has too few numbers"))
    end = saved.skip(start, digits)
  }

  "{saved[..start]}{number}{saved[end..]}"
}

// Which of the numbers can stand in that place, in a save that's still read.
fn accepted(field: Str, skipped: Int, numbers: [Int]) -> List<Int> {
  saved = json.encode(busy_game())
  numbers.filter(it => from_save(with_number(saved, field, skipped, it)) is not none)
}

// Each place where a save names a variety.
const mentions: List<(Text, Int)> = [
  ("tulips", 1), ("raised", 0), ("raised", 1), ("mother", 0), ("father", 0), ("blooms", 2),
  ("sales", 2), ("divided", 0), ("broke", 1), ("withered", 0), ("left_nursery", 0),
  ("first_flowered", 1),
]

test "a save is refused if anything in it names a variety that doesn't exist" {
  expect busy_game().varieties.size == 9
  for (field, skipped) in mentions { expect accepted(field, skipped, [-1, 0, 8, 9]) == [0, 8] }
}

const billion = 1_000_000_000

test "a save is refused if a date, an id, an age or a price in it is impossible" {
  expect busy_game().garden.next_id == 14
  expect accepted("year", 0, [1625, 1626, billion, billion + 1]) == [1626, billion]
  expect accepted("next_id", 0, [13, 14, billion, billion + 1]) == [14, billion]
  expect accepted("tulips", 0, [-1, 0, 14]) == [0]
  expect accepted("sick", 0, [-1, 0, 100, 101]) == [0, 100]
  for field in ["sown", "blooms", "sales"] {
    expect accepted(field, 0, [1622, 1623, 1626, 1627]) == [1623, 1626]
  }

  for field in ["blooms", "sales"] { expect accepted(field, 1, [-1, 0, 13, 14]) == [0, 13] }
  expect accepted("sales", 3, [3049, 3050]) == [3049]
}

// Each of the save's numbers in turn is made as large or as small as can be.
test "only numbers that no sum depends on can be huge in a save that's read" {
  saved = json.encode(busy_game())
  var names = Set<Text>()
  for at in 1..saved.size {
    if not digits.has(saved[at]) or digits.has(saved[at - 1]) { continue }
    for huge in [Int.min_value(), Int.max_value()] {
      damaged = "{saved[..at]}{huge}{saved[saved.skip(at, digits)..]}"
      if from_save(damaged) is not none { names.add(name_before(saved, at)) }
    }
  }

  // These are the luck, a variety's year of sowing, a bloom's price and the journal's years and
  // ids.
  expect names == Set.of(["luck", "raised", "price", "year", "broke", "first_flowered"])
}

fn name_before(saved: Str, at: Int) -> Text {
  [.., name, _] = saved[..at].split('"').list() else panic("the number has no name")
  name
}

// The spring of 1628, with one commission forfeited, one delivered for ƒ240 and one open.
fn commissioned_game() -> Game {
  var game = accepting(luck_for([(1624, :plain(:violet, :cup))]), [1623, 1624, 1625], until: 1628)
  _ = game.deliver(3, game.commissions.held()[0])
  game
}

test "a save is refused if its commissions don't agree with its sales and its date" {
  saved = json.encode(commissioned_game())
  expect from_save(saved) == commissioned_game()
  for (was, damaged) in [
    (`"outcome":"delivered"`, `"outcome":"open"`),
    (`"outcome":"open"`, `"outcome":"delivered"`),
    (`"outcome":"open"`, `"outcome":{"forfeited":0}`),
    (`{"forfeited":60}`, `"open"`),
    (`{"forfeited":60}`, `{"forfeited":201}`),
    (`"call":{"year":1625`, `"call":{"year":1624`),
    (`"call":{"year":1625`, `"call":{"year":1629`),
    (`"plain":["violet"`, `"plain":["rose"`),
    (`"price":240`, `"price":9223372036854775807`),
    (`"commissions"`, `"lost"`),
  ] {
    expect saved.contains(was) and from_save(saved.replace(was, damaged)) is none
  }
}

// The rest of this file is about what the page does with such saves.
test "a save with two bulbs in one plot gives a new garden" with test_tabs {
  tab = open_tab("/")
  turn_season(tab)
  saved = tab.stored(:unsent, "game") else panic("the game wasn't saved")
  tab.store(:unsent, "game", saved.replace(`"plot":1,`, `"plot":0,`))
  tab.reload()
  expect text_of(tab, ".sky h2") == "Spring 1623"
}

test "a damaged save is set aside, and gives a new garden in place of a blank one" with test_tabs {
  (field, number) = each(("variety", 99), ("year", Int.max_value()))
  tab = open_tab("/")
  damaged = with_number(json.encode(busy_game()), field, 0, number)
  tab.store(:unsent, "game", damaged)
  tab.reload()
  expect text_of(tab, ".sky h2") == "Spring 1623" and text_of(tab, "#plot-0 .name") == "Gouda"
  turn_season(tab)
  expect tab.stored(:unsent, "game.unread") == damaged
}

test "the player is told that a save was refused, until they play on" with test_tabs {
  saved = json.encode(busy_game())
  tab = open_tab("/")
  expect tab.count(css("#refused")) == 0
  tab.store(:unsent, "game", saved)
  expect tab.count(css("#refused")) == 0

  damaged = each(saved.first_bytes(900), with_number(saved, "variety", 0, 99))
  tab.store(:unsent, "game", damaged)
  if each(false, true) { tab.reload() }
  expect tab.has_text(css("#refused"), "Your saved garden couldn't be read")
  turn_season(tab)
  expect tab.count(css("#refused")) == 0
}

test "after a refused save, a reload keeps the caller and the notice, and a move keeps the text"
    with test_tabs {
  tab = open_tab("/")
  tab.store(:unsent, "game", "damaged")
  tab.reload()
  first = caller(tab)
  tab.reload()
  expect caller(tab) == first and tab.has_text(css("#refused"), "couldn't be read")
  expect tab.stored(:unsent, "game") == "damaged"
  sell_first(tab)
  expect caller(tab) == first and tab.count(css("#refused")) == 0
  expect tab.stored(:unsent, "game.unread") == "damaged"
}

test "a garden that was played or dug up doesn't come back in place of a refused save"
    with test_tabs {
  tab = open_tab("/")
  var callers = Set.of([caller(tab)])
  for _ in 0..2 {
    if each(false, true) { start_new_garden(tab) } else { turn_season(tab) }
    tab.store(:unsent, "game", "damaged")
    tab.reload()
    callers.add(caller(tab))
  }

  expect callers.size == 3
}

test "a move in a tab that's still open rescues a garden whose save has been damaged"
    with test_tabs {
  tab = open_tab("/")
  turn_season(tab)
  tab.store(:unsent, "game", "damaged")
  turn_season(tab)
  tab.reload()
  expect text_of(tab, ".sky h2") == "Spring 1624"
    and tab.stored(:unsent, "game.unread") == "damaged"
}

test "an earlier version's game never takes the place of a newer save that's refused"
    with test_tabs {
  tab = open_after_upgrade(json.encode(busy_game()))
  turn_season(tab)
  tab.reload()
  tab.store(:unsent, "game", "damaged")
  tab.reload()
  expect text_of(tab, ".sky h2") == "Spring 1623"
}

test "an earlier version's game gives way as soon as a newer save is refused" with test_tabs {
  tab = open_after_upgrade(json.encode(Game(1)))
  tab.store(:unsent, "game", "damaged")
  first = caller(tab)
  tab.reload()
  expect caller(tab) == first
}

test "an earlier version's damaged save is told of, and kept" with test_tabs {
  tab = open_after_upgrade("damaged")
  expect text_of(tab, ".sky h2") == "Spring 1623" and tab.count(css("#refused")) == 1
  turn_season(tab)
  expect tab.count(css("#refused")) == 0 and tab.stored(:local, "game") == "damaged"
}

test "a save whose numbers are all at their limits can be drawn and played" with test_tabs {
  set_time_limit(120s)
  var saved = json.encode(busy_game())
  for (field, skipped) in [
    ("luck", 0), ("raised", 2), ("blooms", 3), ("journal", 0), ("broke", 0),
  ] {
    saved = with_number(saved, field, skipped, Int.max_value())
  }

  saved = with_number(with_number(saved, "year", 0, billion - 1), "next_id", 0, billion - 3)
  saved = with_number(with_number(saved, "tulips", 0, billion - 4), "sick", 0, 100)
  tab = open_game(json.decode<Game>(saved))
  tab.click(css("#plot-1"))
  expect text_of(tab, "#outlook") == "Left here, it will wither in 999999999."
  tab.click("Catalog")
  tab.click(css("#plate-1"))
  tab.click("Close")
  tab.click("Garden")
  for _ in 0..2 {
    turn_season(tab)
    if tab.is_visible("Go on to spring") { tab.click("Go on to spring") }
  }

  expect text_of(tab, ".sky h2") == "Spring 1000000000"
}
