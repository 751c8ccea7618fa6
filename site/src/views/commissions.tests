import json
import test_tabs { css, wait }
import ../helpers { open_game, text_of, turn_season }
import ../rules/game { Game }
import ../staging { accepting, idled, lifted, luck_for, with_purse }

with test_tabs

test "the garden shows a caller's terms in both seasons, and Undo hands them back" {
  tab = open_game(Game(luck_for([(1623, :broken_color(:flamed, :crimson))])))
  if each(false, true) { turn_season(tab) }
  terms = "Merchant Trip 3× market · due 1627 A flamed crimson of any form"
  expect text_of(tab, ".offer .terms") == terms
  expect tab.count(css(".offer [data-color=crimson][data-streak=flamed]")) == 1
  expect text_of(tab, "#offer-note")
    == "Open until this autumn ends. Failing to deliver costs ƒ200."
  tab.click("Accept")
  expect text_of(tab, ".held") == terms and tab.count(css(".offer")) == 0
  expect tab.is_focused(css("#commissions"))
  tab.click("Undo")
  expect text_of(tab, ".offer .terms") == terms and tab.count(css(".held")) == 0
  tab.reload()
  expect text_of(tab, ".offer .terms") == terms
}

test "each kind of wish has its words, its rate and its painting" {
  luck = luck_for([(1623, :plain(:scarlet, :pointed)), (1624, :broken_form(:marbled, :parrot))])
  tab = open_game(accepting(luck, [1623], until: 1624))
  expect tab.texts(css(".terms > span"))
    == ["A plain scarlet with pointed petals", "A marbled parrot tulip of any color"]
  expect tab.texts(css(".terms small")) == ["8× market · due 1627", "3× market · due 1628"]
  expect tab.count(css(".held [data-color=scarlet][data-form=pointed]:not([data-streak])")) == 1
  expect tab.count(css(".offer .inked [data-form=parrot][data-streak=marbled]")) == 1
}

test "a fourth caller can't be accepted, and is gone next spring at no cost" {
  tab = open_game(accepting(1, [1623, 1624, 1625], until: 1626))
  caller = text_of(tab, ".offer b")
  for _ in 0..2 {
    expect tab.is_disabled("Accept") and text_of(tab, ".offer b") == caller
    expect text_of(tab, "#offer-note") == "You can hold only 3 at once."
    turn_season(tab)
  }

  expect tab.count(css(".held")) == 3 and not tab.has_text(css("#commissions"), caller)
  expect text_of(tab, "#purse") == "ƒ60"
  expect tab.texts(css(".due")) == ["due 1627"]
}

test "on a desktop, the commissions can be read beside a tulip's card" {
  set_time_limit(120s)
  tab = open_game(accepting(1, [1623, 1624, 1625], until: 1626))
  (width, height) = each((1280, 720), (1000, 640))
  tab.resize(width, height)
  tab.click(css("#plot-4"))
  (board, card) = (tab.bounding_box(css("#commissions")), tab.bounding_box(css("#card")))
  expect board.y >= 0.0 and board.y + board.height <= F64(height)
  expect board.y + board.height <= card.y and not tab.overflows_horizontally(css("#commissions"))
  button = tab.bounding_box("Save seed…")
  expect button.y + button.height <= F64(height)
}

fn lift_and_forfeit(tab: test_tabs.BrowserTab) {
  turn_season(tab)
  tab.click("Lift and forfeit")
  wait(1s)
}

// The spring of 1628, for a gardener who accepted in autumn 1624 and hasn't delivered.
fn due_in_1628() -> Game {
  var game = lifted(idled(Game(luck_for([(1624, :plain(:violet, :cup))])), until: 1624))
  game.accept()
  idled(game, until: 1628)
}

test "lifting asks before a forfeit, which is taken once, and leaves no debt" {
  (purse, loss, left) = each((500, 200, 300), (200, 200, 0), (150, 150, 0), (0, 0, 0))
  game = with_purse(due_in_1628(), purse)
  tab = open_game(game)
  turn_season(tab)
  expect tab.is_visible("Forfeit ƒ{loss}?")
  expect tab.has_text(
    css("dialog"),
    "is still waiting for a plain violet with cupped petals. Lifting ends that commission, and leaves ƒ{left} in your purse.",
  )
  tab.click("Go back")
  expect tab.stored(:unsent, "game") == json.encode(game)

  lift_and_forfeit(tab)
  expect text_of(tab, "#purse") == "ƒ{left}" and tab.count(css(".held")) == 0
  expect tab.is_disabled("Undo")

  // What's earned later isn't taken for it.
  turn_season(tab)
  tab.click(css("#plot-4"))
  tab.click("Sell for ƒ30")
  turn_season(tab)
  expect text_of(tab, ".sky h2") == "Autumn 1629" and text_of(tab, "#purse") == "ƒ{left + 30}"
}

test "a forfeit makes room for that year's caller" {
  tab = open_game(accepting(1, [1623, 1624, 1625], until: 1627))
  expect tab.is_disabled("Accept")
  lift_and_forfeit(tab)
  tab.click("Accept")
  expect tab.texts(css(".held small > span")) == ["due 1628", "due 1629", "due 1631"]
}

test "the last forfeits come out of the fortune, and nobody calls again" {
  tab = open_game(with_purse(accepting(1, [1635, 1636], until: 1637), 5100))
  expect tab.texts(css(".due")) == ["due 1637", "due 1637"] and tab.count(css(".offer")) == 0
  turn_season(tab)
  expect tab.is_visible("Forfeit ƒ400?")
  tab.click("Lift and forfeit")
  wait(1s)
  expect text_of(tab, "dialog h2") == "You leave the trade with ƒ4,700"
  expect text_of(tab, "#forfeits") == "That's after a forfeit of ƒ400, for 2 unfilled commissions."
  expect text_of(tab, "#verdict").starts_with("It buys a cottage by the dunes.")
  tab.click("Keep gardening")
  for _ in 0..2 {
    expect tab.count(css("#commissions")) == 0
    turn_season(tab)
  }
}

test "two forfeits share a short purse, and the ledger tells what each took" {
  tab = open_game(accepting(1, [1635, 1636], until: 1637))
  names = tab.texts(css(".held b"))
  turn_season(tab)
  question = text_of(tab, "dialog p")
  expect tab.is_visible("Forfeit ƒ60?") and names.size == 2
  expect names.all(name => question.contains("{name} is still waiting for"))
  expect question.ends_with("Lifting ends those commissions, and leaves ƒ0 in your purse.")
  tab.click("Lift and forfeit")
  wait(1s)
  expect text_of(tab, "dialog h2") == "You leave the trade with ƒ0"

  tab.reload()
  expect tab.count(css("dialog")) == 0
  for button in ["Ledger", "Commissions"] { tab.click(button) }
  [later, earlier] = tab.texts(css("tbody tr:has(.caller)")) else panic("there aren't two rows")
  expect earlier.starts_with("1635") and earlier.ends_with("Forfeited ƒ60 in 1637")
  expect later.starts_with("1636") and later.ends_with("Forfeited ƒ0 in 1637")
}

test "a yes to one forfeit isn't taken for another, if a second tab has played meanwhile" {
  first = open_game(due_in_1628())
  second = test_tabs.open_tab("/")
  turn_season(first)
  expect first.is_visible("Forfeit ƒ60?")
  second.click(css("#plot-4"))
  second.click("Sell for ƒ30")
  first.click("Lift and forfeit")
  wait(1s)
  expect text_of(first, ".sky h2") == "Spring 1628" and text_of(first, "#purse") == "ƒ90"

  // Two tabs that both say yes pay once between them.
  for tab in [first, second] { turn_season(tab) }
  for tab in [first, second] { tab.click("Lift and forfeit") }
  wait(1s)
  expect text_of(second, ".sky h2") == "Autumn 1628" and text_of(second, "#purse") == "ƒ0"
}

test "three commissions and a caller fit a phone, and so does the question before a forfeit" {
  set_time_limit(120s)
  tab = open_game(accepting(1, [1623, 1624, 1625], until: 1627))
  tab.resize(320, 640)
  expect tab.count(css("#commissions li")) == 4
  expect not tab.overflows_horizontally(css("html, #commissions"))
  turn_season(tab)
  expect tab.is_visible("Lift and forfeit") and not tab.overflows_horizontally(css("dialog"))
}

const notice = "A collector is calling"

fn is_on_phone_screen(tab: test_tabs.BrowserTab, target: Str) -> Bool {
  box = tab.bounding_box(target)
  box.y >= 0.0 and box.y + box.height <= 800.0
}

test "a phone's first screen tells of a caller, and one tap brings Accept into view" {
  set_time_limit(120s)
  (years, year) = each((List<Int>(), 1624), ([1623, 1624, 1625], 1626))
  tab = open_game(accepting(1, years, until: year))
  tab.resize(390, 800)
  if each(false, true) {
    turn_season(tab)
    tab.click(css("#plot-4"))
  }

  (box, beds) = (tab.bounding_box(notice), tab.bounding_box(css(".bed:first-child")))
  expect is_on_phone_screen(tab, notice) and box.y + box.height <= beds.y
  expect not is_on_phone_screen(tab, "Accept")
  tab.click(notice)
  expect is_on_phone_screen(tab, "Accept") and tab.count(css("#card")) == 0
  expect tab.is_focused(css("#commissions"))
}

test "a caller is told of only while they wait, and only where the board is below the beds" {
  set_time_limit(120s)
  tab = open_game(idled(Game(1), until: 1636))
  tab.resize(1280, 800)
  expect not tab.is_visible(notice)
  tab.resize(390, 800)
  tab.click("Accept")
  expect not tab.is_visible(notice)
  tab.click("Undo")
  for _ in 0..2 {
    expect tab.is_visible(notice)
    turn_season(tab)
  }

  expect text_of(tab, ".sky h2") == "Spring 1637" and not tab.is_visible(notice)
}

fn is_last_line_clear(tab: test_tabs.BrowserTab) -> Bool {
  line = tab.bounding_box(css("#promise"))
  line.y + line.height <= tab.bounding_box(css(".choices")).y
}

test "in a short window, a clean tulip's last lines can be read below four collectors" {
  set_time_limit(120s)
  tab = open_game(accepting(1, [1623, 1624, 1625], until: 1626))
  tab.resize(1366, 650)
  if each(false, true) { turn_season(tab) }
  tab.click(css("#plot-4"))
  buttons = tab.bounding_box(css(".choices"))
  expect tab.count(css("#commissions li")) == 4 and buttons.y + buttons.height <= 650.0
  expect is_last_line_clear(tab) and not tab.is_visible(css(".more"))
}

test "a card whose buttons cover its last lines says so, until they're scrolled to" {
  set_time_limit(120s)
  luck = luck_for([(1623, :plain(:crimson, :cup)), (1624, :broken_color(:flamed, :crimson))])
  tab = open_game(accepting(luck, [1623, 1624, 1625], until: 1626))
  (width, height) = each((1366, 650), (1280, 720), (320, 640))
  tab.resize(width, height)
  turn_season(tab)
  tab.click(css("#plot-5"))
  expect tab.count(css("#buyers p")) >= 2 and not is_last_line_clear(tab)
  expect text_of(tab, ".more") == "Scroll for more"
  expect tab.bounding_box(css(".more")).y < F64(height - 20)
  tab.scroll_by(css("#card"), 0.0, 400.0)
  wait(1s)
  expect is_last_line_clear(tab) and not tab.is_visible(css(".more"))
}
