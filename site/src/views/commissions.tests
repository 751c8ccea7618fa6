import test_tabs { css }
import ../helpers { accepting, luck_for, open_game, text_of, turn_season }
import ../rules/game { Game }

with test_tabs

test "the garden shows a caller's terms in both seasons, and Undo hands them back" {
  tab = open_game(Game(luck_for([(1623, :broken_color(:flamed, :crimson))])))
  if each(false, true) { turn_season(tab) }
  terms = "Merchant Trip 3× market · due 1627 A flamed crimson of any form"
  expect text_of(tab, ".offer .terms") == terms
  expect tab.count(css(".offer [data-color=crimson][data-streak=flamed]")) == 1
  tab.click("Accept")
  expect text_of(tab, ".held") == terms and tab.count(css(".offer")) == 0
  expect tab.is_focused(css("#commissions"))
  tab.click("Undo")
  expect text_of(tab, ".offer .terms") == terms and tab.count(css(".held")) == 0
  tab.reload()
  expect text_of(tab, ".offer .terms") == terms
}

test "each kind of wish has its words, its rate and its painting" {
  luck = luck_for([(1623, :plain(:scarlet, :pointed)), (1624, :broken_form(:marbled, :parrot))])
  tab = open_game(accepting(luck, [1623], until: 1624))
  expect tab.texts(css(".terms > span"))
    == ["A plain scarlet with pointed petals", "A marbled parrot tulip of any color"]
  expect tab.texts(css(".terms small")) == ["8× market · due 1627", "3× market · due 1628"]
  expect tab.count(css(".held [data-color=scarlet][data-form=pointed]:not([data-streak])")) == 1
  expect tab.count(css(".offer .inked [data-form=parrot][data-streak=marbled]")) == 1
}

test "a fourth caller can't be accepted, and is gone next spring at no cost" {
  tab = open_game(accepting(1, [1623, 1624, 1625], until: 1626))
  caller = text_of(tab, ".offer b")
  for _ in 0..2 {
    expect tab.is_disabled("Accept") and text_of(tab, ".offer b") == caller
    expect text_of(tab, "#offer-note") == "You can hold only 3 at once."
    turn_season(tab)
  }

  expect tab.count(css(".held")) == 3 and not tab.has_text(css("#commissions"), caller)
  expect text_of(tab, "#purse") == "ƒ60"
  expect tab.texts(css(".due")) == ["due 1627"]
}

test "on a desktop, the commissions can be read beside a tulip's card" {
  set_time_limit(120s)
  tab = open_game(accepting(1, [1623, 1624, 1625], until: 1626))
  (width, height) = each((1280, 720), (1000, 640))
  tab.resize(width, height)
  tab.click(css("#plot-4"))
  (board, card) = (tab.bounding_box(css("#commissions")), tab.bounding_box(css("#card")))
  expect board.y >= 0.0 and board.y + board.height <= F64(height)
  expect board.y + board.height <= card.y and not tab.overflows_horizontally(css("#commissions"))
  button = tab.bounding_box("Save seed…")
  expect button.y + button.height <= F64(height)
}
