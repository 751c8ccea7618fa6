import test_tabs { css, open_tab }
import ../helpers { open_game, text_of }
import ../rules/game { Game }

with test_tabs

test "the ledger lists each sale, newest first, with today's price beside it" {
  var game = Game(1)
  for id in [0, 3, 1] { _ = game.sell(id) }
  tab = open_game(game)
  tab.click("Ledger")
  expect text_of(tab, "#takings").starts_with("3 flowers sold for ƒ850.")
  expect tab.texts(css("tbody tr:has(.named)")) == [
    "1623 Generael Gouda Flamed crimson on white, cupped petals ƒ328 ƒ246",
    "1623 van der Eyck Plain violet with a white base, cupped petals ƒ30 ƒ20",
    "1623 Generael Gouda Flamed crimson on white, cupped petals ƒ492 ƒ246",
  ]

  tab.click("Sold for")
  expect tab.texts(css("tbody b")) == ["ƒ30", "ƒ328", "ƒ492"]
}

test "an empty ledger says how to fill it" {
  tab = open_tab("/")
  tab.click("Ledger")
  expect tab.is_visible("Nothing has been sold yet. Choose a flower in spring.")
}
