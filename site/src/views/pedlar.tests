import test_tabs { css }
import ../helpers { open_game, sell_first, text_of, turn_season }
import ../rules/game { Game }
import ../staging { lifted }

with test_tabs

test "a lot is paid for once, and arrives on the shelf as it was pictured" {
  var game = Game(1)
  for id in [0, 1, 5] { _ = game.sell(id) }
  tab = open_game(game)
  expect tab.count(css(".lot")) == 0 and text_of(tab, "#purse") == "ƒ1,105"

  turn_season(tab)
  expect tab.texts(css(".lot")) == [
    "Plain rose with a white base, pointed petals Clean, 180 azen Buy ƒ250",
    "Plain plum with a yellow base, cupped petals Clean, 160 azen Buy ƒ300",
    "Feathered scarlet on white, cupped petals Sick, 130 azen Buy ƒ252",
  ]

  tab.double_click(css(".lot:nth-child(3) button"))
  expect text_of(tab, "#purse") == "ƒ853" and tab.is_disabled("Yours")
  tab.click(css(".shelf .plot"))
  expect text_of(tab, "#card .heading")
    == "Admirael Bolwerk Feathered scarlet on white, cupped petals"
}

test "a gardener with nothing left is given one bulb" {
  var game = lifted(Game(1))
  for id in 0..9 { game.compost(id) }
  tab = open_game(game)
  tab.click("Take as a gift")
  expect tab.count(css(".shelf .plot")) == 1 and text_of(tab, "#purse") == "ƒ60"
  expect tab.count(css(".lot button:disabled")) == 3
}

test "a bought variety's plate says that it came from the pedlar" {
  tab = open_game(Game(1))
  sell_first(tab)
  turn_season(tab)
  for target in [css(".lot:nth-child(3) button"), css("#shelved-9"), css("#plot-0")] {
    tab.click(target)
  }

  turn_season(tab)
  for target in ["Catalog", css(".plate", showing: "Bolwerk")] { tab.click(target) }
  expect text_of(tab, "#history") == "From the pedlar. You have 1 bulb."
}
