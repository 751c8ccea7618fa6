import test_tabs { css, open_tab }
import ../helpers { open_game, sell_first, text_of, turn_season }
import ../rules/game { Game }
import ../rules/gardeners
import ../staging { idled, lifted, with_purse }

with test_tabs

test "a break is announced at its price, and meets an ambition" {
  var game = lifted(Game(1))
  game.move(4, 7)
  game.move(2, 3)
  tab = open_game(game)
  expect tab.count(css(".met")) == 0
  turn_season(tab)
  expect tab.texts(css(".news li")) == [
    "Gouda has broken! It opened at ƒ492.",
    "Admiral Reael has called, wishing for a flamed parrot tulip of any color.",
  ]
  expect tab.count(css("#plot-7 [data-streak=flamed]")) == 1
  expect tab.texts(css(".met")) == ["Break a clean tulip (done)"]
  turn_season(tab)
  expect tab.count(css(".news li")) == 0
}

test "losses are told, and so is the want of a sick line" {
  var game = lifted(Game(1))
  game.compost(8)
  for id in [0, 1, 5] { game.move(id, none) }
  tab = open_game(idled(game, until: 1625))
  turn_season(tab)
  expect tab.texts(css(".news li")) == [
    "You've lost 1 bulb of Gouda.",
    "You have no sick bulb, so nothing more will break. The pedlar brings one each autumn.",
  ]
}

test "the next home is priced against the purse" {
  tab = open_tab("/")
  sell_first(tab)
  expect text_of(tab, "#prospect")
    == "The trade ends after spring 1637. Another ƒ1,448 would buy a cottage by the dunes."
  expect tab.texts(css(".met")) == ["Sell a flower (done)"]
}

test "the last home is within reach at just its price" {
  (purse, prospect) = each(
    (19_999, "Another ƒ1 would buy a country estate on the Vecht."),
    (20_000, "You can already afford a country estate on the Vecht."),
  )
  expect text_of(open_game(with_purse(Game(1), purse)), "#prospect").ends_with(prospect)
}

test "a breeder meets ambitions that a keeper doesn't" {
  tab = open_game(gardeners.played(:keeper, 0, 1636))
  expect tab.count(css(".met")) == 3
  expect open_game(gardeners.played(:breeder, 0, 1636)).count(css(".met")) >= 5
}

test "a plum tulip isn't dark enough to count as sable" {
  var game = Game(1)
  _ = game.sell(0)
  game.lift()
  game.buy(1)
  game.move(9, 3)
  game.wait_for_spring()
  tab = open_game(game)
  expect tab.count(css("#plot-3 [data-color=plum]")) == 1
  expect not tab.texts(css(".met")).has("Flower a sable tulip (done)")
  expect open_game(gardeners.played(:breeder, 0, 1636))
    .texts(css(".met"))
    .has("Flower a sable tulip (done)")
}

test "the first caller is told of in the letter, which stands in for that spring's news" {
  expect text_of(open_game(Game(1)), "#postscript")
    == "P.S. Madam Olycan has called, wishing for a feathered rose of any form."
}

test "a phone's first screen says what to do, and leads to the letter" {
  set_time_limit(120s)
  tab = open_tab("/")
  tab.resize(360, 640)
  (step, flower) = (tab.bounding_box(css("#first-step")), tab.bounding_box(css("#plot-0")))
  expect text_of(tab, "#first-step").starts_with("Choose a flower to begin.")
  expect 0.0 < step.y < flower.y and flower.y + flower.height < 640.0
  tab.click(css("#plot-0"))
  tab.click("Read your aunt's letter")
  expect 0.0 <= tab.bounding_box(css("#letter")).y < 400.0

  tab.resize(1280, 800)
  expect not tab.is_visible(css("#first-step"))
  tab.resize(360, 640)
  expect tab.is_visible(css("#first-step"))
  turn_season(tab)
  expect not tab.is_visible(css("#first-step"))
}
