import test_tabs { css, open_tab }
import ../helpers { open_game, text_of }
import ../rules/game { Game }
import ../rules/gardeners
import ../words

with test_tabs

test "the first spring's blooms are in the book, and can be sifted" {
  tab = open_tab("/")
  tab.click("Catalog")
  expect text_of(tab, "#tally") == "8 blooms on 7 plates, each painted from life."
  tab.click("Broken")
  expect tab.texts(css(".title")) == ["Generael Gouda", "Admirael Brabanson"]
  expect tab.texts(css(".figures")) == ["1623 · ƒ492", "1623 · ƒ225"]
  tab.click("Plain")
  expect tab.texts(css(".title")) == ["Liefkens", "van der Eyck", "Gouda", "Catelijn", "Brabanson"]
  tab.click("Lost")
  expect tab.is_visible("None of your tulips has been lost yet.")
}

test "a lost pattern keeps each bloom, with what was offered for it and what was paid" {
  var game = Game(1)
  _ = game.sell(0)
  game.lift()
  game.wait_for_spring()
  _ = game.sell(1)
  tab = open_game(game)
  tab.click("Catalog")
  tab.click("Lost")
  expect tab.texts(css(".figures")) == ["1623–1624 · ƒ492"]
  tab.click(css("#plate-1"))
  expect text_of(tab, "#history")
    == "From Aunt Griet's garden. None is left, but its clean sister would break the same way."
  expect tab.texts(css(".blooms li"))
    == ["1623 · ƒ492 sold ƒ492", "1623 · ƒ492", "1624 · ƒ328 sold ƒ328"]
  tab.click("Close")
  expect tab.count(css("dialog")) == 0
}

test "a bloom that's sold after its twin shows both its opening price and the lower one" {
  var game = Game(1)
  for id in [1, 0] { _ = game.sell(id) }
  tab = open_game(game)
  tab.click("Catalog")
  tab.click(css("#plate-1"))
  expect tab.texts(css(".blooms li")) == ["1623 · ƒ492 sold ƒ328", "1623 · ƒ492 sold ƒ492"]
}

test "a plate tells how many bulbs are left, if any" {
  var game = Game(1)
  _ = game.sell(3)
  tab = open_game(game)
  tab.click("Catalog")
  tab.click(css("#plate-3"))
  expect text_of(tab, "#history") == "From Aunt Griet's garden. It lives on only in this book."
  tab.click("Close")
  tab.click(css("#plate-2"))
  expect text_of(tab, "#history") == "From Aunt Griet's garden. You have 2 bulbs."
}

test "the book shows the very bloom that stood in the garden" {
  tab = open_tab("/")
  streaks = tab.attribute(css("#plot-0 .marks:nth-of-type(3)"), "d")
  expect streaks is not none and streaks != tab.attribute(css("#plot-1 .marks:nth-of-type(3)"), "d")
  tab.click("Catalog")
  expect tab.attribute(css("#plate-1 .marks:nth-of-type(3)"), "d") == streaks
}

test "a whole game's catalog has a plate for each pattern of each variety" {
  set_time_limit(120s)
  game = gardeners.played(:breeder, 0, 1637)
  tab = open_game(game)
  tab.click("Catalog")
  expect tab.count(css(".plate"))
    == Set.of(game.catalog.blooms.map(it => (it.variety, it.look))).size
}

test "the plates between them show every bloom that's been recorded, with its year and price" {
  set_time_limit(120s)
  game = gardeners.played(:breeder, 0, 1630)
  tab = open_game(game)
  tab.click("Catalog")
  var shown = List<Text>()
  for number in 1..=tab.count(css(".plate")) {
    tab.click(css("#plate-{number}"))
    title = text_of(tab, ".record h2")
    shown += tab.texts(css(".blooms li > span")).map(label => "{title}, {label}")
    tab.click("Close")
  }

  recorded = game.catalog.blooms.map(
    bloom => "{words.title(game, bloom.variety, bloom.look)}, {bloom.year} · ƒ{bloom.price.with_commas()}"
  )
  expect shown.sorted() == recorded.sorted()

  // One plate is long, so a list that was cut short would be noticed.
  expect game.catalog.plates().any(plate => plate.blooms.size > 12)
}
