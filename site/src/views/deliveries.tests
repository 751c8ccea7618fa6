// Delivering a flower, from its mark in the bed to its line in the ledger.
import json
import test_tabs { BrowserTab, css }
import ../helpers { bed_marks, open_game, save_unheard, sell_first, text_of, turn_season }
import ../rules/bulb { Bulb }
import ../rules/collectors { Wish }
import ../rules/game { Game }
import ../rules/genes { Genes }
import ../staging { accepting, holding, luck_for, parrot, with_bulb }

with test_tabs

fn choices_at(tab: BrowserTab, plot: Int) -> List<Text> {
  tab.click(css("#plot-{plot}"))
  tab.texts(css(".choices button"))
}

test "a flower that visibly fits is marked, and its delivery counts as a sale" {
  tab = open_game(holding(:broken_color(:flamed, :crimson)))
  expect bed_marks(tab) == ["0 wanted", "1 wanted"]
  expect choices_at(tab, 5) == ["Sell for ƒ22", "Save seed…"]
  expect choices_at(tab, 0)
    == ["Deliver to Merchant Trip for ƒ1,476", "Sell for ƒ492", "Save seed…"]
  tab.click("Deliver to Merchant Trip for ƒ1,476")
  expect text_of(tab, "#purse") == "ƒ1,536" and tab.count(css(".held, .offer, #plot-0 .tag")) == 0
  expect tab.texts(css(".met")) == ["Sell a flower (done)", "Sell one flower for ƒ1,000 (done)"]
  expect bed_marks(tab) == [] and choices_at(tab, 1) == ["Sell for ƒ328", "Save seed…"]

  tab.click("Catalog")
  tab.click(css("#plate-1"))
  expect tab.texts(css(".blooms li")) == ["1623 · ƒ492 sold ƒ1,476", "1623 · ƒ492"]
  tab.click("Close")
  tab.click("Garden")
  tab.click("Undo")
  expect text_of(tab, "#purse") == "ƒ60" and text_of(tab, ".held b") == "Merchant Trip"
  expect bed_marks(tab) == ["0 wanted", "1 wanted"]
}

test "a sale at market lowers a collector's price, and the ledger names the collector" {
  tab = open_game(holding(:broken_color(:flamed, :crimson)))
  sell_first(tab)
  tab.click(css("#plot-1"))
  tab.click("Deliver to Merchant Trip for ƒ984")
  tab.click("Ledger")
  expect tab.texts(css("tbody tr:has(.named)")) == [
    "1623 Generael Gouda to Merchant Trip Flamed crimson on white, cupped petals ƒ984 ƒ246",
    "1623 Generael Gouda Flamed crimson on white, cupped petals ƒ492 ƒ246",
  ]
}

test "a plain wish takes only a plain flower of its form, that hasn't been left to seed" {
  tab = open_game(holding(:plain(:scarlet, :pointed)))
  delivery = "Deliver to {text_of(tab, ".held b")} for ƒ120"
  expect bed_marks(tab) == ["11 wanted"]
  expect choices_at(tab, 6) == ["Sell for ƒ225", "Save seed…"]
  expect choices_at(tab, 10) == ["Sell for ƒ22", "Save seed…"]
  expect choices_at(tab, 11) == [delivery, "Sell for ƒ15", "Save seed…"]
  tab.click("Save seed…")
  tab.click("Its own")
  expect bed_marks(tab) == [] and tab.count(css(".choices button")) == 0
}

test "no flower is marked for a caller who hasn't been accepted, and a mark outlasts the lifting" {
  tab = open_game(Game(luck_for([(1623, :plain(:violet, :cup))])))
  expect bed_marks(tab) == []
  tab.click("Accept")
  expect bed_marks(tab) == ["4 wanted"]
  turn_season(tab)
  expect bed_marks(tab) == ["4 wanted"]
}

test "a delivery makes room for a fourth caller, that spring or that autumn" {
  luck = luck_for([(1624, :plain(:violet, :cup))])
  tab = open_game(accepting(luck, [1623, 1624, 1625], until: 1626))
  caller = text_of(tab, ".offer .terms")
  expect tab.is_disabled("Accept")
  tab.click(css("#plot-4"))
  tab.click("Deliver to {tab.texts(css(".held b"))[1]} for ƒ240")
  if each(false, true) { turn_season(tab) } else { tab.reload() }
  tab.click("Accept")
  expect tab.count(css(".held")) == 3 and tab.texts(css(".held .terms"))[2] == caller
}

test "a commission that's filled in its due spring costs nothing at the lifting" {
  tab = open_game(accepting(luck_for([(1624, :plain(:violet, :cup))]), [1624], until: 1628))
  tab.click(css("#plot-4"))
  tab.click(css(".delivery"))
  turn_season(tab)
  expect text_of(tab, ".sky h2") == "Autumn 1628" and text_of(tab, "#purse") == "ƒ300"
}

// The spring of 1628, with the first flamed sable parrot on white in plot 10, and these wishes
// held.
fn with_finest_flower(wishes: [(Int, Wish)]) -> Game {
  game = accepting(luck_for(wishes), wishes.map(it => it.0), until: 1628)
  was = game.garden.tulip(parrot).bulb
  finest = Genes { ..was.genes, color: :sable, ground: :white, streak: :flamed }
  with_bulb(game, parrot, Bulb(was.variety, finest, 200, health: :sick(0)))
}

test "a flower that fits two commissions fills the one that's chosen, and that's saved" {
  tab = open_game(with_finest_flower([
    (1627, :broken_color(:flamed, :sable)), (1628, :broken_form(:flamed, :parrot)),
  ]))
  names = tab.texts(css(".held b"))
  expect choices_at(tab, 10) == [
    "Deliver to {names[0]} for ƒ9,147",
    "Deliver to {names[1]} for ƒ9,147",
    "Sell for ƒ3,049",
    "Save seed…",
  ]
  chosen = each(0, 1)
  tab.click("Deliver to {names[chosen]} for ƒ9,147")
  tab.reload()
  expect tab.count(css("#refused, #plot-10 .tag")) == 0 and text_of(tab, "#purse") == "ƒ9,207"
  expect text_of(tab, ".held b") == names[1 - chosen]
}

test "a flower isn't delivered for less than its button says" {
  var elsewhere = holding(:broken_color(:flamed, :crimson))
  tab = open_game(elsewhere)
  tab.click(css("#plot-0"))
  _ = elsewhere.sell(1)
  save_unheard(tab, elsewhere)
  tab.click("Deliver to Merchant Trip for ƒ1,476")
  expect tab.stored(:unsent, "game") == json.encode(elsewhere)
  expect choices_at(tab, 0)[0] == "Deliver to Merchant Trip for ƒ984"
}

test "three collectors' buttons fit a phone's card" {
  set_time_limit(120s)
  flamed_parrot: Wish = :broken_form(:flamed, :parrot)
  tab = open_game(with_finest_flower([
    (1626, flamed_parrot),
    (1627, :broken_color(:flamed, :sable)),
    (1628, flamed_parrot),
  ]))
  tab.resize(360, 740)
  tab.click(css("#plot-10"))
  card = tab.bounding_box(css("#card"))
  expect tab.count(css(".delivery")) == 3 and not tab.overflows_horizontally(css("html, #card"))
  for label in tab.texts(css(".choices button")) {
    button = tab.bounding_box(label)
    expect card.y < button.y and button.y + button.height <= 740.0
  }
}
