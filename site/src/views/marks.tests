// Autumn's marks, in the beds, on the shelf and on the pedlar's lots, and what a card says of them.
import json
import test_tabs { BrowserTab, css }
import ../helpers { bed_marks, open_game, text_of, turn_season }
import ../rules/bulb { Weight }
import ../rules/collectors { Wish }
import ../rules/game { Game }
import ../rules/genes { Streak }
import ../staging {
  accepting, holding, large_broken, lifted, luck_for, van_der_eyck, with_purse, with_streak,
  with_weight,
}

with test_tabs

const flamed_crimson: Wish = :broken_color(:flamed, :crimson)
const gouda_marks: List<Text> = ["0 wanted", "1 wanted", "5 wanted if broken"]

fn buyers_at(tab: BrowserTab, place: Str) -> List<Text> {
  tab.click(css(place))
  tab.texts(css("#buyers p"))
}

test "lifting marks the bulbs that fit as they are, and those that would if they broke" {
  tab = open_game(holding(flamed_crimson))
  expect buyers_at(tab, "#plot-5") == []
  turn_season(tab)
  expect bed_marks(tab) == gouda_marks
  for place in ["#plot-0", "#plot-1"] {
    expect buyers_at(tab, place) == ["Merchant Trip would pay ƒ1,476 as it is."]
  }

  expect buyers_at(tab, "#plot-5") == ["Merchant Trip would pay ƒ1,476 if it breaks."]
  expect buyers_at(tab, "#plot-2") == []
}

test "a card gives today's price, and looking at it changes nothing" {
  var game = holding(flamed_crimson)
  _ = game.sell(0)
  game.lift()
  tab = open_game(game)
  expect buyers_at(tab, "#plot-1") == ["Merchant Trip would pay ƒ984 as it is."]
  expect buyers_at(tab, "#plot-5") == ["Merchant Trip would pay ƒ984 if it breaks."]
  expect tab.stored(:unsent, "game") == json.encode(game) and tab.is_disabled("Undo")
}

test "a daughter is marked only if she's heavy enough to flower" {
  (weight, daughter) = each((250, "wanted Gouda 100 az sick"), (249, "Gouda 99 az sick"))
  tab = open_game(with_weight(lifted(holding(flamed_crimson)), large_broken, Weight(weight)))
  tab.click(css("#plot-1"))
  tab.click("Divide into 150 and {weight - 150}")
  expect bed_marks(tab) == gouda_marks and text_of(tab, ".shelf .plot") == daughter
}

test "a plain bulb is wanted though it was left to seed, and whatever its plot's risk" {
  var game = holding(:plain(:scarlet, :pointed))
  if each(false, true) { game.sow(8, 8) }
  tab = open_game(game)
  turn_season(tab)
  expect bed_marks(tab) == ["11 wanted"]
  expect buyers_at(tab, "#plot-11")
    == ["{text_of(tab, ".held b")} would pay ƒ120 if it stays clean."]
  tab.click(css("#plot-7"))
  expect bed_marks(tab) == ["7 wanted"] and text_of(tab, "#plot-7 .risk") == "85% risk"
}

test "the marks come with accepting, go with Undo, and outlast a reload" {
  tab = open_game(lifted(Game(luck_for([(1623, flamed_crimson)]))))
  expect tab.count(css(".wanted")) == 0
  tab.click("Accept")
  expect bed_marks(tab) == gouda_marks
  tab.click("Undo")
  expect tab.count(css(".wanted")) == 0
  tab.click("Accept")
  tab.reload()
  expect bed_marks(tab) == gouda_marks
}

// Autumn 1624, with commissions for a plain crimson cup and for a flamed crimson.
fn holding_both() -> Game {
  luck = luck_for([(1623, :plain(:crimson, :cup)), (1624, flamed_crimson)])
  lifted(accepting(luck, [1623, 1624], until: 1624))
}

test "a bulb that earns both marks shows only that it's wanted, and its card names both collectors" {
  tab = open_game(holding_both())
  names = tab.texts(css(".held b"))
  expect text_of(tab, "#plot-5 .wanted") == "wanted"
  expect buyers_at(tab, "#plot-5")
    == ["{names[0]} would pay ƒ176 if it stays clean.", "{names[1]} would pay ƒ1,476 if it breaks."]
}

// In 1623 this luck brings a wish for a marbled rose, and a pedlar who has one.
fn offered_a_marbled_rose() -> Game {
  with_purse(lifted(accepting(1174, [1623], until: 1623)), 201)
}

test "a wanted lot hands its mark to the bulb on the shelf" {
  tab = open_game(offered_a_marbled_rose())
  expect text_of(tab, ".lot:has(.wanted)")
    == "Marbled rose on white, cupped petals Sick, 150 azen wanted Buy ƒ201"
  tab.click("Buy ƒ201")
  expect text_of(tab, ".shelf .wanted") == "wanted" and tab.count(css(".lot .wanted")) == 0
  expect buyers_at(tab, "#shelved-9") == ["Madam Olycan would pay ƒ504 as it is."]
  tab.click("Undo")
  expect text_of(tab, ".lot .wanted") == "wanted"
}

test "spring marks only what can be delivered, and a filled commission marks nothing" {
  tab = open_game(lifted(holding(flamed_crimson)))
  turn_season(tab)
  expect bed_marks(tab) == ["0 wanted", "1 wanted"]
  tab.click(css("#plot-0"))
  tab.click(css(".delivery"))
  turn_season(tab)
  expect text_of(tab, ".sky h2") == "Autumn 1624" and tab.count(css(".wanted")) == 0
}

test "a bulb on the shelf is marked in autumn, and not in spring" {
  var game = lifted(holding(flamed_crimson))
  for id in [1, 4] { game.move(id, none) }
  expect open_game(game).texts(css(".shelf .wanted")) == ["wanted", "wanted if broken"]
  game.wait_for_spring()
  expect open_game(game).texts(css(".shelf .plot")) == ["Gouda 250 az sick", "Gouda 280 az"]
}

// All that the page says with the clean van der Eyck chosen, while a flamed violet is wished for.
fn said_while_hiding(streak: Streak) -> Text {
  game = with_streak(lifted(holding(:broken_color(:flamed, :violet))), van_der_eyck, streak)
  expect game.garden.tulip(van_der_eyck).bulb.genes.streak == streak
  tab = open_game(game)
  tab.click(css("#plot-4"))
  tab.screen()
}

test "the page says the same, whether or not a hidden streak is the one that's wished for" {
  expect said_while_hiding(:flamed) == said_while_hiding(:feathered)
}

test "a clean lot isn't marked for the streak that it's hiding" {
  var luck = 0
  while Game(luck).caller()?.wish != :broken_color(Game(luck).lots()[1].genes.streak, :violet)
      or Game(luck).lots()[1].genes.color != :violet {
    luck += 1
  }

  tab = open_game(lifted(accepting(luck, [1623], until: 1623)))
  expect tab.count(css(".lot")) == 3 and tab.count(css(".lot .wanted")) == 0
}

test "the help shows both marks, and says which bulbs have none" {
  tab = test_tabs.open_tab("/")
  tab.click("How to play")
  expect tab.texts(css("#about-marks .wanted")) == ["wanted", "wanted if broken"]
  for rule in ["plant it beside the sick", "too light to flower", "haven't yet seen"] {
    expect tab.has_text(css("#about-marks"), rule)
  }
}

// A word that's left to screen readers has a box one pixel wide.
test "a mark's word and the masthead's are hidden only in a window that has no room for them" {
  set_time_limit(120s)
  tab = open_game(lifted(holding(flamed_crimson)))
  for width in [639, 640, 1199, 1200] {
    tab.resize(width, 800)
    for (place, least_width) in [(".masthead", 640), ("#plot-0", 640), ("#plot-5", 1200)] {
      words = tab.bounding_boxes(css("{place} .words"))
      expect not words.is_empty() and words.all(it => (it.width > 1.0) == (width >= least_width))
    }
  }
}

test "at any width, each mark stays in its plot, covers no weight or risk, and has its own shape" {
  set_time_limit(120s)
  var game = lifted(holding(flamed_crimson))
  for id in [1, 4] { _ = game.divide(id) }
  game.move(4, 7)
  tab = open_game(game)
  for width in [320, 390, 640, 960, 1200] {
    tab.resize(width, 800)
    for place in ["#plot-1", "#plot-7", "#shelved-9", "#shelved-10"] {
      (plot, mark) = (tab.bounding_box(css(place)), tab.bounding_box(css("{place} .wanted")))
      expect plot.x <= mark.x and mark.x + mark.width <= plot.x + plot.width
      expect tab.bounding_boxes(css("{place} :is(.tag, .risk)")).all(it => not it.overlaps(mark))
    }

    expect tab.bounding_box(css("#plot-7 .wanted")).width
      > tab.bounding_box(css("#plot-1 .wanted")).width
  }
}
