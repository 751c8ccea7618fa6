import test_tabs { css, open_tab }
import ../helpers { open_game, sell_first, shelve, text_of, turn_season }
import ../rules/bulb { Weight }
import ../rules/game { Game }
import ../rules/genes { Streak }
import ../staging { large_broken, lifted, van_der_eyck, with_streak, with_weight }

with test_tabs

test "a card tells a sick tulip's prospects" {
  tab = open_tab("/")
  tab.click(css("#plot-1"))
  expect text_of(tab, "#card h2") == "Generael Gouda"
  expect tab.is_visible("Flamed crimson on white, cupped petals")
  expect text_of(tab, "#weight") == "230 azen"
  expect text_of(tab, "#health")
    == "Sick. It will cost 70 azen this year, and more each year after."

  // It will weigh 250, 245, 215, 160 and 80, and then be gone.
  expect text_of(tab, "#outlook")
    == "Left here, it will weigh 250 in autumn 1623 and wither in 1628."
  tab.press("escape")
  expect tab.count(css("#card")) == 0 and tab.is_focused(css("#plot-1"))
}

test "a sick bulb's cost is given for the year in which it will be paid" {
  tab = open_tab("/")
  for (year, cost) in [("this year", 70), ("next year", 95), ("this year", 95)] {
    tab.click(css("#plot-1"))
    expect text_of(tab, "#health")
      == "Sick. It will cost {cost} azen {year}, and more each year after."
    turn_season(tab)
  }
}

test "a sale fills the purse, and lowers the price of its likes alone" {
  tab = open_tab("/")
  sell_first(tab)
  expect text_of(tab, "#purse") == "ƒ552" and tab.count(css("#card")) == 0
  expect tab.texts(css(".plot b"))[..4] == ["ƒ328", "ƒ16", "ƒ30", "ƒ22"]
  expect tab.is_disabled("Lease them for ƒ800")

  tab.click(css("#plot-1"))
  expect text_of(tab, "#price") == "ƒ328, since you've sold 1 like it."
  tab.click("Sell for ƒ328")
  tab.click("Lease them for ƒ800")
  expect text_of(tab, "#purse") == "ƒ80" and tab.count(css(".plot")) == 18
}

test "a sick bulb's daughter is sick too, and is left in hand to plant" {
  tab = open_tab("/")
  turn_season(tab)
  tab.click(css("#plot-0"))
  expect tab.is_disabled("Too light to divide")
  tab.click(css("#plot-1"))
  tab.click("Divide into 150 and 100")
  expect tab.texts(css(".shelf .plot")) == ["Gouda 100 az sick"]
  expect text_of(tab, "#outlook") == "Left on the shelf, it will wither in 1624."

  tab.click(css("#plot-3"))
  expect text_of(tab, "#plot-3 .tag") == "Gouda 100 az sick" and tab.count(css(".shelf .plot")) == 0
  expect text_of(tab, "#plot-4 .risk") == "50% risk"
}

test "the card warns of a daughter who won't flower next spring" {
  set_time_limit(120s)
  (weight, label, is_warned) = each(
    (199, "Too light to divide", false),
    (200, "Divide into 120 and 80", true),
    (249, "Divide into 150 and 99", true),
    (250, "Divide into 150 and 100", false),
  )
  tab = open_game(with_weight(lifted(Game(1)), large_broken, Weight(weight)))
  tab.click(css("#plot-1"))
  expect tab.is_visible(label)
  expect tab.is_visible("Its daughter would be too light to flower next spring.") == is_warned
  if weight >= 200 {
    tab.click(label)
    tab.click(css("#plot-3"))
    turn_season(tab)
    expect tab.count(css("#plot-3 .flower")) == if is_warned { 0 } else { 1 }
  }
}

test "a bulb can be shelved and composted, but not moved in spring" {
  tab = open_tab("/")
  tab.click(css("#plot-9"))
  expect tab.is_visible("It's too light to flower this year.")
  tab.click(css("#plot-8"))
  expect tab.is_visible("That has to wait until the bulbs are lifted.")

  turn_season(tab)
  tab.click(css("#plot-2"))
  expect text_of(tab, "#outlook")
    == "Left here, it will weigh 370 in autumn 1624, unless it sickens."
  tab.click("Shelve")
  tab.click(css(".shelf .plot"))
  expect text_of(tab, "#outlook") == "Left on the shelf, it will weigh 235 in autumn 1624."
  tab.click("Compost")
  expect tab.count(css(".plot b")) == 8
}

test "a card goes when another tab sells its tulip" {
  (first, second) = (open_tab("/"), open_tab("/"))
  first.click(css("#plot-0"))
  sell_first(second)
  expect first.count(css("#card")) == 0 and text_of(first, "#purse") == "ƒ552"
}

test "a clean tulip's streak is told only if its variety has broken before" {
  tab = open_tab("/")
  tab.click(css("#plot-5"))
  expect text_of(tab, "#promise") == "ƒ492, flamed."
  tab.click(css("#plot-2"))
  expect text_of(tab, "#promise") == "ƒ168 to ƒ369, by how it breaks."
}

test "the drawings follow the bulb's weight and health" {
  tab = open_tab("/")
  expect tab.count(css("#plot-1 .mottle")) == 2 and tab.count(css("#plot-5 .mottle")) == 0
  tab.click(css("#plot-5"))
  expect tab.attribute(css(".load"), "style")?.contains("width: 42%") == true
  expect text_of(tab, "#health") == "Clean and steady. It stores 80 azen a year."
  turn_season(tab)
  expect tab.count(css(".plot .blemish")) == 3 and tab.count(css(".plot .offset")) == 5
}

// All that the page says of a clean tulip, and of its daughter, who sickens too light to flower.
fn said_while_hiding(streak: Streak) -> List<Text> {
  var game = with_streak(lifted(Game(1)), van_der_eyck, streak)
  daughter = game.divide(van_der_eyck)
  game.move(daughter, 7)
  game.wait_for_spring()
  sick = game.garden.tulip(daughter).bulb
  expect sick.is_sick() and not sick.can_flower() and sick.genes.streak == streak

  tab = open_game(game)
  var said = List<Text>()
  for season in 0..2 {
    for plot in [4, 7] {
      tab.focus(css("#plot-{plot}"))
      tab.press("enter")
      expect text_of(tab, "#card h2") == "van der Eyck"
      expect tab.count(css("#card [data-streak], #plot-{plot} [data-streak]")) == 0
      said.push(tab.screen())
    }

    if season == 0 { turn_season(tab) }
  }

  said
}

test "the page says the same, whichever streak a variety is hiding" {
  set_time_limit(120s)
  expect said_while_hiding(:feathered) == said_while_hiding(:flamed)
}

fn first_and_third(tab: test_tabs.BrowserTab) -> List<Text> {
  tab.texts(css("#plot-0 .tag, #plot-2 .tag"))
}

test "two bulbs change places by tapping, and one Undo puts both back" {
  set_time_limit(120s)
  tab = test_tabs.open_blank_tab()
  tab.add_touch_screen()
  tab.resize(360, 740)
  tab.visit("/")
  turn_season(tab)
  for target in [css("#plot-0"), "Swap…", css("#plot-2")] { tab.tap(target) }
  expect first_and_third(tab) == ["Liefkens 265 az", "Gouda 125 az sick"]
  expect tab.count(css("#card, .swappable")) == 0
  tab.tap("Undo")
  expect first_and_third(tab) == ["Gouda 125 az sick", "Liefkens 265 az"]
    and tab.is_disabled("Undo")
}

test "two bulbs change places by the keyboard alone" {
  tab = open_tab("/")
  turn_season(tab)
  tab.focus(css("#plot-0"))

  // The card's buttons are Close, Rename and Swap, as this bulb can't divide.
  for key in ["enter", "tab", "tab", "tab", "enter"] { tab.press(key) }
  expect tab.is_focused(css("#plot-0")) and tab.count(css(".swappable")) == 8
  expect text_of(tab, "#placing") == "Now choose the bulb to change places with."
  for key in ["tab", "tab", "enter"] { tab.press(key) }
  expect first_and_third(tab) == ["Liefkens 265 az", "Gouda 125 az sick"]
  expect tab.is_focused(css("#plot-2"))
}

test "a planted bulb and a shelved one change places, whichever is chosen first" {
  var game = lifted(Game(1))
  for id in [3, 4] { game.move(id, none) }
  tab = open_game(game)
  (first, second) = each(("#plot-2", "#shelved-3"), ("#shelved-3", "#plot-2"))
  for target in [css(first), "Swap…", css(second)] { tab.click(target) }
  expect text_of(tab, "#plot-2 .name") == "van der Eyck" and tab.is_focused(css("#plot-2"))
  expect tab.texts(css(".shelf .name")) == ["Liefkens", "Gouda"]
}

test "pressing another bulb only opens its card, if no swap is asked for or it's called off" {
  tab = open_tab("/")
  turn_season(tab)
  tab.click(css("#plot-0"))
  match each("never", "button", "escape") {
    "button" => for _ in 0..2 { tab.click("Swap…") }
    "escape" => {
      tab.click("Swap…")
      tab.press("escape")
      tab.click(css("#plot-0"))
    }
    else => {}
  }

  tab.click(css("#plot-2"))
  expect text_of(tab, "#card h2") == "Liefkens" and tab.is_disabled("Undo")
}

test "an empty plot says what it's for, and a second press on a tulip closes its card" {
  tab = open_tab("/")
  tab.click(css("#plot-3"))
  expect text_of(tab, ".toast")
    .contains("This plot is empty. In autumn, choose a bulb and then a plot to plant it in.")
  expect tab.is_disabled("Undo")
  tab.click(css("#plot-0"))
  expect text_of(tab, "#card h2") == "Generael Gouda"
  tab.click(css("#plot-0"))
  expect tab.count(css("#card")) == 0 and tab.is_focused(css("#plot-0"))
}

test "a shelved bulb can swap only with a planted one" {
  tab = open_tab("/")
  turn_season(tab)
  for plot in [4, 5] { shelve(tab, plot) }
  tab.click(css("#shelved-3"))
  tab.click("Swap…")
  expect tab.count(css(".bed .swappable")) == 7 and tab.count(css(".shelf .swappable")) == 0
  tab.click(css("#shelved-4"))
  expect text_of(tab, "#card h2") == "Gouda" and tab.count(css(".swappable")) == 0
  tab.click("Undo")
  expect text_of(tab, "#plot-5 .tag") == "Gouda 280 az"
  expect tab.texts(css(".shelf .name")) == ["van der Eyck"]
}
