// README.md's example, played as it's written.
import test_tabs { BrowserTab, css }
import ./helpers { open_game, text_of }
import ./rules/game { Game }

with test_tabs

const readme: Str = embed "../../README.md"

fn press(tab: BrowserTab, button: Str) {
  expect readme.contains("**{button}**")
  tab.click(button)
}

// The page shows the text there, and the README gives it in these words.
fn check(tab: BrowserTab, selector: Str, text: Str, in_words: Str) {
  expect text_of(tab, selector) == text and readme.contains(in_words.replace("…", text))
}

// Returns whether the daughter broke.
fn play_first_year(luck: Int) -> Bool {
  tab = open_game(Game(luck))
  check(tab, "#purse", "ƒ60", "the same bulbs and …")
  tab.click(css("#plot-0"))
  press(tab, "Sell for ƒ492")
  check(tab, "#purse", "ƒ552", "Your purse holds …")
  check(tab, "#plot-1 b", "ƒ328", "in plot 2 falls to …")

  tab.click(css("#plot-1"))
  for button in ["Save seed…", "Catelijn"] { press(tab, button) }
  check(tab, ".trays li:first-child span", "Gouda × Catelijn", "A tray now holds …")
  expect text_of(tab, ".trays b") == "flowers 1626" and readme.contains("which flowers in 1626")

  press(tab, "Lift the bulbs")
  test_tabs.wait(1s)
  tab.click(css("#plot-5"))
  check(tab, "#weight", "280 azen", "in plot 6 weighs …")
  press(tab, "Divide into 168 and 112")
  tab.click(css("#plot-0"))
  check(tab, "#plot-0 .risk", "75% risk", "she has a …")

  press(tab, "Wait for spring")
  check(tab, "#plot-5 b", "ƒ22", "flowers plain at …")
  has_broken = tab.count(css("#plot-0 [data-streak]")) == 1
  if has_broken {
    check(tab, "#plot-0 b", "ƒ328", "… if she has broken")
  } else {
    check(tab, "#plot-0 b", "ƒ22", "… if she hasn't")
  }

  tab.close()
  has_broken
}

test "the first year runs as the README shows, whether or not the daughter breaks" {
  set_time_limit(120s)
  outcomes = List.filled_by(8, play_first_year)
  expect outcomes.has(true) and outcomes.has(false)
}
