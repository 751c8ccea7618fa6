// The steps and questions that page tests share. The games that they open are in staging.tests.
import json
import test_tabs { BrowserTab, css, open_tab, wait }
import ./rules/game { Game }

// Windows from the narrowest phone up, with some on each side of where the styles change.
pub const window_widths: List<Int> = [
  320, 340, 360, 390, 430, 559, 560, 639, 640, 700, 959, 960, 1280,
]

// The text of the one element that matches.
pub fn text_of(tab: BrowserTab, selector: Str) -> Text {
  [text] = tab.texts(css(selector)) else panic("{selector} doesn't match just one element")
  text
}

pub fn open_game(game: Game) -> BrowserTab {
  tab = open_tab("/")
  tab.store(:unsent, "game", json.encode(game))
  tab
}

pub fn turn_season(tab: BrowserTab) {
  tab.click(css(".sky .primary"))
  wait(1s)
}

pub fn start_new_garden(tab: BrowserTab) {
  tab.click("How to play")
  tab.click("Start a new garden")
  tab.click("Dig it all up")
}
