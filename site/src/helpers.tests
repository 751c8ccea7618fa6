// What the page tests share.
import json
import test_tabs { BrowserTab, css, open_tab, wait }
import ./rules/game { Game }

// The text of the one element that matches.
pub fn text_of(tab: BrowserTab, selector: Str) -> Text {
  [text] = tab.texts(css(selector)) else panic("{selector} doesn't match just one element")
  text
}

pub fn open_game(game: Game) -> BrowserTab {
  tab = open_tab("/")
  tab.store(:unsent, "game", json.encode(game))
  tab
}

pub fn turn_season(tab: BrowserTab) {
  tab.click(css(".sky .primary"))
  wait(1s)
}
