// The steps and questions that page tests share. The games that they open are in staging.tests.
// Every test counts the plots from 0, as their ids do, so `#plot-0` is the player's plot 1.
import json
import test_tabs { BrowserTab, css, open_blank_tab, open_tab, wait }
import ./rules/game { Game }

// Windows from the narrowest phone up, with some on each side of where the styles change.
pub const window_widths: List<Int> = [
  320, 340, 360, 390, 430, 559, 560, 639, 640, 700, 959, 960, 1280,
]

// The text of the one element that matches.
pub fn text_of(tab: BrowserTab, selector: Str) -> Text {
  [text] = tab.texts(css(selector)) else panic("{selector} doesn't match just one element")
  text
}

pub fn open_game(game: Game) -> BrowserTab {
  tab = open_tab("/")
  tab.store(:unsent, "game", json.encode(game))
  tab
}

// Earlier versions of the page kept their save in another area.
pub fn open_after_upgrade(saved: Str) -> BrowserTab {
  tab = open_blank_tab()
  tab.store(:local, "game", saved)
  tab.visit("/")
  tab
}

// Another tab saves a game, and word of it hasn't yet reached this one.
pub fn save_unheard(tab: BrowserTab, game: Game) {
  tab.store(:unsent, "game", json.encode(game), is_heard: false)
}

pub fn turn_season(tab: BrowserTab) {
  tab.click(css(".sky .primary"))
  wait(1s)
}

pub fn start_new_garden(tab: BrowserTab) {
  tab.click("How to play")
  tab.click("Start a new garden")
  tab.click("Dig it all up")
}

// Sells the first garden's small broken Gouda, at its full price.
pub fn sell_first(tab: BrowserTab) {
  tab.click(css("#plot-0"))
  tab.click("Sell for ƒ492")
}

pub fn shelve(tab: BrowserTab, plot: Int) {
  tab.click(css("#plot-{plot}"))
  tab.click("Shelve")
}

// Each mark in the beds, after its plot, as in "5 wanted if broken".
pub fn bed_marks(tab: BrowserTab) -> List<Text> {
  List
    .filled_by(12, plot => plot)
    .flat_map(plot => tab.texts(css("#plot-{plot} .wanted")).map(mark => "{plot} {mark}"))
}

// The terms of the collector who is waiting for an answer.
pub fn caller(tab: BrowserTab) -> Text { text_of(tab, ".offer .terms") }
