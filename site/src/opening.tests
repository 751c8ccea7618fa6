// The garden that the page opens by itself, when it has no save that it can read.
import test_tabs { BrowserTab, css, open_tab }
import ./helpers { start_new_garden, text_of }

with test_tabs

fn caller(tab: BrowserTab) -> Text { text_of(tab, ".offer .terms") }

test "the first caller is the same after a reload, and in a second tab" {
  tab = open_tab("/")
  tab.resize(390, 800)
  first = caller(tab)
  for _ in 0..3 {
    tab.reload()
    expect caller(tab) == first and tab.is_disabled("Undo")
    expect text_of(tab, "#first-step").starts_with("Choose a flower to begin.")
  }

  second = open_tab("/")
  expect caller(second) == first and caller(tab) == first and second.is_disabled("Undo")
  expect caller(open_tab("/", browser: "another")) != first
  start_new_garden(tab)
  expect caller(tab) != first and caller(second) == caller(tab)
}

test "after a refused save, a reload keeps the caller and the notice, and a move keeps the text" {
  tab = open_tab("/")
  tab.store(:unsent, "game", "damaged")
  tab.reload()
  first = caller(tab)
  tab.reload()
  expect caller(tab) == first and tab.has_text(css("#refused"), "couldn't be read")
  expect tab.stored(:unsent, "game") == "damaged"
  tab.click(css("#plot-0"))
  tab.click("Sell for ƒ492")
  expect caller(tab) == first and tab.count(css("#refused")) == 0
  expect tab.stored(:unsent, "game.unread") == "damaged"
}
