import test_tabs { css, open_tab }
import ../helpers { text_of, turn_season }

with test_tabs

test "a dragged bulb changes places with another, or goes to the shelf and back" {
  tab = open_tab("/")
  turn_season(tab)
  tab.drag(css("#plot-5"), css("#plot-2"))
  expect text_of(tab, "#plot-2 .tag") == "Gouda 280 az"
    and text_of(tab, "#plot-5 .tag") == "Liefkens 265 az"
  tab.drag(css("#plot-5"), css(".shelf"))
  expect tab.texts(css(".shelf .tag")) == ["Liefkens 265 az"]
  tab.drag(css(".shelf .plot"), css("#plot-8"))
  expect text_of(tab, "#plot-8 .tag") == "Liefkens 265 az"
  expect tab.count(css("#card, .in-hand, .toast")) == 0
}

test "a drag moves nothing in spring, or if it's dropped astray or broken off" {
  tab = open_tab("/")
  tab.drag(css("#plot-5"), css("#plot-3"))
  expect text_of(tab, "#plot-5 .name") == "Gouda"
  turn_season(tab)
  tab.drag(css("#plot-5"), css(".meadow p"))

  tab.point_at(css("#plot-5"), 40, 40)
  tab.pointer_down()
  tab.point_at(css("#plot-3"), 40, 40)
  expect tab.count(css(".in-hand")) == 1 and tab.count(css("#plot-3.aimed")) == 1
  tab.press("escape")
  tab.pointer_up()
  expect text_of(tab, "#plot-5 .name") == "Gouda" and tab.is_disabled("Undo")
  expect tab.count(css(".in-hand, .aimed")) == 0
}
