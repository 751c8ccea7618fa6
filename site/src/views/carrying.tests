import test_tabs { css, open_tab }
import ../helpers { open_game, text_of, turn_season }
import ../rules/game { Game }

with test_tabs

test "a dragged bulb changes places with another, or goes to the shelf and back" {
  tab = open_tab("/")
  turn_season(tab)
  tab.drag(css("#plot-5"), css("#plot-2"))
  expect text_of(tab, "#plot-2 .tag") == "Gouda 280 az"
    and text_of(tab, "#plot-5 .tag") == "Liefkens 265 az"
  tab.drag(css("#plot-5"), css(".shelf"))
  expect tab.texts(css(".shelf .tag")) == ["Liefkens 265 az"]
  tab.drag(css(".shelf .plot"), css("#plot-8"))
  expect text_of(tab, "#plot-8 .tag") == "Liefkens 265 az"
  expect tab.count(css("#card, .in-hand, .toast")) == 0
}

test "a drag moves nothing in spring, or if it's dropped astray or broken off" {
  tab = open_tab("/")
  tab.drag(css("#plot-5"), css("#plot-3"))
  expect text_of(tab, "#plot-5 .name") == "Gouda"
  turn_season(tab)
  tab.drag(css("#plot-5"), css(".meadow p"))

  tab.point_at(css("#plot-5"), 40, 40)
  tab.pointer_down()
  tab.point_at(css("#plot-3"), 40, 40)
  expect tab.count(css(".in-hand")) == 1 and tab.count(css("#plot-3.aimed")) == 1
  tab.press("escape")
  tab.pointer_up()
  expect text_of(tab, "#plot-5 .name") == "Gouda" and tab.is_disabled("Undo")
  expect tab.count(css(".in-hand, .aimed")) == 0
}

// On a narrow screen the card lies over the canal bed and the shelf.
fn open_with_card_over_beds() -> test_tabs.BrowserTab {
  var game = Game(1)
  for id in [0, 1] { _ = game.sell(id) }
  game.lease_canal_bed()
  game.lift()
  game.move(8, none)
  tab = open_game(game)
  tab.resize(390, 740)
  tab.click(css("#plot-2"))
  tab
}

test "a bulb that's dropped on the card doesn't go to a place that's hidden under it" {
  set_time_limit(120s)
  tab = open_with_card_over_beds()
  for hidden in [".shelf", "#plot-14"] {
    expect tab.bounding_box(css(hidden)).y > tab.bounding_box(css("#card")).y
    tab.point_at(css("#plot-2"), 20, 20)
    tab.pointer_down()
    tab.point_at(css(hidden), 20, 20)
    expect tab.count(css(".in-hand")) == 1 and tab.count(css(".aimed")) == 0
    tab.pointer_up()
    expect tab.is_disabled("Undo")
  }

  tab.drag(css("#plot-2"), css("#plot-3"))
  expect text_of(tab, "#plot-3 .name") == "Liefkens"
}

test "the keyboard never rests on a place that's hidden under the card" {
  set_time_limit(120s)
  tab = open_with_card_over_beds()
  for _ in 0..20 {
    tab.press("shift+tab")
    focused = tab.bounding_box(css("button:focus"))
    expect 0.0 < focused.y + focused.height / 2.0 < tab.bounding_box(css("#card")).y
  }
}
