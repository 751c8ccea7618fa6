import test_tabs { css, open_tab }

test "the first spring's blooms are painted, and only the sick ones have streaks" with test_tabs {
  tab = open_tab("/")
  expect tab.count(css(".flower")) == 8
  expect tab.count(css(".flower[data-streak]")) == 3
}
