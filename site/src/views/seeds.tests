import test_tabs { css, open_tab }
import ../helpers { open_game, shelve, text_of, turn_season }
import ../rules/game { Game }
import ../staging { idled }

with test_tabs

test "seed is sown, grows for three years, and flowers plain though its mother was broken" {
  set_time_limit(120s)
  tab = open_tab("/")
  tab.click(css("#plot-1"))
  tab.click("Save seed…")
  expect tab.texts(css(".father"))
    == ["Its own", "Liefkens", "van der Eyck", "Brabanson", "Catelijn"]
  tab.click("Catelijn")
  expect tab.texts(css(".trays li")) == ["Gouda × Catelijn flowers 1626", "empty", "empty"]
  expect text_of(tab, "#plot-1 b") == "in seed" and not tab.is_visible("Sell for ƒ492")
  expect text_of(tab, "#outlook").contains("it will weigh 210 in autumn 1623")

  for _ in 0..5 { turn_season(tab) }
  expect tab.texts(css(".trays li")) == ["empty", "empty", "empty"]
  expect tab.texts(css(".shelf .plot"))
    == ["? Bolwerk 120 az", "? Coornhart 120 az", "? Pottebacker 120 az"]
  shelve(tab, 11)
  tab.click(css("#shelved-9"))
  expect tab.is_visible("Nobody has seen its flower yet")
    and tab.count(css("#price, #card .flower")) == 0

  // The far corner is out of the aphids' reach, so the seedling shows how it was born.
  tab.click(css("#plot-11"))
  expect tab.count(css("#plot-11 .risk")) == 0
  turn_season(tab)
  tab.click("Go on to spring")
  expect tab.count(css("#plot-11 .flower")) == 1 and tab.count(css("#plot-11 [data-streak]")) == 0
}

test "nothing is sown if the choice is canceled, or once the trays are full" {
  tab = open_tab("/")
  tab.click(css("#plot-0"))
  tab.click("Save seed…")
  tab.press("escape")
  expect tab.is_visible("Sell for ƒ492") and tab.count(css(".sprout")) == 0

  for plot in [1, 2, 4] {
    tab.click(css("#plot-{plot}"))
    tab.click("Save seed…")
    tab.click("Its own")
  }

  tab.click(css("#plot-0"))
  expect tab.is_disabled("No free tray") and tab.count(css(".sprout")) == 9
}

test "the trays, the ledger and the seedlings' plates call a renamed parent by its new name" {
  set_time_limit(120s)
  tab = open_tab("/")
  for target in [
    css("#plot-0"), "Sell for ƒ492", css("#plot-1"), "Save seed…", "Catelijn", css("#plot-4"),
    "Save seed…", "Its own", css("#plot-5"), "Rename",
  ] {
    tab.click(target)
  }

  tab.type("Name of this variety", "Semper")
  tab.click("Name it")
  expect tab.texts(css(".trays span")) == ["Semper × Catelijn", "van der Eyck alone", "empty"]
  tab.click("Ledger")
  expect text_of(tab, ".named") == "Generael Semper"
  tab.click("Garden")

  for _ in 0..5 { turn_season(tab) }
  for (seedling, plot) in [("Bolwerk", 3), ("Oudenaerde", 8)] {
    tab.click(css(".shelf .plot", showing: seedling))
    tab.click(css("#plot-{plot}"))
  }

  turn_season(tab)
  for button in ["Go on to spring", "Catalog"] { tab.click(button) }
  for (seedling, parents) in [
    ("Bolwerk", "Semper × Catelijn"), ("Oudenaerde", "van der Eyck alone"),
  ] {
    tab.click(css(".plate", showing: seedling))
    expect text_of(tab, "#history") == "Sown in 1623, from {parents}. You have 1 bulb."
    tab.click("Close")
  }
}

test "seed is called too late only while the trade lasts, and would end before it flowers" {
  (year, is_late) = each((1634, false), (1635, true), (1637, true), (1638, false))
  tab = open_game(idled(Game(1), until: year))
  for target in [css("#plot-4"), "Save seed…"] { tab.click(target) }
  expect tab.is_visible("They'll flower too late for the trade, which ends in 1637.") == is_late
}
