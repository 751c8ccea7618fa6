import json
import test_tabs { BrowserTab, css, open_tab }
import ../helpers { open_game, text_of, turn_season }
import ../rules/game { Game }
import ../rules/varieties
import ../staging { with_wide_names }

with test_tabs

test "a new name goes to the whole variety, and into the book" {
  tab = open_tab("/")
  tab.click(css("#plot-0"))
  tab.click("Rename")
  tab.type("Name of this variety", "  ")
  expect tab.is_disabled("Name it")
  tab.type("Name of this variety", " Ærtje ")
  tab.press("enter")
  expect text_of(tab, "#card h2") == "Generael Ærtje" and text_of(tab, "#plot-5 .name") == "Ærtje"
  tab.click("Catalog")
  expect text_of(tab, "#plate-1 .title") == "Generael Ærtje"
}

test "a half-written name is dropped by Escape, or by choosing another tulip" {
  tab = open_tab("/")
  tab.click(css("#plot-0"))
  tab.click("Rename")
  tab.type("Name of this variety", "Sem")
  tab.press("escape")
  expect text_of(tab, "#card h2") == "Generael Gouda"
  tab.click("Rename")
  tab.type("Name of this variety", "Sem")
  tab.click(css("#plot-2"))
  expect text_of(tab, "#card h2") == "Liefkens" and text_of(tab, "#plot-0 .name") == "Gouda"
}

fn rename(tab: BrowserTab, plot: Int, name: Str) {
  tab.click(css("#plot-{plot}"))
  tab.click("Rename")
  tab.type("Name of this variety", name)
  tab.click("Name it")
}

const reason = "Another variety already has that name. Lost ones count too."

test "another variety's name is refused with a reason, and is still there to change" {
  tab = open_tab("/")
  taken = each("Gouda", " Gouda ")
  rename(tab, 2, taken)
  expect text_of(tab, "#plot-2 .name") == "Liefkens" and tab.is_disabled("Undo")
  expect text_of(tab, "#card [role=alert]") == reason
  expect tab.value("Name of this variety") == taken and tab.is_focused("Name of this variety")

  free = each("gouda", "Liefkens")
  tab.type("Name of this variety", free)
  expect not tab.has_text(css("#card"), reason)
  tab.press("enter")
  expect text_of(tab, "#card h2") == free
}

test "a name that's been given up is free, but a lost variety's isn't" {
  tab = open_tab("/")
  rename(tab, 0, "Semper")
  rename(tab, 2, "Gouda")
  expect tab.texts(css(":is(#plot-0, #plot-2) .name")) == ["Semper", "Gouda"]
  tab.click(css("#plot-4"))
  tab.click("Sell for ƒ30")
  rename(tab, 2, "van der Eyck")
  expect text_of(tab, "#plot-2 .name") == "Gouda" and tab.has_text(css("#card"), reason)
}

test "a save with two varieties of one name opens as it was, plays on, and either can be renamed" {
  tab = open_tab("/")
  tab.store(:unsent, "game", json.encode(Game(1)).replace("Liefkens", "Gouda"))
  tab.reload()
  for _ in 0..2 { turn_season(tab) }
  rename(tab, 9, "Gouda")
  expect text_of(tab, ".sky h2") == "Spring 1624" and text_of(tab, "#card h2") == "Gouda"
  expect tab.texts(css(":is(#plot-0, #plot-2) .name")) == ["Gouda", "Gouda"]

  (plot, names) = each((0, "Semper, Gouda"), (2, "Gouda, Semper"))
  rename(tab, plot, "Semper")
  expect tab.texts(css(":is(#plot-0, #plot-2) .name")).join(", ") == names
}

test "the widest name fits a phone, wherever it's shown" {
  set_time_limit(120s)
  var game = with_wide_names(varieties.longest_name)
  _ = game.sell(5)
  game.sow(1, 2)
  game.lift()
  game.wait_for_spring()
  tab = open_game(game)
  tab.resize(360, 740)

  // This goes by the news, the card, the pollen, a plate and the ledger.
  expect tab.has_text(css(".news"), "WWW") and not tab.overflows_horizontally(css("html"))
  for step in [
    css("#plot-1"), "Save seed…", "Cancel", "Catalog", css("#plate-1"), "Close", "Ledger",
  ] {
    tab.click(step)
    expect not tab.overflows_horizontally(css("html, dialog, #card"))
  }
}

test "the narrowest phone shows why a name is refused, beside the name" {
  set_time_limit(120s)
  tab = open_tab("/")
  tab.resize(320, 568)
  rename(tab, 2, "Gouda")
  (why, buttons) = (tab.bounding_box(css("#name-taken")), tab.bounding_box(css("#card .choices")))
  expect why.y + why.height <= buttons.y and not tab.overflows_horizontally(css("html, #card"))
}
