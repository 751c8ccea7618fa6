import test_tabs { css, open_tab }
import ../helpers { open_game, text_of }
import ../rules/game { Game }
import ../rules/varieties { Name }

with test_tabs

test "a new name goes to the whole variety, and into the book" {
  tab = open_tab("/")
  tab.click(css("#plot-0"))
  tab.click("Rename")
  tab.type("Name of this variety", "  ")
  expect tab.is_disabled("Name it")
  tab.type("Name of this variety", " Ærtje ")
  tab.press("enter")
  expect text_of(tab, "#card h2") == "Generael Ærtje" and text_of(tab, "#plot-5 .name") == "Ærtje"
  tab.click("Catalog")
  expect text_of(tab, "#plate-1 .title") == "Generael Ærtje"
}

test "a half-written name is dropped by Escape, or by choosing another tulip" {
  tab = open_tab("/")
  tab.click(css("#plot-0"))
  tab.click("Rename")
  tab.type("Name of this variety", "Sem")
  tab.press("escape")
  expect text_of(tab, "#card h2") == "Generael Gouda"
  tab.click("Rename")
  tab.type("Name of this variety", "Sem")
  tab.click(css("#plot-2"))
  expect text_of(tab, "#card h2") == "Liefkens" and text_of(tab, "#plot-0 .name") == "Gouda"
}

test "the widest name fits a phone, wherever it's shown" {
  set_time_limit(120s)
  var game = Game(1)
  for variety in 0..5 {
    game.rename(variety, Name("W".repeat(varieties.longest_name)))
  }

  _ = game.sell(5)
  game.sow(1, 2)
  game.lift()
  game.wait_for_spring()
  tab = open_game(game)
  tab.resize(360, 740)

  // This goes by the news, the card, the pollen, a plate and the ledger.
  expect tab.has_text(css(".news"), "WWW") and not tab.overflows_horizontally(css("html"))
  for step in [
    css("#plot-1"), "Save seed…", "Cancel", "Catalog", css("#plate-1"), "Close", "Ledger",
  ] {
    tab.click(step)
    expect not tab.overflows_horizontally(css("html, dialog, #card"))
  }
}
