import test_tabs { css, open_tab }
import ../helpers { text_of }

with test_tabs

test "a new name goes to the whole variety, and into the book" {
  tab = open_tab("/")
  tab.click(css("#plot-0"))
  tab.click("Rename")
  tab.type("Name of this variety", "  ")
  expect tab.is_disabled("Name it")
  tab.type("Name of this variety", " Ærtje ")
  tab.press("enter")
  expect text_of(tab, "#card h2") == "Generael Ærtje" and text_of(tab, "#plot-5 .name") == "Ærtje"
  tab.click("Catalog")
  expect text_of(tab, "#plate-1 .title") == "Generael Ærtje"
}

test "a half-written name is dropped by Escape, or by choosing another tulip" {
  tab = open_tab("/")
  tab.click(css("#plot-0"))
  tab.click("Rename")
  tab.type("Name of this variety", "Sem")
  tab.press("escape")
  expect text_of(tab, "#card h2") == "Generael Gouda"
  tab.click("Rename")
  tab.type("Name of this variety", "Sem")
  tab.click(css("#plot-2"))
  expect text_of(tab, "#card h2") == "Liefkens" and text_of(tab, "#plot-0 .name") == "Gouda"
}
