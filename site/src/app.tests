import test_tabs { css, open_tab, wait }
import ./helpers { open_game, text_of, turn_season, window_widths }
import ./rules/game { Game }
import ./staging { with_purse }

with test_tabs

test "the first spring shows each flower's price, and only the sick ones have streaks" {
  tab = open_tab("/")
  expect tab.texts(css(".plot b"))
    == ["ƒ492", "ƒ492", "ƒ16", "ƒ30", "ƒ22", "ƒ225", "leaves", "ƒ22", "ƒ15"]
  expect tab.count(css(".plot .flower")) == 8 and tab.count(css(".plot [data-streak]")) == 3
  expect tab.count(
    css(
      "#plot-6 [data-color=scarlet][data-ground=yellow][data-form=pointed][data-streak=feathered]"
    )
  ) == 1
  expect text_of(tab, "#purse") == "ƒ60"
}

test "autumn shows each bulb's weight, and the risk to each plot that isn't sick already" {
  tab = open_tab("/")
  turn_season(tab)
  expect tab.texts(css(".plot b")).join(", ")
    == "125 az, 250 az, 265 az, 240 az, 280 az, 135 az, 165 az, 205 az, 190 az"
  expect text_of(tab, "#plot-2 .risk") == "60% risk" and text_of(tab, "#plot-7 .risk") == "85% risk"
  expect tab.count(css("#plot-1 .risk, #plot-4 .risk")) == 0
}

test "a double click turns only one season" {
  tab = open_tab("/")
  tab.double_click("Lift the bulbs")
  wait(1s)
  expect text_of(tab, ".sky h2") == "Autumn 1623"
}

test "the game is kept over a reload, and shared with a second tab" {
  (first, second) = (open_tab("/"), open_tab("/"))
  turn_season(first)
  turn_season(second)
  first.reload()
  expect text_of(first, ".sky h2") == "Spring 1624"
  expect first.texts(css(".plot")) == second.texts(css(".plot"))
}

test "the help gives what each trait is worth" {
  tab = open_tab("/")
  tab.click("How to play")
  expect tab.texts(css(".guide b")).join(" ")
    == "ƒ10 ƒ12 ƒ16 ƒ22 ƒ30 ƒ45 ×1.4 ×1.5 ×2.2 ×10 ×15 ×22"
  tab.click("Back to the garden")
  expect tab.count(css("dialog")) == 0
}

test "the help explains commissions, and fits a phone" {
  tab = open_tab("/")
  tab.resize(360, 740)
  tab.click("How to play")
  for rule in [
    "each spring until 1636",
    "hold 3",
    "due 4 springs after the call, or in 1637",
    "3 times its market price, or 8 times",
    "forfeit ƒ200",
  ] {
    expect tab.has_text(css("#about-commissions"), rule)
  }

  expect not tab.overflows_horizontally(css("html, dialog"))
}

test "each page fits a phone, and the card leaves its buttons in sight" {
  tab = open_tab("/")
  tab.resize(360, 740)
  tab.click(css("#plot-5"))
  button = tab.bounding_box("Sell for ƒ22")
  expect button.y + button.height <= 740.0
  tab.click("Sell for ƒ22")
  for room in ["Garden", "Catalog", "Ledger"] {
    tab.click(room)
    expect not tab.overflows_horizontally(css("html"))
  }
}

test "the narrowest phone shows the Ledger tab whole, beside a full purse" {
  set_time_limit(120s)
  tab = open_game(with_purse(Game(1), 5128))
  tab.resize(320, 568)
  expect text_of(tab, "#purse") == "ƒ5,128"
    and not tab.overflows_horizontally(css("[role=tablist]"))
}

test "in any window and with any purse, all of the masthead shows, and no part covers another" {
  set_time_limit(120s)
  tab = open_game(with_purse(Game(1), each(0, 888, 5128, 99_999)))
  for width in window_widths {
    tab.resize(width, 568)
    expect not tab.overflows_horizontally(
      css("html, .masthead :is(h1, [role=tablist], [role=tab], .purse)")
    )
    parts = tab.bounding_boxes(css(".masthead :is(h1, [role=tab], .purse, .ghost)"))
    expect parts.size == 7
    for at, part in parts {
      expect 0.0 <= part.x and part.x + part.width <= F64(width)
      expect not parts[..at].any(other => other.overlaps(part))
    }
  }
}

test "random clicking breaks nothing" {
  set_time_limit(180s)
  open_tab("/").run_random_steps(80)
}
