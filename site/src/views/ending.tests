import test_tabs { BrowserTab, css }
import ../helpers { open_game, text_of, turn_season, window_widths }
import ../rules/game { Game }
import ../rules/varieties
import ../staging { idled, with_wide_names }

with test_tabs

// A gardener who sells the three broken tulips and then just lets the years go by.
fn last_spring() -> Game {
  var game = Game(1)
  for id in [0, 1, 5] { _ = game.sell(id) }
  idled(game, until: 1637)
}

test "the last spring's sales count in the reckoning, and later ones don't" {
  tab = open_game(last_spring())
  tab.click(css("#plot-4"))
  tab.click("Sell for ƒ30")
  turn_season(tab)
  expect text_of(tab, "dialog h2") == "You leave the trade with ƒ1,135"
  expect text_of(tab, "#verdict")
    == "It buys a room over the chandler's. You met 1 of 7 ambitions, and your book holds 7 plates. These were the finest."
  expect tab.texts(css(".finest .title"))
    == ["Generael Gouda", "Admirael Brabanson", "van der Eyck"]

  tab.click("Keep gardening")
  turn_season(tab)
  tab.click(css("#plot-5"))
  tab.click("Sell for ƒ22")
  turn_season(tab)
  expect tab.count(css("dialog")) == 0
  expect text_of(tab, "#prospect")
    == "You left the trade with ƒ1,135, for a room over the chandler's."
}

test "the player is warned that time is running out" {
  tab = open_game(last_spring())
  expect tab.texts(css(".news li"))[0].contains("This is the last spring that counts")
  tab.click(css("#plot-4"))
  tab.click("Save seed…")
  expect tab.is_visible("They'll flower too late for the trade, which ends in 1637.")
}

test "a new garden replaces the old one only once that's confirmed" {
  tab = open_game(last_spring())
  turn_season(tab)
  tab.click("Start a new garden")
  tab.click("Keep this one")
  expect text_of(tab, ".sky h2") == "Autumn 1637"
  tab.click("Start a new garden")
  tab.click("Dig it all up")
  expect text_of(tab, ".sky h2") == "Spring 1623" and text_of(tab, "#purse") == "ƒ60"
  expect tab.count(css("dialog")) == 0
}

// The reckoning of a gardener who has only lifted and waited.
fn reckoning_of(game: Game, width: Int = 320, height: Int = 568) -> BrowserTab {
  tab = open_game(idled(game, until: 1637))
  tab.resize(width, height)
  turn_season(tab)
  tab
}

// A title of two words needs a third line only if a word has been split.
fn has_split_title(tab: BrowserTab) -> Bool {
  // In album.css a title is 1.12rem of 16px, and its plate has a line-height of 1.25.
  line_height = 1.12 * 16.0 * 1.25
  tab.bounding_boxes(css(".finest .title")).any(title => title.height > 2.5 * line_height)
}

fn has_covered_flower(tab: BrowserTab, plates: Str) -> Bool {
  flowers = tab.bounding_boxes(css("{plates} .flower"))
  tab.bounding_boxes(css("{plates} .lost")).any(stamp => flowers.any(it => it.overlaps(stamp)))
}

test "a phone shows the finest flowers clear of their stamps, with whole words and both buttons" {
  set_time_limit(120s)
  (width, height) = each((320, 568), (390, 800))
  tab = reckoning_of(Game(1), width: width, height: height)
  for part in tab.bounding_boxes(css("dialog :is(h2, button)")) {
    expect 0.0 <= part.y and part.y + part.height <= F64(height)
  }

  expect tab.texts(css(".finest .title"))
    == ["Generael Gouda", "Admirael Liefkens", "Admirael Brabanson"]
  expect not has_split_title(tab) and not has_covered_flower(tab, ".finest")
  for button in ["Start a new garden", "Keep this one", "Keep gardening"] { tab.click(button) }
  expect tab.count(css("dialog")) == 0
}

test "in any window, a word as long as the game's longest stays whole, and no stamp covers a flower" {
  set_time_limit(120s)
  words = List.filled_by(200, varieties.usual_name).join(" ").split(' ').list().map(it => it.size)
  tab = reckoning_of(with_wide_names(words.max() else panic("the game has no names")))
  for width in window_widths {
    tab.resize(width, 568)
    expect not has_split_title(tab) and not has_covered_flower(tab, ".finest")
    expect not tab.overflows_horizontally(css("dialog, .finest .face"))
  }

  for button in ["Keep gardening", "Catalog"] { tab.click(button) }
  for width in window_widths {
    tab.resize(width, 568)
    expect not has_covered_flower(tab, ".plates")
  }
}

test "in any window, the longest name stays on its plate" {
  set_time_limit(120s)
  tab = reckoning_of(with_wide_names(varieties.longest_name))
  for width in window_widths {
    tab.resize(width, 568)
    expect not tab.overflows_horizontally(css("dialog, .finest .face"))
    expect not has_covered_flower(tab, ".finest")
  }
}
