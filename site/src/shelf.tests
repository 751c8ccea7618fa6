// The warning about bulbs that are left on the shelf.
import test_tabs { BrowserTab, css, open_tab, wait }
import ./helpers { open_game, shelve, text_of, turn_season }
import ./rules/bulb { Bulb, Health, Weight }
import ./rules/game { Game }
import ./rules/saves { from_save }
import ./rules/varieties { Name }
import ./staging { lifted, with_shelved }

with test_tabs

const sickness_sentence = "A sick bulb loses more than 30"

// The bulbs that the open warning says will wither.
fn named_bulbs(tab: BrowserTab) -> List<Text> {
  (listing, _) = text_of(tab, "dialog p").cut_text("A bulb that isn't planted")
  named = listing.split_text("•").list()[1..].map(it => Text(it.trim()))
  expect tab.has_text(css("dialog"), "will wither") == not named.is_empty()
  named
}

fn go_on_and_lift(tab: BrowserTab) {
  tab.click("Go on to spring")
  wait(1s)
  turn_season(tab)
}

test "a bulb isn't left on the shelf without a warning" {
  tab = open_tab("/")
  turn_season(tab)
  shelve(tab, 5)
  tab.click("Wait for spring")
  expect tab.is_visible("Leave 1 bulb on the shelf?")
  tab.click("Go back")
  expect text_of(tab, ".sky h2") == "Autumn 1623"
  tab.click("Wait for spring")
  tab.click("Go on to spring")
  expect text_of(tab, ".sky h2") == "Spring 1624"
}

test "two tabs that answer the same warning turn one season between them" {
  (first, second) = (open_tab("/"), open_tab("/"))
  turn_season(first)
  shelve(first, 5)
  for tab in [first, second] { tab.click("Wait for spring") }
  for tab in [first, second] { tab.click("Go on to spring") }
  wait(1s)
  expect text_of(first, ".sky h2") == "Spring 1624"
}

test "the daughter of the broken Gouda isn't left to wither unannounced" {
  tab = open_tab("/")
  turn_season(tab)
  tab.click(css("#plot-1"))
  tab.click("Divide into 150 and 100")
  tab.click("Wait for spring")
  expect named_bulbs(tab) == ["Gouda of 100 azen, sick"]
  go_on_and_lift(tab)
  expect tab.count(css(".shelf .plot")) == 0
}

test "the warning names just the bulbs that will wither, and says that the sick lose more" {
  tab = open_tab("/")
  turn_season(tab)
  for plot in [0, 1, 6, 9] { shelve(tab, plot) }
  tab.click("Wait for spring")
  expect named_bulbs(tab) == ["Gouda of 125 azen, sick", "Brabanson of 135 azen, sick"]
  expect tab.has_text(css("dialog"), sickness_sentence)
  go_on_and_lift(tab)
  expect tab.texts(css(".shelf .name")) == ["Gouda", "Liefkens"]
  expect tab.texts(css(".shelf b")) == ["125 az", "135 az"]
}

test "a clean bulb is named only in its last autumn on the shelf" {
  tab = open_tab("/")
  turn_season(tab)
  tab.click(css("#plot-10"))
  tab.click("Divide into 123 and 82")
  for weight in [82, 52, 22] {
    expect text_of(tab, ".shelf b") == "{weight} az"
    tab.click("Wait for spring")
    expect named_bulbs(tab) == if weight == 22 { ["Catelijn of 22 azen"] } else { [] }
    expect not tab.has_text(css("dialog"), sickness_sentence)
    go_on_and_lift(tab)
  }

  expect text_of(tab, ".sky h2") == "Autumn 1626" and tab.count(css(".shelf .plot")) == 0
}

// The first autumn, with these on the shelf. Each is a daughter of the bulb that has the given id.
fn autumn_with(daughters: [(Int, Weight, Health)]) -> Game {
  game = lifted(Game(1))
  with_shelved(game, daughters.map(((id, weight, health)) => {
    mother = game.garden.tulips[id].bulb
    Bulb(mother.variety, mother.genes, weight, health: health)
  }))
}

fn warning_for(daughters: [(Int, Weight, Health)]) -> BrowserTab {
  tab = open_game(autumn_with(daughters))
  tab.click("Wait for spring")
  tab
}

test "a clean bulb of 49 is named, and one of 50 isn't" {
  expect named_bulbs(warning_for([(2, 50, :clean), (2, 49, :clean)])) == ["Liefkens of 49 azen"]
}

test "a doomed bulb is told from a twin that has been sick for less long" {
  tab = warning_for([(0, 125, :sick(0)), (0, 125, :clean), (0, 125, :sick(2))])
  expect named_bulbs(tab) == ["Gouda of 125 azen, sick (no. 3 on the shelf)"]
  expect tab.texts(css(".shelf .tag")) == ["Gouda 125 az sick", "Gouda 125 az", "Gouda 125 az sick"]
}

// No Liefkens has flowered broken, so its rank would give away its streak.
test "the warning doesn't give away a hidden streak" {
  expect named_bulbs(warning_for([(2, 60, :sick(0))])) == ["Liefkens of 60 azen, sick"]
}

test "with twenty doomed bulbs, a small phone still shows the question and both buttons" {
  set_time_limit(120s)
  var game = autumn_with(List.filled_by(20, at => (at % 2 * 2, Weight(20 + at), Health.clean)))
  game.rename(1, Name("W".repeat(varieties.longest_name)))
  tab = open_game(game)
  tab.resize(320, 568)
  for (button, season) in [("Go back", "Autumn 1623"), ("Go on to spring", "Spring 1624")] {
    tab.click("Wait for spring")
    expect named_bulbs(tab).size == 20 and not tab.overflows_horizontally(css("dialog, dialog p"))
    frame = tab.bounding_box(css("dialog"))
    expect 0.0 <= frame.y and frame.y + frame.height <= 568.0
    for box in tab.bounding_boxes(css("dialog :is(h2, button)")) {
      expect frame.y <= box.y and box.y + box.height <= frame.y + frame.height
    }

    tab.click(button)
    expect text_of(tab, ".sky h2") == season
  }
}

type Few = Int where 0 <= it <= 5
data Stock { mother: Few, weight: Weight, years_sick: Few? }
type Stocks = List<Stock> where 1 <= it.size <= 8

test "whatever is on the shelf, the warning tells just what the lifting then does" (
  stocks: Stocks,
) {
  set_time_limit(120s)
  autumn = autumn_with(stocks.map(it => {
    health: Health = if it.years_sick is some(years) { :sick(years) } else { :clean }
    (it.mother, it.weight, health)
  }))

  tab = open_game(autumn)
  tab.click("Wait for spring")
  (named, blames_sickness) = (named_bulbs(tab), tab.has_text(css("dialog"), sickness_sentence))
  go_on_and_lift(tab)

  left = (from_save(tab.stored(:unsent, "game") else "") else panic("nothing was saved")).garden
  shelf = autumn.garden.shelf()
  withered = shelf.filter((id, _) => not left.tulips.has(id)).map((_, tulip) => tulip.bulb)
  expect named.size == withered.size
  for at, bulb in withered {
    expect named[at].starts_with("{autumn.varieties[bulb.variety].name} of {bulb.weight} azen")
  }

  expect blames_sickness == shelf.any(
    (id, was) => left.tulips.get(id) is some(now) and was.bulb.weight - now.bulb.weight > 30
  )
}
