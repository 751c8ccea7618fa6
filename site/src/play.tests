import json
import test_tabs { css, open_tab, wait }
import ./helpers { open_game, save_unheard, sell_first, start_new_garden, text_of, turn_season }
import ./rules/game { Game }
import ./rules/journal { Season }

with test_tabs

test "undo takes back a season's moves one by one, but not the turn of the season" {
  tab = open_tab("/")
  sell_first(tab)
  tab.click(css("#plot-1"))
  tab.click("Sell for ƒ328")
  tab.click("Undo")
  expect text_of(tab, "#purse") == "ƒ552" and text_of(tab, "#plot-1 b") == "ƒ328"
  expect not tab.is_disabled("Undo")
  turn_season(tab)
  expect tab.is_disabled("Undo")
}

test "undo can't erase another tab's move" {
  (first, second) = (open_tab("/"), open_tab("/"))
  sell_first(first)
  second.click(css("#plot-1"))
  second.click("Sell for ƒ328")
  expect first.is_disabled("Undo") and text_of(first, "#purse") == "ƒ880"
}

const readme: Str = embed "../../README.md"

fn help_in(tab: test_tabs.BrowserTab) -> Text {
  tab.click("How to play")
  help = text_of(tab, "dialog")
  tab.click("Back to the garden")
  help
}

test "a reload keeps the moves and ends Undo, as How to play and the README say" {
  tab = open_tab("/")
  tab.click("Accept")
  sell_first(tab)
  tab.reload()
  expect tab.count(css(".held")) == 1 and text_of(tab, "#purse") == "ƒ552"
  expect tab.is_disabled("Undo")
  for guide in [help_in(tab), Text(readme)] {
    expect guide.contains(
      "ends when the season turns, when you reload or close the page, or when another tab makes a move"
    )
  }
}

// What may come between a move and its Undo, in the words that would warn of it.
table Interruption | words: Str {
  turn             | "the season turns"
  reload           | "reload"
  close            | "close the page"
  move_elsewhere   | "another tab makes a move"
  open_elsewhere   | "open another tab"
  look_away        | "switch tabs"
  browse           | "open the catalog"
}

test "Undo is ended by just the things that How to play warns of" {
  var tab = open_tab("/")
  help = help_in(tab)
  sell_first(tab)
  interruption = each(Interruption.all)
  match interruption {
    :turn => turn_season(tab)
    :reload => tab.reload()
    :close => {
      tab.close()
      tab = open_tab("/")
    }
    :move_elsewhere => open_tab("/").click("Accept")
    :open_elsewhere => open_tab("/").reload()
    :look_away => {
      tab.hide()
      wait(1h)
      tab.show()
    }
    :browse => tab.click("Catalog")
  }

  expect tab.is_disabled("Undo") == help.contains(interruption.words)
}

test "each new garden has luck of its own" {
  tab = open_tab("/")
  turn_season(tab)
  var baskets = Set.of([tab.texts(css(".lot"))])
  for _ in 0..2 {
    start_new_garden(tab)
    turn_season(tab)
    baskets.add(tab.texts(css(".lot")))
  }

  expect baskets.size == 3
}

test "undo can't bring back a garden that was dug up, in this tab or another" {
  (first, second) = (open_tab("/"), open_tab("/"))
  for digger in [first, second] {
    sell_first(first)
    expect not first.is_disabled("Undo")
    start_new_garden(digger)
    expect first.is_disabled("Undo") and text_of(first, "#purse") == "ƒ60"
  }
}

test "undo can't erase a new garden that this tab hasn't heard of yet" {
  tab = open_game(Game(1))
  sell_first(tab)
  save_unheard(tab, Game(2))
  tab.click("Undo")
  expect tab.stored(:unsent, "game") == json.encode(Game(2)) and tab.is_disabled("Undo")
}

test "undo takes back just this tab's move, if it came after one that it hadn't heard of" {
  var elsewhere = Game(1)
  tab = open_game(elsewhere)
  _ = elsewhere.sell(5)
  save_unheard(tab, elsewhere)
  sell_first(tab)
  expect text_of(tab, "#purse") == "ƒ285"
  sell_first(tab)
  expect text_of(tab, "#purse") == "ƒ777"
  tab.click("Undo")
  expect tab.stored(:unsent, "game") == json.encode(elsewhere) and tab.is_disabled("Undo")
}

test "a season that's been turned unheard isn't followed by another" {
  var elsewhere = Game(1)
  tab = open_game(elsewhere)
  elsewhere.lift()
  elsewhere.wait_for_spring()
  save_unheard(tab, elsewhere)
  turn_season(tab)
  expect text_of(tab, ".sky h2") == "Spring 1624"
}

test "moves can be made and undone while the browser has no room to save them" {
  tab = open_game(Game(1))
  tab.set_storage_full(true)
  sell_first(tab)
  tab.click(css("#plot-1"))
  tab.click("Sell for ƒ328")
  expect text_of(tab, "#purse") == "ƒ880"
  tab.click("Undo")
  expect text_of(tab, "#purse") == "ƒ552"
}

test "a yes to digging up one garden doesn't dig up the next" {
  (first, second) = (open_tab("/"), open_tab("/"))
  first.click("How to play")
  first.click("Start a new garden")
  start_new_garden(second)
  for _ in 0..2 { turn_season(second) }
  first.click("Dig it all up")
  expect text_of(second, ".sky h2") == "Spring 1624"
}

test "a flower isn't sold for less than its button says" {
  var elsewhere = Game(1)
  tab = open_game(elsewhere)
  _ = elsewhere.sell(1)
  save_unheard(tab, elsewhere)
  sell_first(tab)
  expect text_of(tab, "#purse") == "ƒ552" and text_of(tab, "#plot-0 b") == "ƒ328"
}

test "a name that was begun in one garden can't be given in the next" {
  (first, second) = (open_tab("/"), open_tab("/"))
  first.click(css("#plot-0"))
  first.click("Rename")
  expect first.is_visible("Name it")
  start_new_garden(second)
  expect not first.is_visible("Name it")
}

// Each has the season that it needs, and its clicks. The last click writes the save.
const ways_to_save: List<(Season, List<Text>)> = [
  (:spring, ["#plot-1", "Sell for ƒ328"]),
  (:spring, ["#plot-1", "Save seed…", "Its own"]),
  (:spring, ["#plot-1", "Rename", "Name it"]),
  (:spring, ["#plot-1", "Sell for ƒ328", "Lease them for ƒ800"]),
  (:spring, ["#plot-1", "Sell for ƒ328", "Undo"]),
  (:spring, ["Accept"]),
  (:spring, ["Lift the bulbs"]),
  (:spring, ["How to play", "Start a new garden", "Dig it all up"]),
  (:autumn, ["#plot-1", "Divide into 150 and 100"]),
  (:autumn, ["#plot-1", "#plot-3"]),
  (:autumn, ["#plot-1", "Swap…", "#plot-2"]),
  (:autumn, ["#plot-1", "Shelve"]),
  (:autumn, ["#plot-1", "Shelve", "#shelved-1", "Compost"]),
  (:autumn, ["Buy ƒ252"]),
  (:autumn, ["#plot-1", "Shelve", "Wait for spring", "Go on to spring"]),
]

fn after_one_sale(luck: Int, season: Season) -> Game {
  var game = Game(luck)
  _ = game.sell(0)
  if season == :autumn { game.lift() }
  game
}

test "no choice is carried out on a game that the player wasn't looking at" {
  set_time_limit(300s)
  (season, clicks) = ways_to_save[each(0..ways_to_save.size)]
  targets = clicks.map(click => if click.starts_with("#") { css(click) } else { copy click })
  tab = open_game(after_one_sale(1, season))
  for target in targets[..targets.size - 1] { tab.click(target) }

  // Another tab has either a new garden in the same season, or this one with a small change.
  var elsewhere = after_one_sale(each(2, 1), season)
  elsewhere.rename(4, "Elsewhere")
  save_unheard(tab, elsewhere)
  tab.click(targets[targets.size - 1])
  expect tab.stored(:unsent, "game") == json.encode(elsewhere) and tab.is_disabled("Undo")
  expect tab.texts(css(".toast")).any(text => text.contains("changed in another tab"))
  expect text_of(tab, "#plot-10 .name") == "Elsewhere" and tab.count(css("#card")) == 0
}
