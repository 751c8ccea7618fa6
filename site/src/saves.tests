// A save may have been damaged, or edited by hand. The page either refuses it or can draw it.
import json
import test_tabs { open_tab }
import ./helpers { text_of }
import ./rules/game { Game }

// The spring of 1626, with something of each kind that a save can hold.
fn busy_game() -> Game {
  var game = Game(1)
  game.sow(1, 7)
  _ = game.sell(0)
  game.lift()
  game.buy(2)
  game.move(game.divide(4), 7)
  for _ in 0..2 {
    game.wait_for_spring()
    game.lift()
  }

  game.move(11, 8)
  game.wait_for_spring()
  game.sow(3, 4)
  _ = game.sell(2)
  game
}

const digits = ascii_set("0123456789")

// The save with one number changed: the first after the name `field`, once some have been skipped.
fn with_number(saved: Str, field: Str, skipped: Int, number: Int) -> Text {
  var start = 0, end = saved.find_bytes("\"{field}\"") else panic("the save has no {field}")
  for _ in 0..=skipped {
    start = end + (saved[end..].find_in(digits) else panic("the save has too few numbers"))
    end = saved.skip(start, digits)
  }

  "{saved[..start]}{number}{saved[end..]}"
}

// Which of the numbers can stand in that place, in a save that's still read.
fn accepted(field: Str, skipped: Int, numbers: [Int]) -> List<Int> {
  saved = json.encode(busy_game())
  numbers.filter(it => json.try_decode<Game>(with_number(saved, field, skipped, it)) is not none)
}

// Each place where a save names a variety.
const mentions: List<(Text, Int)> = [
  ("tulips", 1), ("raised", 0), ("raised", 1), ("mother", 0), ("father", 0), ("blooms", 2),
  ("sales", 2), ("divided", 0), ("broke", 1), ("withered", 0), ("left_nursery", 0),
  ("first_flowered", 1),
]

test "a save is refused if anything in it names a variety that doesn't exist" {
  expect busy_game().varieties.size == 9
  for (field, skipped) in mentions { expect accepted(field, skipped, [-1, 0, 8, 9]) == [0, 8] }
}

test "a bulb of no variety gives a new garden, and not a blank one" with test_tabs {
  tab = open_tab("/")
  tab.store(:local, "game", with_number(json.encode(busy_game()), "variety", 0, 99))
  tab.reload()
  expect text_of(tab, ".sky h2") == "Spring 1623" and text_of(tab, "#plot-0 .name") == "Gouda"
}
