import ./game { Game }
import ./gardeners

fn calls_of(luck: Int) -> List<Call> {
  List.filled_by(14, passed => call_in(luck, 1623 + passed) else panic("nobody called"))
}

test "a different collector calls each year from 1623 to 1636, and nobody after" (luck: Int) {
  expect Set.of(calls_of(luck).map(it => it.collector)).size == 14
  expect calls_of(luck).map(it => it.due())
    == [1627, 1628, 1629, 1630, 1631, 1632, 1633, 1634, 1635, 1636, 1637, 1637, 1637, 1637]
  expect [1637, 1638, 11_623].all(year => call_in(luck, year) is none)
}

test "a third of the wishes are plain, and every wish is made, but no dark one before 1627" {
  calls = List.filled_by(500, calls_of).flat_map(it => it)
  expect 2150 < calls.count(it => it.wish is :plain(_, _)) < 2520
  for year in 1623..=1636 {
    wishes = Set.of(calls.filter(it => it.year == year).map(it => it.wish))

    // Each color comes in three forms and three streaks, and each streak in three forms.
    expect wishes.size == if year < 1627 { 4 * 6 + 9 } else { 6 * 6 + 9 }
  }

  expect not calls.any(it => it.year < 1627 and it.wish.color() is some(:plum | :sable))
}

test "the same collector calls with the same wish, whatever the gardener has done" {
  (luck, year) = (each(0..3), each(1623, 1628, 1636))
  expect Game(luck).caller() == calls_of(luck)[0]
  for gardener in gardeners.Gardener.all {
    expect gardeners.played(gardener, luck, year).caller() == calls_of(luck)[year - 1623]
  }
}

test "a wish goes by the traits that it names, and by no others" {
  flamed = Look { color: :crimson, ground: :white, form: :cup, streak: :flamed }
  looks = [
    flamed,
    Look { ..flamed, ground: :yellow },
    Look { ..flamed, form: :parrot },
    Look { ..flamed, color: :violet },
    Look { ..flamed, streak: :marbled },
    Look { ..flamed, streak: none },
    Look { ..flamed, streak: none, form: :parrot },
  ]
  expect places_that_meet(:broken_color(:flamed, :crimson), looks) == [0, 1, 2]
  expect places_that_meet(:broken_form(:flamed, :cup), looks) == [0, 1, 3]
  expect places_that_meet(:plain(:crimson, :cup), looks) == [5]
}

fn places_that_meet(wish: Wish, looks: [Look]) -> List<Int> {
  List.filled_by(looks.size, at => at).filter(at => wish.is_met_by(looks[at]))
}
