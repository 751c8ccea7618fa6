import ./genes { Look }

const plain = Look { color: :rose, ground: :white, form: :cup }
const flamed = Look { ..plain, streak: :flamed }

test "a variety's plain and broken blooms have a plate each, apart from a lookalike's" {
  var catalog = Catalog()
  expect catalog.plates().is_empty()
  catalog.paint([
    Bloom { year: 1623, bulb: 0, variety: 0, look: plain, price: 16 },
    Bloom { year: 1623, bulb: 1, variety: 1, look: plain, price: 16 },
    Bloom { year: 1624, bulb: 0, variety: 0, look: flamed, price: 369 },
    Bloom { year: 1625, bulb: 2, variety: 0, look: plain, price: 10 },
  ])

  plates = catalog.plates()
  expect plates.map(plate => (plate.number, plate.blooms.size, plate.last_year()))
    == [(1, 2, 1625), (2, 1, 1623), (3, 1, 1624)]
  expect catalog.has_plate(0, flamed) and not catalog.has_plate(1, flamed)
}

test "every bloom is on just one plate" (painted: List<(Bool, Bool)>) {
  blooms = List.filled_by(painted.size, bulb => {
    (is_second, is_broken) = painted[bulb]
    look = if is_broken { flamed } else { plain }
    Bloom { year: 1623, bulb, variety: if is_second { 1 } else { 0 }, look, price: 1 }
  })

  var catalog = Catalog()
  catalog.paint(blooms)
  plates = catalog.plates()
  expect plates.flat_map(plate => plate.blooms).sorted_by(bloom => bloom.bulb) == blooms
  expect plates.size == Set.of(painted).size
}
