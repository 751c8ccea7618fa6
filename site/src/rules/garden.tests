import ./beds { Plot }
import ./bulb { Bulb, Health }
import ./genes { Genes }
import ./refusal { Refusal }

const rose = Genes { color: :rose, ground: :white, form: :cup, streak: :flamed, vigor: :steady }

// The bulbs weigh 200 azen each, and their ids count from 0.
fn planted(bulbs: [(Plot?, Health)]) -> Garden {
  var garden = Garden()
  garden.lease_canal_bed()
  for (plot, health) in bulbs {
    garden.move(garden.shelve(Bulb(0, rose, 200, health: health)), plot)
  }

  garden
}

// For staging.tests. No method could do this, since a bulb never changes its genes.
pub fn with_bulb(take garden: Garden, id: Int, bulb: Bulb) -> Garden {
  garden.tulips[id].bulb = bulb
  garden
}

fn risks(garden: Garden) -> List<List<Int>> {
  beds.Bed.all.map(bed => bed.plots().map(plot => garden.risk(plot)))
}

test "the risk falls away from a sick bulb, and doesn't wrap round the end of a bed" {
  expect risks(planted([(5, :sick(0)), (none, :sick(0)), (0, :clean)]))
    == [[0, 0, 0, 10, 50, 0], [0, 0, 0, 0, 10, 25], [0, 0, 0, 0, 0, 0]]
}

test "risks add up, but never to a certainty" {
  expect risks(planted([(6, :sick(0)), (8, :sick(3))]))
    == [[25, 20, 25, 10, 0, 0], [10, 90, 10, 50, 10, 0], [25, 20, 25, 10, 0, 0]]
}

test "the sickness goes one step a year, and spares the shelf" {
  var garden = planted([(0, :sick(1)), (2, :clean), (3, :clean), (none, :clean), (1, :clean)])
  var rolls = List.filled(18, Roll(0))
  rolls[1] = 50
  garden.spread_sickness(rolls)
  expect garden.tulips.values().map(tulip => tulip.bulb.health)
    == [:sick(1), :sick(0), :clean, :clean, :clean]
}

test "a bulb that's moved onto another changes places with it" {
  var garden = planted([(0, :clean), (1, :clean), (none, :clean)])
  garden.move(0, 1)
  garden.move(2, 0)
  garden.move(2, 0)
  expect garden.tulips.values().map(tulip => tulip.plot) == [some(1), none, some(0)]
}

test "the canal bed can't be planted until it's leased" {
  var garden = Garden()
  id = garden.shelve(Bulb(0, rose, 200))
  garden.move(id, 11)
  expect garden.move(id, 12) fails Refusal.not_leased
}

test "lifting weighs in the bed's soil, seed and sickness" {
  var garden =
    planted([(0, :clean), (6, :clean), (12, :clean), (7, :clean), (none, :clean), (8, :sick(9))])
  garden.leave_to_seed(3)
  garden.lift()
  expect garden.tulips.values().map(tulip => tulip.bulb.weight) == [290, 280, 300, 240, 170]
  expect not garden.tulip(3).is_seeding
}
