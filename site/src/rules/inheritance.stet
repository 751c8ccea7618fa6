// The garden as the player's aunt left it: broken tulips at one end, and clean ones at the other.
import ./beds { Plot }
import ./bulb { Bulb }
import ./garden { Garden }
import ./genes { Genes }
import ./varieties { Variety }

const strains: List<Genes> = [
  Genes { color: :crimson, ground: :white, form: :cup, streak: :flamed, vigor: :steady },
  Genes { color: :rose, ground: :white, form: :cup, streak: :feathered, vigor: :hardy },
  Genes { color: :scarlet, ground: :yellow, form: :pointed, streak: :feathered, vigor: :steady },
  Genes { color: :violet, ground: :white, form: :cup, streak: :marbled, vigor: :steady },
  Genes { color: :scarlet, ground: :yellow, form: :parrot, streak: :marbled, vigor: :delicate },
]

const plantings: List<(Plot, Bulb)> = [
  (0, Bulb(0, strains[0], 130, health: :sick(2))),
  (1, Bulb(0, strains[0], 230, health: :sick(1))),
  (2, Bulb(1, strains[1], 160)),
  (4, Bulb(3, strains[3], 150)),
  (5, Bulb(0, strains[0], 190)),
  (6, Bulb(2, strains[2], 150, health: :sick(2))),
  (9, Bulb(1, strains[1], 70)),
  (10, Bulb(4, strains[4], 140)),
  (11, Bulb(2, strains[2], 110)),
]

pub fn first_varieties() -> List<Variety> {
  List.filled_by(strains.size, number => Variety {
    name: varieties.usual_name(number),
    origin: :inherited,
  })
}

pub fn first_garden() -> Garden {
  claim every _, tulip in result.tulips { 0 <= tulip.bulb.variety < strains.size }

  var garden = Garden()
  for (plot, bulb) in plantings {
    garden.move(garden.shelve(bulb), plot) catch _ { panic("the first garden breaks the rules") }
  }

  garden
}
