// What will become of the bulbs that are left on the shelf in autumn.
import ./game { Game }
import ./garden { Garden, Tulip }
import ./what_if { after_lifting, after_winter }

// Those that will wither at the next lifting.
pub fn doomed(garden: Garden) -> Map<Int, Tulip> {
  garden.shelf().filter((_, tulip) => tulip.lifted() is none)
}

// Whether the sickness will take its toll of one that lives.
pub fn has_sick_survivor(garden: Garden) -> Bool {
  garden.shelf().any((_, tulip) => tulip.bulb.is_sick() and tulip.lifted() is not none)
}

// The doomed are just those that the next lifting takes from the shelf. `spring` is the game when
// it's lifted, whatever has been done since the winter, since no move in spring touches the shelf.
pub proof fn just_the_doomed_wither(autumn: Game, spring: Game, lifted: Game, id: Int) {
  require after_winter(autumn) is some(thawed)
    and garden.has_same_shelf(spring.garden, thawed.garden)
  require after_lifting(spring) == lifted
  claim doomed(autumn.garden).has(id)
    == (spring.garden.has_on_shelf(id) and not lifted.garden.tulips.has(id))

  if autumn.garden.tulips.get(id) is some(was) and was.plot is none {
    prove doomed(autumn.garden).has(id) == (was.lifted() is none)
    prove autumn.garden.is_out_of_reach(was)
    prove spring.garden.tulips.get(id) == was
    prove lifted.garden.tulips.get(id) == was.lifted()
  }
}
