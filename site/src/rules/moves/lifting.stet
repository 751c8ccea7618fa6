// From spring to autumn.
part of game

// Ends the spring.
pub fn Game.lift(edit self) {
  claim succeeds == (old @season == :spring)
  claim if fails { identical(self, old self) } else { @season == :autumn and @year == old @year }

  // The forfeits come to just what was foretold, and the fortune is counted after them.
  claim if succeeds { @purse() == old @purse() - old @forfeit_due() }
  claim if succeeds {
    commissions.has_closed_due(@commissions, old @commissions, @year, old @purse() - @purse())
  }

  claim if succeeds {
    @fortune == if @year == 1637 { some(@purse()) } else { old @fortune }
  }

  // Each bulb has its year's growth, or withers.
  claim if succeeds {
    every id, was in (old @garden).tulips { @garden.tulips.get(id) == was.lifted() }
  }

  // The bulbs that appear now are seedlings, and none of them is sick, whatever its parents were.
  claim every id, tulip in @garden.tulips {
    (old @garden).tulips.has(id) or not tulip.bulb.is_sick()
  }

  // A tray is emptied only when next spring will be the third since it was sown.
  claim if succeeds {
    @nursery.trays == (old @nursery).trays.filter(tray => @year + 1 - tray.sown < 3)
  }

  // Every seed of those trays reaches the shelf with its own genes, as a new variety that's heavy
  // enough to flower. Nothing else does.
  spec ripe = (old @nursery).seedlings_for(old @year + 1)
  claim if succeeds { @garden.next_id == old @garden.next_id + ripe.size }
  claim if succeeds { @has_shelved(ripe, old @garden.next_id, old @varieties.size) }
  claim every id, _ in @garden.tulips { (old @garden).tulips.has(id) or id >= old @garden.next_id }

  @check_spring()
  @forfeit_and_turn_to_autumn()
  if @year == last_year { @fortune = @purse() }
  @grow_bulbs()
  seedlings = @nursery.take_ready(@year + 1).flat_map(tray => tray.seedlings())
  prove seedlings == ripe
  @shelve_seedlings(seedlings)
}

// These are one step, since a commission that's due is open in spring and closed in autumn.
fn Game.forfeit_and_turn_to_autumn(edit self) {
  purse = @purse()
  @spent += @commissions.close_due(@year, purse)
  @season = :autumn
}

fn Game.grow_bulbs(edit self) {
  before = copy @garden
  @garden.lift()
  @note_all(journal.withered(before, @garden))
}

fn Game.shelve_seedlings(edit self, seedlings: [(Origin, Genes)]) {
  proved require every (origin, _) in seedlings { origin.has_parents_among(@varieties.size) }
  claim @garden.next_id == old @garden.next_id + seedlings.size
  claim @has_shelved(seedlings, old @garden.next_id, old @varieties.size)
  claim garden.has_only_gained_clean(@garden, old @garden)

  for at, (origin, seed) in seedlings {
    // The seedlings so far are on the shelf, each with the next id and the next variety.
    invariant @garden.next_id == old @garden.next_id + at
      and @varieties.size == old @varieties.size + at
    invariant @has_shelved(seedlings[..at], old @garden.next_id, old @varieties.size)
    invariant garden.has_only_gained_clean(@garden, old @garden)

    variety = @add_variety(origin)
    _ = @garden.shelve(Bulb.from_seed(variety, seed))
    @note(:left_nursery(variety))
  }
}

// What lifting the bulbs would take from the purse, for the commissions that are due and unfilled.
pub fn Game.forfeit_due(self) -> Int {
  claim result == min(200 * @commissions.accepted.count(it => it.falls_due(@year)), @purse())

  min(commissions.full_forfeit * @commissions.due_in(@year).size, @purse())
}

// The seedlings are on the shelf, with ids and varieties that count up from the given ones.
spec fn Game.has_shelved(
  self,
  seedlings: [(Origin, Genes)],
  first_id: Int,
  first_variety: Int,
) -> Bool {
  every at, (origin, seed) in seedlings {
    @garden.tulips.get(first_id + at) is some(tulip)
      and tulip.plot is none
      and tulip.bulb.genes == seed
      and tulip.bulb.weight >= 100
      and tulip.bulb.variety == first_variety + at
      and @varieties.get(tulip.bulb.variety)?.origin == origin
  }
}
