// What can be done with a flower in spring: selling it, delivering it and saving its seed.
part of game

// Sells a flower, and the bulb under it.
pub fn Game.sell(edit self, id: Int) -> Guilders {
  claim succeeds
    == ((old @garden).tulips.get(id) is some(was)
      and (old self).is_in_flower(was)
      and not was.is_seeding)
  claim if fails { identical(self, old self) }
  claim if succeeds {
    @purse() == old @purse() + result and not @garden.tulips.has(id)
  }

  claim if succeeds {
    (old @garden).tulips.get(id) is some(tulip)
      and result == market.price(tulip.bulb.look(), (old @ledger).sold_like(tulip.bulb.look()))
  }

  // The sale is recorded under the pattern that was sold, so it counts against the next like it.
  claim if succeeds {
    (old @garden).tulips.get(id) is some(tulip)
      and @ledger.sales
        == old @ledger.sales + [
          Sale {
            year: @year,
            bulb: id,
            variety: tulip.bulb.variety,
            look: tulip.bulb.look(),
            price: result,
          },
        ]
  }

  claim garden.differs_only_in(@garden, old @garden, [id])

  bulb = @free_flower(id).bulb
  @garden.remove(id)
  @ledger.sell(@year, id, bulb.variety, bulb.look())
}

// Sells a flower to a collector, which ends their commission.
pub fn Game.deliver(edit self, id: Int, call: Call) -> Guilders {
  claim succeeds
    == ((old @garden).tulips.get(id) is some(was) and (old self).can_deliver(was, call))
  claim if fails { identical(self, old self) }
  claim if succeeds {
    @purse() == old @purse() + result and not @garden.tulips.has(id)
  }

  claim if succeeds { commissions.has_filled(@commissions, old @commissions, call) }

  // It pays what was bid, which is three times the market's price, or eight for a plain flower. The
  // sale is recorded under its pattern, like any other.
  claim if succeeds {
    (old @garden).tulips.get(id) is some(tulip) and {
      look = tulip.bulb.look()
      rate = if look.is_broken() { 3 } else { 8 }
      sale = Sale { year: @year, bulb: id, variety: tulip.bulb.variety, look, price: result, call }
      result == (old @ledger).bid(call, look)
        and result == rate * market.price(look, (old @ledger).sold_like(look))
        and @ledger.sales == old @ledger.sales + [sale]
    }
  }

  // A collector never pays less than the market would have. That follows from today's rates, but
  // the claim above would change along with them, and this one would still hold the new rates to
  // it.
  claim if succeeds and (old @garden).tulips.get(id) is some(tulip) {
    result > (old @ledger).offer(tulip.bulb.look())
  }

  claim garden.differs_only_in(@garden, old @garden, [id])

  bulb = @free_flower(id).bulb
  if not call.wish.is_met_by(bulb.look()) { fail Refusal.not_wished_for }
  @commissions.fill(call)
  @garden.remove(id)
  @ledger.sell(@year, id, bulb.variety, bulb.look(), call: call)
}

// The commissions that a tulip could be delivered for.
pub fn Game.calls_for(self, tulip: Tulip) -> List<Call> {
  claim every call: Call { result.has(call) == @can_deliver(tulip, call) }

  if not @is_in_flower(tulip) or tulip.is_seeding { return [] }
  @commissions.held().filter(call => call.wish.is_met_by(tulip.bulb.look()))
}

// Whether the flower could be sold now, and visibly meets the wish of a commission that's held.
spec fn Game.can_deliver(self, tulip: Tulip, call: Call) -> Bool {
  @is_in_flower(tulip)
    and not tulip.is_seeding
    and @commissions.accepted.has(Commission { call, outcome: :open })
    and call.wish.is_met_by(tulip.bulb.look())
}

// Sows a pod from one flower, with the pollen of another or its own. The mother can't then be sold.
pub fn Game.sow(edit self, mother_id: Int, father_id: Int) {
  claim succeeds
    == ((old @garden).tulips.get(mother_id) is some(mother)
      and (old @garden).tulips.get(father_id) is some(father)
      and (old self).is_in_flower(mother)
      and (old self).is_in_flower(father)
      and not mother.is_seeding
      and old @nursery.trays.size < 3)
  claim if fails { identical(self, old self) }

  // One tray is added, with three seeds, and each is a cross of the two flowers that were chosen.
  claim if succeeds {
    (old @garden).tulips.get(mother_id) is some(mother)
      and (old @garden).tulips.get(father_id) is some(father)
      and @nursery.trays.last() is some(tray)
      and @nursery.trays == old @nursery.trays + [tray]
      and tray.mother == mother.bulb.variety
      and tray.father == father.bulb.variety
      and tray.sown == @year
      and tray.seeds.size == 3
      and tray.seeds.all(seed => genes.is_cross_of(seed, mother.bulb.genes, father.bulb.genes))
  }

  claim if succeeds { @garden.tulips.get(mother_id)?.is_seeding == true }
  claim garden.differs_only_in(@garden, old @garden, [mother_id])

  mother = @free_flower(mother_id).bulb
  father = @flower(father_id).bulb
  var dice = dice_for(@luck, @year, :seeds, bulb: mother_id)
  seeds =
    List.filled_by(nursery.seeds_per_pod, _ => genes.cross(mother.genes, father.genes, edit dice))
  @nursery.sow(Tray { mother: mother.variety, father: father.variety, sown: @year, seeds })
  @garden.leave_to_seed(mother_id)
}

// One flower of each variety that's in bloom, beginning with the mother herself.
pub fn Game.pollen_for(self, mother_id: Int) -> List<(Int, Bulb)> {
  flowers =
    @garden.tulips.filter((_, tulip) => @is_in_flower(tulip)).map((id, tulip) => (id, tulip.bulb))
  var seen = Set<Int>()
  flowers
    .sorted_by(((id, _)) => (id != mother_id, id))
    .filter(((_, bulb)) => seen.add(bulb.variety))
}

fn Game.flower(self, id: Int) -> Tulip {
  tulip = @garden.tulip(id)
  if not @is_in_flower(tulip) { fail Refusal.not_in_flower }
  tulip
}

fn Game.free_flower(self, id: Int) -> Tulip {
  tulip = @flower(id)
  if tulip.is_seeding { fail Refusal.is_seeding }
  tulip
}
