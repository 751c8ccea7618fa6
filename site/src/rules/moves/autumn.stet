// What can be done with the bulbs in autumn: dividing, moving, composting and buying them.
part of game

// Returns the daughter's id.
pub fn Game.divide(edit self, id: Int) -> Int {
  claim succeeds
    == (old @season == :autumn
      and (old @garden).tulips.get(id) is some(was)
      and was.bulb.weight >= 200)
  claim if fails { identical(self, old self) }
  claim if succeeds {
    (old @garden).tulips.get(id) is some(mother)
      and @garden.tulips.get(result) is some(born)
      and born.bulb.genes == mother.bulb.genes
      and born.bulb.health == mother.bulb.health
      and born.bulb.variety == mother.bulb.variety
      and @garden.tulips.get(id) is some(rest)
      and born.bulb.weight + rest.bulb.weight == mother.bulb.weight
  }

  claim if succeeds {
    not (old @garden).tulips.has(result)
      and garden.differs_only_in(@garden, old @garden, [id, result])
  }

  @check_autumn()
  variety = @garden.tulip(id).bulb.variety
  daughter = @garden.divide(id)
  @note(:divided(variety))
  daughter
}

pub fn Game.move(edit self, id: Int, to: Plot?) {
  claim succeeds
    == (old @season == :autumn
      and (old @garden).tulips.has(id)
      and (to is not some(plot) or plot < 12 or old @garden.has_canal_bed))
  claim if fails { identical(self, old self) }
  claim if succeeds { @season == :autumn and @garden.tulips.get(id)?.plot == to }

  // A bulb that's in the way takes the place that was left, and every other stays where it is.
  claim if succeeds {
    (old @garden).tulips.get(id) is some(moved) and every other, was in (old @garden).tulips {
      is_in_the_way = to is not none and was.plot == to
      other == id
        or @garden.tulips.get(other)
          == Tulip { ..was, plot: if is_in_the_way { moved.plot } else { was.plot } }
    }
  }

  @check_autumn()
  @garden.move(id, to)
}

pub fn Game.compost(edit self, id: Int) {
  claim succeeds == (old @season == :autumn and (old @garden).tulips.has(id))
  claim if fails { identical(self, old self) } else { not @garden.tulips.has(id) }
  claim garden.differs_only_in(@garden, old @garden, [id])

  @check_autumn()
  _ = @garden.tulip(id)
  @garden.remove(id)
}

pub fn Game.buy(edit self, number: Size) {
  claim succeeds
    == (old @season == :autumn
      and not old @lots_bought.has(number)
      and (old self).lots().get(number) is some(lot)
      and lot.price <= old @purse())
  claim if fails { identical(self, old self) }

  // The gardener pays what was asked, and gets the bulb that was offered, as a new variety.
  claim if succeeds {
    (old self).lots().get(number) is some(lot)
      and @purse() == old @purse() - lot.price
      and @lots_bought.has(number)
      and @garden.tulips.get(old @garden.next_id) is some(bought)
      and bought.bulb.variety == old @varieties.size
      and (bought.bulb.genes, bought.bulb.health, bought.bulb.weight)
        == (lot.genes, lot.health, lot.weight)
  }

  claim garden.differs_only_in(@garden, old @garden, [old @garden.next_id])

  @check_autumn()
  lot = @lots().get(number) else fail Refusal.lot_is_gone
  if @lots_bought.has(number) { fail Refusal.lot_is_gone }
  @pay(lot.price)
  @lots_bought.push(number)
  variety = @add_variety(:bought(lot.look()))
  _ = @garden.shelve(lot.bulb(variety))
}

// What the pedlar has this year. He gives his first lot to a gardener who has nothing left to grow.
pub fn Game.lots(self) -> List<Lot> {
  claim result.any(lot => lot.price == 0)
    == (@garden.tulips.is_empty() and @nursery.trays.is_empty())

  var dice = dice_for(@luck, @year, :pedlar)
  var lots = pedlar.lots(edit dice)
  if @garden.tulips.is_empty() and @nursery.trays.is_empty() { lots[0].price = 0 }
  lots
}
