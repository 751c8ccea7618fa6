// From autumn to the next spring.
part of game

// Ends the autumn.
pub fn Game.wait_for_spring(edit self) {
  claim succeeds == (old @season == :autumn)
  claim if fails {
    identical(self, old self)
  } else {
    @season == :spring and @year == old @year + 1
  }

  // The sickness spares the shelf and the distant plots, and is no worse for a second bite.
  claim every id, was in (old @garden).tulips {
    if was.bulb.is_sick() or (old @garden).is_out_of_reach(was) { @garden.tulips.get(id) == was }
  }

  // Every bulb comes up where it was left, and the winter sets none to seed.
  claim every id, was in (old @garden).tulips {
    @garden.tulips.get(id) is some(now)
      and now.plot == was.plot
      and now.is_seeding == was.is_seeding
  }

  claim if succeeds { @has_painted_flowers(old @catalog.blooms.size) }

  @check_autumn()
  before = copy @garden
  @year += 1
  @season = :spring
  @lots_bought.clear()
  var dice = dice_for(@luck, @year, :aphids)
  @garden.spread_sickness(List.filled_by(beds.plot_count, _ => Roll(dice.below(100))))
  @note_all(journal.newly_broken(before, @garden))
  @note_all(@first_flowerings())
  @paint_blooms()
}

// Every flower that's open is painted, with the price that it would fetch. The catalog has gained
// nothing else since it had `earlier` blooms.
spec fn Game.has_painted_flowers(self, earlier: Int) -> Bool {
  @catalog.blooms.size == earlier + @garden.tulips.count((_, tulip) => tulip.will_flower())
    and every id, tulip in @garden.tulips {
      if tulip.will_flower() {
        any bloom in @catalog.blooms {
          bloom.bulb == id
            and bloom.year == @year
            and bloom.variety == tulip.bulb.variety
            and bloom.look == tulip.bulb.look()
            and bloom.price == @ledger.offer(bloom.look)
        }
      }
    }
}

fn Game.paint_blooms(edit self) {
  claim @has_painted_flowers(old @catalog.blooms.size)

  flowering = @garden.tulips.filter((_, tulip) => tulip.will_flower())
  @catalog.paint(flowering.map((id, tulip) => @bloom_of(id, tulip)))
}

fn Game.bloom_of(self, id: Int, tulip: Tulip) -> Bloom {
  look = tulip.bulb.look()
  Bloom { year: @year, bulb: id, variety: tulip.bulb.variety, look, price: @ledger.offer(look) }
}

// The seedlings that are about to be painted for the first time.
fn Game.first_flowerings(self) -> List<Event> {
  debuts = @garden.tulips.filter(
    (_, tulip) => tulip.will_flower() and @is_unseen_seedling(tulip.bulb.variety)
  )
  debuts.map((id, tulip) => Event.first_flowered(id, tulip.bulb.variety))
}

fn Game.is_unseen_seedling(self, variety: Int) -> Bool {
  @varieties[variety].origin is :raised(_, _, _)
    and not @catalog.blooms.any(bloom => bloom.variety == variety)
}
