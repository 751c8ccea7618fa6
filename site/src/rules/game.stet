// A whole game, and every move that can be made in it. Flowers are sold in spring, and bulbs are
// divided and moved in autumn.
import json { Json }
import random
import ./beds { Plot }
import ./catalog { Bloom, Catalog }
import ./garden { Garden, Roll, Tulip }
import ./inheritance
import ./journal { Entry, Event, Season }
import ./market { Guilders, Ledger, Sale }
import ./refusal { Refusal }
import ./varieties { Variety }

pub const first_year = 1623
pub const first_purse = 60
pub const lease_price = 800

pub type Game {
  // All of a game's luck follows from this, so reloading the page can't change it.
  luck: Int,
  pub readonly year: Int = first_year,
  pub readonly season: Season = :spring,
  pub readonly garden: Garden,
  pub readonly varieties: List<Variety>,
  pub readonly catalog: Catalog = Catalog(),
  pub readonly ledger: Ledger = Ledger(),
  pub readonly journal: List<Entry> = [],
  spent: Guilders = 0,
}
  // The gardener is never in debt.
  claim @spent <= first_purse + @ledger.sales.sum(sale => sale.price)
  // No move changes a bulb's genes, cures it, or takes a bloom out of the catalog.
  claim every method { garden.keeps_lineage(@garden, old @garden) }
  claim every method { catalog.continues(@catalog, old @catalog) }

pub Game is Json

pub fn Game.new(luck: Int) -> Game {
  var game = Game {
    luck,
    garden: inheritance.first_garden(),
    varieties: inheritance.first_varieties(),
  }

  game.paint_blooms()
  game
}

pub fn Game.purse(self) -> Int { first_purse + @ledger.takings() - @spent }

pub fn Game.is_in_flower(self, tulip: Tulip) -> Bool { @season == :spring and tulip.will_flower() }

// Sells a flower, and the bulb under it.
pub fn Game.sell(edit self, id: Int) -> Guilders {
  claim if fails { identical(self, old self) }
  claim if succeeds {
    @purse() == old @purse() + result and not @garden.tulips.has(id)
  }

  claim if succeeds {
    (old @garden).tulips.get(id) is some(tulip)
      and (old self).is_in_flower(tulip)
      and result == market.price(tulip.bulb.look(), (old @ledger).sold_like(tulip.bulb.look()))
  }

  bulb = @flower(id).bulb
  @garden.remove(id)
  @ledger.sell(@year, id, bulb.variety, bulb.look())
}

// Returns the daughter's id.
pub fn Game.divide(edit self, id: Int) -> Int {
  claim succeeds
    == (old @season == :autumn
      and (old @garden).tulips.get(id) is some(was)
      and was.bulb.weight >= 200)
  claim if fails { identical(self, old self) }

  @check_autumn()
  variety = @garden.tulip(id).bulb.variety
  daughter = @garden.divide(id)
  @note(:divided(variety))
  daughter
}

pub fn Game.move(edit self, id: Int, to: Plot?) {
  @check_autumn()
  @garden.move(id, to)
}

pub fn Game.compost(edit self, id: Int) {
  @check_autumn()
  _ = @garden.tulip(id)
  @garden.remove(id)
}

pub fn Game.lease_canal_bed(edit self) {
  if @garden.has_canal_bed { fail Refusal.already_leased }
  @pay(lease_price)
  @garden.lease_canal_bed()
}

// Ends the spring.
pub fn Game.lift(edit self) {
  @check_spring()
  before = copy @garden
  @season = :autumn
  @garden.lift()
  @note_all(withered(before, @garden))
}

// Ends the autumn.
pub fn Game.wait_for_spring(edit self) {
  // Every flower that opens is painted, with the price that it would fetch.
  claim if succeeds {
    every id, tulip in @garden.tulips {
      if tulip.will_flower() { @catalog.blooms.has(@bloom_of(id, tulip)) }
    }
  }

  @check_autumn()
  before = copy @garden
  @year += 1
  @season = :spring
  var dice = @dice(:aphids)
  @garden.spread_sickness(List.filled_by(beds.plot_count, _ => Roll(dice.below(100))))
  @note_all(newly_broken(before, @garden))
  @paint_blooms()
}

fn Game.paint_blooms(edit self) {
  flowering = @garden.tulips.filter((_, tulip) => tulip.will_flower())
  @catalog.paint(flowering.map((id, tulip) => @bloom_of(id, tulip)))
}

fn Game.bloom_of(self, id: Int, tulip: Tulip) -> Bloom {
  look = tulip.bulb.look()
  Bloom { year: @year, bulb: id, variety: tulip.bulb.variety, look, price: @ledger.offer(look) }
}

fn withered(before: Garden, after: Garden) -> List<Event> {
  gone = before.tulips.filter((id, _) => not after.tulips.has(id))
  gone.map((_, tulip) => Event.withered(tulip.bulb.variety))
}

fn newly_broken(before: Garden, after: Garden) -> List<Event> {
  changed = after.tulips.filter((id, tulip) => before.tulips.get(id) != tulip)
  changed.map((id, tulip) => Event.broke(id, tulip.bulb.variety))
}

fn Game.flower(self, id: Int) -> Tulip {
  tulip = @garden.tulip(id)
  if not @is_in_flower(tulip) { fail Refusal.not_in_flower }
  tulip
}

fn Game.check_spring(self) {
  if @season != :spring { fail Refusal.not_spring }
}

fn Game.check_autumn(self) {
  if @season != :autumn { fail Refusal.not_autumn }
}

fn Game.pay(edit self, price: Guilders) {
  if price > @purse() { fail Refusal.too_poor }
  @spent += price
}

fn Game.note(edit self, event: Event) { @note_all([event]) }

fn Game.note_all(edit self, events: [Event]) {
  @journal += events.map(event => Entry { year: @year, season: @season, event })
}

// Each kind of luck has its own dice for each year, so one doesn't disturb another.
type Chance = aphids

fn Game.dice(self, chance: Chance) -> random.Rng { random.stream(@luck, @year * 100 + Int(chance)) }
