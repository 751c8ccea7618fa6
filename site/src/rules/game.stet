// A whole game, and the rules that every move keeps. The moves themselves are in moves/, by the
// time of year.
import json { Json }
import unicode
import ./beds { Plot }
import ./bulb { Bulb }
import ./catalog { Bloom, Catalog }
import ./collectors { Call, call_in }
import ./commissions { Commission, Commissions }
import ./dice { dice_for }
import ./garden { Garden, Roll, Tulip }
import ./genes { Genes, Look }
import ./inheritance
import ./journal { Entry, Event, Season }
import ./market { Guilders, Ledger, Sale }
import ./nursery { Nursery, Tray }
import ./pedlar { Lot }
import ./refusal { Refusal }
import ./varieties { Name, Origin, Variety }

part moves/spring, moves/lifting, moves/autumn, moves/winter, moves/any_season

pub const first_year = 1623
pub const last_year = 1637
pub const first_purse = 60
pub const lease_price = 800

pub type Game {
  // All of a game's luck follows from this, so reloading the page can't change it.
  luck: Int,
  pub readonly year: Int = first_year,
  pub readonly season: Season = :spring,
  pub readonly garden: Garden,
  pub readonly varieties: List<Variety>,
  pub readonly nursery: Nursery = Nursery(),
  pub readonly catalog: Catalog = Catalog(),
  pub readonly ledger: Ledger = Ledger(),
  pub readonly journal: List<Entry> = [],
  pub readonly lots_bought: List<Int> = [],
  // The purse as it stood when the trade ended. The garden goes on after that, for its own sake.
  pub readonly fortune: Int? = none,
  spent: Guilders = 0,
  pub readonly commissions: Commissions = Commissions(),
}
  // The gardener is never in debt.
  claim @spent <= first_purse + @ledger.sales.sum(sale => sale.price)
  // Every variety that's named can be looked up. A save that names any other is refused.
  claim every _, tulip in @garden.tulips { 0 <= tulip.bulb.variety < @varieties.size }
  claim every variety in @varieties { variety.origin.has_parents_among(@varieties.size) }
  claim every tray in @nursery.trays { tray.origin().has_parents_among(@varieties.size) }
  claim every bloom in @catalog.blooms { 0 <= bloom.variety < @varieties.size }
  claim every sale in @ledger.sales { 0 <= sale.variety < @varieties.size }
  claim every entry in @journal { 0 <= entry.event.variety() < @varieties.size }
  claim @year >= first_year
  // Each record is of a year that has come, and of a bulb that has been in the garden.
  claim every tray in @nursery.trays { first_year <= tray.sown <= @year }
  claim every bloom in @catalog.blooms {
    first_year <= bloom.year <= @year and 0 <= bloom.bulb < @garden.next_id
  }
  claim every sale in @ledger.sales {
    first_year <= sale.year <= @year and 0 <= sale.bulb < @garden.next_id
  }
  claim every commission in @commissions.accepted { commission.call.year <= @year }
  // No commission outlasts the lifting in its due year, and none is forfeited before it.
  claim every commission in @commissions.accepted {
    is_past =
      commission.call.due() < @year or (commission.call.due() == @year and @season == :autumn)
    match commission.outcome {
      :open => not is_past
      :forfeited(_) => is_past
      :delivered => true
    }
  }
  // A commission that's delivered has had just one flower, and any other has had none.
  // allow(slow-guard): There are only 14 calls.
  claim every commission in @commissions.accepted {
    @ledger.sales.count(sale => sale.call == commission.call)
      == if commission.outcome == :delivered { 1 } else { 0 }
  }
  // Each flower that's gone to a collector met a commission, and came in time.
  // allow(slow-guard): There are only 14 calls.
  claim every sale in @ledger.sales {
    if sale.call is some(call) {
      @commissions.accepted.any(it => it.call == call)
        and call.wish.is_met_by(sale.look)
        and call.year <= sale.year <= call.due()
    }
  }
  // No move changes a bulb's genes, cures it, or takes a bloom out of the catalog.
  claim every method { garden.keeps_lineage(@garden, old @garden) }
  claim every method { catalog.continues(@catalog, old @catalog) }
  claim every pub method except [wait_for_spring] { identical(@catalog, old @catalog) }
  // Blooms and sales name a variety by its number, so each keeps its place, its name and its
  // origin.
  claim every pub method except [rename] { @varieties.starts_with(old @varieties) }
  // No move gives a variety a name that another has.
  claim every method { varieties.gives_no_name_twice(@varieties, old @varieties) }
  // A clean bulb sickens only when spring comes.
  claim every pub method except [wait_for_spring] { garden.spares_the_clean(@garden, old @garden) }
  // Only these moves bring a bulb, take one away or change its weight, and each says how.
  claim every pub method except [divide, buy, lift] { garden.has_all_of(old @garden, @garden) }
  claim every pub method except [sell, deliver, compost, lift] {
    garden.has_all_of(@garden, old @garden)
  }
  claim every pub method except [divide, lift] { garden.keeps_weights(@garden, old @garden) }
  // The shelf stays as it was left in autumn, until the bulbs are lifted.
  claim every pub method except [lift] {
    if @season == :spring { garden.has_same_shelf(@garden, old @garden) }
  }
  // Only turning the season passes time, and only sowing and lifting touch the trays.
  claim every pub method except [lift, wait_for_spring] {
    @year == old @year and @season == old @season
  }
  claim every pub method except [sow, lift] { identical(@nursery, old @nursery) }
  // Buyers never forget a sale, and only trading and forfeits change the purse.
  claim every pub method except [sell, deliver] { identical(@ledger, old @ledger) }
  claim every pub method except [buy, lease_canal_bed, lift] { @spent == old @spent }
  claim every pub method except [lift] { @fortune == old @fortune }
  claim every method { @luck == old @luck }
  // No move loses a commission or reopens one, and only these touch them at all.
  claim every method { commissions.continues(@commissions, old @commissions) }
  claim every pub method except [accept, deliver, lift] {
    identical(@commissions, old @commissions)
  }

pub Game is Json

pub fn Game.new(luck: Int) -> Game {
  claim result.has_painted_flowers(0)

  var game = Game {
    luck,
    garden: inheritance.first_garden(),
    varieties: inheritance.first_varieties(),
  }

  game.paint_blooms()
  game
}

// It's the same garden, no earlier, and it still has every bloom, sale and commission.
pub spec fn Game.continues(self, earlier: Game) -> Bool {
  @luck == earlier.luck
    and @year >= earlier.year
    and catalog.continues(@catalog, earlier.catalog)
    and @ledger.sales.starts_with(earlier.ledger.sales)
    and commissions.continues(@commissions, earlier.commissions)
}

pub fn Game.has_luck(self, luck: Int) -> Bool { @luck == luck }

pub fn Game.purse(self) -> Int {
  claim result >= 0

  first_purse + @ledger.takings() - @spent
}

pub fn Game.is_in_flower(self, tulip: Tulip) -> Bool {
  claim result == (@season == :spring and tulip.plot is not none and tulip.bulb.weight >= 100)

  @season == :spring and tulip.will_flower()
}

// How a bulb will flower, if the gardener has any way of knowing.
pub fn Game.known_look(self, bulb: Bulb) -> Look? {
  // A look is told only if it's been painted for this variety, or the pedlar showed it.
  claim (result is not none)
    == (@catalog.blooms.any(bloom => bloom.variety == bulb.variety and bloom.look == bulb.look())
      or @varieties[bulb.variety].origin == :bought(bulb.look()))
  claim result is none or result == bulb.look()

  look = bulb.look()
  was_pictured = @varieties[bulb.variety].origin == :bought(look)
  if was_pictured or @catalog.has_plate(bulb.variety, look) { look } else { none }
}

// The rest of this file is for the moves to share.
fn Game.add_variety(edit self, origin: Origin) -> Int {
  proved require origin.has_parents_among(@varieties.size)

  number = @varieties.size
  @varieties.push(Variety { name: varieties.next_name(@varieties), origin })
  number
}

fn Game.check_spring(self) {
  if @season != :spring { fail Refusal.not_spring }
}

fn Game.check_autumn(self) {
  if @season != :autumn { fail Refusal.not_autumn }
}

fn Game.pay(edit self, price: Guilders) {
  if price > @purse() { fail Refusal.too_poor }
  @spent += price
}

fn Game.note(edit self, event: Event) {
  proved require 0 <= event.variety() < @varieties.size

  @note_all([event])
}

fn Game.note_all(edit self, events: [Event]) {
  proved require every event in events { 0 <= event.variety() < @varieties.size }

  @journal += events.map(event => Entry { year: @year, season: @season, event })
}
