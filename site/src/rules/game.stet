// A whole game, and every move that can be made in it. Flowers are sold or left to seed in spring,
// and bulbs are divided and moved in autumn.
import json { Json }
import unicode
import ./beds { Plot }
import ./bulb { Bulb }
import ./catalog { Bloom, Catalog }
import ./collectors { Call, call_in }
import ./commissions { Commission, Commissions }
import ./dice { dice_for }
import ./garden { Garden, Roll, Tulip }
import ./genes { Genes, Look }
import ./inheritance
import ./journal { Entry, Event, Season }
import ./market { Guilders, Ledger, Sale }
import ./nursery { Nursery, Tray }
import ./pedlar { Lot }
import ./refusal { Refusal }
import ./varieties { Name, Origin, Variety }

pub const first_year = 1623
pub const last_year = 1637
pub const first_purse = 60
pub const lease_price = 800

pub type Game {
  // All of a game's luck follows from this, so reloading the page can't change it.
  luck: Int,
  pub readonly year: Int = first_year,
  pub readonly season: Season = :spring,
  pub readonly garden: Garden,
  pub readonly varieties: List<Variety>,
  pub readonly nursery: Nursery = Nursery(),
  pub readonly catalog: Catalog = Catalog(),
  pub readonly ledger: Ledger = Ledger(),
  pub readonly journal: List<Entry> = [],
  pub readonly lots_bought: List<Int> = [],
  // The purse as it stood when the trade ended. The garden goes on after that, for its own sake.
  pub readonly fortune: Int? = none,
  spent: Guilders = 0,
  pub readonly commissions: Commissions = Commissions(),
}
  // The gardener is never in debt.
  claim @spent <= first_purse + @ledger.sales.sum(sale => sale.price)
  // Every variety that's named can be looked up. A save that names any other is refused.
  claim every _, tulip in @garden.tulips { 0 <= tulip.bulb.variety < @varieties.size }
  claim every variety in @varieties { variety.origin.has_parents_among(@varieties.size) }
  claim every tray in @nursery.trays { tray.origin().has_parents_among(@varieties.size) }
  claim every bloom in @catalog.blooms { 0 <= bloom.variety < @varieties.size }
  claim every sale in @ledger.sales { 0 <= sale.variety < @varieties.size }
  claim every entry in @journal { 0 <= entry.event.variety() < @varieties.size }
  claim @year >= first_year
  // Each record is of a year that has come, and of a bulb that has been in the garden.
  claim every tray in @nursery.trays { first_year <= tray.sown <= @year }
  claim every bloom in @catalog.blooms {
    first_year <= bloom.year <= @year and 0 <= bloom.bulb < @garden.next_id
  }
  claim every sale in @ledger.sales {
    first_year <= sale.year <= @year and 0 <= sale.bulb < @garden.next_id
  }
  claim every commission in @commissions.accepted { commission.call.year <= @year }
  // No commission outlasts the lifting in its due year, and none is forfeited before it.
  claim every commission in @commissions.accepted {
    is_past =
      commission.call.due() < @year or (commission.call.due() == @year and @season == :autumn)
    match commission.outcome {
      :open => not is_past
      :forfeited(_) => is_past
      :delivered => true
    }
  }
  // A commission that's delivered has had just one flower, and any other has had none.
  // allow(slow-guard): There are only 14 calls.
  claim every commission in @commissions.accepted {
    @ledger.sales.count(sale => sale.call == commission.call)
      == if commission.outcome == :delivered { 1 } else { 0 }
  }
  // Each flower that's gone to a collector met a commission, and came in time.
  // allow(slow-guard): There are only 14 calls.
  claim every sale in @ledger.sales {
    if sale.call is some(call) {
      @commissions.accepted.any(it => it.call == call)
        and call.wish.is_met_by(sale.look)
        and call.year <= sale.year <= call.due()
    }
  }
  // No move changes a bulb's genes, cures it, or takes a bloom out of the catalog.
  claim every method { garden.keeps_lineage(@garden, old @garden) }
  claim every method { catalog.continues(@catalog, old @catalog) }
  claim every pub method except [wait_for_spring] { identical(@catalog, old @catalog) }
  // Blooms and sales name a variety by its number, so each keeps its place, its name and its
  // origin.
  claim every pub method except [rename] { @varieties.starts_with(old @varieties) }
  // No move gives a variety a name that another has.
  claim every method { varieties.gives_no_name_twice(@varieties, old @varieties) }
  // A clean bulb sickens only when spring comes.
  claim every pub method except [wait_for_spring] { garden.spares_the_clean(@garden, old @garden) }
  // Only these moves bring a bulb, take one away or change its weight, and each says how.
  claim every pub method except [divide, buy, lift] { garden.has_all_of(old @garden, @garden) }
  claim every pub method except [sell, deliver, compost, lift] {
    garden.has_all_of(@garden, old @garden)
  }
  claim every pub method except [divide, lift] { garden.keeps_weights(@garden, old @garden) }
  // The shelf stays as it was left in autumn, until the bulbs are lifted.
  claim every pub method except [lift] {
    if @season == :spring { garden.has_same_shelf(@garden, old @garden) }
  }
  // Only turning the season passes time, and only sowing and lifting touch the trays.
  claim every pub method except [lift, wait_for_spring] {
    @year == old @year and @season == old @season
  }
  claim every pub method except [sow, lift] { identical(@nursery, old @nursery) }
  // Buyers never forget a sale, and only trading and forfeits change the purse.
  claim every pub method except [sell, deliver] { identical(@ledger, old @ledger) }
  claim every pub method except [buy, lease_canal_bed, lift] { @spent == old @spent }
  claim every pub method except [lift] { @fortune == old @fortune }
  claim every method { @luck == old @luck }
  // No move loses a commission or reopens one, and only these touch them at all.
  claim every method { commissions.continues(@commissions, old @commissions) }
  claim every pub method except [accept, deliver, lift] {
    identical(@commissions, old @commissions)
  }

pub Game is Json

pub fn Game.new(luck: Int) -> Game {
  claim result.has_painted_flowers(0)

  var game = Game {
    luck,
    garden: inheritance.first_garden(),
    varieties: inheritance.first_varieties(),
  }

  game.paint_blooms()
  game
}

// It's the same garden, no earlier, and it still has every bloom, sale and commission.
pub spec fn Game.continues(self, earlier: Game) -> Bool {
  @luck == earlier.luck
    and @year >= earlier.year
    and catalog.continues(@catalog, earlier.catalog)
    and @ledger.sales.starts_with(earlier.ledger.sales)
    and commissions.continues(@commissions, earlier.commissions)
}

pub fn Game.has_luck(self, luck: Int) -> Bool { @luck == luck }

pub fn Game.purse(self) -> Int {
  claim result >= 0

  first_purse + @ledger.takings() - @spent
}

pub fn Game.is_in_flower(self, tulip: Tulip) -> Bool {
  claim result == (@season == :spring and tulip.plot is not none and tulip.bulb.weight >= 100)

  @season == :spring and tulip.will_flower()
}

// How a bulb will flower, if the gardener has any way of knowing.
pub fn Game.known_look(self, bulb: Bulb) -> Look? {
  // A look is told only if it's been painted for this variety, or the pedlar showed it.
  claim (result is not none)
    == (@catalog.blooms.any(bloom => bloom.variety == bulb.variety and bloom.look == bulb.look())
      or @varieties[bulb.variety].origin == :bought(bulb.look()))
  claim result is none or result == bulb.look()

  look = bulb.look()
  was_pictured = @varieties[bulb.variety].origin == :bought(look)
  if was_pictured or @catalog.has_plate(bulb.variety, look) { look } else { none }
}

// Sells a flower, and the bulb under it.
pub fn Game.sell(edit self, id: Int) -> Guilders {
  claim succeeds
    == ((old @garden).tulips.get(id) is some(was)
      and (old self).is_in_flower(was)
      and not was.is_seeding)
  claim if fails { identical(self, old self) }
  claim if succeeds {
    @purse() == old @purse() + result and not @garden.tulips.has(id)
  }

  claim if succeeds {
    (old @garden).tulips.get(id) is some(tulip)
      and result == market.price(tulip.bulb.look(), (old @ledger).sold_like(tulip.bulb.look()))
  }

  // The sale is recorded under the pattern that was sold, so it counts against the next like it.
  claim if succeeds {
    (old @garden).tulips.get(id) is some(tulip)
      and @ledger.sales
        == old @ledger.sales + [
          Sale {
            year: @year,
            bulb: id,
            variety: tulip.bulb.variety,
            look: tulip.bulb.look(),
            price: result,
          },
        ]
  }

  claim garden.differs_only_in(@garden, old @garden, [id])

  bulb = @free_flower(id).bulb
  @garden.remove(id)
  @ledger.sell(@year, id, bulb.variety, bulb.look())
}

// Sows a pod from one flower, with the pollen of another or its own. The mother can't then be sold.
pub fn Game.sow(edit self, mother_id: Int, father_id: Int) {
  claim succeeds
    == ((old @garden).tulips.get(mother_id) is some(mother)
      and (old @garden).tulips.get(father_id) is some(father)
      and (old self).is_in_flower(mother)
      and (old self).is_in_flower(father)
      and not mother.is_seeding
      and old @nursery.trays.size < 3)
  claim if fails { identical(self, old self) }

  // One tray is added, with three seeds, and each is a cross of the two flowers that were chosen.
  claim if succeeds {
    (old @garden).tulips.get(mother_id) is some(mother)
      and (old @garden).tulips.get(father_id) is some(father)
      and @nursery.trays.last() is some(tray)
      and @nursery.trays == old @nursery.trays + [tray]
      and tray.mother == mother.bulb.variety
      and tray.father == father.bulb.variety
      and tray.sown == @year
      and tray.seeds.size == 3
      and tray.seeds.all(seed => genes.is_cross_of(seed, mother.bulb.genes, father.bulb.genes))
  }

  claim if succeeds { @garden.tulips.get(mother_id)?.is_seeding == true }
  claim garden.differs_only_in(@garden, old @garden, [mother_id])

  mother = @free_flower(mother_id).bulb
  father = @flower(father_id).bulb
  var dice = dice_for(@luck, @year, :seeds, bulb: mother_id)
  seeds =
    List.filled_by(nursery.seeds_per_pod, _ => genes.cross(mother.genes, father.genes, edit dice))
  @nursery.sow(Tray { mother: mother.variety, father: father.variety, sown: @year, seeds })
  @garden.leave_to_seed(mother_id)
}

// One flower of each variety that's in bloom, beginning with the mother herself.
pub fn Game.pollen_for(self, mother_id: Int) -> List<(Int, Bulb)> {
  flowers =
    @garden.tulips.filter((_, tulip) => @is_in_flower(tulip)).map((id, tulip) => (id, tulip.bulb))
  var seen = Set<Int>()
  flowers
    .sorted_by(((id, _)) => (id != mother_id, id))
    .filter(((_, bulb)) => seen.add(bulb.variety))
}

// Returns the daughter's id.
pub fn Game.divide(edit self, id: Int) -> Int {
  claim succeeds
    == (old @season == :autumn
      and (old @garden).tulips.get(id) is some(was)
      and was.bulb.weight >= 200)
  claim if fails { identical(self, old self) }
  claim if succeeds {
    (old @garden).tulips.get(id) is some(mother)
      and @garden.tulips.get(result) is some(born)
      and born.bulb.genes == mother.bulb.genes
      and born.bulb.health == mother.bulb.health
      and born.bulb.variety == mother.bulb.variety
      and @garden.tulips.get(id) is some(rest)
      and born.bulb.weight + rest.bulb.weight == mother.bulb.weight
  }

  claim if succeeds {
    not (old @garden).tulips.has(result)
      and garden.differs_only_in(@garden, old @garden, [id, result])
  }

  @check_autumn()
  variety = @garden.tulip(id).bulb.variety
  daughter = @garden.divide(id)
  @note(:divided(variety))
  daughter
}

pub fn Game.move(edit self, id: Int, to: Plot?) {
  claim succeeds
    == (old @season == :autumn
      and (old @garden).tulips.has(id)
      and (to is not some(plot) or plot < 12 or old @garden.has_canal_bed))
  claim if fails { identical(self, old self) }
  claim if succeeds { @season == :autumn and @garden.tulips.get(id)?.plot == to }

  // A bulb that's in the way takes the place that was left, and every other stays where it is.
  claim if succeeds {
    (old @garden).tulips.get(id) is some(moved) and every other, was in (old @garden).tulips {
      is_in_the_way = to is not none and was.plot == to
      other == id
        or @garden.tulips.get(other)
          == Tulip { ..was, plot: if is_in_the_way { moved.plot } else { was.plot } }
    }
  }

  @check_autumn()
  @garden.move(id, to)
}

pub fn Game.compost(edit self, id: Int) {
  claim succeeds == (old @season == :autumn and (old @garden).tulips.has(id))
  claim if fails { identical(self, old self) } else { not @garden.tulips.has(id) }
  claim garden.differs_only_in(@garden, old @garden, [id])

  @check_autumn()
  _ = @garden.tulip(id)
  @garden.remove(id)
}

// What the pedlar has this year. He gives his first lot to a gardener who has nothing left to grow.
pub fn Game.lots(self) -> List<Lot> {
  claim result.any(lot => lot.price == 0)
    == (@garden.tulips.is_empty() and @nursery.trays.is_empty())

  var dice = dice_for(@luck, @year, :pedlar)
  var lots = pedlar.lots(edit dice)
  if @garden.tulips.is_empty() and @nursery.trays.is_empty() { lots[0].price = 0 }
  lots
}

pub fn Game.buy(edit self, number: Size) {
  claim succeeds
    == (old @season == :autumn
      and not old @lots_bought.has(number)
      and (old self).lots().get(number) is some(lot)
      and lot.price <= old @purse())
  claim if fails { identical(self, old self) }

  // The gardener pays what was asked, and gets the bulb that was offered, as a new variety.
  claim if succeeds {
    (old self).lots().get(number) is some(lot)
      and @purse() == old @purse() - lot.price
      and @lots_bought.has(number)
      and @garden.tulips.get(old @garden.next_id) is some(bought)
      and bought.bulb.variety == old @varieties.size
      and (bought.bulb.genes, bought.bulb.health, bought.bulb.weight)
        == (lot.genes, lot.health, lot.weight)
  }

  claim garden.differs_only_in(@garden, old @garden, [old @garden.next_id])

  @check_autumn()
  lot = @lots().get(number) else fail Refusal.lot_is_gone
  if @lots_bought.has(number) { fail Refusal.lot_is_gone }
  @pay(lot.price)
  @lots_bought.push(number)
  variety = @add_variety(:bought(lot.look()))
  _ = @garden.shelve(lot.bulb(variety))
}

pub fn Game.caller(self) -> Call? { call_in(@luck, @year) }

// Nothing that's grown or done changes who calls, or what for.
pub proof fn callers_follow_from_luck(a: Game, b: Game) {
  require a.luck == b.luck and a.year == b.year
  claim a.caller() == b.caller()
}

// This year's call, until it's accepted.
pub fn Game.offer(self) -> Call? {
  claim result is none or result == call_in(@luck, @year)

  if @commissions.has_year(@year) { none } else { @caller() }
}

pub fn Game.accept(edit self) {
  spec taken = old @commissions.accepted
  claim succeeds
    == (old @year <= 1636
      and not taken.any(it => it.call.year == old @year)
      and taken.count(it => it.outcome == :open) < 3)
  claim if fails { identical(self, old self) }

  // The terms are the caller's, and nothing else changes.
  claim if succeeds {
    call_in(@luck, @year) is some(call) and @commissions.accepted == taken + [Commission { call }]
  }

  claim identical(self, Game { ..old self, commissions: @commissions })

  @commissions.accept(@offer() else fail Refusal.no_offer)
}

// Whether the flower could be sold now, and visibly meets the wish of a commission that's held.
spec fn Game.can_deliver(self, tulip: Tulip, call: Call) -> Bool {
  @is_in_flower(tulip)
    and not tulip.is_seeding
    and @commissions.accepted.has(Commission { call, outcome: :open })
    and call.wish.is_met_by(tulip.bulb.look())
}

// The commissions that a tulip could be delivered for.
pub fn Game.calls_for(self, tulip: Tulip) -> List<Call> {
  claim every call: Call { result.has(call) == @can_deliver(tulip, call) }

  if not @is_in_flower(tulip) or tulip.is_seeding { return [] }
  @commissions.held().filter(call => call.wish.is_met_by(tulip.bulb.look()))
}

// Sells a flower to a collector, which ends their commission.
pub fn Game.deliver(edit self, id: Int, call: Call) -> Guilders {
  claim succeeds
    == ((old @garden).tulips.get(id) is some(was) and (old self).can_deliver(was, call))
  claim if fails { identical(self, old self) }
  claim if succeeds {
    @purse() == old @purse() + result and not @garden.tulips.has(id)
  }

  claim if succeeds { commissions.has_filled(@commissions, old @commissions, call) }

  // It pays what was bid, which is three times the market's price, or eight for a plain flower. The
  // sale is recorded under its pattern, like any other.
  claim if succeeds {
    (old @garden).tulips.get(id) is some(tulip) and {
      look = tulip.bulb.look()
      rate = if look.is_broken() { 3 } else { 8 }
      sale = Sale { year: @year, bulb: id, variety: tulip.bulb.variety, look, price: result, call }
      result == (old @ledger).bid(call, look)
        and result == rate * market.price(look, (old @ledger).sold_like(look))
        and @ledger.sales == old @ledger.sales + [sale]
    }
  }

  // A collector never pays less than the market would have.
  claim if succeeds and (old @garden).tulips.get(id) is some(tulip) {
    result > (old @ledger).offer(tulip.bulb.look())
  }

  claim garden.differs_only_in(@garden, old @garden, [id])

  bulb = @free_flower(id).bulb
  if not call.wish.is_met_by(bulb.look()) { fail Refusal.not_wished_for }
  @commissions.fill(call)
  @garden.remove(id)
  @ledger.sell(@year, id, bulb.variety, bulb.look(), call: call)
}

pub fn Game.lease_canal_bed(edit self) {
  claim succeeds == (not old @garden.has_canal_bed and old @purse() >= 800)
  claim if fails {
    identical(self, old self)
  } else {
    @garden.has_canal_bed and @purse() == old @purse() - 800
  }

  if @garden.has_canal_bed { fail Refusal.already_leased }
  @pay(lease_price)
  @garden.lease_canal_bed()
}

pub fn Game.rename(edit self, variety: Int, name: Name) {
  // It's refused just if the name is another variety's, and not also this one's.
  claim fails
    == (unicode.trim((old @varieties)[variety].name) != unicode.trim(name)
      and any it in old @varieties { unicode.trim(it.name) == unicode.trim(name) })

  // That variety takes the name, and nothing else changes.
  claim identical(self, Game { ..old self, varieties: @varieties })
  claim @varieties.size == old @varieties.size
  claim every number, was in old @varieties {
    @varieties[number] == if succeeds and number == variety { Variety { ..was, name } } else { was }
  }

  if not varieties.can_rename(@varieties, variety, name) { fail Refusal.name_taken }
  @varieties[variety].name = name
}

// What lifting the bulbs would take from the purse, for the commissions that are due and unfilled.
pub fn Game.forfeit_due(self) -> Int {
  claim result == min(200 * @commissions.accepted.count(it => it.falls_due(@year)), @purse())

  min(commissions.full_forfeit * @commissions.due_in(@year).size, @purse())
}

// Ends the spring.
pub fn Game.lift(edit self) {
  claim succeeds == (old @season == :spring)
  claim if fails { identical(self, old self) } else { @season == :autumn and @year == old @year }

  // The forfeits come to just what was foretold, and the fortune is counted after them.
  claim if succeeds { @purse() == old @purse() - old @forfeit_due() }
  claim if succeeds {
    commissions.has_closed_due(@commissions, old @commissions, @year, old @purse() - @purse())
  }

  claim if succeeds {
    @fortune == if @year == 1637 { some(@purse()) } else { old @fortune }
  }

  // Each bulb has its year's growth, or withers.
  claim if succeeds {
    every id, was in (old @garden).tulips { @garden.tulips.get(id) == was.lifted() }
  }

  // The bulbs that appear now are seedlings, and none of them is sick, whatever its parents were.
  claim every id, tulip in @garden.tulips {
    (old @garden).tulips.has(id) or not tulip.bulb.is_sick()
  }

  // A tray is emptied only when next spring will be the third since it was sown.
  claim if succeeds {
    @nursery.trays == (old @nursery).trays.filter(tray => @year + 1 - tray.sown < 3)
  }

  // Every seed of those trays reaches the shelf with its own genes, as a new variety that's heavy
  // enough to flower. Nothing else does.
  spec ripe = (old @nursery).seedlings_for(old @year + 1)
  claim if succeeds { @garden.next_id == old @garden.next_id + ripe.size }
  claim if succeeds { @has_shelved(ripe, old @garden.next_id, old @varieties.size) }
  claim every id, _ in @garden.tulips { (old @garden).tulips.has(id) or id >= old @garden.next_id }

  @check_spring()
  before = copy @garden
  purse = @purse()
  @spent += @commissions.close_due(@year, purse)
  @season = :autumn
  if @year == last_year { @fortune = @purse() }
  @garden.lift()
  @note_all(journal.withered(before, @garden))
  seedlings = @nursery.take_ready(@year + 1).flat_map(tray => tray.seedlings())
  prove seedlings == ripe

  // Their parents were known varieties when they were sown.
  prove every (origin, _) in seedlings { origin.has_parents_among(@varieties.size) }
  for at, (origin, seed) in seedlings {
    // The seedlings so far are on the shelf, each with the next id and the next variety.
    invariant @garden.next_id == before.next_id + at and @varieties.size == old @varieties.size + at
    invariant @has_shelved(seedlings[..at], before.next_id, old @varieties.size)
    invariant every id, _ in @garden.tulips { before.tulips.has(id) or id >= before.next_id }

    // The prover can find this for itself, but slowly.
    invariant every known in @varieties { known.origin.has_parents_among(@varieties.size) }

    // Shelving a seedling leaves the older bulbs alone, and adds only a clean one.
    invariant garden.keeps_lineage(@garden, before) and @garden.next_id >= before.next_id
    invariant every id, was in before.tulips { @garden.tulips.get(id) == was.lifted() }
    invariant every id, tulip in @garden.tulips {
      before.tulips.has(id) or not tulip.bulb.is_sick()
    }

    variety = @add_variety(origin)
    _ = @garden.shelve(Bulb.from_seed(variety, seed))
    @note(:left_nursery(variety))
  }
}

// The seedlings are on the shelf, with ids and varieties that count up from the given ones.
spec fn Game.has_shelved(
  self,
  seedlings: [(Origin, Genes)],
  first_id: Int,
  first_variety: Int,
) -> Bool {
  every at, (origin, seed) in seedlings {
    @garden.tulips.get(first_id + at) is some(tulip)
      and tulip.plot is none
      and tulip.bulb.genes == seed
      and tulip.bulb.weight >= 100
      and tulip.bulb.variety == first_variety + at
      and @varieties.get(tulip.bulb.variety)?.origin == origin
  }
}

// Ends the autumn.
pub fn Game.wait_for_spring(edit self) {
  claim succeeds == (old @season == :autumn)
  claim if fails {
    identical(self, old self)
  } else {
    @season == :spring and @year == old @year + 1
  }

  // The sickness spares the shelf and the distant plots, and is no worse for a second bite.
  claim every id, was in (old @garden).tulips {
    if was.bulb.is_sick() or (old @garden).is_out_of_reach(was) { @garden.tulips.get(id) == was }
  }

  // Every bulb comes up where it was left, and the winter sets none to seed.
  claim every id, was in (old @garden).tulips {
    @garden.tulips.get(id) is some(now)
      and now.plot == was.plot
      and now.is_seeding == was.is_seeding
  }

  claim if succeeds { @has_painted_flowers(old @catalog.blooms.size) }

  @check_autumn()
  before = copy @garden
  @year += 1
  @season = :spring
  @lots_bought.clear()
  var dice = dice_for(@luck, @year, :aphids)
  @garden.spread_sickness(List.filled_by(beds.plot_count, _ => Roll(dice.below(100))))
  @note_all(journal.newly_broken(before, @garden))
  @note_all(@first_flowerings())
  @paint_blooms()
}

// Every flower that's open is painted, with the price that it would fetch. The catalog has gained
// nothing else since it had `earlier` blooms.
spec fn Game.has_painted_flowers(self, earlier: Int) -> Bool {
  @catalog.blooms.size == earlier + @garden.tulips.count((_, tulip) => tulip.will_flower())
    and every id, tulip in @garden.tulips {
      if tulip.will_flower() {
        any bloom in @catalog.blooms {
          bloom.bulb == id
            and bloom.year == @year
            and bloom.variety == tulip.bulb.variety
            and bloom.look == tulip.bulb.look()
            and bloom.price == @ledger.offer(bloom.look)
        }
      }
    }
}

fn Game.paint_blooms(edit self) {
  claim @has_painted_flowers(old @catalog.blooms.size)

  flowering = @garden.tulips.filter((_, tulip) => tulip.will_flower())
  @catalog.paint(flowering.map((id, tulip) => @bloom_of(id, tulip)))
}

fn Game.bloom_of(self, id: Int, tulip: Tulip) -> Bloom {
  look = tulip.bulb.look()
  Bloom { year: @year, bulb: id, variety: tulip.bulb.variety, look, price: @ledger.offer(look) }
}

// The seedlings that are about to be painted for the first time.
fn Game.first_flowerings(self) -> List<Event> {
  debuts = @garden.tulips.filter(
    (_, tulip) => tulip.will_flower() and @is_unseen_seedling(tulip.bulb.variety)
  )
  debuts.map((id, tulip) => Event.first_flowered(id, tulip.bulb.variety))
}

fn Game.is_unseen_seedling(self, variety: Int) -> Bool {
  @varieties[variety].origin is :raised(_, _, _)
    and not @catalog.blooms.any(bloom => bloom.variety == variety)
}

fn Game.add_variety(edit self, origin: Origin) -> Int {
  proved require origin.has_parents_among(@varieties.size)

  number = @varieties.size
  @varieties.push(Variety { name: varieties.next_name(@varieties), origin })
  number
}

fn Game.flower(self, id: Int) -> Tulip {
  tulip = @garden.tulip(id)
  if not @is_in_flower(tulip) { fail Refusal.not_in_flower }
  tulip
}

fn Game.free_flower(self, id: Int) -> Tulip {
  tulip = @flower(id)
  if tulip.is_seeding { fail Refusal.is_seeding }
  tulip
}

fn Game.check_spring(self) {
  if @season != :spring { fail Refusal.not_spring }
}

fn Game.check_autumn(self) {
  if @season != :autumn { fail Refusal.not_autumn }
}

fn Game.pay(edit self, price: Guilders) {
  if price > @purse() { fail Refusal.too_poor }
  @spent += price
}

fn Game.note(edit self, event: Event) {
  proved require 0 <= event.variety() < @varieties.size

  @note_all([event])
}

fn Game.note_all(edit self, events: [Event]) {
  proved require every event in events { 0 <= event.variety() < @varieties.size }

  @journal += events.map(event => Entry { year: @year, season: @season, event })
}
