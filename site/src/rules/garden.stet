// The bulbs that the gardener owns, and where each one is.
import json { Json }
import ./beds { Plot }
import ./bulb { Bulb, Keeping }
import ./refusal { Refusal }

// A tulip with no plot is on the shelf.
pub data Tulip { bulb: Bulb, plot: Plot? = none, is_seeding: Bool = false }

pub fn Tulip.will_flower(self) -> Bool {
  claim result == (@plot is not none and @bulb.weight >= 100)

  @plot is not none and @bulb.can_flower()
}

pub fn Tulip.keeping(self) -> Keeping {
  claim (result == :shelved) == (@plot is none)
  claim (result is :seeding(_)) == (@plot is not none and @is_seeding)

  richness = beds.bed_of(@plot else return :shelved).richness
  if @is_seeding { :seeding(richness) } else { :planted(richness) }
}

// The tulip at the end of its year, or none if it has withered.
pub fn Tulip.lifted(self) -> Tulip? {
  claim result?.bulb == @bulb.after_year(@keeping())
  claim if result is some(later) { later.plot == @plot and not later.is_seeding }

  Tulip { bulb: try @bulb.after_year(@keeping()), plot: @plot }
}

// How many more liftings a sick tulip will live through if it stays where it is.
pub fn Tulip.liftings_left(self) -> Int {
  require @bulb.is_sick()

  var later = copy self, liftings = 0
  loop {
    later = later.lifted() else return liftings
    liftings += 1
  }
}

pub type Garden {
  pub readonly tulips: Map<Int, Tulip> = Map(),
  pub readonly next_id: Int = 0,
  pub readonly has_canal_bed: Bool = false,
}
  // No plot holds two bulbs, and nothing is planted on land that isn't leased.
  // allow(slow-guard): A garden has a few dozen bulbs.
  claim every id, a in @tulips {
    every other, b in @tulips { id == other or a.plot is none or a.plot != b.plot }
  }
  claim every _, tulip in @tulips { is_leased(tulip.plot, @has_canal_bed) }
  claim @next_id >= 0
  claim every id, _ in @tulips { 0 <= id < @next_id }
  claim every method { keeps_lineage(self, old self) }

pub Garden is Json

// Each bulb that was there before still has its genes, and its sickness if it had one.
pub spec fn keeps_lineage(later: Garden, earlier: Garden) -> Bool {
  every id, was in earlier.tulips {
    if later.tulips.get(id) is some(now) { bulb.descends_from(now.bulb, was.bulb) }
  }
}

// Each bulb that was clean before still is.
pub spec fn spares_the_clean(later: Garden, earlier: Garden) -> Bool {
  every id, was in earlier.tulips {
    if later.tulips.get(id) is some(now) and now.bulb.is_sick() { was.bulb.is_sick() }
  }
}

// Each bulb that's in both gardens weighs the same in each.
pub spec fn keeps_weights(later: Garden, earlier: Garden) -> Bool {
  every id, was in earlier.tulips {
    if later.tulips.get(id) is some(now) { now.bulb.weight == was.bulb.weight }
  }
}

pub spec fn has_all_of(garden: Garden, other: Garden) -> Bool {
  every id, _ in other.tulips { garden.tulips.has(id) }
}

// No bulb has come to the shelf, left it or changed there.
pub spec fn has_same_shelf(later: Garden, earlier: Garden) -> Bool {
  every id: Int {
    if later.has_on_shelf(id) or earlier.has_on_shelf(id) {
      later.tulips.get(id) == earlier.tulips.get(id)
    }
  }
}

pub spec fn Garden.has_on_shelf(self, id: Int) -> Bool {
  @tulips.get(id) is some(tulip) and tulip.plot is none
}

// No tulip but these has come, gone or changed.
pub spec fn differs_only_in(later: Garden, earlier: Garden, ids: [Int]) -> Bool {
  every id: Int {
    ids.has(id) or later.tulips.get(id) == earlier.tulips.get(id)
  }
}

// The tulips are as they were, but for new ones that are clean.
pub spec fn has_only_gained_clean(later: Garden, earlier: Garden) -> Bool {
  every id: Int {
    if id < earlier.next_id {
      later.tulips.get(id) == earlier.tulips.get(id)
    } else {
      later.tulips.get(id)?.bulb.is_sick() != true
    }
  }
}

// The tulip is on the shelf, or three or more plots from every sick one.
pub spec fn Garden.is_out_of_reach(self, tulip: Tulip) -> Bool {
  every _, other in @tulips {
    if other.bulb.is_sick() and other.plot is some(from) and tulip.plot is some(to) {
      beds.are_far_apart(from, to)
    }
  }
}

fn is_leased(plot: Plot?, has_canal_bed: Bool) -> Bool {
  has_canal_bed or beds.bed_of(plot else return true) != :canal
}

pub fn Garden.new() -> Garden { Garden {} }

pub fn Garden.tulip(self, id: Int) -> Tulip { @tulips.get(id) else fail Refusal.bulb_is_gone }

pub fn Garden.is_open(self, plot: Plot) -> Bool { is_leased(plot, @has_canal_bed) }

pub fn Garden.occupant(self, plot: Plot) -> Int? {
  claim if result is some(id) { @tulips.get(id) is some(tulip) and tulip.plot == some(plot) }
  claim if result is none {
    every _, tulip in @tulips { tulip.plot != some(plot) }
  }

  for id, tulip in @tulips {
    if tulip.plot == some(plot) { return id }
  }

  none
}

pub fn Garden.shelf(self) -> Map<Int, Tulip> { @tulips.filter((_, tulip) => tulip.plot is none) }

pub fn Garden.lease_canal_bed(edit self) { @has_canal_bed = true }

// Puts a new bulb on the shelf, and returns its id.
pub fn Garden.shelve(edit self, bulb: Bulb) -> Int {
  claim not (old @tulips).has(result) and @tulips.get(result) == Tulip { bulb }
  claim every id: Int { id == result or @tulips.get(id) == (old @tulips).get(id) }

  id = @next_id
  @next_id += 1
  @tulips[id] = Tulip { bulb }
  id
}

pub fn Garden.remove(edit self, id: Int) {
  claim not @tulips.has(id)
  claim every other: Int {
    other == id or @tulips.get(other) == (old @tulips).get(other)
  }

  _ = @tulips.swap_remove(id)
}

// Moves a bulb to a plot, or to the shelf. A bulb that's in the way changes places with it.
pub fn Garden.move(edit self, id: Int, to: Plot?) {
  claim if fails {
    identical(self, old self)
  } else {
    @tulips.get(id) is some(moved) and moved.plot == to
  }

  // No bulb is lost or altered by being moved about.
  claim every other, was in old @tulips { @tulips.get(other)?.bulb == some(was.bulb) }

  moving = @tulip(id)
  if not is_leased(to, @has_canal_bed) { fail Refusal.not_leased }
  if to is some(plot) and @occupant(plot) is some(other) { @tulips[other].plot = moving.plot }
  @tulips[id].plot = to
}

// The daughter goes on the shelf, and her id is returned.
pub fn Garden.divide(edit self, id: Int) -> Int {
  claim succeeds == ((old @tulips).get(id) is some(was) and was.bulb.weight >= 200)
  claim if fails { identical(self, old self) }
  claim if succeeds {
    (old @tulips).get(id) is some(was)
      and @tulips.get(id) is some(mother)
      and not (old @tulips).has(result)
      and @tulips.get(result) is some(daughter)
      and daughter.bulb.genes == was.bulb.genes
      and daughter.bulb.health == was.bulb.health
      and daughter.bulb.weight + mother.bulb.weight == was.bulb.weight
  }

  var mother = @tulip(id).bulb
  daughter = mother.divide() catch _ { fail Refusal.too_light }
  @tulips[id].bulb = mother
  @shelve(daughter)
}

pub fn Garden.leave_to_seed(edit self, id: Int) {
  if edit @tulips.get(id) is some(tulip) { tulip.is_seeding = true }
}

// The chance in a hundred that a clean bulb in this plot sickens by next spring.
pub fn Garden.risk(self, plot: Plot) -> Int {
  min(@tulips.values().sum(tulip => tulip.threat_to(plot)), beds.greatest_risk)
}

pub fn Tulip.threat_to(self, plot: Plot) -> Int {
  if @bulb.is_sick() and @plot is some(from) { beds.contagion(from, plot) } else { 0 }
}

// A throw of the dice for one plot.
pub type Roll = Int where 0 <= it < 100

// Lets the aphids loose. A bulb that sickens now doesn't pass it on until next year.
pub fn Garden.spread_sickness(edit self, rolls: [Roll]) {
  require rolls.size == beds.plot_count
  claim every id, was in old @tulips {
    @tulips.get(id) is some(now)
      and now.plot == was.plot
      and now.is_seeding == was.is_seeding
      and now.bulb.weight == was.bulb.weight
      and now.bulb.is_sick() == (was.bulb.is_sick() or (old self).is_bitten(was, rolls))
  }

  claim every id, was in old @tulips {
    if was.bulb.is_sick() or (old self).is_out_of_reach(was) { @tulips.get(id) == was }
  }

  before = copy self
  for _, edit tulip in @tulips {
    if before.is_bitten(tulip, rolls) { tulip.bulb.infect() }
  }
}

fn Garden.is_bitten(self, tulip: Tulip, rolls: [Roll]) -> Bool {
  tulip.plot is some(plot) and rolls[plot] < @risk(plot)
}

// Whatever the dice say, a clean line is safe if it's kept far from every sick bulb.
pub proof fn distance_is_safe(garden: Garden, tulip: Tulip, rolls: [Roll]) {
  require rolls.size == beds.plot_count
  require garden.is_out_of_reach(tulip)
  claim not garden.is_bitten(tulip, rolls)
}

// Gives each bulb its year's growth, and clears away those that have withered.
pub fn Garden.lift(edit self) {
  claim every id, was in old @tulips { @tulips.get(id) == was.lifted() }
  claim every id, _ in @tulips { (old @tulips).has(id) }

  var lifted = Map<Int, Tulip>()
  for id, tulip in @tulips {
    invariant every done: Int {
      lifted.get(done) == if _rest.has(done) { none } else { @tulips.get(done)?.lifted() }
    }

    if tulip.lifted() is some(survivor) { lifted[id] = survivor }
  }

  @tulips = lifted
}
