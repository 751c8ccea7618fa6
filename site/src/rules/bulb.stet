// One bulb: how it grows, sickens and divides. Weights are in azen, as the florists reckoned them.
import json { Json }
import ./genes { Genes, Look }

pub const least_living_weight = 20
pub const flowering_weight = 100
pub const dividing_weight = 200
pub const greatest_weight = 450
pub const seedling_weight = 120

// What a year takes from a bulb that sets seed, and from one that's left out of the ground.
pub const seed_cost = 40
pub const drying_loss = 30

// The sickness takes this much in its first year, and more in each year after.
const first_toll = 45
const yearly_toll = 25

pub type Weight = Int where least_living_weight <= it <= greatest_weight
pub type Years = Int where it >= 0
pub type Health = clean | sick(years: Years)

// What a bed's soil adds to a year's growth.
pub type Richness = Int where 0 <= it <= 20

// How a bulb spends its year.
pub type Keeping = shelved | planted(Richness) | seeding(Richness)

pub type TooLight {}

// Other files can't write these fields, so only the functions here can change a bulb.
pub type Bulb {
  pub readonly variety: Int,
  pub readonly genes: Genes,
  pub readonly health: Health,
  pub readonly weight: Weight,
}
  claim is_survivable(@health)
  // Nothing changes a bulb's genes, and nothing cures it.
  claim every method { descends_from(self, old self) }

pub Bulb is Json

// The sickness kills long before this, so a save that says otherwise is damaged.
pub fn is_survivable(health: Health) -> Bool { health is :clean | :sick(0..=100) }

pub fn descends_from(later: Bulb, earlier: Bulb) -> Bool {
  later.variety == earlier.variety
    and later.genes == earlier.genes
    and (later.is_sick() or not earlier.is_sick())
}

pub fn Bulb.new(variety: Int, genes: Genes, weight: Weight, health: Health = :clean) -> Bulb {
  require is_survivable(health)

  Bulb { variety, genes, health, weight }
}

pub fn Bulb.from_seed(variety: Int, genes: Genes) -> Bulb {
  claim result.health == :clean and result.genes == genes and result.variety == variety

  Bulb(variety, genes, seedling_weight)
}

pub fn Bulb.is_sick(self) -> Bool {
  claim result == (@health != :clean)

  @health is :sick(_)
}

pub fn Bulb.can_flower(self) -> Bool { @weight >= flowering_weight }
pub fn Bulb.can_divide(self) -> Bool { @weight >= dividing_weight }

pub fn Bulb.look(self) -> Look {
  claim result == @genes.look(@health != :clean)

  @genes.look(@is_sick())
}

pub fn Bulb.infect(edit self) {
  claim @is_sick() and @weight == old @weight
  claim if old @is_sick() { identical(self, old self) }

  if not @is_sick() { @health = :sick(0) }
}

// Splits off a daughter, who takes two fifths of the weight.
pub fn Bulb.divide(edit self) -> Bulb {
  claim succeeds == (old @weight >= dividing_weight)
  claim if fails { identical(self, old self) }
  claim if succeeds { result.variety == @variety and result.genes == @genes }
  claim if succeeds { result.health == old @health and @health == old @health }

  // No weight is made or lost, and dividing never costs the mother her flower.
  claim if succeeds { result.weight + @weight == old @weight and @can_flower() }

  // What the gardener is told of the daughter beforehand is true.
  claim if succeeds { (result.weight >= 100) == old @daughter_can_flower() }

  if not @can_divide() { fail TooLight {} }
  share = @daughter_weight()
  @weight -= share
  Bulb { ..self, weight: share }
}

pub fn Bulb.daughter_weight(self) -> Int { @weight * 2 / 5 }
pub fn Bulb.daughter_can_flower(self) -> Bool { @daughter_weight() >= flowering_weight }

// What the sickness will take from the bulb this year.
pub fn Bulb.toll(self) -> Int {
  match @health {
    :clean => 0
    :sick(years) => first_toll + yearly_toll * years
  }
}

// The bulb as it will be when it's next lifted, or none if it will have withered.
pub fn Bulb.after_year(self, keeping: Keeping) -> Bulb? {
  claim never panics
  claim if result is some(later) { descends_from(later, self) and later.is_sick() == @is_sick() }

  // A healthy bulb in the ground never dies or loses weight, even if it sets seed.
  claim if not @is_sick() and keeping != :shelved {
    result is some(later) and later.weight >= @weight
  }

  // The sickness deepens each year, and from its fifth the bulb shrinks in any bed.
  claim if @health is :sick(years) and result is some(later) {
    later.health is :sick(later_years)
      and later_years == years + 1
      and (years < 4 or later.weight < @weight)
  }

  gain = match keeping {
    :shelved => -drying_loss
    :planted(richness) => @genes.vigor.gain + richness
    :seeding(richness) => @genes.vigor.gain + richness - seed_cost
  }

  weight = try Weight.of(min(@weight + gain - @toll(), greatest_weight))
  health: Health = if @health is :sick(years) { :sick(years + 1) } else { :clean }
  Bulb { ..self, weight, health }
}

// Short of the greatest weight, a sick bulb always ends the year lighter than its clean twin.
pub proof fn sickness_weakens(sick: Bulb, twin: Bulb, keeping: Keeping) {
  require sick.is_sick() and not twin.is_sick()
  require sick.genes == twin.genes and sick.weight == twin.weight
  claim if sick.after_year(keeping) is some(weaker) {
    twin.after_year(keeping) is some(stronger)
      and (weaker.weight < stronger.weight or weaker.weight == greatest_weight)
  }
}
