// What a tulip inherits, and what of that can be seen in its flower.
import json { Json }
import random

// The colors run from the commonest to the rarest. A worth is in guilders, for a plain cup.
pub table Color | worth: Int | deeper: Color {
  scarlet       | 10         | :rose
  rose          | 12         | :crimson
  crimson       | 16         | :violet
  violet        | 22         | :plum
  plum          | 30         | :sable
  sable         | 45         | :sable
}

// The ground lies under the color. It shows at a plain petal's base, and between a broken one's
// streaks. Here and below, a percent scales what the color is worth.
pub table Ground | percent: Int {
  yellow         | 100
  white          | 140
}

pub table Form | percent: Int {
  cup          | 100
  pointed      | 150
  parrot       | 220
}

// How the color will break, if the bulb ever sickens.
pub table Streak | percent: Int | title: Str {
  marbled        | 1000         | "Viceroy"
  feathered      | 1500         | "Admirael"
  flamed         | 2200         | "Generael"
}

// The gain is the weight that a healthy bulb stores in a year, in azen.
pub table Vigor | gain: Int {
  delicate      | 65
  steady        | 80
  hardy         | 95
}

pub data Genes { color: Color, ground: Ground, form: Form, streak: Streak, vigor: Vigor }

// All that a buyer can see. A healthy flower has no streak, whatever its genes hold.
pub data Look { color: Color, ground: Ground, form: Form, streak: Streak? = none }

pub Genes is Json
pub Look is Json

pub fn Genes.look(self, is_sick: Bool) -> Look {
  claim result.color == @color and result.ground == @ground and result.form == @form
  claim if is_sick { result.streak == some(@streak) } else { result.streak is none }

  Look { color: @color, ground: @ground, form: @form, streak: if is_sick { @streak } else { none } }
}

pub fn Look.is_broken(self) -> Bool { @streak is not none }

// A seed takes each trait from one parent or the other. One seed in five is a sport, whose color is
// a shade deeper.
pub fn cross(mother: Genes, father: Genes, edit dice: random.Rng) -> Genes {
  claim is_cross_of(result, mother, father)

  color = either(mother.color, father.color, edit dice)
  Genes {
    color: if dice.below(5) == 0 { color.deeper } else { color },
    ground: either(mother.ground, father.ground, edit dice),
    form: either(mother.form, father.form, edit dice),
    streak: either(mother.streak, father.streak, edit dice),
    vigor: either(mother.vigor, father.vigor, edit dice),
  }
}

pub spec fn is_cross_of(seed: Genes, mother: Genes, father: Genes) -> Bool {
  [mother.color, mother.color.deeper, father.color, father.color.deeper].has(seed.color)
    and (seed.ground == mother.ground or seed.ground == father.ground)
    and (seed.form == mother.form or seed.form == father.form)
    and (seed.streak == mother.streak or seed.streak == father.streak)
    and (seed.vigor == mother.vigor or seed.vigor == father.vigor)
}

fn either<T: Copy>(first: T, second: T, edit dice: random.Rng) -> T {
  if dice.below(2) == 0 { first } else { second }
}
