// The pedlar, who calls each autumn with two clean bulbs and a broken one.
import random { Rng }
import ./bulb { Bulb, Health, Weight }
import ./genes { Color, Form, Genes, Ground, Look, Streak, Vigor }
import ./market { Guilders }

pub data Lot { genes: Genes, health: Health, weight: Weight, price: Guilders }

pub fn Lot.bulb(self, variety: Int) -> Bulb { Bulb(variety, @genes, @weight, health: @health) }
pub fn Lot.look(self) -> Look { @genes.look(@health != :clean) }

// He never has the finest tulips, which have to be bred. His broken bulb is always a common one, so
// that a gardener who has lost the sickness can afford to get it back.
pub fn lots(edit dice: Rng) -> List<Lot> {
  [
    lot([:scarlet, :rose, :crimson], [:pointed, :parrot], :clean, edit dice),
    lot([:violet, :violet, :plum], [:cup, :cup, :pointed], :clean, edit dice),
    lot([:scarlet, :rose], [:cup], :sick(1), edit dice),
  ]
}

fn lot(colors: [Color], forms: [Form], health: Health, edit dice: Rng) -> Lot {
  genes = Genes {
    color: pick(colors, edit dice),
    ground: pick(Ground.all, edit dice),
    form: pick(forms, edit dice),
    streak: pick(Streak.all, edit dice),
    vigor: pick(Vigor.all, edit dice),
  }

  weight = Weight(130 + 10 * dice.below(6))
  Lot { genes, health, weight, price: asking_price(genes.look(health != :clean)) }
}

fn asking_price(look: Look) -> Guilders {
  // Nobody gets rich by buying a bulb and just selling it on.
  claim result > market.worth(look)

  if look.is_broken() { market.worth(look) * 6 / 5 } else { market.worth(look) * 10 }
}

fn pick<T: Copy>(choices: [T], edit dice: Rng) -> T { choices[dice.below(choices.size)] }

test "two lots are clean and one is broken, and each will flower but can't yet divide" (luck: u32) {
  var dice = random.new(luck)
  bulbs = lots(edit dice).map(it => it.bulb(0))
  expect bulbs.map(it => it.is_sick()) == [false, false, true]
  expect bulbs.all(it => it.can_flower() and not it.can_divide())
}

expect asking_price(Look { color: :plum, ground: :white, form: :cup }) == 420
expect asking_price(Look { color: :scarlet, ground: :yellow, form: :cup, streak: :marbled }) == 120
