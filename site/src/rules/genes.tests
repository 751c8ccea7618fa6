import random

const common = Genes {
  color: :scarlet,
  ground: :yellow,
  form: :cup,
  streak: :marbled,
  vigor: :hardy,
}

const rare = Genes {
  color: :plum,
  ground: :white,
  form: :parrot,
  streak: :flamed,
  vigor: :delicate,
}

fn thousand_seeds(mother: Genes, father: Genes) -> List<Genes> {
  var dice = random.new(1)
  List.filled_by(1000, _ => cross(mother, father, edit dice))
}

test "each trait comes from either parent about as often, and apart from the others" {
  seeds = thousand_seeds(common, rare)
  expect 450 < seeds.count(seed => seed.ground == :white) < 550
  expect 450 < seeds.count(seed => seed.vigor == :hardy) < 550
  expect 450 < seeds.count(seed => seed.color is :plum | :sable) < 550
  expect 200 < seeds.count(seed => seed.form == :parrot and seed.streak == :marbled) < 300
}

test "a flower's own pollen gives its likeness, but for one sport in five" {
  seeds = thousand_seeds(rare, rare)
  sports = seeds.count(seed => seed == Genes { ..rare, color: :sable })
  expect 160 < sports < 240
  expect seeds.count(seed => seed == rare) == 1000 - sports
}
