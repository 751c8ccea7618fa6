import ./genes { Genes }

const steady = Genes { color: :rose, ground: :white, form: :cup, streak: :flamed, vigor: :steady }

// Each year's weight, for as long as the bulb lives, up to ten years.
fn weights_of(start: Bulb, keeping: Keeping) -> List<Int> {
  var bulb = start, weights = List<Int>()
  for _ in 0..10 {
    bulb = bulb.after_year(keeping) else break
    weights.push(bulb.weight)
  }

  weights
}

test "a clean bulb fattens up to the greatest weight" {
  expect weights_of(Bulb(0, steady, 100), :planted(20))[..5] == [200, 300, 400, 450, 450]
  expect weights_of(Bulb(0, steady, 100), :seeding(0))[..2] == [140, 180]
}

test "a sick bulb gains a little, and then dwindles away" {
  expect weights_of(Bulb(0, steady, 200, health: :sick(0)), :planted(0))
    == [235, 245, 230, 190, 125, 35]
}

test "a bulb on the shelf dries out" {
  expect weights_of(Bulb(0, steady, 110), :shelved) == [80, 50, 20]
}

test "a bulb divides at 200 azen, and not at 199" {
  var light = Bulb(3, steady, 199), heavy = Bulb(3, steady, 200, health: :sick(2))
  expect light.divide() fails TooLight {}
  expect heavy.divide() == Bulb(3, steady, 80, health: :sick(2))
  expect heavy.weight == 120
}

test "a bulb flowers at 100 azen, and not at 99" {
  expect Bulb(0, steady, 100).can_flower() and not Bulb(0, steady, 99).can_flower()
}
