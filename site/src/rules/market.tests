import ./genes { Look }

const plain = Look { color: :crimson, ground: :white, form: :cup }
const flamed = Look { ..plain, streak: :flamed }

test "a flower is worth its color, scaled by its ground, form and streak" {
  expect worth(Look { color: :scarlet, ground: :yellow, form: :cup }) == 10
  expect worth(plain) == 22
  expect worth(flamed) == 492
  expect worth(Look { color: :rose, ground: :yellow, form: :pointed, streak: :feathered }) == 270
  expect worth(Look { color: :sable, ground: :white, form: :parrot, streak: :flamed }) == 3049
}

test "each sale lowers the price of its likes, whatever their variety, and of no others" {
  var ledger = Ledger()
  paid = List.filled_by(4, n => ledger.sell(1623, n, n, flamed))
  expect paid == [492, 328, 246, 196]
  expect ledger.takings() == 1262
  expect ledger.offer(plain) == 22
  expect ledger.offer(Look { ..flamed, streak: :feathered }) == 336
}

expect price(plain, 1000) == 1
