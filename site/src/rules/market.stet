// What buyers pay. Nothing here is given a bulb or its genes, so a price can only depend on how a
// flower looks, on what has been sold before, and on the buyer's rate.
import json { Json }
import ./collectors { Call }
import ./genes { Look }

// What the dearest flower is worth: a flamed sable parrot on white, at ƒ45 × 22 × 2.2 × 1.4,
// rounded down. A save with a dearer sale at market is refused.
const greatest_price = 3049

pub type Guilders = Int where it >= 0

// A delivery has the call that it answered, and a sale at market has none.
pub data Sale {
  year: Int,
  bulb: Int,
  variety: Int,
  look: Look,
  price: Guilders,
  call: Call? = none,
}

// How many times the market's price the buyer pays.
fn rate(call: Call?) -> Int { call?.wish.rate() else 1 }

// What the first flower of its kind fetches.
pub fn worth(look: Look) -> Guilders {
  claim 10 <= result <= greatest_price

  streak_percent = look.streak?.percent else 100
  look.color.worth * look.ground.percent * look.form.percent * streak_percent / 1_000_000
}

// The second of a kind fetches two thirds of the first's price, the third a half, and so on.
pub fn price(look: Look, sold_before: Size) -> Guilders {
  claim 1 <= result <= worth(look)
  claim if sold_before == 0 { result == worth(look) }

  max(worth(look) * 2 / (2 + sold_before), 1)
}

pub proof fn selling_never_raises_a_price(look: Look, fewer: Size, more: Size) {
  require fewer <= more
  claim price(look, more) <= price(look, fewer)
}

pub proof fn streaks_are_worth_ten_times_more(plain: Look, broken: Look) {
  require broken.is_broken() and plain == Look { ..broken, streak: none }
  claim worth(broken) >= 10 * worth(plain)
}

// Every sale that's been made, oldest first.
pub type Ledger { pub readonly sales: List<Sale> = [] }
  claim every sale in @sales { sale.price <= greatest_price * rate(sale.call) }

pub Ledger is Json

pub fn Ledger.new() -> Ledger { Ledger {} }

pub fn Ledger.sold_like(self, look: Look) -> Size { @sales.count(sale => sale.look == look) }

pub fn Ledger.offer(self, look: Look) -> Guilders {
  claim result == price(look, @sales.count(sale => sale.look == look))

  price(look, @sold_like(look))
}

// What a collector would pay for a flower that meets their wish.
pub fn Ledger.bid(self, call: Call, look: Look) -> Guilders {
  claim result == call.wish.rate() * price(look, @sales.count(sale => sale.look == look))

  call.wish.rate() * @offer(look)
}

pub fn Ledger.sale_of(self, bulb: Int, year: Int) -> Sale? {
  @sales.first_where(sale => sale.bulb == bulb and sale.year == year)
}

pub fn Ledger.takings(self) -> Int { @sales.sum(sale => sale.price) }

// Sells a flower at the price on offer, at market or to a collector, and returns that price.
pub fn Ledger.sell(
  edit self,
  year: Int,
  bulb: Int,
  variety: Int,
  look: Look,
  call: Call? = none,
) -> Guilders {
  claim result == if call is some(answered) { old @bid(answered, look) } else { old @offer(look) }
  claim @sales == old @sales + [Sale { year, bulb, variety, look, price: result, call }]
  claim @sold_like(look) == old @sold_like(look) + 1

  // A sale doesn't touch the price of any other pattern.
  claim every other: Look {
    other == look or @sold_like(other) == (old self).sold_like(other)
  }

  paid = rate(call) * @offer(look)
  @sales.push(Sale { year, bulb, variety, look, price: paid, call })
  paid
}
