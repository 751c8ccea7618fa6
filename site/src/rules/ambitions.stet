// What there is to strive for. Each is judged from the game's records, so once met it stays met.
import ./game { Game }
import ./market { Sale }

pub table Ambition | label: Str                                | hint: Str {
  sell             | "Sell a flower"                           | "Choose one in spring. Each sale lowers the price of others that look like it."
  divide           | "Divide a bulb"                           | "In autumn, a bulb of 200 azen can spare a daughter, who is as clean or as sick as it is."
  infect           | "Break a clean tulip"                     | "Plant it beside a sick one, and keep its sister three plots away."
  raise            | "Flower a seedling"                       | "Save seed in spring. It's always clean, and it takes three years."
  debut            | "Sell a broken tulip of your own raising" | "Divide a seedling before you break it, or it will be the last of its line."
  fortune          | "Sell one flower for ƒ1,000"              | "Deep colors, white grounds and parrot petals all raise the price. Cross them."
  sable            | "Flower a sable tulip"                    | "No pedlar has a black one. Now and then, a plum tulip's seed comes a shade deeper."
}

pub fn Ambition.is_met(self, game: Game) -> Bool {
  match self {
    :sell => not game.ledger.sales.is_empty()
    :divide => game.journal.any(entry => entry.event is :divided(_))
    :infect => game.journal.any(entry => entry.event is :broke(_, _))
    :raise => game.journal.any(entry => entry.event is :first_flowered(_, _))
    :debut => game.ledger.sales.any(sale => is_own_broken(sale, game))
    :fortune => game.ledger.sales.any(sale => sale.price >= 1000)
    :sable => game.catalog.blooms.any(bloom => bloom.look.color == :sable)
  }
}

fn is_own_broken(sale: Sale, game: Game) -> Bool {
  sale.look.is_broken() and game.varieties[sale.variety].origin is :raised(_, _, _)
}

// What a purse will buy when the trade ends.
pub table Home | price: Int | label: Str {
  attic        | 0          | "a room over the chandler's"
  cottage      | 2_000      | "a cottage by the dunes"
  house        | 5_000      | "a gabled house in Haarlem"
  mansion      | 10_000     | "a mansion on an Amsterdam canal"
  estate       | 20_000     | "a country estate on the Vecht"
}

pub fn best_home(purse: Int) -> Home {
  Home.all.last_where(home => home.price <= purse) else :attic
}

pub fn next_home(purse: Int) -> Home? { Home.all.first_where(home => home.price > purse) }

expect best_home(4_999) == :cottage and best_home(5_000) == :house
expect next_home(5_000) == :mansion and next_home(20_000) is none
