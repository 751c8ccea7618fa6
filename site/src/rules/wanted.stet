// Which bulbs the collectors will want next spring, as far as the gardener can know in autumn.
// Nothing here can change the game.
import ./beds { Plot }
import ./bulb { Bulb }
import ./collectors { Call }
import ./commissions { Commission }
import ./game { Game }
import ./garden { Tulip }
import ./genes { Look }
import ./market { Guilders }
import ./what_if { after_buying, after_planting, after_winter, payment }

pub type Mark = wanted | wanted_if_broken

// A collector who'd take a bulb's flower, and what they'd pay at today's prices.
pub data Buyer { call: Call, must_break: Bool, bid: Guilders }

// Those who'd take the flower as it is come first.
pub fn buyers(game: Game, tulip: Tulip) -> List<Buyer> {
  claim every buyer: Buyer { result.has(buyer) == is_buyer(game, tulip, buyer) }

  // Lifting ends the seeding, so only a damaged save has it in autumn.
  if game.season != :autumn or not tulip.bulb.can_flower() or tulip.is_seeding { return [] }
  as_it_is = buyers_of(game, tulip.bulb, must_break: false)
  if tulip.bulb.is_sick() { return as_it_is }
  var broken = copy tulip.bulb
  broken.infect()
  as_it_is + buyers_of(game, broken, must_break: true)
}

fn buyers_of(game: Game, bulb: Bulb, must_break: Bool) -> List<Buyer> {
  claim every buyer: Buyer {
    result.has(buyer)
      == (buyer.must_break == must_break and would_take(game, bulb.variety, bulb.look(), buyer))
  }

  // To name a buyer for a look that nobody has seen would give it away.
  look = game.known_look(bulb) else return []
  game.commissions.held()
    .filter(call => call.wish.is_met_by(look))
    .map(call => Buyer { call, must_break, bid: game.ledger.bid(call, look) })
}

spec fn is_buyer(game: Game, tulip: Tulip, buyer: Buyer) -> Bool {
  bulb = tulip.bulb
  look = bulb.genes.look(buyer.must_break or bulb.health != :clean)
  game.season == :autumn
    and bulb.weight >= 100
    and not tulip.is_seeding
    and (bulb.health == :clean or not buyer.must_break)
    and would_take(game, bulb.variety, look, buyer)
}

spec fn would_take(game: Game, variety: Int, look: Look, buyer: Buyer) -> Bool {
  has_seen(game, variety, look)
    and game.commissions.accepted.has(Commission { call: buyer.call, outcome: :open })
    and buyer.call.wish.is_met_by(look)
    and buyer.bid == game.ledger.bid(buyer.call, look)
}

spec fn has_seen(game: Game, variety: Int, look: Look) -> Bool {
  game.catalog.blooms.any(bloom => bloom.variety == variety and bloom.look == look)
    or game.varieties[variety].origin == :bought(look)
}

pub fn mark(game: Game, tulip: Tulip) -> Mark? {
  claim (result is none) == buyers(game, tulip).is_empty()
  claim (result == :wanted) == buyers(game, tulip).any(buyer => not buyer.must_break)

  first = try buyers(game, tulip).first()
  if first.must_break { :wanted_if_broken } else { :wanted }
}

// A clean lot's streak is hidden, so no lot is wanted if broken.
pub fn lot_mark(game: Game, number: Size) -> Mark? {
  claim result != :wanted_if_broken
  claim (result == :wanted)
    == (game.season == :autumn
      and not game.lots_bought.has(number)
      and game.lots().get(number) is some(lot)
      and lot.weight >= 100
      and game.commissions.accepted.any(it => it.is_open() and it.call.wish.is_met_by(lot.look())))

  if game.season != :autumn or game.lots_bought.has(number) { return none }
  lot = try game.lots().get(number)
  is_wanted = game.commissions.held().any(call => call.wish.is_met_by(lot.look()))
  if is_wanted and lot.weight >= bulb.flowering_weight { :wanted } else { none }
}

// A mark never misleads. Wherever the bulb is planted, it can be delivered next spring for what was
// bid, so long as it has sickened if it had to, and otherwise kept its health.
pub proof fn buyers_keep_their_word(autumn: Game, id: Int, was: Tulip, plot: Plot, buyer: Buyer) {
  require autumn.garden.tulips.get(id) == was and buyers(autumn, was).has(buyer)
  require autumn.garden.is_open(plot)
  claim after_planting(autumn, id, plot) is some(planted)
    and after_winter(planted) is some(spring)
    and spring.garden.tulips.get(id) is some(now)
    and if now.bulb.is_sick() == (buyer.must_break or was.bulb.is_sick()) {
      payment(spring, id, buyer.call) == buyer.bid
    }

  prove is_buyer(autumn, was, buyer)

  if after_planting(autumn, id, plot) is some(planted) {
    prove planted.garden.tulips.get(id) == Tulip { ..was, plot }
    if after_winter(planted) is some(spring) and spring.garden.tulips.get(id) is some(now) {
      prove now.bulb.weight == was.bulb.weight and now.bulb.genes == was.bulb.genes
    }
  }
}

// A lot's mark is the one that its bulb will have on the shelf.
pub proof fn lots_keep_their_marks(autumn: Game, number: Size, later: Game) {
  require after_buying(autumn, number) == later
  claim later.garden.tulips.get(autumn.garden.next_id) is some(bought)
    and mark(later, bought) == lot_mark(autumn, number)

  prove autumn.lots().get(number) is not none
  prove later.garden.tulips.has(autumn.garden.next_id)

  if autumn.lots().get(number) is some(lot)
      and later.garden.tulips.get(autumn.garden.next_id) is some(bought) {
    prove not bought.is_seeding
    prove bought.bulb.look() == lot.look()
    prove later.varieties[bought.bulb.variety].origin == :bought(lot.look())
    prove not later.catalog.blooms.any(bloom => bloom.variety == bought.bulb.variety)
  }
}
