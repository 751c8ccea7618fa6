import json
import ./beds { Plot }
import ./refusal { Refusal }

// These are the ids of some of the first garden's bulbs.
const small_broken = 0
const large_broken = 1
const beside_broken = 2
const too_small = 6
const parrot = 7

fn first_autumn(luck: Int = 1) -> Game {
  var game = Game(luck)
  game.lift()
  game
}

test "the game opens in flower, with each bloom already painted" {
  game = Game(1)
  expect game.catalog.blooms.map(bloom => bloom.price) == [492, 492, 16, 30, 22, 225, 22, 15]
  expect game.purse() == 60
}

test "a flower is sold once, and its twin then fetches less" {
  var game = Game(1)
  expect game.sell(small_broken) == 492
  expect game.sell(small_broken) fails Refusal.bulb_is_gone
  expect game.sell(large_broken) == 328
  expect game.sell(too_small) fails Refusal.not_in_flower
  expect game.purse() == 880 and game.catalog.blooms.size == 8
}

test "each move has its season" {
  var spring = Game(1), autumn = first_autumn()
  expect spring.divide(large_broken) fails Refusal.not_autumn
  expect spring.move(large_broken, 3) fails Refusal.not_autumn
  expect spring.compost(large_broken) fails Refusal.not_autumn
  expect spring.wait_for_spring() fails Refusal.not_autumn
  expect autumn.sell(large_broken) fails Refusal.not_in_flower
  expect autumn.lift() fails Refusal.not_spring
}

test "the canal bed is leased once, by someone who can pay" {
  var game = Game(1)
  _ = game.sell(small_broken)
  expect game.lease_canal_bed() fails Refusal.too_poor
  _ = game.sell(large_broken)
  game.lease_canal_bed()
  expect game.lease_canal_bed() fails Refusal.already_leased
  expect game.purse() == 80
}

test "a bulb sickens about as often as its risk says, and the journal tells of it" {
  expect first_autumn().garden.risk(2) == 60
  var breaks = 0
  for luck in 0..500 {
    var game = first_autumn(luck: luck)
    game.wait_for_spring()
    is_sick = game.garden.tulip(beside_broken).bulb.is_sick()
    expect is_sick == game.journal.any(entry => entry.event == :broke(beside_broken, 1))
    if is_sick { breaks += 1 }
  }

  expect 270 < breaks < 330
}

test "the broken bulbs wither in time, and their blooms stay in the catalog" {
  var game = Game(1)
  first_blooms = copy game.catalog.blooms
  for _ in 0..8 {
    game.lift()
    game.wait_for_spring()
  }

  expect not game.garden.tulips.has(small_broken) and not game.garden.tulips.has(large_broken)
  expect game.journal.count(entry => entry.event == :withered(0)) == 2
  expect game.catalog.blooms[..8] == first_blooms[..]
  expect json.try_decode<Game>(json.encode(game)) == game
}

test "seed from two broken parents is clean, and first flowers after three years" {
  var game = Game(1)
  game.sow(large_broken, small_broken)
  for _ in 0..2 {
    game.lift()
    expect game.garden.next_id == 9
    game.wait_for_spring()
  }

  game.lift()
  expect game.nursery.trays.is_empty() and game.garden.next_id == 12
  for id in 9..12 {
    seedling = game.garden.tulip(id).bulb
    expect seedling.health == :clean and seedling.genes.streak == :flamed
    expect game.varieties[seedling.variety].origin == :raised(0, 0, 1623)
  }

  game.move(9, 11)
  game.wait_for_spring()
  expect game.year == 1626 and game.catalog.blooms.last()?.bulb == 9
  expect game.journal
      .filter(entry => entry.event is :first_flowered(_, _))
      .map(entry => entry.event)
    == [:first_flowered(9, 5)]
}

test "two trays that ripen together give six seedlings, each with its own seed's genes" {
  var game = Game(1)
  game.sow(large_broken, parrot)
  game.sow(parrot, beside_broken)
  seeds = game.nursery.trays.flat_map(tray => tray.seeds)
  expect Set.of(seeds).size == 6
  for _ in 0..2 {
    game.lift()
    game.wait_for_spring()
  }

  game.sow(3, 3)
  game.lift()
  expect List.filled_by(6, at => game.garden.tulips.get(9 + at)?.bulb.genes)
    == seeds.map(it => some(it))
  expect game.garden.shelf().size == 6 and game.nursery.trays.map(tray => tray.sown) == [1625]
  expect game.varieties[5..].map(it => it.origin)
    == List.filled(3, Origin.raised(0, 4, 1623)) + List.filled(3, Origin.raised(4, 1, 1623))
}

test "a pod's seeds take after the pollen's flower as well as their mother" {
  var forms = Set<genes.Form>()
  for luck in 0..10 {
    var game = Game(luck)
    game.sow(large_broken, parrot)
    for seed in game.nursery.trays[0].seeds { forms.add(seed.form) }
  }

  expect forms.size == 2 and forms.has(:cup) and forms.has(:parrot)
}

test "a flower that's left to seed can give pollen, but can't be sold or sown again" {
  var game = Game(1)
  game.sow(large_broken, beside_broken)
  expect game.sell(large_broken) fails Refusal.is_seeding
  expect game.sow(large_broken, large_broken) fails Refusal.is_seeding
  expect game.sow(small_broken, too_small) fails Refusal.not_in_flower
  game.sow(small_broken, large_broken)
  game.sow(3, 3)
  expect game.sow(4, 4) fails Refusal.no_free_tray
  expect game.sell(beside_broken) == 16
}

test "each of the pedlar's lots can be bought once, and he has new ones the next autumn" {
  var game = Game(1)
  for id in [small_broken, large_broken] { _ = game.sell(id) }
  expect game.buy(2) fails Refusal.not_autumn
  game.lift()
  first_lots = game.lots()
  game.buy(2)
  expect game.purse() == 880 - first_lots[2].price
  expect game.buy(2) fails Refusal.lot_is_gone
  game.wait_for_spring()
  game.lift()
  expect game.lots() != first_lots
  game.buy(2)
}

// A move names bulbs by their places in the garden, so that it nearly always names real ones.
type Move = sell(u8) | sow(u8, u8) | divide(u8) | move(u8, Plot?) | compost(u8) | buy(u8) | lease

fn Game.make(edit self, move: Move) {
  ids = @garden.tulips.keys() + [-1]
  match move {
    :sell(place) => _ = @sell(ids[place % ids.size])
    :sow(mother, father) => @sow(ids[mother % ids.size], ids[father % ids.size])
    :divide(place) => _ = @divide(ids[place % ids.size])
    :move(place, to) => @move(ids[place % ids.size], to)
    :compost(place) => @compost(ids[place % ids.size])
    :buy(lot) => @buy(lot % 4)
    :lease => @lease_canal_bed()
  }
}

test "any play leaves a true catalog, and a game that can be saved" (
  luck: u16,
  seasons: [List<Move>; 12],
) {
  var game = Game(luck), blooms_seen = 0
  for moves in seasons {
    blooms_seen += game.garden.tulips.count((_, tulip) => game.is_in_flower(tulip))
    expect game.catalog.blooms.size == blooms_seen
    for move in moves {
      before = copy game
      game.make(move) catch _ { expect game == before }
      for id, was in before.garden.tulips {
        if game.garden.tulips.get(id) is some(now) { expect now.bulb.health == was.bulb.health }
      }
    }

    if game.season == :spring { game.lift() } else { game.wait_for_spring() }
  }

  for bloom in game.catalog.blooms {
    if game.varieties[bloom.variety].origin is :raised(_, _, sown) { expect bloom.year >= sown + 3 }
  }

  expect game.ledger.sales.all(
    sale => game.catalog.blooms.any(
      bloom => (bloom.bulb, bloom.year, bloom.look) == (sale.bulb, sale.year, sale.look)
    )
  )
  expect json.try_decode<Game>(json.encode(game)) == game
}
