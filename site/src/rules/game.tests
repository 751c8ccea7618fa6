import json
import ../staging {
  beside_broken, idled, large_broken, lifted, parrot, small_broken, too_small, van_der_eyck,
}
import ./ambitions { Ambition }
import ./beds { Bed, Plot }
import ./refusal { Refusal }
import ./saves { from_save }

test "the game opens in flower, with each bloom already painted" {
  game = Game(1)
  expect game.catalog.blooms.map(bloom => bloom.price) == [492, 492, 16, 30, 22, 225, 22, 15]
  expect game.purse() == 60
}

test "a flower is sold once, and its twin then fetches less" {
  var game = Game(1)
  expect game.sell(small_broken) == 492
  expect game.sell(small_broken) fails Refusal.bulb_is_gone
  expect game.sell(large_broken) == 328
  expect game.sell(too_small) fails Refusal.not_in_flower
  expect game.purse() == 880 and game.catalog.blooms.size == 8
}

test "each move has its season" {
  var spring = Game(1), autumn = lifted(Game(1))
  expect spring.divide(large_broken) fails Refusal.not_autumn
  expect spring.move(large_broken, 3) fails Refusal.not_autumn
  expect spring.compost(large_broken) fails Refusal.not_autumn
  expect spring.wait_for_spring() fails Refusal.not_autumn
  expect autumn.sell(large_broken) fails Refusal.not_in_flower
  expect autumn.lift() fails Refusal.not_spring
}

test "the canal bed is leased once, by someone who can pay" {
  var game = Game(1)
  _ = game.sell(small_broken)
  expect game.lease_canal_bed() fails Refusal.too_poor
  _ = game.sell(large_broken)
  game.lease_canal_bed()
  expect game.lease_canal_bed() fails Refusal.already_leased
  expect game.purse() == 80
}

test "a bulb sickens about as often as its risk says, and the journal tells of it" {
  expect lifted(Game(1)).garden.risk(2) == 60
  var breaks = 0
  for luck in 0..500 {
    var game = lifted(Game(luck))
    game.wait_for_spring()
    is_sick = game.garden.tulip(beside_broken).bulb.is_sick()
    expect is_sick == game.journal.any(entry => entry.event == :broke(beside_broken, 1))
    if is_sick { breaks += 1 }
  }

  expect 270 < breaks < 330
}

test "the broken bulbs wither in time, and their blooms stay in the catalog" {
  var game = Game(1)
  first_blooms = copy game.catalog.blooms
  game = idled(game, until: 1631)
  expect not game.garden.tulips.has(small_broken) and not game.garden.tulips.has(large_broken)
  expect game.journal.count(entry => entry.event == :withered(0)) == 2
  expect game.catalog.blooms[..8] == first_blooms[..]
  expect json.try_decode<Game>(json.encode(game)) == game
}

test "seed from two broken parents is clean, and first flowers after three years" {
  var game = Game(1)
  game.sow(large_broken, small_broken)
  for _ in 0..2 {
    game.lift()
    expect game.garden.next_id == 9
    game.wait_for_spring()
  }

  game.lift()
  expect game.nursery.trays.is_empty() and game.garden.next_id == 12
  for id in 9..12 {
    seedling = game.garden.tulip(id).bulb
    expect seedling.health == :clean and seedling.genes.streak == :flamed
    expect game.varieties[seedling.variety].origin == :raised(0, 0, 1623)
  }

  game.move(9, 11)
  game.wait_for_spring()
  expect game.year == 1626 and game.catalog.blooms.last()?.bulb == 9
  expect game.journal
      .filter(entry => entry.event is :first_flowered(_, _))
      .map(entry => entry.event)
    == [:first_flowered(9, 5)]
}

test "two trays that ripen together give six seedlings, each with its own seed's genes" {
  var game = Game(1)
  game.sow(large_broken, parrot)
  game.sow(parrot, beside_broken)
  seeds = game.nursery.trays.flat_map(tray => tray.seeds)
  expect Set.of(seeds).size == 6
  game = idled(game, until: 1625)
  game.sow(van_der_eyck, van_der_eyck)
  game.lift()
  expect List.filled_by(6, at => game.garden.tulips.get(9 + at)?.bulb.genes)
    == seeds.map(it => some(it))
  expect game.garden.shelf().size == 6 and game.nursery.trays.map(tray => tray.sown) == [1625]
  expect game.varieties[5..].map(it => it.origin)
    == List.filled(3, Origin.raised(0, 4, 1623)) + List.filled(3, Origin.raised(4, 1, 1623))
}

test "a pod's seeds take after the pollen's flower as well as their mother" {
  var forms = Set<genes.Form>()
  for luck in 0..10 {
    var game = Game(luck)
    game.sow(large_broken, parrot)
    for seed in game.nursery.trays[0].seeds { forms.add(seed.form) }
  }

  expect forms.size == 2 and forms.has(:cup) and forms.has(:parrot)
}

test "a flower that's left to seed can give pollen, but can't be sold or sown again" {
  var game = Game(1)
  game.sow(large_broken, beside_broken)
  expect game.sell(large_broken) fails Refusal.is_seeding
  expect game.sow(large_broken, large_broken) fails Refusal.is_seeding
  expect game.sow(small_broken, too_small) fails Refusal.not_in_flower
  game.sow(small_broken, large_broken)
  game.sow(van_der_eyck, van_der_eyck)
  expect game.sow(4, 4) fails Refusal.no_free_tray
  expect game.sell(beside_broken) == 16
}

test "each of the pedlar's lots can be bought once, and he has new ones the next autumn" {
  var game = Game(1)
  for id in [small_broken, large_broken] { _ = game.sell(id) }
  expect game.buy(2) fails Refusal.not_autumn
  game.lift()
  first_lots = game.lots()
  game.buy(2)
  expect game.purse() == 880 - first_lots[2].price
  expect game.buy(2) fails Refusal.lot_is_gone
  game.wait_for_spring()
  game.lift()
  expect game.lots() != first_lots
  game.buy(2)
}

fn Game.names(self) -> List<Text> { @varieties.map(variety => variety.name) }

test "a bought variety gets its usual name, or an unused one if that's taken" {
  (chosen, bought) = each(("Semper", "Bolwerk"), ("Bolwerk", "Sweerts"))
  var game = Game(1)
  game.rename(1, Name(chosen))
  _ = game.sell(small_broken)
  game.lift()
  game.buy(2)
  expect game.names() == ["Gouda", chosen, "Brabanson", "van der Eyck", "Catelijn", bought]
}

test "a seedling whose name is taken gets an unused one, and its sisters keep theirs" {
  (chosen, second) = each(("Liefkens", "Coornhart"), ("Coornhart", "Merian"))
  var game = Game(1)
  game.rename(1, Name(chosen))
  game.sow(parrot, parrot)
  game = lifted(idled(game, until: 1625))
  expect game.names()[5..] == ["Bolwerk", second, "Pottebacker"] and Set.of(game.names()).size == 8
}

test "a name is refused if it's another's but for the spaces at its ends" {
  var game = Game(1)
  expect game.rename(1, Name(each("Gouda", " Gouda ", "Gouda\u{a0}"))) fails Refusal.name_taken
  expect game == Game(1) and Set.of(game.names()).size == 5
}

test "a new variety finds a name, however many of the likely ones are taken" {
  var game = Game(1)
  for variety, name in ["Bolwerk", "Sweerts", "Bolwerk 2", "Sweerts 2"] {
    game.rename(variety, Name(name))
  }

  expect varieties.next_name(game.varieties) == "Bolwerk 3"
}

// A move names bulbs by their places in the garden, so that it nearly always names real ones.
type Move =
  | sell(u8)
  | sow(u8, u8)
  | divide(u8)
  | move(u8, Plot?)
  | compost(u8)
  | buy(u8)
  | lease
  | accept
  | deliver(u8)

fn Game.make(edit self, move: Move) {
  ids = @garden.tulips.keys() + [-1]
  match move {
    :sell(place) => _ = @sell(ids[place % ids.size])
    :sow(mother, father) => @sow(ids[mother % ids.size], ids[father % ids.size])
    :divide(place) => _ = @divide(ids[place % ids.size])
    :move(place, to) => @move(ids[place % ids.size], to)
    :compost(place) => @compost(ids[place % ids.size])
    :buy(lot) => @buy(lot % 4)
    :lease => @lease_canal_bed()
    :accept => @accept()
    :deliver(place) => {
      id = ids[place % ids.size]
      call = @calls_for(@garden.tulip(id)).first() else @caller() else return
      _ = @deliver(id, call)
    }
  }
}

test "any play leaves a true catalog, and a game that can be saved" (
  luck: u16,
  seasons: [List<Move>; 12],
) {
  var game = Game(luck), blooms_seen = 0
  for moves in seasons {
    met = Ambition.all.filter(it => it.is_met(game))
    blooms_seen += game.garden.tulips.count((_, tulip) => game.is_in_flower(tulip))
    expect game.catalog.blooms.size == blooms_seen
    for move in moves {
      before = copy game
      game.make(move) catch _ { expect game == before }
      for id, was in before.garden.tulips {
        if game.garden.tulips.get(id) is some(now) { expect now.bulb.health == was.bulb.health }
      }
    }

    if game.season == :spring { game.lift() } else { game.wait_for_spring() }
    expect met.all(it => it.is_met(game))
  }

  for bloom in game.catalog.blooms {
    if game.varieties[bloom.variety].origin is :raised(_, _, sown) { expect bloom.year >= sown + 3 }
  }

  expect game.ledger.sales.all(
    sale => game.catalog.blooms.any(
      bloom => (bloom.bulb, bloom.year, bloom.look) == (sale.bulb, sale.year, sale.look)
    )
  )
  expect from_save(json.encode(game)) == game
}

// The rest of this file measures the game's luck, over many games.
const games = 1000

const pale = Genes { color: :scarlet, ground: :yellow, form: :cup, streak: :marbled, vigor: :hardy }
const dark = Genes { color: :plum, ground: :white, form: :parrot, streak: :flamed, vigor: :steady }

// Every plot has a bulb, whose id is its plot. Those in the given beds are dark and sick.
fn full_garden(sick_beds: [Bed]) -> Garden {
  var full = Garden()
  full.lease_canal_bed()
  for plot in 0..beds.plot_count {
    is_sick = sick_beds.has(beds.bed_of(plot))
    planted = if is_sick { Bulb(0, dark, 200, health: :sick(0)) } else { Bulb(0, pale, 200) }
    full.move(full.shelve(planted), plot) catch _ { panic("the plot is leased") }
  }

  full
}

const sick_in_middle: Garden = full_garden([:middle])
const sick_outside: Garden = full_garden([:wall, :canal])

fn game_with(luck: Int, year: Int, season: Season, take garden: Garden) -> Game {
  Game { luck, year, season, garden, varieties: inheritance.first_varieties() }
}

test "even where the risk is greatest, nothing sickens until spring comes" {
  (season, move) = each(
    (Season.spring, Move.sow(7, 0)),
    (:spring, :sell(0)),
    (:autumn, :divide(0)),
    (:autumn, :move(0, 1)),
    (:autumn, :compost(0)),
  )
  var game = game_with(1, 1623, season, sick_outside)
  game.make(move)
  if season == :spring { game.lift() }
  for id in Bed.middle.plots() { expect not game.garden.tulip(id).bulb.is_sick() }
  game.wait_for_spring()
  expect Bed.middle.plots().any(id => game.garden.tulip(id).bulb.is_sick())
}

// Whether a clean bulb sickens in each plot, when the beds beside its own are sick.
fn bites(luck: Int, year: Int) -> List<Bool> {
  var outer = game_with(luck, year - 1, :autumn, sick_in_middle)
  var inner = game_with(luck, year - 1, :autumn, sick_outside)
  outer.wait_for_spring()
  inner.wait_for_spring()
  List.filled_by(beds.plot_count, plot => {
    game = if beds.bed_of(plot) == :middle { inner } else { outer }
    game.garden.tulip(plot).bulb.is_sick()
  })
}

// Which parent each seed takes each trait from, in the pods of two mothers with the same pollen.
fn pods(luck: Int, year: Int) -> List<Bool> {
  var game = game_with(luck, year, :spring, sick_in_middle)
  for mother in [0, 1] { game.sow(mother, 6) }
  game.nursery.trays.flat_map(tray => tray.seeds).flat_map(seed => [
    seed.color is :plum | :sable,
    seed.color is :rose | :sable,
    seed.ground == :white,
    seed.form == :parrot,
    seed.streak == :flamed,
    seed.vigor == :steady,
  ])
}

fn wares(luck: Int, year: Int) -> List<Bool> {
  game_with(luck, year, :autumn, sick_in_middle).lots().flat_map(lot => [
    lot.genes.color is :scarlet | :violet,
    lot.genes.ground == :white,
    lot.genes.streak == :marbled,
    lot.genes.vigor == :delicate,
    lot.weight < 160,
  ])
}

fn wishes(luck: Int, year: Int) -> List<Bool> {
  call = game_with(luck, year, :spring, sick_in_middle).caller() else panic("nobody called")
  [call.wish is :plain(_, _)]
}

// Whether a count is within five standard deviations of what its odds would give.
fn is_likely(count: Int, odds: F64) -> Bool {
  (F64(count) - odds * F64(games)).abs() < 5.0 * (F64(games) * odds * (1.0 - odds)).sqrt()
}

test "each plot sickens about as often as the risk that it shows" {
  set_time_limit(120s)
  risks = [35, 45, 45, 45, 45, 35, 70, 90, 90, 90, 90, 70, 35, 45, 45, 45, 45, 35]
  outcomes = List.filled_by(games, luck => bites(luck, 1624))
  for plot, risk in risks {
    shown = if beds.bed_of(plot) == :middle { sick_outside } else { sick_in_middle }
    expect shown.risk(plot) == risk
    expect is_likely(outcomes.count(it => it[plot]), F64(risk) / 100.0)
  }
}

test "no plot, seed, trait, lot, wish or year shares its luck with another" {
  set_time_limit(120s)
  outcomes = List.filled_by(
    games,
    luck => [1624, 1625].flat_map(
      year => bites(luck, year) + pods(luck, year) + wares(luck, year) + wishes(luck, year)
    ),
  )

  // For each chance, the games in which it came up.
  hits = List.filled_by(outcomes[0].size, chance => outcomes.map(it => it[chance]))
  odds = hits.map(it => F64(it.count(is_hit => is_hit)) / F64(games))
  for a in 0..hits.size {
    expect 0.1 < odds[a] < 0.95
    for b in 0..a {
      var both = 0
      for game in 0..games {
        if hits[a][game] and hits[b][game] { both += 1 }
      }

      expect are_independent(odds[a], odds[b], both)
    }
  }
}

// Whether two chances came up together about as often as their odds would have it, again to within
// five standard deviations.
fn are_independent(a: F64, b: F64, both: Int) -> Bool {
  deviation = (F64(games) * a * (1.0 - a) * b * (1.0 - b)).sqrt()
  (F64(both) - a * b * F64(games)).abs() < 5.0 * deviation
}
