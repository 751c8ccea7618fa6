// Whole games, played by simple gardeners, to check that the game rewards what it's meant to.
import ./beds { Plot }
import ./bulb { Bulb }
import ./game { Game }
import ./market

// The seller cashes in every broken flower. The keeper saves one to pass the sickness on, and the
// breeder also crosses the finest flowers.
pub type Gardener = seller | keeper | breeder

// Plays from the first spring until the autumn of the given year.
pub fn played(gardener: Gardener, luck: Int, until: Int) -> Game {
  var game = Game(luck)
  loop {
    spend_spring(edit game, gardener, game.year == until)
    game.lift()
    if game.year == until { return game }
    spend_autumn(edit game)
    game.wait_for_spring()
  }
}

// These gardeners can see a bulb's hidden streak, which a player has to find out.
fn promise(bulb: Bulb) -> Int { market.worth(bulb.genes.look(true)) }

fn finest_first(game: Game) -> List<Int> {
  game.garden.tulips.keys()
    .sorted_by(id => -(game.garden.tulips.get(id).map(it => promise(it.bulb)) else 0))
}

fn spend_spring(edit game: Game, gardener: Gardener, is_last: Bool) {
  flowers = finest_first(game).filter(id => game.garden.tulip(id).will_flower())
  if gardener == :breeder
      and not is_last
      and not game.nursery.is_full()
      and flowers.first() is some(mother) {
    game.sow(
      mother,
      game.pollen_for(mother).max_by(((id, bulb)) => (id != mother, promise(bulb)))?.0 else mother,
    )
  }

  var broken = flowers.filter(
    id => game.garden.tulip(id).bulb.is_sick() and not game.garden.tulip(id).is_seeding
  )
  if gardener != :seller and not is_last { _ = broken.pop() }
  for id in broken { _ = game.sell(id) }
}

fn spend_autumn(edit game: Game) {
  if game.purse() >= 800 and not game.garden.has_canal_bed { game.lease_canal_bed() }
  for id in game.garden.tulips.keys() {
    if game.garden.tulip(id).bulb.can_divide() { _ = game.divide(id) }
    game.move(id, none)
  }

  // The sick go in the middle of the left half, and the finest clean bulbs on alternate sides.
  var sick_plots: List<Plot> = [1, 7]
  var clean_plots: List<Plot> = [12, 3, 16, 0, 15, 9, 2, 4, 14, 10, 13, 17, 8, 11, 6, 5]
  clean_plots.retain(plot => game.garden.is_open(plot))
  for id in finest_first(game) {
    is_sick = game.garden.tulip(id).bulb.is_sick()
    plot = if is_sick and not sick_plots.is_empty() { sick_plots.pop() } else { clean_plots.pop() }
    if plot is none { game.compost(id) } else { game.move(id, plot) }
  }
}

fn usual_fortune(gardener: Gardener) -> Int {
  List.filled_by(9, luck => played(gardener, luck, 1637).purse()).sorted()[4]
}

test "keeping the sickness alive pays better than selling out, and breeding pays best" {
  expect usual_fortune(:seller) < usual_fortune(:keeper) < usual_fortune(:breeder)
}

// These figures are from the last version that had no commissions.
test "a garden's pedlar, seeds and sickness fall as they always have" {
  expect List.filled_by(4, luck => played(:breeder, luck, 1637).purse())
    == [14688, 10952, 4896, 1279]
  expect List.filled_by(4, luck => played(:keeper, luck, 1637).purse()) == [3740, 3273, 3567, 2942]
  lots = List.filled_by(4, luck => played(:keeper, luck, 1624 + 4 * luck).lots()).flat_map(it => it)
  expect lots.map(lot => lot.price) == [150, 300, 168, 490, 300, 216, 220, 330, 168, 350, 330, 201]
  expect lots.map(lot => lot.weight) == [140, 160, 170, 130, 180, 150, 160, 130, 180, 150, 130, 140]
}
