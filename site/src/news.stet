// Puts the season's events into words.
import ./rules/catalog { Bloom }
import ./rules/game { Game, last_year }
import ./rules/journal { Event }
import ./words

pub data Item { text: Text, bloom: Bloom? = none }

pub fn of_season(game: Game) -> List<Item> {
  entries = game.journal.filter(entry => entry.year == game.year and entry.season == game.season)
  events = entries.map(entry => entry.event)
  last_call(game)
    + events.filter_map(event => flower_news(game, event))
    + quiet_spring(game, events)
    + call(game)
    + forfeits(game)
    + losses(game, events)
    + seedlings(events)
    + warning(game)
}

fn last_call(game: Game) -> List<Item> {
  if game.year != last_year or game.season != :spring { return [] }
  [
    Item {
      text: "The taverns are uneasy. This is the last spring that counts, so sell what you can.",
    },
  ]
}

pub fn call(game: Game) -> List<Item> {
  if game.season != :spring { return [] }
  caller = game.caller() else return []
  [Item { text: "{caller.collector.label} has called, wishing for {words.wish(caller.wish)}." }]
}

fn forfeits(game: Game) -> List<Item> {
  game.commissions.forfeited_in(game.year).map(it => Item {
    text: "{it.call.collector.label} waited in vain for {words.wish(it.call.wish)}. You've forfeited {words.money(it.forfeit())}.",
  })
}

fn flower_news(game: Game, event: Event) -> Item? {
  match event {
    :broke(id, variety) => {
      name = game.varieties[variety].name
      bloom = bloom_of(game, id)
        else return Item { text: "{name} has mottled leaves. It has caught the sickness." }
      Item { text: "{name} has broken! It opened at {words.money(bloom.price)}.", bloom }
    }
    :first_flowered(id, variety) => Item {
      text: "Your seedling {game.varieties[variety].name} is in flower for the first time.",
      bloom: bloom_of(game, id),
    }
    else => none
  }
}

// A spring with no news shows off its dearest flower instead.
fn quiet_spring(game: Game, events: [Event]) -> List<Item> {
  if game.season != :spring or not events.is_empty() { return [] }
  blooms = game.catalog.blooms.filter(bloom => bloom.year == game.year)
  bloom =
    blooms.max_by(it => it.price) else return [Item { text: "Nothing is in flower this year." }]
  pride = words.title(game, bloom.variety, bloom.look)
  [Item { text: "Nothing has broken this year. The finest to open was {pride}.", bloom }]
}

fn bloom_of(game: Game, id: Int) -> Bloom? {
  game.catalog.blooms.last_where(bloom => bloom.bulb == id and bloom.year == game.year)
}

fn losses(game: Game, events: [Event]) -> List<Item> {
  var counts = Map<Int, Int>()
  for event in events {
    if event is :withered(variety) { counts.get_or_insert(variety, 0) += 1 }
  }

  counts.map((variety, count) => {
    loss = "You've lost {count.with_noun("bulb", "bulbs")} of {game.varieties[variety].name}"
    has_survivor = game.garden.tulips.any((_, tulip) => tulip.bulb.variety == variety)
    Item { text: if has_survivor { "{loss}." } else { "{loss}, and have no more." } }
  })
}

fn seedlings(events: [Event]) -> List<Item> {
  count = events.count(event => event is :left_nursery(_))
  if count == 0 {
    []
  } else {
    [Item { text: "{count} seedlings have left their trays, ready to plant." }]
  }
}

// The garden needs both a sick line and a clean one.
fn warning(game: Game) -> List<Item> {
  sick = game.garden.tulips.count((_, tulip) => tulip.bulb.is_sick())
  if sick == 0 {
    [
      Item {
        text: "You have no sick bulb, so nothing more will break. The pedlar brings one each autumn.",
      },
    ]
  } else if sick == game.garden.tulips.size and game.nursery.trays.is_empty() {
    [
      Item {
        text: "Every bulb you have is sick, and will dwindle. Save seed while they still flower.",
      },
    ]
  } else {
    []
  }
}
