// What has happened in the garden, season by season.
import json { Json }
import ./garden { Garden }

pub table Season | label: Str {
  spring         | "Spring"
  autumn         | "Autumn"
}

pub type Event =
  | divided(variety: Int)
  | broke(bulb: Int, variety: Int)
  | withered(variety: Int)
  | left_nursery(variety: Int)
  | first_flowered(bulb: Int, variety: Int)

pub fn Event.variety(self) -> Int {
  match self {
    :divided(variety) | :withered(variety) | :left_nursery(variety) => variety
    :broke(_, variety) | :first_flowered(_, variety) => variety
  }
}

pub data Entry { year: Int, season: Season, event: Event }

pub Entry is Json

pub fn withered(before: Garden, after: Garden) -> List<Event> {
  gone = before.tulips.filter((id, _) => not after.tulips.has(id))
  gone.map((_, tulip) => Event.withered(tulip.bulb.variety))
}

pub fn newly_broken(before: Garden, after: Garden) -> List<Event> {
  changed = after.tulips.filter((id, tulip) => before.tulips.get(id) != tulip)
  changed.map((id, tulip) => Event.broke(id, tulip.bulb.variety))
}
