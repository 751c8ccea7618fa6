// What has happened in the garden, season by season.
import json { Json }

pub table Season | label: Str {
  spring         | "Spring"
  autumn         | "Autumn"
}

pub type Event = divided(variety: Int) | broke(bulb: Int, variety: Int) | withered(variety: Int)

pub data Entry { year: Int, season: Season, event: Event }

pub Entry is Json
