// Every throw of the dice in a game follows from the garden's luck.
import random { Rng }

// Each kind of chance has its own dice for each year, so one doesn't disturb another. Its dice go
// by its place in this list, so a new kind goes at the end.
pub type Chance = aphids | seeds | pedlar | callers

// Each flower's pod has dice of its own too, which go by its mother's id.
pub fn dice_for(luck: Int, year: Int, chance: Chance, bulb: Int = 0) -> Rng {
  random.stream(luck, stream_number(chance, bulb, year))
}

fn stream_number(chance: Chance, bulb: Int, year: Int) -> Int {
  (bulb * 10_000 + year) * 10 + Int(chance)
}

data Throw { chance: Chance, bulb: u32, year: i32 }

// Within ten thousand years, no two kinds of chance, mothers or years are given the same dice.
pub proof fn dice_are_separate(a: Throw, b: Throw) {
  require a != b and (Int(a.year) - b.year).abs() < 10_000
  claim stream_number(a.chance, a.bulb, a.year) != stream_number(b.chance, b.bulb, b.year)
}
