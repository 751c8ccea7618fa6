// Reading a saved game. Most damage is caught by the claims on Game and its parts, which are tested
// as the text is read.
import json
import ./game { Game }

// No play counts this many years or bulbs, and far larger counts would overflow.
const greatest_count = 1_000_000_000

// Returns none if the save is damaged.
pub fn from_save(text: Str) -> Game? {
  game = try json.try_decode<Game>(text)
  if game.year <= greatest_count and game.garden.next_id <= greatest_count { game } else { none }
}
