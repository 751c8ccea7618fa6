// A variety is one bulb and all its daughters. Each seedling begins a new one.
import json { Json }
import unicode
import ./genes { Look }

pub const longest_name = 24

pub type Name = Text where 1 <= it.char_count() <= longest_name

pub type Origin = inherited | bought(Look) | raised(mother: Int, father: Int, sown: Int)

// Whether its parents, if it has any, are among the first `count` varieties.
pub fn Origin.has_parents_among(self, count: Int) -> Bool {
  :raised(mother, father, _) = self else return true
  0 <= mother < count and 0 <= father < count
}

pub data Variety { name: Name, origin: Origin }

pub Variety is Json

fn is_same_name(a: Str, b: Str) -> Bool { unicode.trim(a) == unicode.trim(b) }

fn is_taken(known: [Variety], name: Str) -> Bool { known.any(it => is_same_name(it.name, name)) }

// A variety may keep its own name, even in an older save where another has it too.
pub fn can_rename(known: [Variety], variety: Int, name: Str) -> Bool {
  is_same_name(known[variety].name, name) or not is_taken(known, name)
}

// Each variety either still has the name that it had, or has one that no other does. Older saves
// may have two of a name, so this is a rule for moves and not for games.
pub spec fn gives_no_name_twice(later: [Variety], earlier: [Variety]) -> Bool {
  every number, variety in later {
    name = unicode.trim(variety.name)
    (earlier.get(number) is some(was) and unicode.trim(was.name) == name)
      or every other, it in later { other == number or unicode.trim(it.name) != name }
  }
}

// Florists and towns whose names were given to tulips.
const names: List<Text> = [
  "Gouda", "Liefkens", "Brabanson", "van der Eyck", "Catelijn", "Bolwerk", "Coornhart",
  "Pottebacker", "Oudenaerde", "Schrijver", "Rotgans", "van Enkhuizen", "Anvers", "Tourlon",
  "Marrel", "Leyster", "Delft", "Winkel", "Verijck", "Otto", "Nieuwburger", "Jacot", "Fama",
  "Zomerschoon", "Bellaert", "van Hoorn", "Spinnekop", "Duc van Tol", "Morillon", "Clusius",
  "Lacquer", "Meerman", "de Goyer", "Alkmaar", "Ruysch", "Bosschaert", "van Rijn", "Sweerts",
  "Merian", "Vianen", "Hals", "Saenredam", "Ruisdael", "Ostade", "Heda", "Claesz", "van Damme",
  "Quackel", "Bartholomeus", "Garret", "Pauw", "Heemstede", "Lisse", "Hillegom", "Spaarne",
  "Bloemendaal", "Zandvoort", "Naarden", "Veere", "Zierikzee", "Medemblik", "Edam", "Kampen",
  "Zutphen",
]

// Once the names run out, they're used again with a number.
pub fn usual_name(variety: Size) -> Name {
  (round, name) = (variety / names.size + 1, names[variety % names.size])
  Name(if round == 1 { name } else { "{name} {round}" })
}

expect usual_name(0) == "Gouda" and usual_name(39) == "Vianen" and usual_name(65) == "Liefkens 2"

// The name for a new variety. If its usual one is taken, it gets one from far down the list, so
// that the varieties that come just after it still get theirs.
pub fn next_name(known: [Variety]) -> Name {
  claim every it in known { unicode.trim(it.name) != unicode.trim(result) }
  claim result == usual_name(known.size) or any it in known {
    unicode.trim(it.name) == unicode.trim(usual_name(known.size))
  }

  var number = known.size
  while is_taken(known, usual_name(number)) { number += names.size / 2 }
  usual_name(number)
}
