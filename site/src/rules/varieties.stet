// A variety is one bulb and all its daughters. Each seedling begins a new one.
import json { Json }
import unicode
import ./genes { Look }

pub const longest_name = 24

pub type Name = Text where 1 <= it.char_count() <= longest_name

pub type Origin = inherited | bought(Look) | raised(mother: Int, father: Int, sown: Int)

// Whether its parents, if it has any, are among the first `count` varieties.
pub fn Origin.has_parents_among(self, count: Int) -> Bool {
  :raised(mother, father, _) = self else return true
  0 <= mother < count and 0 <= father < count
}

pub data Variety { name: Name, origin: Origin }

pub Variety is Json

// Each variety either still has the name that it had, or has one that no other does. Older saves
// may have two of a name, so this is a rule for moves and not for games.
pub spec fn gives_no_name_twice(later: [Variety], earlier: [Variety]) -> Bool {
  every number, variety in later {
    name = unicode.trim(variety.name)
    (earlier.get(number) is some(was) and unicode.trim(was.name) == name)
      or every other, it in later { other == number or unicode.trim(it.name) != name }
  }
}

// Florists and towns whose names were given to tulips.
const names: List<Text> = [
  "Gouda", "Liefkens", "Brabanson", "van der Eyck", "Catelijn", "Bolwerk", "Coornhart",
  "Pottebacker", "Oudenaerde", "Schrijver", "Rotgans", "van Enkhuizen", "Anvers", "Tourlon",
  "Marrel", "Leyster", "Delft", "Winkel", "Verijck", "Otto", "Nieuwburger", "Jacot", "Fama",
  "Zomerschoon", "Bellaert", "van Hoorn", "Spinnekop", "Duc van Tol", "Morillon", "Clusius",
  "Lacquer", "Meerman", "de Goyer", "Alkmaar", "Ruysch", "Bosschaert", "van Rijn", "Sweerts",
  "Merian", "Vianen", "Hals", "Saenredam", "Ruisdael", "Ostade", "Heda", "Claesz", "van Damme",
  "Quackel", "Bartholomeus", "Garret", "Pauw", "Heemstede", "Lisse", "Hillegom", "Spaarne",
  "Bloemendaal", "Zandvoort", "Naarden", "Veere", "Zierikzee", "Medemblik", "Edam", "Kampen",
  "Zutphen",
]

// Once the names run out, they're used again with a number.
pub fn usual_name(variety: Size) -> Name {
  (round, name) = (variety / names.size + 1, names[variety % names.size])
  Name(if round == 1 { name } else { "{name} {round}" })
}

expect usual_name(0) == "Gouda" and usual_name(39) == "Vianen" and usual_name(65) == "Liefkens 2"
