// How the page names and describes things.
import ./rules/bulb { Bulb }
import ./rules/collectors { Wish }
import ./rules/game { Game }
import ./rules/genes { Form, Look }

pub fn money(guilders: Int) -> Text { "ƒ{guilders.with_commas()}" }

// Florists gave their broken tulips a rank, as in "Generael Gouda".
pub fn title(game: Game, variety: Int, look: Look?) -> Text {
  name = game.varieties[variety].name
  if look?.streak is some(streak) { "{streak.title} {name}" } else { name }
}

// A bulb's rank would give away its streak, so it has none until that's been seen.
pub fn bulb_title(game: Game, bulb: Bulb) -> Text {
  title(game, bulb.variety, game.known_look(bulb))
}

pub fn parents(game: Game, mother: Int, father: Int) -> Text {
  name = game.varieties[mother].name
  if mother == father { "{name} alone" } else { "{name} × {game.varieties[father].name}" }
}

pub fn origin(game: Game, variety: Int) -> Text {
  match game.varieties[variety].origin {
    :inherited => "From Aunt Griet's garden."
    :bought(_) => "From the pedlar."
    :raised(mother, father, sown) => "Sown in {sown}, from {parents(game, mother, father)}."
  }
}

pub fn describe(look: Look) -> Text {
  petals = "{shape(look.form)} petals"
  match look.streak {
    none => "Plain {look.color.name} with a {look.ground.name} base, {petals}"
    some(streak) => "{capitalized(streak.name)} {look.color.name} on {look.ground.name}, {petals}"
  }
}

fn shape(form: Form) -> Text {
  if form == :cup { "cupped" } else { form.name }
}

pub fn wish(wanted: Wish) -> Text {
  match wanted {
    :plain(color, form) => "a plain {color.name} with {shape(form)} petals"
    :broken_color(streak, color) => "a {streak.name} {color.name} of any form"
    :broken_form(streak, form) => "a {streak.name} {shape(form)} tulip of any color"
  }
}

pub fn capitalized(word: Str) -> Text { word[..1].upper_ascii() + word[1..] }

expect describe(Look { color: :plum, ground: :white, form: :cup })
  == "Plain plum with a white base, cupped petals"

expect describe(Look { color: :rose, ground: :yellow, form: :parrot, streak: :flamed })
  == "Flamed rose on yellow, parrot petals"

// What buyers would pay for a look, and why.
pub fn demand(game: Game, look: Look) -> Text {
  offer = money(game.ledger.offer(look))
  match game.ledger.sold_like(look) {
    0 => "{offer}. You've sold none like it."
    sold => "{offer}, since you've sold {sold} like it."
  }
}
