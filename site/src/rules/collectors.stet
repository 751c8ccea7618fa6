// The collectors who call each spring, and what they wish for. Nothing here is given the garden, so
// a call can't depend on what's grown in it.
import json { Json }
import random { Rng }
import ./dice { dice_for }
import ./game { first_year, last_year }
import ./genes { Color, Form, Look, Streak }

pub const years_to_deliver = 4
const first_dark_year = 1627

// How many times the market's price a collector pays.
pub const broken_rate = 3
pub const plain_rate = 8

// There are more of them than years of the trade, so none calls twice on one garden.
pub table Collector | label: Str {
  backer            | "Widow Backer"
  bicker            | "Alderman Bicker"
  coymans           | "Lady Coymans"
  de_graeff         | "Jonker de Graeff"
  druyvesteyn       | "Judge Druyvesteyn"
  hasselaer         | "Captain Hasselaer"
  hooft             | "Bailiff Hooft"
  loreyn            | "Brewer Loreyn"
  massa             | "Envoy Massa"
  olycan            | "Madam Olycan"
  reael             | "Admiral Reael"
  schade            | "Canon Schade"
  six               | "Widow Six"
  trip              | "Merchant Trip"
  tulp              | "Doctor Tulp"
  visscher          | "Mistress Visscher"
  witsen            | "Notary Witsen"
}

pub type Wish = plain(Color, Form) | broken_color(Streak, Color) | broken_form(Streak, Form)

// The color that it asks for. This and the next two are none for a trait that it doesn't name.
pub fn Wish.color(self) -> Color? {
  match self {
    :plain(color, _) | :broken_color(_, color) => color
    :broken_form(_, _) => none
  }
}

pub fn Wish.form(self) -> Form? {
  match self {
    :plain(_, form) | :broken_form(_, form) => form
    :broken_color(_, _) => none
  }
}

pub fn Wish.streak(self) -> Streak? {
  match self {
    :broken_color(streak, _) | :broken_form(streak, _) => streak
    :plain(_, _) => none
  }
}

pub fn Wish.is_met_by(self, look: Look) -> Bool {
  claim result == match self {
    :plain(color, form) => look.streak is none and look.color == color and look.form == form
    :broken_color(streak, color) => look.streak == streak and look.color == color
    :broken_form(streak, form) => look.streak == streak and look.form == form
  }

  @streak() == look.streak
    and (@color() is none or @color() == look.color)
    and (@form() is none or @form() == look.form)
}

pub fn Wish.rate(self) -> Int {
  claim result == if self is :plain(_, _) { 8 } else { 3 }

  if @streak() is none { plain_rate } else { broken_rate }
}

pub type CallYear = Int where first_year <= it < last_year

// There's one call a year, so its year tells it from any other.
pub data Call { key year: CallYear, collector: Collector, wish: Wish }

pub Call is Json

// The last spring in which its flower can be delivered.
pub fn Call.due(self) -> Int {
  claim result == min(@year + 4, 1637)

  min(@year + years_to_deliver, last_year)
}

// Who calls in the given year on a garden with this luck.
pub fn call_in(luck: Int, year: Int) -> Call? {
  claim (result is not none) == (1623 <= year <= 1636)
  claim result is none or result?.year == year

  call_year = try CallYear.of(year)
  var dice = dice_for(luck, year, :callers)
  draw_call(luck, call_year, edit dice)
}

// The collectors come in turn, from a place in the list that the garden's luck picks.
fn draw_call(luck: Int, year: CallYear, edit dice: Rng) -> Call {
  claim result.year == year
  claim if year < 1627 { result.wish.color() is not some(:plum | :sable) }

  count = Collector.all.size
  collector = Collector.all[(luck.floor_mod(count) + year) % count]
  deepest: Color = if year < first_dark_year { :violet } else { :sable }
  color = Color.all[dice.below(Int(deepest) + 1)]
  form = Form.all[dice.below(Form.all.size)]
  streak = Streak.all[dice.below(Streak.all.size)]
  wish: Wish = match dice.below(3) {
    0 => :plain(color, form)
    1 => :broken_color(streak, color)
    else => :broken_form(streak, form)
  }

  Call { year, collector, wish }
}
