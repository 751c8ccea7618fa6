// Why the rules won't allow a move.
pub table Refusal | message: Str {
  bulb_is_gone    | "That bulb isn't in your garden any more."
  not_leased      | "You haven't leased that bed yet."
  too_light       | "That bulb hasn't stored enough weight to divide."
}
