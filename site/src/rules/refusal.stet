// Why the rules won't allow a move.
pub table Refusal      | message: Str {
  bulb_is_gone         | "That bulb isn't in your garden any more."
  not_leased           | "You haven't leased that bed yet."
  too_light            | "That bulb hasn't stored enough weight to divide."
  not_spring           | "That has to wait for spring."
  not_autumn           | "That has to wait until the bulbs are lifted."
  not_in_flower        | "That tulip isn't in flower."
  too_poor             | "Your purse won't stretch to that."
  already_leased       | "That bed is already yours."
  no_free_tray         | "Every seed tray is in use."
  is_seeding           | "That flower has been left to seed."
  lot_is_gone          | "The pedlar has already sold that bulb."
  no_offer             | "No collector is waiting for an answer."
  too_many_commissions | "You can't hold any more commissions."
  not_held             | "You don't hold that commission."
  not_wished_for       | "That isn't the flower that the collector wants."
  name_taken           | "Another variety already has that name. Lost ones count too."
  changed_elsewhere    | "The garden has changed in another tab, so nothing was done."
}
