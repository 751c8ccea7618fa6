// What the page asks before a step that can't be undone. Each function opens a dialog, and returns
// whether to go on.
import widgets/dialog
import ./rules/bulb { Bulb }
import ./rules/collectors { Call }
import ./rules/game { Game }
import ./rules/shelf
import ./words

// There's nothing to ask unless a commission is due.
pub fn ask_before_lifting(game: Game) -> Bool {
  due = game.commissions.due_in(game.year)
  if due.is_empty() { return true }
  await dialog.confirm(
    "Forfeit {words.money(game.forfeit_due())}?",
    detail: forfeit_warning(game, due),
    accept: "Lift and forfeit",
    decline: "Go back",
    is_destructive: true,
  )
}

// There's nothing to ask unless a bulb is on the shelf.
pub fn ask_before_spring(game: Game) -> Bool {
  waiting = game.garden.shelf().size
  if waiting == 0 { return true }
  await dialog.confirm(
    "Leave {waiting.with_noun("bulb", "bulbs")} on the shelf?",
    detail: shelf_warning(game),
    accept: "Go on to spring",
    decline: "Go back",
  )
}

pub fn ask_before_starting_over() -> Bool {
  await dialog.confirm(
    "Start a new garden?",
    detail: "This garden, its catalog and its ledger will be gone for good.",
    accept: "Dig it all up",
    decline: "Keep this one",
    is_destructive: true,
  )
}

// Who is still waiting, and what lifting will leave in the purse.
fn forfeit_warning(game: Game, due: [Call]) -> Text {
  waiting = due.map(call => "{call.collector.label} is still waiting for {words.wish(call.wish)}.")
  those = if due.size == 1 { "that commission" } else { "those commissions" }
  left = words.money(game.purse() - game.forfeit_due())
  "{waiting.join(" ")} Lifting ends {those}, and leaves {left} in your purse."
}

// What a year on the shelf will do to the bulbs that are there.
fn shelf_warning(game: Game) -> Text {
  var warning = ""
  doomed = shelf.doomed(game.garden)
  if not doomed.is_empty() {
    these = if doomed.size == 1 { "This bulb" } else { "These {doomed.size} bulbs" }
    lines = doomed.map((id, tulip) => "• {point_out(game, id, tulip.bulb)}\n")
    warning.add("{these} will wither at the next lifting:\n{lines.join("")}\n")
  }

  loss = bulb.drying_loss
  warning.add("A bulb that isn't planted won't flower, and loses {loss} azen as it dries.")
  if shelf.has_sick_survivor(game.garden) {
    warning.add(" A sick bulb loses more than {loss}, since the sickness takes its toll too.")
  }

  warning
}

// What the shelf shows of a bulb, and its place there if another shows the same.
fn point_out(game: Game, id: Int, bulb: Bulb) -> Text {
  shelved = game.garden.shelf()
  label = shelf_label(game, bulb)
  if shelved.count((_, other) => shelf_label(game, other.bulb) == label) == 1 { return label }
  place = shelved.keys().find(id) else panic("the bulb isn't on the shelf")
  "{label} (no. {place + 1} on the shelf)"
}

fn shelf_label(game: Game, bulb: Bulb) -> Text {
  "{game.varieties[bulb.variety].name} of {bulb.weight} azen{if bulb.is_sick() { ", sick" } else { "" }}"
}
