import test_tabs { BrowserTab, css }
import ../helpers { open_game }
import ../rules/game { Game }
import ../staging { accepting, luck_for }

with test_tabs

fn open_commissions(game: Game) -> BrowserTab {
  tab = open_game(game)
  tab.click("Ledger")
  tab.click("Commissions")
  tab
}

fn one_of_each() -> Game {
  var game = accepting(luck_for([(1624, :plain(:violet, :cup))]), [1623, 1624, 1626], until: 1627)
  _ = game.deliver(3, game.commissions.held()[1])
  game.lift()
  game
}

test "the ledger has every commission that was accepted, newest first, and how it ended" {
  tab = open_commissions(one_of_each())
  expect tab.texts(css("tbody tr:has(.caller)")) == [
    "1626 Canon Schade A marbled scarlet of any form 1630 Still open",
    "1624 Madam Olycan A plain violet with cupped petals 1628 Delivered van der Eyck in 1627, for ƒ240",
    "1623 Envoy Massa A flamed violet of any form 1627 Forfeited ƒ200 in 1627",
  ]
  tab.resize(360, 740)
  expect not tab.overflows_horizontally(css("html"))
  tab.click("Sales")
  expect tab.count(css(".named")) == 1 and not tab.overflows_horizontally(css("html"))
}

test "the ledger says so if no commission was accepted" {
  expect open_commissions(Game(1)).is_visible("You haven't accepted a commission.")
}
