import ../helpers { accepting, with_purse }

test "forfeits that fall due together share a short purse, oldest first" {
  var game = with_purse(accepting(1, [1633, 1635, 1636], until: 1637), 250)
  expect game.forfeit_due() == 250
  game.lift()
  expect game.commissions.accepted.map(it => it.outcome)
    == [:forfeited(200), :forfeited(50), :forfeited(0)]
  expect game.fortune == 0
  expect game.accept() fails Refusal.no_offer
}

test "a call is accepted once, and not by a gardener who holds three" {
  var once = accepting(1, [1623], until: 1623), full = accepting(1, [1623, 1624, 1625], until: 1626)
  expect once.accept() fails Refusal.no_offer
  expect full.accept() fails Refusal.too_many_commissions
}
