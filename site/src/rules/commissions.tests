import json
import ../staging { accepting, luck_for, with_purse }
import ./collectors { Wish }
import ./game { Game }
import ./genes { Look }
import ./market
import ./saves { from_save }

test "forfeits that fall due together share a short purse, oldest first" {
  var game = with_purse(accepting(1, [1633, 1635, 1636], until: 1637), 250)
  expect game.forfeit_due() == 250
  game.lift()
  expect game.commissions.accepted.map(it => it.outcome)
    == [:forfeited(200), :forfeited(50), :forfeited(0)]
  expect game.fortune == 0
  expect game.accept() fails Refusal.no_offer
}

test "a call is accepted once, and not by a gardener who holds three" {
  var once = accepting(1, [1623], until: 1623), full = accepting(1, [1623, 1624, 1625], until: 1626)
  expect once.accept() fails Refusal.no_offer
  expect full.accept() fails Refusal.too_many_commissions
}

test "a delivery needs an open commission, and a flower for sale that visibly meets it" {
  var game = Game(luck_for([(1623, :broken_color(:flamed, :crimson))]))
  call = game.offer() else panic("nobody called")
  expect game.deliver(0, call) fails Refusal.not_held
  game.accept()

  // Bulb 4 is the clean Gouda, which would break flamed.
  expect game.deliver(4, call) fails Refusal.not_wished_for
  expect game.deliver(5, Call {
    ..call,
    wish: :broken_color(:feathered, :scarlet),
  }) fails Refusal.not_held

  var seeding = copy game, autumn = copy game
  seeding.sow(0, 0)
  expect seeding.deliver(0, call) fails Refusal.is_seeding
  autumn.lift()
  expect autumn.deliver(0, call) fails Refusal.not_in_flower

  expect game.deliver(0, call) == 1476
  expect game.deliver(1, call) fails Refusal.not_held
  expect game.accept() fails Refusal.no_offer
}

test "a flower can be delivered in the due spring, and not in the next" {
  var game = accepting(luck_for([(1624, :plain(:violet, :cup))]), [1624], until: 1628)
  call = game.commissions.held()[0]
  var late = copy game
  expect game.deliver(3, call) == 240
  game.lift()
  expect game.purse() == 300
  late.lift()
  late.wait_for_spring()
  expect late.deliver(3, call) fails Refusal.not_held
}

// A plain model of README.md's rules for commissions, which whole games are checked against. It's
// meant to stand apart from the code that it checks.
data Account { purse: Int = 60, held: List<Call> = [], sold: List<Look> = [], ended: Int = 0 }

fn suits(wish: Wish, look: Look) -> Bool {
  wish == :plain(look.color, look.form) and look.streak is none
    or look.streak is some(streak)
      and (wish == :broken_color(streak, look.color) or wish == :broken_form(streak, look.form))
}

fn Account.sell(edit self, look: Look, rate: Int) {
  @purse += rate * market.price(look, @sold.count(it => it == look))
  @sold.push(look)
}

data Habit { accepts: Bool, delivers: Bool, sells: u8 }

fn spend_season(edit game: Game, edit account: Account, habit: Habit) {
  if habit.accepts and game.offer() is some(call) {
    if account.held.size < 3 {
      game.accept()
      account.held.push(call)
    } else {
      expect game.accept() fails Refusal.too_many_commissions
    }
  }

  for id, tulip in copy game.garden.tulips {
    look = tulip.bulb.look()
    wanted = account.held.filter(call => game.is_in_flower(tulip) and suits(call.wish, look))
    expect game.calls_for(tulip) == wanted
    if habit.delivers and wanted.last() is some(call) {
      _ = game.deliver(id, call)
      account.sell(look, if look.streak is none { 8 } else { 3 })
      account.held.retain(it => it != call)
      account.ended += 1
    } else if habit.sells == id + 1 and game.is_in_flower(tulip) {
      _ = game.sell(id)
      account.sell(look, 1)
    }
  }
}

test "over a whole game, the purse and the commissions agree with a plain account" (
  luck: u16,
  habits: [Habit; 32],
) {
  set_time_limit(120s)
  var game = Game(luck), account = Account {}
  for habit in habits {
    spend_season(edit game, edit account, habit)
    if game.season == :autumn {
      game.wait_for_spring()
    } else {
      for call in copy account.held {
        if call.year + 4 == game.year or game.year == 1637 {
          account.purse = max(account.purse - 200, 0)
          account.held.retain(it => it != call)
          account.ended += 1
        }
      }

      game.lift()
      if game.year == 1637 { expect game.fortune == account.purse }
    }

    expect game.purse() == account.purse and game.commissions.held() == account.held
    expect game.commissions.accepted.size == account.held.size + account.ended
  }

  expect account.held.is_empty() and from_save(json.encode(game)) == game
}
