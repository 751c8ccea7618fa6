// The calls that the gardener has accepted, and what became of each.
import json { Json }
import ./collectors { Call }
import ./market { Guilders }
import ./refusal { Refusal }

pub const most_held = 3
pub const full_forfeit = 200

pub type Forfeit = Int where 0 <= it <= full_forfeit
pub type Outcome = open | delivered | forfeited(Forfeit)

pub data Commission { call: Call, outcome: Outcome = :open }

pub fn Commission.is_open(self) -> Bool { @outcome == :open }

// Whether it will be forfeited at that year's lifting, unless it's filled first.
pub fn Commission.falls_due(self, year: Int) -> Bool {
  claim result == (@outcome == :open and @call.due() == year)

  @is_open() and @call.due() == year
}

pub fn Commission.forfeit(self) -> Int {
  if @outcome is :forfeited(paid) { paid } else { 0 }
}

// Every commission that's been accepted, oldest first.
pub type Commissions { pub readonly accepted: List<Commission> = [] }
  // No call is accepted twice.
  // allow(slow-guard): There are only 14 calls.
  claim every later, commission in @accepted {
    every earlier in 0..later { @accepted[earlier].call.year != commission.call.year }
  }
  claim @accepted.count(it => it.outcome == :open) <= 3
  claim every method { continues(self, old self) }

pub Commissions is Json

// No record is lost, no terms have changed, and a commission that had ended is just as it was.
pub spec fn continues(later: Commissions, earlier: Commissions) -> Bool {
  later.accepted.size >= earlier.accepted.size and every at, was in earlier.accepted {
    later.accepted[at].call == was.call and (was.outcome == :open or later.accepted[at] == was)
  }
}

pub fn Commissions.new() -> Commissions { Commissions {} }

// The calls whose flowers are still awaited.
pub fn Commissions.held(self) -> List<Call> {
  @accepted.filter(it => it.is_open()).map(it => it.call)
}

pub fn Commissions.is_full(self) -> Bool { @accepted.count(it => it.is_open()) == most_held }

pub fn Commissions.has_year(self, year: Int) -> Bool { @accepted.any(it => it.call.year == year) }

pub fn Commissions.accept(edit self, call: Call) {
  proved require not @has_year(call.year)
  claim fails == old @is_full()
  claim if fails {
    identical(self, old self)
  } else {
    @accepted == old @accepted + [Commission { call }]
  }

  if @is_full() { fail Refusal.too_many_commissions }
  @accepted.push(Commission { call })
}

pub fn Commissions.fill(edit self, call: Call) {
  claim succeeds == old @accepted.has(Commission { call })
  claim if fails { identical(self, old self) } else { has_filled(self, old self, call) }

  at = @accepted.find(Commission { call }) else fail Refusal.not_held
  @accepted[at].outcome = :delivered
}

// That call's commission is delivered, and the rest are as they were.
pub spec fn has_filled(later: Commissions, earlier: Commissions, call: Call) -> Bool {
  later.accepted.size == earlier.accepted.size and every at, was in earlier.accepted {
    later.accepted[at]
      == if was.call == call { Commission { call, outcome: :delivered } } else { was }
  }
}

pub fn Commissions.due_in(self, year: Int) -> List<Call> {
  @accepted.filter(it => it.falls_due(year)).map(it => it.call)
}

pub fn Commissions.forfeited_in(self, year: Int) -> List<Commission> {
  @accepted.filter(it => it.outcome is :forfeited(_) and it.call.due() == year)
}

// Closes those that fall due, and returns what they take from the purse. The oldest is paid first.
pub fn Commissions.close_due(edit self, year: Int, purse: Guilders) -> Guilders {
  claim result == min(200 * old @accepted.count(it => it.falls_due(year)), purse)
  claim has_closed_due(self, old self, year, result)

  var left: Guilders = purse
  for edit commission in @accepted {
    if commission.falls_due(year) {
      paid = min(full_forfeit, left)
      left -= paid
      commission.outcome = :forfeited(paid)
    }
  }

  purse - left
}

// Those that fell due are forfeited, the rest are as they were, and the records add up to the loss.
pub spec fn has_closed_due(later: Commissions, earlier: Commissions, year: Int, loss: Int) -> Bool {
  later.accepted.size == earlier.accepted.size
    and later.accepted.sum(it => it.forfeit()) == earlier.accepted.sum(it => it.forfeit()) + loss
    and every at, was in earlier.accepted {
      now = later.accepted[at]
      if was.falls_due(year) {
        now.call == was.call and now.outcome is :forfeited(_)
      } else {
        now == was
      }
    }
}
