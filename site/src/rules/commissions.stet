// The calls that the gardener has accepted, and what became of each.
import json { Json }
import ./collectors { Call }
import ./refusal { Refusal }

pub const most_held = 3

pub type Outcome = open | delivered

pub data Commission { call: Call, outcome: Outcome = :open }

pub fn Commission.is_open(self) -> Bool { @outcome == :open }

// Every commission that's been accepted, oldest first.
pub type Commissions { pub readonly accepted: List<Commission> = [] }
  // No call is accepted twice.
  claim every later, commission in @accepted {
    every earlier in 0..later { @accepted[earlier].call.year != commission.call.year }
  }
  claim @accepted.count(it => it.outcome == :open) <= 3
  claim every method { continues(self, old self) }

pub Commissions is Json

// No record is lost, no terms have changed, and a commission that had ended is just as it was.
pub spec fn continues(later: Commissions, earlier: Commissions) -> Bool {
  later.accepted.size >= earlier.accepted.size and every at, was in earlier.accepted {
    later.accepted[at].call == was.call and (was.outcome == :open or later.accepted[at] == was)
  }
}

pub fn Commissions.new() -> Commissions { Commissions {} }

// The calls whose flowers are still awaited.
pub fn Commissions.held(self) -> List<Call> {
  @accepted.filter(it => it.is_open()).map(it => it.call)
}

pub fn Commissions.is_full(self) -> Bool { @accepted.count(it => it.is_open()) == most_held }

pub fn Commissions.has_year(self, year: Int) -> Bool { @accepted.any(it => it.call.year == year) }

pub fn Commissions.accept(edit self, call: Call) {
  proved require not @has_year(call.year)
  claim fails == old @is_full()
  claim if fails {
    identical(self, old self)
  } else {
    @accepted == old @accepted + [Commission { call }]
  }

  if @is_full() { fail Refusal.too_many_commissions }
  @accepted.push(Commission { call })
}
