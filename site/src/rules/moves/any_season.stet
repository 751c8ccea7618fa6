// What can be done in either season: accepting a call, leasing the canal bed and naming a variety.
part of game

pub fn Game.accept(edit self) {
  spec taken = old @commissions.accepted
  claim succeeds
    == (old @year <= 1636
      and not taken.any(it => it.call.year == old @year)
      and taken.count(it => it.outcome == :open) < 3)
  claim if fails { identical(self, old self) }

  // The terms are the caller's, and nothing else changes.
  claim if succeeds {
    call_in(@luck, @year) is some(call) and @commissions.accepted == taken + [Commission { call }]
  }

  claim identical(self, Game { ..old self, commissions: @commissions })

  @commissions.accept(@offer() else fail Refusal.no_offer)
}

// This year's call, until it's accepted.
pub fn Game.offer(self) -> Call? {
  claim result is none or result == call_in(@luck, @year)

  if @commissions.has_year(@year) { none } else { @caller() }
}

pub fn Game.caller(self) -> Call? { call_in(@luck, @year) }

// Nothing that's grown or done changes who calls, or what for.
pub proof fn callers_follow_from_luck(a: Game, b: Game) {
  require a.luck == b.luck and a.year == b.year
  claim a.caller() == b.caller()
}

pub fn Game.lease_canal_bed(edit self) {
  claim succeeds == (not old @garden.has_canal_bed and old @purse() >= 800)
  claim if fails {
    identical(self, old self)
  } else {
    @garden.has_canal_bed and @purse() == old @purse() - 800
  }

  if @garden.has_canal_bed { fail Refusal.already_leased }
  @pay(lease_price)
  @garden.lease_canal_bed()
}

pub fn Game.rename(edit self, variety: Int, name: Name) {
  // It's refused just if the name is another variety's, and not also this one's.
  claim fails
    == (unicode.trim((old @varieties)[variety].name) != unicode.trim(name)
      and any it in old @varieties { unicode.trim(it.name) == unicode.trim(name) })

  // That variety takes the name, and nothing else changes.
  claim identical(self, Game { ..old self, varieties: @varieties })
  claim @varieties.size == old @varieties.size
  claim every number, was in old @varieties {
    @varieties[number] == if succeeds and number == variety { Variety { ..was, name } } else { was }
  }

  if not varieties.can_rename(@varieties, variety, name) { fail Refusal.name_taken }
  @varieties[variety].name = name
}
