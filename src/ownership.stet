// Who belongs to a group, and how much of each member its head owns.
import json { Json }
import sql { Row }
import ./terms { Code }

type Points = Decimal(4)
pub type Percent = Points where 0 < it <= 100

// A part of a company that another registered company holds directly.
pub data Stake is Json, Row { owner: Code, percent: Percent }

// The stakes in each company, in one month. No company's come to more than 100%, and no company
// owns a part of itself.
pub type Register = Map<Code, List<Stake>>

// The percentage of a member that its group's head owns, through any number of companies.
pub type FinePoints = Decimal(16)
pub type Share = FinePoints where 0 <= it <= 100

const whole: Points = 100
const half: Points = 50

pub fn is_over_allotted(stakes: [Stake]) -> Bool { stakes.sum(stake => stake.percent) > whole }

pub fn owns_itself(register: Register, company: Code) -> Bool {
  var seen = Set<Code>(), waiting: List<Code> = [company]
  while waiting.pop() is some(next) {
    for stake in register.get(next) else continue {
      if stake.owner == company { return true }
      if seen.has(stake.owner) { continue }
      seen.add(stake.owner)
      waiting.push(stake.owner)
    }
  }

  false
}

// Votes aren't diluted on the way down, as profit is: 60% of a company that holds 60% of a third
// controls that third.
fn is_controlled(stakes: [Stake], owners: Set<Code>) -> Bool {
  stakes.sum(stake => if owners.has(stake.owner) { stake.percent.units } else { 0 }) > half.units
}

spec fn percent_held(stakes: [Stake], owners: Set<Code>) -> Int {
  stakes.sum(stake => if owners.has(stake.owner) { stake.percent.units } else { 0 })
}

pub fn members(register: Register, head: Code) -> Set<Code> {
  claim result.has(head)
  claim every member in result { member == head or register.has(member) }

  // Any other company is a member just when members hold more than half of it.
  claim every company, stakes in register {
    company == head or result.has(company) == (percent_held(stakes, result) > 50_0000)
  }

  var found = Set<Code>()
  found.add(head)
  while next_member(register, found) is some(joining) {
    invariant every company, stakes in register {
      if company != head and found.has(company) { percent_held(stakes, found) > 50_0000 }
    }

    spec earlier = found
    found.add(joining)
    prove every _, stakes in register {
      percent_held(stakes, earlier) <= percent_held(stakes, found)
    } by {
      more_owners_hold_more(stakes, earlier, found)
    }
  }

  found
}

proof fn more_owners_hold_more(stakes: [Stake], few: Set<Code>, more: Set<Code>) {
  require every owner in few { more.has(owner) }
  claim percent_held(stakes, few) <= percent_held(stakes, more)
}

fn next_member(register: Register, found: Set<Code>) -> Code? {
  for company, stakes in register {
    if not found.has(company) and is_controlled(stakes, found) { return company }
  }

  none
}

// Returns the head's share of each member. What an outsider holds belongs to the minority, even if
// a member holds a part of that outsider.
pub fn shares(register: Register, head: Code) -> Map<Code, Share> {
  group = members(register, head)
  var known = Map<Code, Share>()
  known[head] = 100
  while known.size < group.size {
    known_before = known.size
    for company, stakes in register {
      if known.has(company) or not group.has(company) { continue }
      if stakes.any(stake => group.has(stake.owner) and not known.has(stake.owner)) { continue }
      known[company] = share_through(stakes, known)
    }

    if known.size == known_before { panic("no company owns a part of itself") }
  }

  known
}

// Rounding at the 16th place is downward, so that the parts can't come to more than 100%.
fn share_through(stakes: [Stake], owners: Map<Code, Share>) -> Share {
  var share: FinePoints = 0
  for stake in stakes {
    owner: FinePoints = owners.get(stake.owner) else continue
    share += owner.mul_div(stake.percent.units, whole.units, :down) else never
  }

  Share.of(share) else panic("no company's stakes come to more than 100%")
}
