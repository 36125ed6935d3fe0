// Who belongs to a group, and how much of each member its head owns.
import json { Json }
import sql { Row }
import ./terms { Code }

type Points = Decimal(4)
pub type Percent = Points where 0 < it <= 100

// A part of a company that another registered company holds directly.
pub data Stake is Json, Row { owner: Code, percent: Percent }

// The stakes in each company, in one month. No company's come to more than 100%, and no company
// owns a part of itself.
pub type Register = Map<Code, List<Stake>>

// The percentage of a member that its group's head owns, through any number of companies.
pub type FinePoints = Decimal(16)
pub type Share = FinePoints where 0 <= it <= 100

const whole: Points = 100
const half: Points = 50

pub fn is_over_allotted(stakes: [Stake]) -> Bool { stakes.sum(stake => stake.percent) > whole }

pub fn owns_itself(register: Register, company: Code) -> Bool {
  var seen = Set<Code>(), waiting: List<Code> = [company]
  while waiting.pop() is some(next) {
    for stake in register.get(next) else continue {
      if stake.owner == company { return true }
      if seen.has(stake.owner) { continue }
      seen.add(stake.owner)
      waiting.push(stake.owner)
    }
  }

  false
}

// Votes aren't diluted on the way down, as profit is: 60% of a company that holds 60% of a third
// controls that third.
fn is_controlled(stakes: [Stake], owners: Set<Code>) -> Bool {
  stakes.sum(stake => if owners.has(stake.owner) { stake.percent.units } else { 0 }) > half.units
}

spec fn percent_held(stakes: [Stake], owners: Set<Code>) -> Int {
  stakes.sum(stake => if owners.has(stake.owner) { stake.percent.units } else { 0 })
}

spec fn leaves_none_out(group: Set<Code>, register: Register) -> Bool {
  every company, stakes in register { group.has(company) or percent_held(stakes, group) <= 50_0000 }
}

pub fn members(register: Register, head: Code) -> Set<Code> {
  claim result.has(head)
  claim every member in result { member == head or register.has(member) }

  // Any other company is a member just when members hold more than half of it.
  claim every company, stakes in register {
    company == head or result.has(company) == (percent_held(stakes, result) > 50_0000)
  }

  // None is let in on the strength of its own stakes, as companies that held each other could be.
  claim every others: Set<Code> {
    if others.has(head) and leaves_none_out(others, register) {
      every member in result { others.has(member) }
    }
  }

  var found = Set<Code>()
  found.add(head)
  while next_member(register, found) is some(joining) {
    invariant every company, stakes in register {
      if company != head and found.has(company) { percent_held(stakes, found) > 50_0000 }
    }

    invariant every others: Set<Code> {
      if others.has(head) and leaves_none_out(others, register) {
        every member in found { others.has(member) }
      }
    }

    prove every others: Set<Code> {
      if others.has(head) and leaves_none_out(others, register) { others.has(joining) }
    } by {
      more_owners_hold_more(register[joining], found, others)
    }

    spec earlier = found
    found.add(joining)
    prove every _, stakes in register {
      percent_held(stakes, earlier) <= percent_held(stakes, found)
    } by {
      more_owners_hold_more(stakes, earlier, found)
    }
  }

  found
}

proof fn more_owners_hold_more(stakes: [Stake], few: Set<Code>, more: Set<Code>) {
  require every owner in few { more.has(owner) }
  claim percent_held(stakes, few) <= percent_held(stakes, more)
}

fn next_member(register: Register, found: Set<Code>) -> Code? {
  for company, stakes in register {
    if not found.has(company) and is_controlled(stakes, found) { return company }
  }

  none
}

// The head's share of each owner that's a member, times that owner's stake, all added together.
spec fn owned_through(stakes: [Stake], owned: Map<Code, Share>) -> Int {
  stakes.sum(stake => if owned.get(stake.owner) is some(share) {
    share.units * stake.percent.units / 100_0000
  } else {
    0
  })
}

spec fn held_within(stakes: [Stake], owned: Map<Code, Share>) -> Int {
  stakes.sum(stake => if owned.has(stake.owner) { stake.percent.units } else { 0 })
}

// Whether `owned` has just the members of the head's group, each with the head's share of it.
pub spec fn is_group(owned: Map<Code, Share>, register: Register, head: Code) -> Bool {
  owned.get(head) is some(own)
    and own == 100
    and every member, _ in owned { member == head or register.has(member) }
    and every company, stakes in register {
      company == head or owned.has(company) == (held_within(stakes, owned) > 50_0000)
    }
    and every company, stakes in register {
      if company != head and owned.get(company) is some(share) {
        share.units == owned_through(stakes, owned)
      }
    }
}

// Returns the head's share of each member. What an outsider holds belongs to the minority, even if
// a member holds a part of that outsider.
pub fn shares(register: Register, head: Code) -> Map<Code, Share> {
  claim is_group(result, register, head)

  group = members(register, head)
  var known = Map<Code, Share>()
  known[head] = 100
  while known.size < group.size {
    invariant is_settled(known, group, register, head)

    known_before = known.size
    for company, stakes in register {
      invariant is_settled(known, group, register, head)

      if known.has(company) or not group.has(company) { continue }
      if stakes.any(stake => group.has(stake.owner) and not known.has(stake.owner)) { continue }
      spec earlier = known
      known[company] = share_through(stakes, known)
      prove every other, held in register {
        if other != head and known.has(other) {
          owned_through(held, known) == owned_through(held, earlier)
        }
      }
    }

    if known.size == known_before { panic("no company owns a part of itself") }
  }

  proof pigeonhole(known.keys(), code => code, group.keys())
  prove every code: Code { known.has(code) == group.has(code) }
  prove every _, stakes in register { held_within(stakes, known) == percent_held(stakes, group) }
  known
}

// A member's share is only worked out after those of all the members that own it, so it's final.
spec fn is_settled(
  known: Map<Code, Share>,
  group: Set<Code>,
  register: Register,
  head: Code,
) -> Bool {
  known.get(head) is some(own)
    and own == 100
    and every member, _ in known { group.has(member) }
    and every company, stakes in register {
      if company != head and known.get(company) is some(share) {
        share.units == owned_through(stakes, known)
          and every stake in stakes { known.has(stake.owner) or not group.has(stake.owner) }
      }
    }
}

// Rounding at the 16th place is downward, so that the parts can't come to more than 100%.
fn share_through(stakes: [Stake], owners: Map<Code, Share>) -> Share {
  claim result.units == owned_through(stakes, owners)

  var share: FinePoints = 0
  for stake in stakes {
    owner: FinePoints = owners.get(stake.owner) else continue
    share += owner.mul_div(stake.percent.units, whole.units, :down) else never
  }

  Share.of(share) else panic("no company's stakes come to more than 100%")
}

// The head never owns more of a company than the members hold. And rounding takes nothing from
// what's held by wholly owned members, so it can't give a wholly owned company a minority.
pub proof fn share_is_what_is_held(stakes: [Stake], owned: Map<Code, Share>) {
  claim 0 <= owned_through(stakes, owned) <= held_within(stakes, owned) * 1_000_000_000_000
  claim if every stake in stakes { (owned.get(stake.owner) else 100) == 100 } {
    owned_through(stakes, owned) == held_within(stakes, owned) * 1_000_000_000_000
  }
}
