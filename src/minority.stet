// Divides the profit between the group's own owners and the minority owners of its members.
import ./figures { Figures }
import ./ownership { FinePoints, Share }
import ./terms { Code, Money }
import ./worksheet { Ledger }

// Whether `part` is the nearest cent to the percentage of `profit` that the head doesn't own.
pub spec fn is_minority_part(part: Int, profit: Money, share: Share) -> Bool {
  whole = 1_000_000_000_000_000_000
  -whole <= 2 * (part * whole - profit.units * (whole - share.units)) <= whole
}

// That part, in cents. A half goes away from zero.
pub spec fn minority_part(profit: Int, share: Share) -> Int {
  opaque
  whole = 1_000_000_000_000_000_000
  exact = profit * (whole - share.units)
  if exact >= 0 { (exact + whole / 2) / whole } else { -((whole / 2 - exact) / whole) }
}

fn part_of(profit: Money, share: Share) -> Money {
  claim result.units == minority_part(profit.units, share)
  claim is_minority_part(result.units, profit, share)

  // They never get more than the profit, or a gain from a loss.
  claim 0 <= result <= profit or profit <= result <= 0
  claim if share == 100 { result == 0 }

  all: FinePoints = 100
  profit.mul_div_decimal(all - share, all, :half_up) else panic("a part fits if the whole does")
}

// Their part of what one member really made.
spec fn part_at(at: Int, profit: Figures, ledgers: [Ledger], excess: Map<Code, Money>) -> Int {
  ledger = ledgers.get(at) else return 0
  reported = profit.companies.get(at) else return 0
  minority_part(reported.units - (excess.get(ledger.company) else 0).units, ledger.share)
}

pub spec fn set_aside(profit: Figures, ledgers: [Ledger], excess: Map<Code, Money>) -> Int {
  range_list(0, ledgers.size).sum(at => part_at(at, profit, ledgers, excess))
}

// The minority row is negative where it's taken out of a profit, as an expense is.
pub data Division { minority: Figures, owners: Figures }

// A seller's excess is profit that the group didn't make, so its minority owners give back their
// part of that in the removals column.
pub fn divide(profit: Figures, ledgers: [Ledger], excess: Map<Code, Money>) -> Division {
  require profit.companies.size == ledgers.size
  claim result.minority.companies.size == ledgers.size
  claim every at, ledger in ledgers {
    is_minority_part(-result.minority.companies[at].units, profit.companies[at], ledger.share)
  }

  claim result.minority.total.units == -set_aside(profit, ledgers, excess)

  // No cent is lost or counted twice, in any column.
  claim figures.is_sum(result.owners, profit, result.minority)
  claim result.owners.total - result.minority.total == profit.total
  claim if every ledger in ledgers { ledger.share == 100 } { result.minority.total == 0 }

  var deducted = List<Money>(), given_back: Money = 0
  for at, ledger in ledgers {
    invariant deducted.sum(cell => cell.units) + given_back.units
      == -range_list(0, at).sum(done => part_at(done, profit, ledgers, excess))

    reported = profit.companies[at]
    made = reported - (excess.get(ledger.company) else 0)
    deducted.push(-part_of(reported, ledger.share))
    given_back += part_of(reported, ledger.share) - part_of(made, ledger.share)
  }

  minority = Figures(deducted, given_back)
  Division { owners: profit.plus(minority), minority }
}
