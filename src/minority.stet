// Divides the profit between the group's own owners and the minority owners of its members.
import ./figures { Figures }
import ./ownership { FinePoints, Share }
import ./terms { Code, Money }
import ./worksheet { Ledger }

// Whether `part` is the nearest cent to the percentage of `profit` that the head doesn't own.
pub spec fn is_minority_part(part: Int, profit: Money, share: Share) -> Bool {
  whole = 1_000_000_000_000_000_000
  -whole <= 2 * (part * whole - profit.units * (whole - share.units)) <= whole
}

fn part_of(profit: Money, share: Share) -> Money {
  claim is_minority_part(result.units, profit, share)

  // They never get more than the profit, or a gain from a loss.
  claim 0 <= result <= profit or profit <= result <= 0
  claim if share == 100 { result == 0 }

  all: FinePoints = 100
  profit.mul_div_decimal(all - share, all, :half_up) else panic("a part fits if the whole does")
}

// The minority row is negative where it's taken out of a profit, as an expense is.
pub data Division { minority: Figures, owners: Figures }

// A seller's excess is profit that the group didn't make, so its minority owners give back their
// part of that in the removals column.
pub fn divide(profit: Figures, ledgers: [Ledger], excess: Map<Code, Money>) -> Division {
  require profit.companies.size == ledgers.size
  claim result.minority.companies.size == ledgers.size
  claim every at, ledger in ledgers {
    is_minority_part(-result.minority.companies[at].units, profit.companies[at], ledger.share)
  }

  // No cent is lost or counted twice.
  claim result.owners.total - result.minority.total == profit.total
  claim if every ledger in ledgers { ledger.share == 100 } { result.minority.total == 0 }

  var deducted = List<Money>(), given_back: Money = 0
  for at, ledger in ledgers {
    reported = profit.companies[at]
    made = reported - (excess.get(ledger.company) else 0)
    deducted.push(-part_of(reported, ledger.share))
    given_back += part_of(reported, ledger.share) - part_of(made, ledger.share)
  }

  minority = Figures(deducted, given_back)
  Division { owners: profit.plus(minority), minority }
}
