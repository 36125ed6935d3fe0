// Compares the two sides of the members' trade with each other.
import json { Json }
import ./terms { Code, Money }
import ./worksheet { Ledger }

// What each party reports of one member's sales to another, in the statement's currency.
pub data Trade is Json { seller: Code, buyer: Code, sold: Money, bought: Money }

pub fn unmatched(ledgers: [Ledger]) -> List<Trade> {
  group = worksheet.companies_of(ledgers)
  var trades = Map<(Code, Code), Trade>()
  for ledger in ledgers {
    for posting in ledger.postings {
      other = posting.counterparty else continue
      if not group.has(other) { continue }
      match posting.kind {
        :income => between(edit trades, ledger.company, other).sold += posting.amount
        :expense => between(edit trades, other, ledger.company).bought -= posting.amount
      }
    }
  }

  var differing = trades.values()
  differing.retain(trade => trade.sold != trade.bought)
  differing.sort_by(trade => (trade.seller[..], trade.buyer[..]))
  differing
}

fn between(edit trades: Map<(Code, Code), Trade>, seller: Code, buyer: Code) -> edit Trade {
  trades.get_or_insert_by((seller, buyer), () => Trade { seller, buyer, sold: 0, bought: 0 })
}

// How much more each seller reports than its buyers do. Removing the trade takes that much out of
// the group's profit.
pub fn excess_by_seller(trades: [Trade]) -> Map<Code, Money> {
  var excess = Map<Code, Money>()
  for trade in trades {
    excess.get_or_insert(trade.seller, 0) += trade.sold - trade.bought
  }

  excess
}
