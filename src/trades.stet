// Compares the two sides of the members' trade with each other.
import json { Json }
import ./postings { Posting }
import ./terms { Code, Money }
import ./worksheet { Ledger }

// What each party reports of one member's sales to another, in the statement's currency.
pub data Trade is Json { seller: Code, buyer: Code, sold: Money, bought: Money }

spec fn seller_of(posting: Posting, company: Code) -> Code? {
  if posting.kind == :income { some(company) } else { posting.counterparty }
}

// The sum of both sides of a seller's sales to members, as far as one company has posted them.
pub spec fn excess_in(postings: [Posting], company: Code, seller: Code, ledgers: [Ledger]) -> Int {
  postings.sum(posting => {
    is_internal = worksheet.is_member(posting.counterparty, ledgers)
    if is_internal and seller_of(posting, company) == some(seller) {
      posting.amount.units
    } else {
      0
    }
  })
}

pub spec fn excess_of(seller: Code, ledgers: [Ledger]) -> Int {
  ledgers.sum(ledger => excess_in(ledger.postings, ledger.company, seller, ledgers))
}

spec fn listed_excess(seller: Code, trades: [Trade]) -> Int {
  trades.sum(trade => if trade.seller == seller {
    trade.sold.units - trade.bought.units
  } else {
    0
  })
}

pub fn unmatched(ledgers: [Ledger]) -> List<Trade> {
  claim every seller: Code { listed_excess(seller, result) == excess_of(seller, ledgers) }

  group = worksheet.companies_of(ledgers)
  var trades = Map<(Code, Code), Trade>()
  for done, ledger in ledgers {
    invariant every parties, trade in trades { parties == (trade.seller, trade.buyer) }
    invariant every seller: Code {
      listed_excess(seller, trades.values())
        == ledgers[..done].sum(each => excess_in(each.postings, each.company, seller, ledgers))
    }

    spec earlier = trades.values()
    for at, posting in ledger.postings {
      invariant every parties, trade in trades { parties == (trade.seller, trade.buyer) }
      invariant every seller: Code {
        listed_excess(seller, trades.values())
          == listed_excess(seller, earlier)
            + excess_in(ledger.postings[..at], ledger.company, seller, ledgers)
      }

      other = posting.counterparty else continue
      if not group.has(other) { continue }
      match posting.kind {
        :income => between(edit trades, ledger.company, other).sold += posting.amount
        :expense => between(edit trades, other, ledger.company).bought -= posting.amount
      }
    }
  }

  var differing = trades.values()
  differing.retain(trade => trade.sold != trade.bought)
  differing.sort_by(trade => (trade.seller[..], trade.buyer[..]))
  differing
}

fn between(edit trades: Map<(Code, Code), Trade>, seller: Code, buyer: Code) -> edit Trade {
  trades.get_or_insert_by((seller, buyer), () => Trade { seller, buyer, sold: 0, bought: 0 })
}

// How much more each seller reports than its buyers do. Removing the trade takes that much out of
// the group's profit.
pub fn excess_by_seller(trades: [Trade]) -> Map<Code, Money> {
  claim every seller: Code {
    (result.get(seller) else 0).units == listed_excess(seller, trades)
  }

  var excess = Map<Code, Money>()
  for at, trade in trades {
    invariant every seller: Code {
      (excess.get(seller) else 0).units == listed_excess(seller, trades[..at])
    }

    excess.get_or_insert(trade.seller, 0) += trade.sold - trade.bought
  }

  excess
}
