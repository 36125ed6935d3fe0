// Compares the two sides of the members' trade with each other.
import json { Json }
import ./postings { Posting }
import ./terms { Code, Kind, Money }
import ./worksheet { Ledger }

// What each party reports of one member's sales to another, in the statement's currency.
pub data Trade is Json { seller: Code, buyer: Code, sold: Money, bought: Money }

pub fn unmatched(ledgers: [Ledger]) -> List<Trade> {
  claim every seller: Code { listed_excess(seller, result) == excess_of(seller, ledgers) }
  claim lists_differences(result, ledgers)

  group = worksheet.companies_of(ledgers)
  var trades = Map<(Code, Code), Trade>()
  for done, ledger in ledgers {
    invariant is_keyed(trades, group)
    invariant every side: Side {
      not group.has(side.other) or tallied(trades, side) == posted(side, ledgers[..done])
    }

    invariant every seller: Code {
      listed_excess(seller, trades.values())
        == ledgers[..done].sum(each => excess_in(each.postings, each.company, seller, ledgers))
    }

    spec earlier = trades
    for at, posting in ledger.postings {
      invariant is_keyed(trades, group)
      invariant every side: Side {
        added = if side.company == ledger.company {
          posted_in(ledger.postings[..at], side)
        } else {
          0
        }

        not group.has(side.other) or tallied(trades, side) == tallied(earlier, side) + added
      }

      invariant every seller: Code {
        listed_excess(seller, trades.values())
          == listed_excess(seller, earlier.values())
            + excess_in(ledger.postings[..at], ledger.company, seller, ledgers)
      }

      other = posting.counterparty else continue
      if not group.has(other) { continue }
      match posting.kind {
        :income => between(edit trades, ledger.company, other).sold += posting.amount
        :expense => between(edit trades, other, ledger.company).bought -= posting.amount
      }
    }
  }

  var differing = trades.values()
  differing.retain(trade => trade.sold != trade.bought)
  differing.sort_by(trade => (trade.seller[..], trade.buyer[..]))
  prove every _, trade in trades { trade.sold == trade.bought or differing.has(trade) }
  prove every from in ledgers {
    every to in ledgers {
      if trades.get((from.company, to.company)) is some(trade) {
        trade.sold == trade.bought or differing.has(trade)
      }
    }
  }

  differing
}

fn between(edit trades: Map<(Code, Code), Trade>, seller: Code, buyer: Code) -> edit Trade {
  trades.get_or_insert_by((seller, buyer), () => Trade { seller, buyer, sold: 0, bought: 0 })
}

// How much more each seller reports than its buyers do. Removing the trade takes that much out of
// the group's profit.
pub fn excess_by_seller(trades: [Trade]) -> Map<Code, Money> {
  claim every seller: Code {
    (result.get(seller) else 0).units == listed_excess(seller, trades)
  }

  var excess = Map<Code, Money>()
  for at, trade in trades {
    invariant every seller: Code {
      (excess.get(seller) else 0).units == listed_excess(seller, trades[..at])
    }

    excess.get_or_insert(trade.seller, 0) += trade.sold - trade.bought
  }

  excess
}

// ## A seller's excess, in terms of the postings

spec fn seller_of(posting: Posting, company: Code) -> Code? {
  if posting.kind == :income { some(company) } else { posting.counterparty }
}

// The sum of both sides of a seller's sales to members, as far as one company has posted them.
spec fn excess_in(postings: [Posting], company: Code, seller: Code, ledgers: [Ledger]) -> Int {
  postings.sum(posting => {
    is_internal = worksheet.is_member(posting.counterparty, ledgers)
    if is_internal and seller_of(posting, company) == some(seller) {
      posting.amount.units
    } else {
      0
    }
  })
}

pub spec fn excess_of(seller: Code, ledgers: [Ledger]) -> Int {
  ledgers.sum(ledger => excess_in(ledger.postings, ledger.company, seller, ledgers))
}

spec fn listed_excess(seller: Code, trades: [Trade]) -> Int {
  trades.sum(trade => if trade.seller == seller {
    trade.sold.units - trade.bought.units
  } else {
    0
  })
}

// ## Each side of a trade, in terms of the postings

// One company's sales to another, or its purchases from it.
pub data Side { company: Code, kind: Kind, other: Code }

pub spec fn sales(seller: Code, buyer: Code) -> Side {
  Side { company: seller, kind: :income, other: buyer }
}

pub spec fn purchases(seller: Code, buyer: Code) -> Side {
  Side { company: buyer, kind: :expense, other: seller }
}

spec fn posted_in(postings: [Posting], side: Side) -> Int {
  postings.sum(
    posting => if posting.kind == side.kind and posting.counterparty == some(side.other) {
      posting.amount.units
    } else {
      0
    }
  )
}

pub spec fn posted(side: Side, ledgers: [Ledger]) -> Int {
  ledgers.sum(ledger => if ledger.company == side.company {
    posted_in(ledger.postings, side)
  } else {
    0
  })
}

pub spec fn lists_differences(trades: [Trade], ledgers: [Ledger]) -> Bool {
  every trade in trades {
    worksheet.is_member(trade.seller, ledgers)
      and worksheet.is_member(trade.buyer, ledgers)
      and trade.sold.units == posted(sales(trade.seller, trade.buyer), ledgers)
      and trade.bought.units == -posted(purchases(trade.seller, trade.buyer), ledgers)
      and trade.sold != trade.bought
  }
    and every from in ledgers {
      every to in ledgers {
        posted(sales(from.company, to.company), ledgers)
            == -posted(purchases(from.company, to.company), ledgers)
          or any trade in trades { trade.seller == from.company and trade.buyer == to.company }
      }
    }
}

spec fn tallied(trades: Map<(Code, Code), Trade>, side: Side) -> Int {
  match side.kind {
    :income => if trades.get((side.company, side.other)) is some(trade) {
      trade.sold.units
    } else {
      0
    }
    :expense => if trades.get((side.other, side.company)) is some(trade) {
      -trade.bought.units
    } else {
      0
    }
  }
}

spec fn is_keyed(trades: Map<(Code, Code), Trade>, group: Set<Code>) -> Bool {
  every parties, trade in trades {
    parties == (trade.seller, trade.buyer) and group.has(trade.seller) and group.has(trade.buyer)
  }
}
