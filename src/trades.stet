// Compares the two sides of the members' trade with each other.
import json { Json }
import ./postings { Posting }
import ./terms { Code, Kind, Money }
import ./worksheet { Ledger }

// What each party reports of one member's sales to another, in the statement's currency.
pub data Trade is Json { seller: Code, buyer: Code, sold: Money, bought: Money }

pub fn unmatched(ledgers: [Ledger]) -> List<Trade> {
  claim lists_differences(result, ledgers)

  group = worksheet.companies_of(ledgers)
  var trades = Map<(Code, Code), Trade>()
  for done, ledger in ledgers {
    invariant is_keyed(trades, group)
    invariant every side: Side {
      not group.has(side.other) or tallied(trades, side) == posted(side, ledgers[..done])
    }

    spec earlier = trades
    for at, posting in ledger.postings {
      invariant is_keyed(trades, group)
      invariant every side: Side {
        added = if side.company == ledger.company {
          posted_in(ledger.postings[..at], side)
        } else {
          0
        }

        not group.has(side.other) or tallied(trades, side) == tallied(earlier, side) + added
      }

      other = posting.counterparty else continue
      if not group.has(other) { continue }
      match posting.kind {
        :income => between(edit trades, ledger.company, other).sold += posting.amount
        :expense => between(edit trades, other, ledger.company).bought -= posting.amount
      }
    }
  }

  var differing = trades.values()
  differing.retain(trade => trade.sold != trade.bought)
  differing.sort_by(trade => (trade.seller[..], trade.buyer[..]))
  prove every _, trade in trades { trade.sold == trade.bought or differing.has(trade) }
  prove every from in ledgers {
    every to in ledgers {
      if trades.get((from.company, to.company)) is some(trade) {
        trade.sold == trade.bought or differing.has(trade)
      }
    }
  }

  differing
}

fn between(edit trades: Map<(Code, Code), Trade>, seller: Code, buyer: Code) -> edit Trade {
  trades.get_or_insert_by((seller, buyer), () => Trade { seller, buyer, sold: 0, bought: 0 })
}

// How much more each seller reports than its buyers do. Removing the trade takes that much out of
// the group's profit.
pub fn excess_by_seller(trades: [Trade], ledgers: [Ledger]) -> Map<Code, Money> {
  proved require lists_differences(trades, ledgers)
  claim every seller in ledgers {
    (result.get(seller.company) else 0).units == excess_of(seller.company, ledgers)
  }

  differences = by_parties(trades, ledgers)
  var found = Map<Code, Money>()
  for seller in ledgers {
    found[seller.company] = excess(seller.company, differences, ledgers)
  }

  found
}

// What's sold less what's bought, for each seller and buyer who disagree.
type Differences = Map<(Code, Code), Money>

fn by_parties(trades: [Trade], ledgers: [Ledger]) -> Differences {
  proved require lists_differences(trades, ledgers)
  claim has_differences(result, ledgers)

  var differences = Differences()
  for at, trade in trades {
    invariant every done in trades[..at] { differences.has((done.seller, done.buyer)) }
    invariant every parties, amount in differences {
      amount.units == difference_of(parties.0, parties.1, ledgers)
    }

    differences[(trade.seller, trade.buyer)] = trade.sold - trade.bought
  }

  differences
}

fn excess(seller: Code, differences: Differences, ledgers: [Ledger]) -> Money {
  proved require has_differences(differences, ledgers) and worksheet.is_member(seller, ledgers)
  claim result.units == excess_of(seller, ledgers)

  ledgers.sum(buyer => {
    difference = differences.get((seller, buyer.company)) else 0
    opposite = differences.get((buyer.company, seller)) else 0
    (difference + opposite).clamp(min(difference, 0), max(difference, 0))
  })
}

// ## A seller's excess, in terms of the postings

// A rebate or a recharge that both parties book under the same kind shows up as two differences,
// one in each direction. So a difference only counts as far as the opposite one doesn't cancel it.
pub spec fn uncanceled(difference: Int, opposite: Int) -> Int {
  if difference >= 0 {
    max(difference + min(opposite, 0), 0)
  } else {
    min(difference + max(opposite, 0), 0)
  }
}

spec fn difference_of(seller: Code, buyer: Code, ledgers: [Ledger]) -> Int {
  posted(sales(seller, buyer), ledgers) + posted(purchases(seller, buyer), ledgers)
}

spec fn has_differences(differences: Differences, ledgers: [Ledger]) -> Bool {
  every from in ledgers {
    every to in ledgers {
      (differences.get((from.company, to.company)) else 0).units
        == difference_of(from.company, to.company, ledgers)
    }
  }
}

pub spec fn excess_of(seller: Code, ledgers: [Ledger]) -> Int {
  ledgers.sum(
    buyer => uncanceled(
      difference_of(seller, buyer.company, ledgers),
      difference_of(buyer.company, seller, ledgers),
    )
  )
}

// ## Each side of a trade, in terms of the postings

// One company's sales to another, or its purchases from it.
pub data Side { company: Code, kind: Kind, other: Code }

pub spec fn sales(seller: Code, buyer: Code) -> Side {
  Side { company: seller, kind: :income, other: buyer }
}

pub spec fn purchases(seller: Code, buyer: Code) -> Side {
  Side { company: buyer, kind: :expense, other: seller }
}

spec fn posted_in(postings: [Posting], side: Side) -> Int {
  postings.sum(
    posting => if posting.kind == side.kind and posting.counterparty == some(side.other) {
      posting.amount.units
    } else {
      0
    }
  )
}

pub spec fn posted(side: Side, ledgers: [Ledger]) -> Int {
  ledgers.sum(ledger => if ledger.company == side.company {
    posted_in(ledger.postings, side)
  } else {
    0
  })
}

pub spec fn lists_differences(trades: [Trade], ledgers: [Ledger]) -> Bool {
  every trade in trades {
    worksheet.is_member(trade.seller, ledgers)
      and worksheet.is_member(trade.buyer, ledgers)
      and trade.sold.units == posted(sales(trade.seller, trade.buyer), ledgers)
      and trade.bought.units == -posted(purchases(trade.seller, trade.buyer), ledgers)
      and trade.sold != trade.bought
  }
    and every from in ledgers {
      every to in ledgers {
        posted(sales(from.company, to.company), ledgers)
            == -posted(purchases(from.company, to.company), ledgers)
          or any trade in trades { trade.seller == from.company and trade.buyer == to.company }
      }
    }
}

spec fn tallied(trades: Map<(Code, Code), Trade>, side: Side) -> Int {
  match side.kind {
    :income => if trades.get((side.company, side.other)) is some(trade) {
      trade.sold.units
    } else {
      0
    }
    :expense => if trades.get((side.other, side.company)) is some(trade) {
      -trade.bought.units
    } else {
      0
    }
  }
}

spec fn is_keyed(trades: Map<(Code, Code), Trade>, group: Set<Code>) -> Bool {
  every parties, trade in trades {
    parties == (trade.seller, trade.buyer) and group.has(trade.seller) and group.has(trade.buyer)
  }
}
