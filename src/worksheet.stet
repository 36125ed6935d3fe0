// Adds up the members' postings, and removes their trade with each other.
import ./figures { Figures }
import ./ownership { Share }
import ./postings { Posting }
import ./terms { Code, Money }

// One member's month.
pub data Ledger { company: Code, share: Share, postings: List<Posting> }

pub fn companies_of(ledgers: [Ledger]) -> Set<Code> {
  claim every code: Code { result.has(code) == is_member(code, ledgers) }

  Set.of(ledgers.map(ledger => ledger.company))
}

pub spec fn is_member(company: Code?, ledgers: [Ledger]) -> Bool {
  any ledger in ledgers { company == some(ledger.company) }
}

// A ledger's own company is one party to each of its postings, so it's enough to look at the other.
fn is_internal(posting: Posting, group: Set<Code>) -> Bool {
  posting.counterparty is some(other) and group.has(other)
}

type Cell { reported: Money = 0, internal: Money = 0 }

fn Cell.of(column: Map<Code, Cell>, heading: Code) -> Cell { column.get(heading) else Cell {} }

pub spec fn reported_under(heading: Code, postings: [Posting]) -> Int {
  postings.sum(posting => if posting.heading == heading { posting.amount.units } else { 0 })
}

pub spec fn internal_under(heading: Code, postings: [Posting], ledgers: [Ledger]) -> Int {
  postings.sum(posting => {
    is_removed = posting.heading == heading and is_member(posting.counterparty, ledgers)
    if is_removed { posting.amount.units } else { 0 }
  })
}

fn column_of(postings: [Posting], ledgers: [Ledger]) -> Map<Code, Cell> {
  claim every heading: Code {
    Cell.of(result, heading).reported.units == reported_under(heading, postings)
      and Cell.of(result, heading).internal.units == internal_under(heading, postings, ledgers)
  }

  group = companies_of(ledgers)
  var column = Map<Code, Cell>()
  for at, posting in postings {
    invariant every heading: Code {
      Cell.of(column, heading).reported.units == reported_under(heading, postings[..at])
        and Cell.of(column, heading).internal.units
          == internal_under(heading, postings[..at], ledgers)
    }

    edit cell = column.get_or_insert(posting.heading, Cell {})
    cell.reported += posting.amount
    if is_internal(posting, group) { cell.internal += posting.amount }
  }

  column
}

// Returns a row for each heading, with a column for each ledger.
pub fn heading_rows(ledgers: [Ledger], headings: [Code]) -> List<Figures> {
  claim result.size == headings.size
  claim every row in result { row.companies.size == ledgers.size }

  // A company's cell has all that it reported under the heading, and nothing else.
  claim every at, heading in headings {
    every column, ledger in ledgers {
      result[at].companies[column].units == reported_under(heading, ledger.postings)
    }
  }

  // What's removed is exactly the trade whose other party is a member too.
  claim every at, heading in headings {
    result[at].removals.units
      == -ledgers.sum(ledger => internal_under(heading, ledger.postings, ledgers))
  }

  columns = ledgers.map(ledger => column_of(ledger.postings, ledgers))
  headings.map(
    heading => Figures(
      columns.map(column => Cell.of(column, heading).reported),
      -columns.sum(column => Cell.of(column, heading).internal),
    )
  )
}

pub spec fn earned_outside(postings: [Posting], ledgers: [Ledger]) -> Int {
  postings.sum(posting => if is_member(posting.counterparty, ledgers) {
    0
  } else {
    posting.amount.units
  })
}

pub fn profit_row(ledgers: [Ledger]) -> Figures {
  claim result.companies.size == ledgers.size
  claim every column, ledger in ledgers {
    result.companies[column] == ledger.postings.sum(posting => posting.amount)
  }

  // Whatever members report of their trade with each other, it can't change the group's profit.
  claim result.total.units == ledgers.sum(ledger => earned_outside(ledger.postings, ledgers))

  Figures(
    ledgers.map(ledger => ledger.postings.sum(posting => posting.amount)),
    -ledgers.sum(ledger => earned_inside(ledger.postings, ledgers)),
  )
}

fn earned_inside(postings: [Posting], ledgers: [Ledger]) -> Money {
  claim result.units
    == postings.sum(posting => posting.amount.units) - earned_outside(postings, ledgers)

  group = companies_of(ledgers)
  postings.sum(posting => if is_internal(posting, group) { posting.amount } else { 0 })
}
