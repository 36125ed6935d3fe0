// Turns a group's books for one month into its statement, or says what's missing from them.
// The terms in its claims are defined in specs/, and their lemmas are in proofs/.
part specs/consolidation, proofs/consolidation

import json { Json }
import sql { Row }
import ./figures { Figures }
import ./limit
import ./minority
import ./ownership { Share }
import ./postings { Mappings }
import ./profit_table { CompanyColumn, HeadingRow, ProfitTable }
import ./terms { Code, Currency, Heading, Kind, Line, LocalHeading, Money, Name, Rate }
import ./trades { Trade }
import ./worksheet { Ledger }

// ## What goes in

pub data Company is Json, Row { code: Code, name: Name, currency: Currency }

// `lines` is none until the company has submitted. An empty list is a month with nothing to report.
pub data Member { company: Company, share: Share, lines: List<Line>?, mappings: Mappings }

// Every mapping leads to one of `headings`, and every rate is into `currency`.
pub data Books {
  currency: Currency,
  headings: List<Heading>,
  members: List<Member>,
  rates: Map<Currency, Rate>,
}

fn Member.submitted(self) -> [Line] {
  // The statement's claims are about these lines, so they have to be all that was submitted.
  claim if @lines is some(lines) { result == lines } else { result.is_empty() }

  if @lines is some(lines) { lines } else { [] }
}

fn Books.rate_of(self, member: Member) -> Rate? {
  if member.company.currency == @currency { 1 } else { @rates.get(member.company.currency) }
}

// ## What's missing

pub data Unmapped is Json { company: Code, heading: LocalHeading }

pub data Missing is Json {
  submissions: List<Code> = [],
  rates: List<Currency> = [],
  mappings: List<Unmapped> = [],
}

fn Missing.is_empty(self) -> Bool {
  @submissions.is_empty() and @rates.is_empty() and @mappings.is_empty()
}

fn missing_from(books: Books) -> Missing {
  claim result.is_empty() == is_complete(books)
  claim names_gaps(result, books.members, books)

  var missing = Missing {}
  for at, member in books.members {
    invariant names_gaps(missing, books.members[..at], books)

    if member.lines is none { missing.submissions.push(member.company.code) }
    if books.rate_of(member) is none { missing.rates.push_unique(member.company.currency) }
    missing.mappings.append(unmapped_headings(member))
  }

  missing
}

fn unmapped_headings(member: Member) -> List<Unmapped> {
  claim result.is_empty() == every line in member.submitted() { member.mappings.has(line.heading) }
  claim every item: Unmapped { result.has(item) == lacks_mapping(member, item) }

  var headings = Set<LocalHeading>()
  for at, line in member.submitted() {
    invariant every heading: LocalHeading {
      headings.has(heading)
        == (not member.mappings.has(heading)
          and any seen in member.submitted()[..at] { seen.heading == heading })
    }

    if not member.mappings.has(line.heading) { headings.add(line.heading) }
  }

  headings.keys().map(heading => Unmapped { company: member.company.code, heading })
}

// ## The statement

// The share is text, since it can have more digits than many JSON readers keep.
pub data Column is Json {
  code: Code,
  name: Name,
  currency: Currency,
  rate: Rate,
  percent_owned: Text,
}

pub Column is CompanyColumn {
  fn code_and_name(self) -> (Code, Name) { (@code, @name) }
}

pub type Statement = ProfitTable<Column>

pub type Outcome = incomplete(Missing) | complete(Statement)

pub fn consolidate(books: Books) -> Outcome {
  claim if not is_complete(books) { succeeds and result is :incomplete(_) }
  claim if succeeds and result is :incomplete(missing) { names_gaps(missing, books.members, books) }
  claim if is_complete(books) { fails == limit.is_too_large(gross(books)) }
  claim if is_complete(books) and succeeds { result is :complete(_) }
  claim if succeeds and result is :complete(statement) {
    shows(statement, books) and divides_profit(statement, books)
  }

  missing = missing_from(books)
  if missing.is_empty() { :complete(statement_of(books)) } else { :incomplete(missing) }
}

fn statement_of(books: Books) -> Statement {
  proved require is_complete(books)
  claim fails == limit.is_too_large(gross(books))
  claim if succeeds { shows(result, books) }
  claim if succeeds { divides_profit(result, books) }

  ledgers = ledgers_of(books)
  proof sums_agree(ledgers, books)
  check_size(ledgers)

  cells = worksheet.heading_rows(ledgers, books.headings.map(heading => heading.code))
  rows =
    List.filled_by(cells.size, at => HeadingRow { heading: books.headings[at], figures: cells[at] })
  income = subtotal(rows, :income, ledgers.size)
  expenses = subtotal(rows, :expense, ledgers.size)
  profit = worksheet.profit_row(ledgers)
  if income.plus(expenses) != profit { panic("every mapping leads to one of the headings") }

  unmatched_trade = trades.unmatched(ledgers)
  proof differences_agree(unmatched_trade, ledgers, books)
  excess = trades.excess_by_seller(unmatched_trade, ledgers)
  proof set_aside_agrees(profit, excess, ledgers, books)
  division = minority.divide(profit, ledgers, excess)
  ProfitTable(
    currency: books.currency,
    columns: books.members.map(member => column_of(member, books)),
    rows: rows,
    income: income,
    expenses: expenses,
    profit: profit,
    minority: division.minority,
    owners: division.owners,
    unmatched_trade: unmatched_trade,
  )
}

fn ledgers_of(books: Books) -> List<Ledger> {
  claim if succeeds { are_posted(result, books) }
  claim if fails { limit.is_too_large(gross(books)) }

  books.members.map(member => ledger_of(member, books))
}

fn ledger_of(member: Member, books: Books) -> Ledger {
  claim if fails { limit.is_too_large(gross_of(member, books)) }

  rate = books.rate_of(member) else panic("the books are complete")
  Ledger {
    company: member.company.code,
    share: member.share,
    postings: postings.post(member.submitted(), rate, member.mappings),
  }
}

fn column_of(member: Member, books: Books) -> Column {
  claim shows_column(result, member, books)

  Company { code, name, currency } = member.company
  rate = books.rate_of(member) else panic("the books are complete")
  Column { code, name, currency, rate, percent_owned: member.share.text().without_trailing_zeros() }
}

// No sum on the way to a statement is more than a few times the postings' sizes added together, so
// if that is within the limit, none can overflow.
fn check_size(ledgers: [Ledger]) {
  claim fails == limit.is_too_large(posted_gross(ledgers))

  size = ledgers.sum(ledger => ledger.postings.sum(posting => i128(posting.amount.units).abs()))
  limit.check(size)
}

fn subtotal(rows: [HeadingRow], kind: Kind, columns: Size) -> Figures {
  claim adds_down(result, rows, kind, columns)

  var sum = Figures.zero(columns)
  for at, row in rows {
    invariant adds_down(sum, rows[..at], kind, columns)

    if row.heading.kind == kind { sum = sum.plus(row.figures) }
  }

  sum
}
