// Turns a group's books for one month into its statement, or says what's missing from them.
part proofs/consolidation

import json { Json }
import sql { Row }
import ./figures { Figures }
import ./limit
import ./minority
import ./ownership { Share }
import ./postings { Mappings }
import ./profit_table { CompanyColumn, HeadingRow, ProfitTable }
import ./terms { Code, Currency, Heading, Kind, Line, LocalHeading, Money, Name, Rate }
import ./trades { Trade }
import ./worksheet { Ledger }

// ## What goes in

pub data Company is Json, Row { code: Code, name: Name, currency: Currency }

// `lines` is none until the company has submitted. An empty list is a month with nothing to report.
pub data Member { company: Company, share: Share, lines: List<Line>?, mappings: Mappings }

// Every mapping leads to one of `headings`, and every rate is into `currency`.
pub data Books {
  currency: Currency,
  headings: List<Heading>,
  members: List<Member>,
  rates: Map<Currency, Rate>,
}

fn Member.submitted(self) -> [Line] {
  // The statement's claims are about these lines, so they have to be all that was submitted.
  claim if @lines is some(lines) { result == lines } else { result.is_empty() }

  if @lines is some(lines) { lines } else { [] }
}

fn Books.rate_of(self, member: Member) -> Rate? {
  if member.company.currency == @currency { 1 } else { @rates.get(member.company.currency) }
}

// ## What's missing

pub data Unmapped is Json { company: Code, heading: LocalHeading }

pub data Missing is Json {
  submissions: List<Code> = [],
  rates: List<Currency> = [],
  mappings: List<Unmapped> = [],
}

fn Missing.is_empty(self) -> Bool {
  @submissions.is_empty() and @rates.is_empty() and @mappings.is_empty()
}

pub spec fn is_complete(books: Books) -> Bool {
  every member in books.members {
    currency = member.company.currency
    (currency == books.currency or books.rates.has(currency))
      and member.lines is some(lines)
      and every line in lines { member.mappings.has(line.heading) }
  }
}

spec fn lacks_rate(member: Member, books: Books) -> Bool {
  member.company.currency != books.currency and not books.rates.has(member.company.currency)
}

spec fn lacks_mapping(member: Member, item: Unmapped) -> Bool {
  item.company == member.company.code
    and not member.mappings.has(item.heading)
    and any line in member.submitted() { line.heading == item.heading }
}

// Whether `missing` has all that these members lack, and nothing else.
spec fn names_gaps(missing: Missing, members: [Member], books: Books) -> Bool {
  every code: Code {
    missing.submissions.has(code)
      == any member in members { member.company.code == code and member.lines is none }
  }
    and every currency: Currency {
      missing.rates.has(currency) == any member in members {
        member.company.currency == currency and lacks_rate(member, books)
      }
    }
    and every item: Unmapped {
      missing.mappings.has(item) == any member in members { lacks_mapping(member, item) }
    }
}

fn missing_from(books: Books) -> Missing {
  claim result.is_empty() == is_complete(books)
  claim names_gaps(result, books.members, books)

  var missing = Missing {}
  for at, member in books.members {
    invariant names_gaps(missing, books.members[..at], books)

    if member.lines is none { missing.submissions.push(member.company.code) }
    if books.rate_of(member) is none { missing.rates.push_unique(member.company.currency) }
    missing.mappings.append(unmapped_headings(member))
  }

  missing
}

fn unmapped_headings(member: Member) -> List<Unmapped> {
  claim result.is_empty() == every line in member.submitted() { member.mappings.has(line.heading) }
  claim every item: Unmapped { result.has(item) == lacks_mapping(member, item) }

  var headings = Set<LocalHeading>()
  for at, line in member.submitted() {
    invariant every heading: LocalHeading {
      headings.has(heading)
        == (not member.mappings.has(heading)
          and any seen in member.submitted()[..at] { seen.heading == heading })
    }

    if not member.mappings.has(line.heading) { headings.add(line.heading) }
  }

  headings.keys().map(heading => Unmapped { company: member.company.code, heading })
}

// ## The statement

// The share is text, since it can have more digits than many JSON readers keep.
pub data Column is Json {
  code: Code,
  name: Name,
  currency: Currency,
  rate: Rate,
  percent_owned: Text,
}

pub Column is CompanyColumn {
  fn code_and_name(self) -> (Code, Name) { (@code, @name) }
}

pub type Statement = ProfitTable<Column>

pub type Outcome = incomplete(Missing) | complete(Statement)

pub fn consolidate(books: Books) -> Outcome {
  claim if not is_complete(books) { succeeds and result is :incomplete(_) }
  claim if succeeds and result is :incomplete(missing) { names_gaps(missing, books.members, books) }
  claim if is_complete(books) { fails == limit.is_too_large(gross(books)) }
  claim if is_complete(books) and succeeds { result is :complete(_) }
  claim if succeeds and result is :complete(statement) {
    shows(statement, books) and divides_profit(statement, books)
  }

  missing = missing_from(books)
  if missing.is_empty() { :complete(statement_of(books)) } else { :incomplete(missing) }
}

fn statement_of(books: Books) -> Statement {
  proved require is_complete(books)
  claim fails == limit.is_too_large(gross(books))
  claim if succeeds { shows(result, books) }
  claim if succeeds { divides_profit(result, books) }

  ledgers = ledgers_of(books)
  proof sums_agree(ledgers, books)
  check_size(ledgers)

  cells = worksheet.heading_rows(ledgers, books.headings.map(heading => heading.code))
  rows =
    List.filled_by(cells.size, at => HeadingRow { heading: books.headings[at], figures: cells[at] })
  income = subtotal(rows, :income, ledgers.size)
  expenses = subtotal(rows, :expense, ledgers.size)
  profit = worksheet.profit_row(ledgers)
  if income.plus(expenses) != profit { panic("every mapping leads to one of the headings") }

  unmatched_trade = trades.unmatched(ledgers)
  proof differences_agree(unmatched_trade, ledgers, books)
  excess = trades.excess_by_seller(unmatched_trade, ledgers)
  proof set_aside_agrees(profit, excess, ledgers, books)
  division = minority.divide(profit, ledgers, excess)
  ProfitTable(
    currency: books.currency,
    columns: books.members.map(member => column_of(member, books)),
    rows: rows,
    income: income,
    expenses: expenses,
    profit: profit,
    minority: division.minority,
    owners: division.owners,
    unmatched_trade: unmatched_trade,
  )
}

fn ledgers_of(books: Books) -> List<Ledger> {
  claim if succeeds { are_posted(result, books) }
  claim if fails { limit.is_too_large(gross(books)) }

  books.members.map(member => ledger_of(member, books))
}

fn ledger_of(member: Member, books: Books) -> Ledger {
  claim if fails { limit.is_too_large(gross_of(member, books)) }

  rate = books.rate_of(member) else panic("the books are complete")
  Ledger {
    company: member.company.code,
    share: member.share,
    postings: postings.post(member.submitted(), rate, member.mappings),
  }
}

fn column_of(member: Member, books: Books) -> Column {
  claim shows_column(result, member, books)

  Company { code, name, currency } = member.company
  rate = books.rate_of(member) else panic("the books are complete")
  Column { code, name, currency, rate, percent_owned: member.share.text().without_trailing_zeros() }
}

// No sum on the way to a statement is more than a few times the postings' sizes added together, so
// if that is within the limit, none can overflow.
fn check_size(ledgers: [Ledger]) {
  claim fails == limit.is_too_large(posted_gross(ledgers))

  size = ledgers.sum(ledger => ledger.postings.sum(posting => i128(posting.amount.units).abs()))
  limit.check(size)
}

fn subtotal(rows: [HeadingRow], kind: Kind, columns: Size) -> Figures {
  claim adds_down(result, rows, kind, columns)

  var sum = Figures.zero(columns)
  for at, row in rows {
    invariant adds_down(sum, rows[..at], kind, columns)

    if row.heading.kind == kind { sum = sum.plus(row.figures) }
  }

  sum
}

// ## What a statement has to show, in terms of the submitted lines

spec fn cents_of(line: Line, member: Member, books: Books) -> Int {
  currency = member.company.currency
  if currency == books.currency { return postings.cents_of(line, 1) }
  rate = books.rates.get(currency) else return 0
  postings.cents_of(line, rate)
}

spec fn gross_of(member: Member, books: Books) -> Int {
  claim result >= 0

  member.submitted().sum(line => cents_of(line, member, books).abs())
}

spec fn gross(books: Books) -> Int { books.members.sum(member => gross_of(member, books)) }

spec fn is_within_group(line: Line, books: Books) -> Bool {
  any other in books.members { line.counterparty == some(other.company.code) }
}

spec fn reported(heading: Code, member: Member, books: Books) -> Int {
  member.submitted().sum(line => {
    if member.mappings.get(line.heading) == some(heading) {
      cents_of(line, member, books)
    } else {
      0
    }
  })
}

spec fn traded_within(heading: Code, member: Member, books: Books) -> Int {
  member.submitted().sum(line => {
    is_removed = member.mappings.get(line.heading) == some(heading) and is_within_group(line, books)
    if is_removed { cents_of(line, member, books) } else { 0 }
  })
}

spec fn earned(member: Member, books: Books) -> Int {
  member.submitted().sum(line => cents_of(line, member, books))
}

spec fn earned_outside(member: Member, books: Books) -> Int {
  member.submitted()
    .sum(line => if is_within_group(line, books) { 0 } else { cents_of(line, member, books) })
}

spec fn shows_row(figures: Figures, heading: Code, books: Books) -> Bool {
  figures.companies.size == books.members.size
    and every at, member in books.members {
      figures.companies[at].units == reported(heading, member, books)
    }
    and figures.removals.units
      == -books.members.sum(member => traded_within(heading, member, books))
}

spec fn shows_column(column: Column, member: Member, books: Books) -> Bool {
  company = member.company
  (column.code, column.name, column.currency) == (company.code, company.name, company.currency)
    and if company.currency == books.currency {
      column.rate == 1
    } else {
      books.rates.get(company.currency) == some(column.rate)
    }
    and column.percent_owned == member.share.text().without_trailing_zeros()
}

spec fn cell_of(figures: Figures, at: Int) -> Int {
  if figures.companies.get(at) is some(cell) { cell.units } else { 0 }
}

// Whether each of `sum`'s figures is the total of those above it, in the rows of one kind.
spec fn adds_down(sum: Figures, rows: [HeadingRow], kind: Kind, columns: Int) -> Bool {
  sum.companies.size == columns
    and every at, cell in sum.companies {
      cell.units
        == rows.sum(row => if row.heading.kind == kind { cell_of(row.figures, at) } else { 0 })
    }
    and sum.removals.units
      == rows.sum(row => if row.heading.kind == kind { row.figures.removals.units } else { 0 })
}

spec fn shows_profit(profit: Figures, books: Books) -> Bool {
  profit.companies.size == books.members.size
    and every at, member in books.members { profit.companies[at].units == earned(member, books) }
    and profit.total.units == books.members.sum(member => earned_outside(member, books))
}

pub spec fn shows(statement: Statement, books: Books) -> Bool {
  statement.currency == books.currency
    and statement.columns.size == books.members.size
    and every at, member in books.members { shows_column(statement.columns[at], member, books) }
    and statement.rows.size == books.headings.size
    and every at, row in statement.rows {
      row.heading == books.headings[at] and shows_row(row.figures, row.heading.code, books)
    }
    and adds_down(statement.income, statement.rows, :income, books.members.size)
    and adds_down(statement.expenses, statement.rows, :expense, books.members.size)
    and shows_profit(statement.profit, books)
    and lists_disagreements(statement.unmatched_trade, books)
}

// A member's profit, less what it reports of its sales to other members and they don't.
spec fn really_made(seller: Member, books: Books) -> Int {
  earned(seller, books)
    - books.members.sum(buyer => overstated(seller.company.code, buyer.company.code, books))
}

spec fn overstated(seller: Code, buyer: Code, books: Books) -> Int {
  trades.uncanceled(sides_of_sales(seller, buyer, books), sides_of_sales(buyer, seller, books))
}

// A purchase is negative, so the two sides of a sale come to nothing if they agree.
spec fn sides_of_sales(seller: Code, buyer: Code, books: Books) -> Int {
  submitted_for(trades.sales(seller, buyer), books)
    + submitted_for(trades.purchases(seller, buyer), books)
}

pub spec fn divides_profit(statement: Statement, books: Books) -> Bool {
  profit = statement.profit
  deducted = statement.minority
  statement.owners.total.units - deducted.total.units == profit.total.units
    and figures.is_sum(statement.owners, profit, deducted)
    and profit.companies.size == books.members.size
    and deducted.companies.size == books.members.size
    and every at, member in books.members {
      minority.is_minority_part(-deducted.companies[at].units, profit.companies[at], member.share)
    }
    and deducted.total.units == -books.members.sum(
      member => minority.minority_part(really_made(member, books), member.share)
    )
    and (deducted.total == 0 or any member in books.members { member.share < 100 })
}

spec fn submitted_for(side: trades.Side, books: Books) -> Int {
  books.members.sum(member => if member.company.code == side.company {
    submitted_in(member, side, books)
  } else {
    0
  })
}

spec fn submitted_in(member: Member, side: trades.Side, books: Books) -> Int {
  member.submitted().sum(line => {
    is_counted = line.kind == side.kind and line.counterparty == some(side.other)
    if is_counted { cents_of(line, member, books) } else { 0 }
  })
}

// Whether `listed` has the trade of each two members who disagree, and no other.
spec fn lists_disagreements(listed: [Trade], books: Books) -> Bool {
  every trade in listed {
    any member in books.members { member.company.code == trade.seller }
      and any member in books.members { member.company.code == trade.buyer }
      and trade.sold.units == submitted_for(trades.sales(trade.seller, trade.buyer), books)
      and trade.bought.units == -submitted_for(trades.purchases(trade.seller, trade.buyer), books)
      and trade.sold != trade.bought
  }
    and every from in books.members {
      every to in books.members {
        (seller, buyer) = (from.company.code, to.company.code)
        submitted_for(trades.sales(seller, buyer), books)
            == -submitted_for(trades.purchases(seller, buyer), books)
          or any trade in listed { trade.seller == seller and trade.buyer == buyer }
      }
    }
}

pub spec fn lists_each_member_once(books: Books) -> Bool {
  books.members.all_distinct(member => member.company.code)
}

// The profits that minority owners share in add up to what the group earned from outsiders. So
// whatever members say of their trade with each other, nobody shares in a profit that wasn't made.
pub proof fn only_real_profit_is_shared(books: Books) {
  require lists_each_member_once(books)
  claim books.members.sum(member => really_made(member, books))
    == books.members.sum(member => earned_outside(member, books))

  prove every member in books.members {
    moved_from(member.company.code, books)
      == earned_outside(member, books) - really_made(member, books)
  } by {
    internal_lines_name_members(member, books)
  }

  sum_same(
    books.members,
    member => earned_outside(member, books),
    member => really_made(member, books) + moved_from(member.company.code, books),
  )
  moves_cancel(books)
}

// What one company's lines that name another add to its profit, whatever their kind.
spec fn earned_from(company: Code, other: Code, books: Books) -> Int {
  submitted_for(trades.Side { company, kind: :income, other }, books)
    + submitted_for(trades.Side { company, kind: :expense, other }, books)
}

spec fn disputed(first: Code, second: Code, books: Books) -> Int {
  (earned_from(first, second, books) + earned_from(second, first, books)).abs()
}

// Minority owners share in their own company's profit, give or take what it and other members
// disagree about. If one's gain is the other's loss, it doesn't matter how either has booked it.
pub proof fn only_disputed_profit_is_adjusted(member: Member, books: Books) {
  claim (really_made(member, books) - earned(member, books)).abs()
    <= books.members.sum(other => disputed(member.company.code, other.company.code, books))
}
