// What a month's statement has to show, in terms of the submitted lines. None of this runs, and it
// works out each figure for itself, so that a slip in the code can't change it too.
part of consolidation

// ## What's missing

pub spec fn is_complete(books: Books) -> Bool {
  every member in books.members {
    currency = member.company.currency
    (currency == books.currency or books.rates.has(currency))
      and member.lines is some(lines)
      and every line in lines { member.mappings.has(line.heading) }
  }
}

spec fn lacks_rate(member: Member, books: Books) -> Bool {
  member.company.currency != books.currency and not books.rates.has(member.company.currency)
}

spec fn lacks_mapping(member: Member, item: Unmapped) -> Bool {
  item.company == member.company.code
    and not member.mappings.has(item.heading)
    and any line in member.submitted() { line.heading == item.heading }
}

// Whether `missing` has all that these members lack, and nothing else.
spec fn names_gaps(missing: Missing, members: [Member], books: Books) -> Bool {
  every code: Code {
    missing.submissions.has(code)
      == any member in members { member.company.code == code and member.lines is none }
  }
    and every currency: Currency {
      missing.rates.has(currency) == any member in members {
        member.company.currency == currency and lacks_rate(member, books)
      }
    }
    and every item: Unmapped {
      missing.mappings.has(item) == any member in members { lacks_mapping(member, item) }
    }
}

// ## The table

spec fn cents_of(line: Line, member: Member, books: Books) -> Int {
  currency = member.company.currency
  if currency == books.currency { return postings.cents_of(line, 1) }
  rate = books.rates.get(currency) else return 0
  postings.cents_of(line, rate)
}

spec fn gross_of(member: Member, books: Books) -> Int {
  claim result >= 0

  member.submitted().sum(line => cents_of(line, member, books).abs())
}

spec fn gross(books: Books) -> Int { books.members.sum(member => gross_of(member, books)) }

spec fn is_within_group(line: Line, books: Books) -> Bool {
  any other in books.members { line.counterparty == some(other.company.code) }
}

spec fn reported(heading: Code, member: Member, books: Books) -> Int {
  member.submitted().sum(line => {
    if member.mappings.get(line.heading) == some(heading) {
      cents_of(line, member, books)
    } else {
      0
    }
  })
}

spec fn traded_within(heading: Code, member: Member, books: Books) -> Int {
  member.submitted().sum(line => {
    is_removed = member.mappings.get(line.heading) == some(heading) and is_within_group(line, books)
    if is_removed { cents_of(line, member, books) } else { 0 }
  })
}

spec fn earned(member: Member, books: Books) -> Int {
  member.submitted().sum(line => cents_of(line, member, books))
}

spec fn earned_outside(member: Member, books: Books) -> Int {
  member.submitted()
    .sum(line => if is_within_group(line, books) { 0 } else { cents_of(line, member, books) })
}

spec fn shows_row(figures: Figures, heading: Code, books: Books) -> Bool {
  figures.companies.size == books.members.size
    and every at, member in books.members {
      figures.companies[at].units == reported(heading, member, books)
    }
    and figures.removals.units
      == -books.members.sum(member => traded_within(heading, member, books))
}

spec fn shows_column(column: Column, member: Member, books: Books) -> Bool {
  company = member.company
  (column.code, column.name, column.currency) == (company.code, company.name, company.currency)
    and if company.currency == books.currency {
      column.rate == 1
    } else {
      books.rates.get(company.currency) == some(column.rate)
    }
    and column.percent_owned == member.share.text().without_trailing_zeros()
}

spec fn cell_of(figures: Figures, at: Int) -> Int {
  if figures.companies.get(at) is some(cell) { cell.units } else { 0 }
}

// Whether each of `sum`'s figures is the total of those above it, in the rows of one kind.
spec fn adds_down(sum: Figures, rows: [HeadingRow], kind: Kind, columns: Int) -> Bool {
  sum.companies.size == columns
    and every at, cell in sum.companies {
      cell.units
        == rows.sum(row => if row.heading.kind == kind { cell_of(row.figures, at) } else { 0 })
    }
    and sum.removals.units
      == rows.sum(row => if row.heading.kind == kind { row.figures.removals.units } else { 0 })
}

spec fn shows_profit(profit: Figures, books: Books) -> Bool {
  profit.companies.size == books.members.size
    and every at, member in books.members { profit.companies[at].units == earned(member, books) }
    and profit.total.units == books.members.sum(member => earned_outside(member, books))
}

pub spec fn shows(statement: Statement, books: Books) -> Bool {
  statement.currency == books.currency
    and statement.columns.size == books.members.size
    and every at, member in books.members { shows_column(statement.columns[at], member, books) }
    and statement.rows.size == books.headings.size
    and every at, row in statement.rows {
      row.heading == books.headings[at] and shows_row(row.figures, row.heading.code, books)
    }
    and adds_down(statement.income, statement.rows, :income, books.members.size)
    and adds_down(statement.expenses, statement.rows, :expense, books.members.size)
    and shows_profit(statement.profit, books)
    and lists_disagreements(statement.unmatched_trade, books)
}

// ## The minority's share

// A member's profit, less what it reports of its sales to other members and they don't.
spec fn really_made(seller: Member, books: Books) -> Int {
  earned(seller, books)
    - books.members.sum(buyer => overstated(seller.company.code, buyer.company.code, books))
}

spec fn overstated(seller: Code, buyer: Code, books: Books) -> Int {
  trades.uncanceled(sides_of_sales(seller, buyer, books), sides_of_sales(buyer, seller, books))
}

// A purchase is negative, so the two sides of a sale come to nothing if they agree.
spec fn sides_of_sales(seller: Code, buyer: Code, books: Books) -> Int {
  submitted_for(trades.sales(seller, buyer), books)
    + submitted_for(trades.purchases(seller, buyer), books)
}

pub spec fn divides_profit(statement: Statement, books: Books) -> Bool {
  profit = statement.profit
  deducted = statement.minority
  statement.owners.total.units - deducted.total.units == profit.total.units
    and figures.is_sum(statement.owners, profit, deducted)
    and profit.companies.size == books.members.size
    and deducted.companies.size == books.members.size
    and every at, member in books.members {
      minority.is_minority_part(-deducted.companies[at].units, profit.companies[at], member.share)
    }
    and deducted.total.units == -books.members.sum(
      member => minority.minority_part(really_made(member, books), member.share)
    )
    and (deducted.total == 0 or any member in books.members { member.share < 100 })
}

// ## Unmatched trade

spec fn submitted_for(side: trades.Side, books: Books) -> Int {
  books.members.sum(member => if member.company.code == side.company {
    submitted_in(member, side, books)
  } else {
    0
  })
}

spec fn submitted_in(member: Member, side: trades.Side, books: Books) -> Int {
  member.submitted().sum(line => {
    is_counted = line.kind == side.kind and line.counterparty == some(side.other)
    if is_counted { cents_of(line, member, books) } else { 0 }
  })
}

// Whether `listed` has the trade of each two members who disagree, and no other.
spec fn lists_disagreements(listed: [Trade], books: Books) -> Bool {
  every trade in listed {
    any member in books.members { member.company.code == trade.seller }
      and any member in books.members { member.company.code == trade.buyer }
      and trade.sold.units == submitted_for(trades.sales(trade.seller, trade.buyer), books)
      and trade.bought.units == -submitted_for(trades.purchases(trade.seller, trade.buyer), books)
      and trade.sold != trade.bought
  }
    and every from in books.members {
      every to in books.members {
        (seller, buyer) = (from.company.code, to.company.code)
        submitted_for(trades.sales(seller, buyer), books)
            == -submitted_for(trades.purchases(seller, buyer), books)
          or any trade in listed { trade.seller == seller and trade.buyer == buyer }
      }
    }
}

// ## What can never happen to minority owners

pub spec fn lists_each_member_once(books: Books) -> Bool {
  books.members.all_distinct(member => member.company.code)
}

// The profits that minority owners share in add up to what the group earned from outsiders. So
// whatever members say of their trade with each other, nobody shares in a profit that wasn't made.
pub proof fn only_real_profit_is_shared(books: Books) {
  require lists_each_member_once(books)
  claim books.members.sum(member => really_made(member, books))
    == books.members.sum(member => earned_outside(member, books))

  prove every member in books.members {
    moved_from(member.company.code, books)
      == earned_outside(member, books) - really_made(member, books)
  } by {
    internal_lines_name_members(member, books)
  }

  sum_same(
    books.members,
    member => earned_outside(member, books),
    member => really_made(member, books) + moved_from(member.company.code, books),
  )
  moves_cancel(books)
}

// What one company's lines that name another add to its profit, whatever their kind.
spec fn earned_from(company: Code, other: Code, books: Books) -> Int {
  submitted_for(trades.Side { company, kind: :income, other }, books)
    + submitted_for(trades.Side { company, kind: :expense, other }, books)
}

spec fn disputed(first: Code, second: Code, books: Books) -> Int {
  (earned_from(first, second, books) + earned_from(second, first, books)).abs()
}

// Minority owners share in their own company's profit, give or take what it and other members
// disagree about. If one's gain is the other's loss, it doesn't matter how either has booked it.
pub proof fn only_disputed_profit_is_adjusted(member: Member, books: Books) {
  claim (really_made(member, books) - earned(member, books)).abs()
    <= books.members.sum(other => disputed(member.company.code, other.company.code, books))
}
