// What a period's statement has to show, in terms of its months' statements. None of this runs, and
// it works out each sum for itself, so that a slip in the code can't change it too.
part of totals

pub spec fn shows(totals: Totals, months: [MonthlyStatement]) -> Bool {
  every month in months { month.statement.currency == totals.currency }
    and has_each_member(totals.columns, months)
    and has_each_heading(totals.rows.map(row => row.heading), months)
    and every row in totals.rows {
      is_sum(row.figures, :heading(row.heading.code, row.heading.kind), totals.columns, months)
    }
    and is_sum(totals.income, :income, totals.columns, months)
    and is_sum(totals.expenses, :expenses, totals.columns, months)
    and is_sum(totals.profit, :profit, totals.columns, months)
    and is_sum(totals.minority, :minority, totals.columns, months)
    and is_sum(totals.owners, :owners, totals.columns, months)
    and lists_disagreements(totals.unmatched_trade, months)
}

// ## The figures

// Names the same column in every month's table.
type Place = company(Code) | removals | total

// This is 0 for a company that has no column.
spec fn company_cents(cells: [Money], columns: [Column], code: Code) -> Int {
  range_list(0, cells.size).sum(at => {
    if columns.get(at) is some(column) and column.code == code and cells.get(at) is some(cell) {
      cell.units
    } else {
      0
    }
  })
}

spec fn cents_at(figures: Figures, columns: [Column], place: Place) -> Int {
  match place {
    :company(code) => company_cents(figures.companies, columns, code)
    :removals => figures.removals.units
    :total => figures.total.units
  }
}

spec fn Tally.cents_at(self, place: Place) -> Int {
  match place {
    :company(code) => @companies.get(code) else 0
    :removals => @removals
    :total => @total
  }
}

spec fn under_heading(
  code: Code,
  kind: Kind,
  rows: [HeadingRow],
  columns: [Column],
  place: Place,
) -> Int {
  rows.sum(row => if row.heading.code == code and row.heading.kind == kind {
    cents_at(row.figures, columns, place)
  } else {
    0
  })
}

spec fn figure_in(statement: Statement, row: RowKey, place: Place) -> Int {
  match row {
    :heading(code, kind) => under_heading(code, kind, statement.rows, statement.columns, place)
    :income => cents_at(statement.income, statement.columns, place)
    :expenses => cents_at(statement.expenses, statement.columns, place)
    :profit => cents_at(statement.profit, statement.columns, place)
    :minority => cents_at(statement.minority, statement.columns, place)
    :owners => cents_at(statement.owners, statement.columns, place)
  }
}

spec fn summed(row: RowKey, place: Place, months: [MonthlyStatement]) -> Int {
  months.sum(month => figure_in(month.statement, row, place))
}

spec fn is_sum(
  figures: Figures,
  row: RowKey,
  columns: [PeriodColumn],
  months: [MonthlyStatement],
) -> Bool {
  figures.companies.size == columns.size
    and every at, column in columns {
      figures.companies[at].units == summed(row, :company(column.code), months)
    }
    and figures.removals.units == summed(row, :removals, months)
    and figures.total.units == summed(row, :total, months)
}

// ## The columns and the rows

spec fn was_member(code: Code, months: [MonthlyStatement]) -> Bool {
  any month in months {
    any member in month.statement.columns { member.code == code }
  }
}

spec fn has_each_member(columns: [PeriodColumn], months: [MonthlyStatement]) -> Bool {
  columns.all_distinct(column => column.code) and every code: Code {
    was_member(code, months) == any column in columns { column.code == code }
  }
}

spec fn was_shown(key: (Code, Kind), months: [MonthlyStatement]) -> Bool {
  any month in months {
    any row in month.statement.rows { (row.heading.code, row.heading.kind) == key }
  }
}

spec fn has_each_heading(headings: [Heading], months: [MonthlyStatement]) -> Bool {
  headings.all_distinct(heading => (heading.code, heading.kind)) and every key: (Code, Kind) {
    was_shown(key, months) == any heading in headings { (heading.code, heading.kind) == key }
  }
}

// ## Unmatched trade

// A trade's income is what was sold, and its expense is what was bought.
spec fn listed_side(side: Kind, parties: (Code, Code), listed: [Trade]) -> Int {
  listed.sum(trade => if (trade.seller, trade.buyer) != parties {
    0
  } else if side == :income {
    trade.sold.units
  } else {
    trade.bought.units
  })
}

spec fn summed_side(side: Kind, parties: (Code, Code), months: [MonthlyStatement]) -> Int {
  months.sum(month => listed_side(side, parties, month.statement.unmatched_trade))
}

spec fn is_disagreement(trade: Trade, months: [MonthlyStatement]) -> Bool {
  trade.sold.units == summed_side(:income, (trade.seller, trade.buyer), months)
    and trade.bought.units == summed_side(:expense, (trade.seller, trade.buyer), months)
    and trade.sold != trade.bought
}

spec fn lists_disagreements(listed: [Trade], months: [MonthlyStatement]) -> Bool {
  every trade in listed { is_disagreement(trade, months) } and every parties: (Code, Code) {
    summed_side(:income, parties, months) == summed_side(:expense, parties, months)
      or any trade in listed { (trade.seller, trade.buyer) == parties }
  }
}

// ## The limit on a figure

spec fn is_large(cents: Int) -> Bool { limit.is_too_large(cents.abs()) }

spec fn is_large_trade(sold: Int, bought: Int) -> Bool {
  sold != bought and (is_large(sold) or is_large(bought) or is_large(sold - bought))
}

spec fn has_large_figure(months: [MonthlyStatement]) -> Bool {
  any row: RowKey {
    any place: Place { is_large(summed(row, place, months)) }
  }
}

spec fn has_large_trade(months: [MonthlyStatement]) -> Bool {
  any parties: (Code, Code) {
    is_large_trade(summed_side(:income, parties, months), summed_side(:expense, parties, months))
  }
}

spec fn fits(figures: Figures) -> Bool {
  every cell in figures.companies { not is_large(cell.units) }
    and not is_large(figures.removals.units)
    and not is_large(figures.total.units)
}

spec fn is_within_limit(totals: Totals) -> Bool {
  every row in totals.rows { fits(row.figures) }
    and fits(totals.income)
    and fits(totals.expenses)
    and fits(totals.profit)
    and fits(totals.minority)
    and fits(totals.owners)
    and every trade in totals.unmatched_trade {
      not is_large_trade(trade.sold.units, trade.bought.units)
    }
}
