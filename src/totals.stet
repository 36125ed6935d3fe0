// Adds up a group's monthly statements into one for a period. Nothing is translated, shared or
// rounded again.
import json { Json }
import time { YearMonth }
import ./consolidation { Heading, HeadingRow, Statement }
import ./figures { Figures }
import ./postings { TooLarge }
import ./terms { Code, Currency, Kind, Money, Name, Rate }
import ./trades { Trade }

pub data Month { month: YearMonth, statement: Statement }

pub data Membership { month: YearMonth, rate: Rate, percent_owned: Text }
pub data Column { code: Code, name: Name, currency: Currency, months: List<Membership> }

// Each row's `companies` are in the order of `columns`.
pub type Totals {
  pub readonly currency: Currency,
  pub readonly columns: List<Column>,
  pub readonly rows: List<HeadingRow>,
  pub readonly income: Figures,
  pub readonly expenses: Figures,
  pub readonly profit: Figures,
  pub readonly minority: Figures,
  pub readonly owners: Figures,
  pub readonly unmatched_trade: List<Trade>,
}

pub Totals is Json

pub fn add_up(months: [Month], head: Code) -> Totals {
  require not months.is_empty()

  // The head has submitted each of the months, so its currency can't have changed between them.
  require every month in months { month.statement.currency == months[0].statement.currency }

  columns = columns_of(months, head)
  codes = columns.map(column => column.code)
  Totals {
    currency: months[0].statement.currency,
    columns,
    rows: headings_of(months).map(heading => HeadingRow {
      heading,
      figures: add_row(:heading(heading.code, heading.kind), months, codes),
    }),
    income: add_row(:income, months, codes),
    expenses: add_row(:expenses, months, codes),
    profit: add_row(:profit, months, codes),
    minority: add_row(:minority, months, codes),
    owners: add_row(:owners, months, codes),
    unmatched_trade: unmatched_in(months),
  }
}

// The head comes first, and the others follow by their codes. Each has its latest name.
fn columns_of(months: [Month], head: Code) -> List<Column> {
  var columns = Map<Code, Column>()
  for month in months {
    for member in month.statement.columns {
      consolidation.Column { code, name, currency, rate, percent_owned } = member
      edit column = columns.get_or_insert(code, Column { code, name, currency, months: [] })
      column.name = name
      column.months.push(Membership { month: month.month, rate, percent_owned })
    }
  }

  columns.values().sorted_by(column => (column.code != head, column.code[..]))
}

// Income comes first, and each kind is in order of code. Each heading has its latest name.
fn headings_of(months: [Month]) -> List<Heading> {
  var headings = Map<(Code, Kind), Heading>()
  for month in months {
    for row in month.statement.rows { headings[(row.heading.code, row.heading.kind)] = row.heading }
  }

  headings.values().sorted_by(heading => (heading.kind == :expense, heading.code[..]))
}

// ## Adding up a row

// Names the same row in every month's table, wherever it stands there.
type Row = heading(Code, Kind) | income | expenses | profit | minority | owners

fn add_row(row: Row, months: [Month], codes: [Code]) -> Figures {
  var tally = Tally { companies: Map.of(codes, code => (code, i128(0))) }
  for month in months { tally.add_month(row, month.statement) }

  // Figures works out the total again, but doesn't know the limit.
  _ = to_money(tally.total)
  Figures(tally.companies.values().map(cents => to_money(cents)), to_money(tally.removals))
}

// A row's running sums, in cents. Twelve months can come to more than Money holds.
type Tally { companies: Map<Code, i128>, removals: i128 = 0, total: i128 = 0 }

fn Tally.add_month(edit self, row: Row, statement: Statement) {
  match row {
    :heading(code, kind) => for shown in statement.rows {
      if shown.heading.code == code and shown.heading.kind == kind {
        @add(shown.figures, statement.columns)
      }
    }
    :income => @add(statement.income, statement.columns)
    :expenses => @add(statement.expenses, statement.columns)
    :profit => @add(statement.profit, statement.columns)
    :minority => @add(statement.minority, statement.columns)
    :owners => @add(statement.owners, statement.columns)
  }
}

fn Tally.add(edit self, figures: Figures, columns: [consolidation.Column]) {
  require figures.companies.size == columns.size

  for at, cell in figures.companies { @companies[columns[at].code] += cell.units }
  @removals += figures.removals.units
  @total += figures.total.units
}

// ## Unmatched trade

// Both sides of one seller's sales to one buyer, in cents.
type Sides { sold: i128 = 0, bought: i128 = 0 }

// An invoice that's booked a month late is listed in both months, and cancels out here.
fn unmatched_in(months: [Month]) -> List<Trade> {
  var differing = List<Trade>()
  for (seller, buyer), sides in sides_by_parties(months) {
    if sides.sold == sides.bought { continue }
    _ = to_money(sides.sold - sides.bought)  // The CSV shows the difference too.
    differing.push(Trade {
      seller,
      buyer,
      sold: to_money(sides.sold),
      bought: to_money(sides.bought),
    })
  }

  differing.sort_by(trade => (trade.seller[..], trade.buyer[..]))
  differing
}

fn sides_by_parties(months: [Month]) -> Map<(Code, Code), Sides> {
  var sums = Map<(Code, Code), Sides>()
  for month in months {
    for trade in month.statement.unmatched_trade {
      edit sides = sums.get_or_insert((trade.seller, trade.buyer), Sides {})
      sides.sold += trade.sold.units
      sides.bought += trade.bought.units
    }
  }

  sums
}

// ## The limit on a figure

const max_figure: Money = 10_000_000_000_000_000

fn to_money(cents: i128) -> Money {
  if cents.abs() > max_figure.units { fail TooLarge {} }
  Money.units(Int(cents))
}
