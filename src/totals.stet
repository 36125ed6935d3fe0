// Adds up a group's monthly statements into one for a period. Nothing is translated, shared or
// rounded again. The terms in its claims are defined in specs/.
part specs/totals

import json { Json }
import time { YearMonth }
import ./consolidation { Column, Statement }
import ./figures { Figures }
import ./limit
import ./profit_table { CompanyColumn, HeadingRow, ProfitTable }
import ./terms { Code, Currency, Heading, Kind, Money, Name, Rate }
import ./trades { Trade }

pub data MonthlyStatement { month: YearMonth, statement: Statement }

pub data Membership { month: YearMonth, rate: Rate, percent_owned: Text }

pub data PeriodColumn is Json {
  code: Code,
  name: Name,
  currency: Currency,
  months: List<Membership>,
}

pub PeriodColumn is CompanyColumn {
  fn code_and_name(self) -> (Code, Name) { (@code, @name) }
}

pub type Totals = ProfitTable<PeriodColumn>

pub fn add_up(months: [MonthlyStatement], head: Code) -> Totals {
  require not months.is_empty()

  // The head has submitted each of the months, so its currency can't have changed between them.
  require every month in months { month.statement.currency == months[0].statement.currency }
  claim if succeeds { shows(result, months) }
  claim if succeeds { is_within_limit(result) }
  claim if fails { has_large_figure(months) or has_large_trade(months) }

  columns = columns_of(months, head)
  ProfitTable(
    currency: months[0].statement.currency,
    columns: columns,
    rows: headings_of(months).map(heading => HeadingRow {
      heading,
      figures: add_row(:heading(heading.code, heading.kind), months, columns),
    }),
    income: add_row(:income, months, columns),
    expenses: add_row(:expenses, months, columns),
    profit: add_row(:profit, months, columns),
    minority: add_row(:minority, months, columns),
    owners: add_row(:owners, months, columns),
    unmatched_trade: unmatched_in(months),
  )
}

// The head comes first, and the others follow by their codes. Each has its latest name.
fn columns_of(months: [MonthlyStatement], head: Code) -> List<PeriodColumn> {
  claim has_each_member(result, months)

  var columns = Map<Code, PeriodColumn>()
  for done, month in months {
    invariant every code, column in columns { column.code == code }
    invariant every code: Code { columns.has(code) == was_member(code, months[..done]) }

    for at, member in month.statement.columns {
      invariant every code, column in columns { column.code == code }
      invariant every code: Code {
        columns.has(code)
          == (was_member(code, months[..done])
            or any seen in month.statement.columns[..at] { seen.code == code })
      }

      Column { code, name, currency, rate, percent_owned } = member
      edit column = columns.get_or_insert(code, PeriodColumn { code, name, currency, months: [] })
      column.name = name
      column.months.push(Membership { month: month.month, rate, percent_owned })
    }
  }

  prove columns.values().all_distinct(column => column.code)
  ordered = columns.values().sorted_by(column => (column.code != head, column.code[..]))
  prove every _, column in columns { ordered.has(column) }
  ordered
}

// Income comes first, and each kind is in order of code. Each heading has its latest name.
fn headings_of(months: [MonthlyStatement]) -> List<Heading> {
  claim has_each_heading(result, months)

  var headings = Map<(Code, Kind), Heading>()
  for done, month in months {
    invariant every key, heading in headings { (heading.code, heading.kind) == key }

    // It has each heading that the earlier months show, and no other.
    invariant every key: (Code, Kind) { headings.has(key) == was_shown(key, months[..done]) }

    for at, row in month.statement.rows {
      invariant every key: (Code, Kind) {
        headings.has(key)
          == (was_shown(key, months[..done]) or any seen in month.statement.rows[..at] {
            (seen.heading.code, seen.heading.kind) == key
          })
      }

      headings[(row.heading.code, row.heading.kind)] = row.heading
    }
  }

  headings.values().sorted_by(heading => (heading.kind == :expense, heading.code[..]))
}

// ## Adding up a row

// Names the same row in every month's table, wherever it stands there.
type RowKey = heading(Code, Kind) | income | expenses | profit | minority | owners

fn add_row(row: RowKey, months: [MonthlyStatement], columns: [PeriodColumn]) -> Figures {
  proved require columns.all_distinct(column => column.code)
  claim if succeeds { is_sum(result, row, columns, months) and fits(result) }
  claim if fails {
    any place: Place { is_large(summed(row, place, months)) }
  }

  var tally = Tally { companies: Map.of(columns, column => (column.code, i128(0))) }
  for at, month in months {
    invariant tally.companies.keys() == columns.map(column => column.code)
    invariant every place: Place { tally.cents_at(place) == summed(row, place, months[..at]) }

    tally.add_month(row, month.statement)
  }

  prove every at, column in columns {
    tally.companies.values()[at] == summed(row, :company(column.code), months)
  }

  // Figures works out the total again, but doesn't know the limit.
  limit.check(tally.total)
  Figures(tally.companies.values().map(cents => to_money(cents)), to_money(tally.removals))
}

// A row's running sums, in cents. Twelve months can come to more than Money holds.
type Tally { companies: Map<Code, i128>, removals: i128 = 0, total: i128 = 0 }
  claim @total == @companies.values().sum() + @removals

fn Tally.add_month(edit self, row: RowKey, statement: Statement) {
  claim @companies.keys() == (old @companies).keys()
  claim every place: Place {
    @cents_at(place) == (old self).cents_at(place) + figure_in(statement, row, place)
  }

  match row {
    :heading(code, kind) => for at, shown in statement.rows {
      invariant @companies.keys() == (old @companies).keys()
      invariant every place: Place {
        @cents_at(place)
          == (old self).cents_at(place)
            + under_heading(code, kind, statement.rows[..at], statement.columns, place)
      }

      if shown.heading.code == code and shown.heading.kind == kind {
        @add(shown.figures, statement.columns)
      }
    }
    :income => @add(statement.income, statement.columns)
    :expenses => @add(statement.expenses, statement.columns)
    :profit => @add(statement.profit, statement.columns)
    :minority => @add(statement.minority, statement.columns)
    :owners => @add(statement.owners, statement.columns)
  }
}

fn Tally.add(edit self, figures: Figures, columns: [Column]) {
  require figures.companies.size == columns.size
  claim @companies.keys() == (old @companies).keys()
  claim every place: Place {
    @cents_at(place) == (old self).cents_at(place) + cents_at(figures, columns, place)
  }

  for at, cell in figures.companies {
    invariant @companies.keys() == (old @companies).keys()
    invariant @companies.values().sum()
      == (old @companies).values().sum() + figures.companies[..at].sum(done => done.units)
    invariant every code: Code {
      (@companies.get(code) else 0)
        == ((old @companies).get(code) else 0)
          + company_cents(figures.companies[..at], columns, code)
    }

    @companies[columns[at].code] += cell.units
  }

  @removals += figures.removals.units
  @total += figures.total.units
}

// ## Unmatched trade

// Both sides of one seller's sales to one buyer, in cents.
type Sides { sold: i128 = 0, bought: i128 = 0 }

// An invoice that's booked a month late is listed in both months, and cancels out here.
fn unmatched_in(months: [MonthlyStatement]) -> List<Trade> {
  claim if succeeds {
    lists_disagreements(result, months)
      and every trade in result { not is_large_trade(trade.sold.units, trade.bought.units) }
  }

  claim if fails { has_large_trade(months) }

  var differing = List<Trade>()
  sums = sides_by_parties(months)
  for (seller, buyer), sides in sums {
    invariant every trade in differing {
      is_disagreement(trade, months) and not is_large_trade(trade.sold.units, trade.bought.units)
    }

    invariant every parties, both in sums {
      _rest.has(parties)
        or both.sold == both.bought
        or any trade in differing { (trade.seller, trade.buyer) == parties }
    }

    if sides.sold == sides.bought { continue }
    limit.check(sides.sold - sides.bought)  // The CSV shows the difference too.
    differing.push(Trade {
      seller,
      buyer,
      sold: to_money(sides.sold),
      bought: to_money(sides.bought),
    })
  }

  differing.sort_by(trade => (trade.seller[..], trade.buyer[..]))
  differing
}

fn sides_by_parties(months: [MonthlyStatement]) -> Map<(Code, Code), Sides> {
  claim every parties: (Code, Code) {
    sides = result.get(parties) else Sides {}
    sides.sold == summed_side(:income, parties, months)
      and sides.bought == summed_side(:expense, parties, months)
  }

  var sums = Map<(Code, Code), Sides>()
  for month in months {
    for trade in month.statement.unmatched_trade {
      edit sides = sums.get_or_insert((trade.seller, trade.buyer), Sides {})
      sides.sold += trade.sold.units
      sides.bought += trade.bought.units
    }
  }

  sums
}

// ## The limit on a figure

fn to_money(cents: i128) -> Money {
  claim fails == is_large(cents)
  claim if succeeds { result.units == cents }

  limit.check(cents)
  Money.units(Int(cents))
}
