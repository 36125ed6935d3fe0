// One row of a statement's table.
import json { Json }
import ./terms { Money }

pub type Figures {
  pub readonly companies: List<Money>,
  pub readonly removals: Money,
  pub readonly total: Money,
}
  // Every row adds across.
  claim @total == @companies.sum() + @removals

pub Figures is Json

pub fn Figures.new(take companies: List<Money>, removals: Money) -> Figures {
  total = companies.sum() + removals
  Figures { companies, removals, total }
}

// Adds rows of one table, column by column.
pub fn add_down(rows: [Figures], columns: Size) -> Figures {
  require every row in rows { row.companies.size == columns }
  claim result.companies.size == columns
  claim every at in 0..columns { result.companies[at] == rows.sum(row => row.companies[at]) }
  claim result.removals == rows.sum(row => row.removals)

  Figures(
    List.filled_by(columns, at => rows.sum(row => row.companies[at])),
    rows.sum(row => row.removals),
  )
}
