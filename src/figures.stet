// One row of a statement's table.
import json { Json }
import ./terms { Money }

pub type Figures {
  pub readonly companies: List<Money>,
  pub readonly removals: Money,
  pub readonly total: Money,
}
  // Every row adds across.
  claim @total == @companies.sum() + @removals

pub Figures is Json

pub fn Figures.new(take companies: List<Money>, removals: Money) -> Figures {
  total = companies.sum() + removals
  Figures { companies, removals, total }
}

pub fn Figures.zero(columns: Size) -> Figures { Figures(List.filled(columns, Money(0)), 0) }

pub fn Figures.is_zero(self) -> Bool { @companies.all(cell => cell == 0) and @removals == 0 }

// Adds two rows of one table, column by column.
pub fn Figures.plus(self, other: Figures) -> Figures {
  require @companies.size == other.companies.size
  claim result.companies.size == @companies.size
  claim every at, cell in result.companies { cell == @companies[at] + other.companies[at] }
  claim result.removals == @removals + other.removals
  claim result.total == @total + other.total

  var cells = List<Money>()
  for at, cell in @companies { cells.push(cell + other.companies[at]) }

  Figures(cells, @removals + other.removals)
}

pub spec fn is_sum(sum: Figures, first: Figures, second: Figures) -> Bool {
  sum.companies.size == first.companies.size == second.companies.size
    and every at, cell in sum.companies {
      cell.units == first.companies[at].units + second.companies[at].units
    }
    and sum.removals.units == first.removals.units + second.removals.units
}
