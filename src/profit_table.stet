// The one shape of a statement, for a month or a period. Those differ only in what a column says
// about its company. Saved statements and fingerprints depend on the fields' names and order.
import json { Json }
import ./figures { Figures }
import ./terms { Code, Currency, Heading, Name }
import ./trades { Trade }

pub data HeadingRow is Json { heading: Heading, figures: Figures }

// What a month's column and a period's have in common.
pub trait CompanyColumn { code_and_name(self) -> (Code, Name) }

// Each row's `companies` are in the order of `columns`.
pub type ProfitTable<C> {
  pub readonly currency: Currency,
  pub readonly columns: List<C>,
  pub readonly rows: List<HeadingRow>,
  pub readonly income: Figures,
  pub readonly expenses: Figures,
  pub readonly profit: Figures,
  pub readonly minority: Figures,
  pub readonly owners: Figures,
  pub readonly unmatched_trade: List<Trade>,
}

pub ProfitTable<C: Json> is Json { is_saved = true }

// package.stet keeps this to the modules that prove what their tables show.
pub fn ProfitTable.new(
  take currency: Currency,
  take columns: List<C>,
  take rows: List<HeadingRow>,
  take income: Figures,
  take expenses: Figures,
  take profit: Figures,
  take minority: Figures,
  take owners: Figures,
  take unmatched_trade: List<Trade>,
) -> ProfitTable<C> {
  ProfitTable {
    currency,
    columns,
    rows,
    income,
    expenses,
    profit,
    minority,
    owners,
    unmatched_trade,
  }
}
