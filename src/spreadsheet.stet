// A statement's table and unmatched trade as CSV, for people to open.
import csv
import server/http
import ./consolidation { Statement }
import ./figures { Figures }
import ./profit_table { HeadingRow }
import ./terms { Code, Currency, Kind, Name }
import ./totals { Totals }
import ./trades { Trade }

// Whether the headings whose cells are all zero have rows.
pub type Zeros = show | hide

pub data Options { zeros: Zeros = :show }
pub Options is http.Query

// What the CSV shows of a month's statement or a period's. `labels` is in the order of the columns.
type Contents {
  currency: Currency,
  labels: Map<Code, Text>,
  rows: [HeadingRow],
  income: read Figures,
  expenses: read Figures,
  profit: read Figures,
  minority: read Figures,
  owners: read Figures,
  unmatched_trade: [Trade],
  sold_title: Str,
  bought_title: Str,
}

pub fn of(statement: Statement, title: Str, zeros: Zeros) -> csv.Writer {
  // Each entry of the unmatched trade is written once, in order, and no other is.
  claim write_trade.calls.size == statement.unmatched_trade.size
  claim before write_trade(_, trade, _, _) {
    statement.unmatched_trade.get(write_trade.calls.size) == some(trade)
  }

  claim before write(_, contents) { are_rows_asked_for(contents.rows, statement.rows, zeros) }
  claim before write(_, contents) { keeps_all_money(contents.rows, statement.rows) }

  rows = rows_to_show(statement.rows, zeros)
  write(title, Contents {
    currency: statement.currency,
    labels: labels_for(Map.of(statement.columns, column => (column.code, column.name))),
    rows,
    income: statement.income,
    expenses: statement.expenses,
    profit: statement.profit,
    minority: statement.minority,
    owners: statement.owners,
    unmatched_trade: statement.unmatched_trade,
    sold_title: "Sold",
    bought_title: "Bought",
  })
}

pub fn of_period(statement: Totals, title: Str, zeros: Zeros) -> csv.Writer {
  claim write_trade.calls.size == statement.unmatched_trade.size
  claim before write_trade(_, trade, _, _) {
    statement.unmatched_trade.get(write_trade.calls.size) == some(trade)
  }

  claim before write(_, contents) { are_rows_asked_for(contents.rows, statement.rows, zeros) }
  claim before write(_, contents) { keeps_all_money(contents.rows, statement.rows) }

  rows = rows_to_show(statement.rows, zeros)
  write(title, Contents {
    currency: statement.currency,
    labels: labels_for(Map.of(statement.columns, column => (column.code, column.name))),
    rows,
    income: statement.income,
    expenses: statement.expenses,
    profit: statement.profit,
    minority: statement.minority,
    owners: statement.owners,
    unmatched_trade: statement.unmatched_trade,

    // A month in which two members agree adds nothing to these, so they aren't their whole trade.
    sold_title: "Sold in months that differ",
    bought_title: "Bought in months that differ",
  })
}

// Every column has to add down, so a total of zero isn't enough to leave a row out.
fn rows_to_show(rows: [HeadingRow], zeros: Zeros) -> List<HeadingRow> {
  rows.filter(row => zeros == :show or not row.figures.is_zero())
}

// A heading's row is only left out on request, and then exactly if all of its cells are zero.
spec fn are_rows_asked_for(shown: [HeadingRow], rows: [HeadingRow], zeros: Zeros) -> Bool {
  if zeros == :show { shown == rows } else { shown == rows.filter(row => has_figure(row.figures)) }
}

spec fn has_figure(figures: Figures) -> Bool {
  figures.total.units != 0
    or figures.removals.units != 0
    or any cell in figures.companies { cell.units != 0 }
}

// Whether every column's income and expenses come to the same in the rows that are shown as in all.
spec fn keeps_all_money(shown: [HeadingRow], rows: [HeadingRow]) -> Bool {
  every kind: Kind, at: Size { column_sum(shown, kind, at) == column_sum(rows, kind, at) }
}

// The columns are the companies, the removals and the total.
spec fn cell_at(figures: Figures, at: Size) -> Int {
  if at < figures.companies.size { return figures.companies[at].units }
  if at == figures.companies.size { figures.removals.units } else { figures.total.units }
}

spec fn column_sum(rows: [HeadingRow], kind: Kind, at: Size) -> Int {
  rows.sum(row => if row.heading.kind == kind { cell_at(row.figures, at) } else { 0 })
}

// If any name repeats, all get their codes, since a plain name could match another's label.
fn labels_for(names: Map<Code, Name>) -> Map<Code, Text> {
  claim tells_apart(result)

  has_repeat = names.any((code, name) => names.any((other, same) => code != other and name == same))
  var labels = Map<Code, Text>()
  for code, name in names {
    invariant every done, label in labels {
      if has_repeat {
        ends_with_code(label.bytes, done)
      } else {
        names.get(done) is some(own) and own == label
      }
    }

    labels[code] = if has_repeat { with_code(name, code) } else { name }
  }

  // A code has no parenthesis, so a label can't end with two different ones, whatever its name is.
  prove every code, label in labels {
    every other, _ in labels {
      code == other
        or not (ends_with_code(label.bytes, code) and ends_with_code(label.bytes, other))
    }
  }

  labels
}

fn with_code(name: Name, code: Code) -> Text {
  claim ends_with_code(result.bytes, code)

  "{name} ({code})"
}

spec fn ends_with_code(label: [u8], code: Code) -> Bool {
  start = label.size - code.size - 1
  start > 0 and label[start - 1] == '(' and label[start..label.size - 1] == code.bytes
}

// No two companies have the same label.
spec fn tells_apart(labels: Map<Code, Text>) -> Bool {
  every code, label in labels {
    every other, others_label in labels { code == other or label != others_label }
  }
}

// The title goes in the top left cell.
fn write(title: Str, contents: Contents) -> csv.Writer {
  proved require tells_apart(contents.labels)

  var sheet = csv.Writer.for_people(',', [:words])
  sheet.write_cell("{title} in {contents.currency}")
  for _, label in contents.labels { sheet.write_cell(label) }
  sheet.write_cell("Removals")
  sheet.write_cell("Total")
  sheet.end_row()

  write_headings(edit sheet, contents, :income)
  write_row(edit sheet, "Total income", contents.income)
  write_headings(edit sheet, contents, :expense)
  write_row(edit sheet, "Total expenses", contents.expenses)
  write_row(edit sheet, "Profit", contents.profit)
  write_row(edit sheet, "Less minority owners", contents.minority)
  write_row(edit sheet, "Profit for the group's owners", contents.owners)
  if not contents.unmatched_trade.is_empty() { write_unmatched(edit sheet, contents) }
  sheet
}

fn write_headings(edit sheet: csv.Writer, contents: Contents, kind: Kind) {
  for row in contents.rows {
    if row.heading.kind == kind { write_row(edit sheet, row.heading.name, row.figures) }
  }
}

fn write_row(edit sheet: csv.Writer, label: Str, figures: Figures) {
  sheet.write_cell(label)
  for cell in figures.companies { sheet.write_cell(cell.text()) }
  sheet.write_cell(figures.removals.text())
  sheet.write_cell(figures.total.text())
  sheet.end_row()
}

fn write_unmatched(edit sheet: csv.Writer, contents: Contents) {
  width = contents.labels.size + 3  // with the labels, the removals and the total
  write_padded(edit sheet, [], width)
  write_padded(
    edit sheet,
    ["Unmatched trade: seller", "Buyer", contents.sold_title, contents.bought_title, "Difference"],
    width,
  )

  for trade in contents.unmatched_trade { write_trade(edit sheet, trade, contents.labels, width) }
}

fn write_trade(edit sheet: csv.Writer, trade: Trade, labels: Map<Code, Text>, width: Int) {
  Trade { seller, buyer, sold, bought } = trade
  write_padded(
    edit sheet,
    [labels[seller], labels[buyer], sold.text(), bought.text(), (sold - bought).text()],
    width,
  )
}

fn write_padded(edit sheet: csv.Writer, cells: [Str], width: Int) {
  for cell in cells { sheet.write_cell(cell) }
  for _ in cells.size..width { sheet.write_cell("") }
  sheet.end_row()
}
