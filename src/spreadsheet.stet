// A statement's table and unmatched trade as CSV, for people to open.
import csv
import json { Json }
import serving
import time { YearMonth }
import server/http
import server/sheets
import ./figures { Figures }
import ./profit_table { CompanyColumn, HeadingRow, ProfitTable }
import ./terms { Code, Kind, Name }
import ./trades { Trade }

// Whether the headings whose cells are all zero have rows.
pub type Zeros = show | hide

pub data Options { zeros: Zeros = :show }
pub Options is http.Query

// What a download needs of a month's report or a period's. An incomplete one has no statement.
pub trait Downloadable: Json {
  type Column: CompanyColumn
  statement(self) -> read ProfitTable<Self.Column>?
  is_final(self) -> Bool
}

// The time that a report covers. A month's CSV and a period's differ only in how they're titled.
pub type Span = month(YearMonth) | period(first: YearMonth, last: YearMonth)

// Such as "2027-01", or "2027-01 to 2027-03" if `separator` is " to ".
fn Span.label(self, separator: Str) -> Text {
  match self {
    :month(month) => "{month}"
    :period(first, last) => "{first}{separator}{last}"
  }
}

// A month in which two members agree adds nothing to a period's sums, so those aren't their whole
// trade.
table trade_titles(span: Span) -> (Str, Str) {
  :month(_)     => ("Sold", "Bought")
  :period(_, _) => ("Sold in months that differ", "Bought in months that differ")
}

// The largest group's unmatched trade takes seconds to write, so this gives other requests their
// turns.
pub fn download(report: any Downloadable, head: Code, span: Span, zeros: Zeros) -> http.Response {
  statement = report.statement() else return http.json(409, json.encode(report))
  status = if report.is_final() { "Final" } else { "Draft" }
  sheet = serving.yielding(() => sheet_of(statement, span, status, zeros))
  sheets.download("{head}-{span.label("-to-")}.csv", sheet)
}

fn sheet_of<C: CompanyColumn>(
  statement: ProfitTable<C>,
  span: Span,
  status: Str,
  zeros: Zeros,
) -> csv.Writer {
  // Each entry of the unmatched trade is written once, in order, and no other is.
  claim write_trade.calls.size == statement.unmatched_trade.size
  claim before write_trade(_, trade, _, _) {
    statement.unmatched_trade.get(write_trade.calls.size) == some(trade)
  }

  claim before write_headings(_, shown, _) { are_rows_asked_for(shown, statement.rows, zeros) }
  claim before write_headings(_, shown, _) { keeps_all_money(shown, statement.rows) }

  rows = rows_to_show(statement.rows, zeros)
  labels = labels_for(Map.of(statement.columns, column => column.code_and_name()))
  var sheet = csv.Writer.for_people(',', [:words])
  write_titles(edit sheet, "{status} for {span.label(" to ")} in {statement.currency}", labels)
  write_headings(edit sheet, rows, :income)
  write_row(edit sheet, "Total income", statement.income)
  write_headings(edit sheet, rows, :expense)
  write_row(edit sheet, "Total expenses", statement.expenses)
  write_row(edit sheet, "Profit", statement.profit)
  write_row(edit sheet, "Less minority owners", statement.minority)
  write_row(edit sheet, "Profit for the group's owners", statement.owners)
  if not statement.unmatched_trade.is_empty() {
    write_unmatched(edit sheet, statement.unmatched_trade, span, labels)
  }

  sheet
}

// ## Which rows are shown

// Every column has to add down, so a total of zero isn't enough to leave a row out.
fn rows_to_show(rows: [HeadingRow], zeros: Zeros) -> List<HeadingRow> {
  rows.filter(row => zeros == :show or not row.figures.is_zero())
}

// A heading's row is only left out on request, and then exactly if all of its cells are zero.
spec fn are_rows_asked_for(shown: [HeadingRow], rows: [HeadingRow], zeros: Zeros) -> Bool {
  if zeros == :show { shown == rows } else { shown == rows.filter(row => has_figure(row.figures)) }
}

spec fn has_figure(figures: Figures) -> Bool {
  figures.total.units != 0
    or figures.removals.units != 0
    or any cell in figures.companies { cell.units != 0 }
}

// Whether every column's income and expenses come to the same in the rows that are shown as in all.
spec fn keeps_all_money(shown: [HeadingRow], rows: [HeadingRow]) -> Bool {
  every kind: Kind, at: Size { column_sum(shown, kind, at) == column_sum(rows, kind, at) }
}

// The columns are the companies, the removals and the total.
spec fn cell_at(figures: Figures, at: Size) -> Int {
  if at < figures.companies.size { return figures.companies[at].units }
  if at == figures.companies.size { figures.removals.units } else { figures.total.units }
}

spec fn column_sum(rows: [HeadingRow], kind: Kind, at: Size) -> Int {
  rows.sum(row => if row.heading.kind == kind { cell_at(row.figures, at) } else { 0 })
}

// ## The companies' labels

// If any name repeats, all get their codes, since a plain name could match another's label.
fn labels_for(names: Map<Code, Name>) -> Map<Code, Text> {
  claim tells_apart(result)

  has_repeat = names.any((code, name) => names.any((other, same) => code != other and name == same))
  var labels = Map<Code, Text>()
  for code, name in names {
    invariant every done, label in labels {
      if has_repeat {
        ends_with_code(label.bytes, done)
      } else {
        names.get(done) is some(own) and own == label
      }
    }

    labels[code] = if has_repeat { with_code(name, code) } else { name }
  }

  // A code has no parenthesis, so a label can't end with two different ones, whatever its name is.
  prove every code, label in labels {
    every other, _ in labels {
      code == other
        or not (ends_with_code(label.bytes, code) and ends_with_code(label.bytes, other))
    }
  }

  labels
}

fn with_code(name: Name, code: Code) -> Text {
  claim ends_with_code(result.bytes, code)

  "{name} ({code})"
}

spec fn ends_with_code(label: [u8], code: Code) -> Bool {
  start = label.size - code.size - 1
  start > 0 and label[start - 1] == '(' and label[start..label.size - 1] == code.bytes
}

// No two companies have the same label.
spec fn tells_apart(labels: Map<Code, Text>) -> Bool {
  every code, label in labels {
    every other, others_label in labels { code == other or label != others_label }
  }
}

// ## Writing the cells

// The title goes in the top left cell. `labels` is in the order of the columns.
fn write_titles(edit sheet: csv.Writer, title: Str, labels: Map<Code, Text>) {
  proved require tells_apart(labels)

  sheet.write_cell(title)
  for _, label in labels { sheet.write_cell(label) }
  sheet.write_cell("Removals")
  sheet.write_cell("Total")
  sheet.end_row()
}

fn write_headings(edit sheet: csv.Writer, rows: [HeadingRow], kind: Kind) {
  for row in rows {
    if row.heading.kind == kind { write_row(edit sheet, row.heading.name, row.figures) }
  }
}

fn write_row(edit sheet: csv.Writer, label: Str, figures: Figures) {
  sheet.write_cell(label)
  for cell in figures.companies { sheet.write_cell(cell.text()) }
  sheet.write_cell(figures.removals.text())
  sheet.write_cell(figures.total.text())
  sheet.end_row()
}

fn write_unmatched(edit sheet: csv.Writer, listed: [Trade], span: Span, labels: Map<Code, Text>) {
  proved require tells_apart(labels)

  width = labels.size + 3  // with the labels, the removals and the total
  (sold, bought) = trade_titles(span)
  write_padded(edit sheet, [], width)
  write_padded(edit sheet, ["Unmatched trade: seller", "Buyer", sold, bought, "Difference"], width)
  for trade in listed { write_trade(edit sheet, trade, labels, width) }
}

fn write_trade(edit sheet: csv.Writer, trade: Trade, labels: Map<Code, Text>, width: Int) {
  Trade { seller, buyer, sold, bought } = trade
  write_padded(
    edit sheet,
    [labels[seller], labels[buyer], sold.text(), bought.text(), (sold - bought).text()],
    width,
  )
}

fn write_padded(edit sheet: csv.Writer, cells: [Str], width: Int) {
  for cell in cells { sheet.write_cell(cell) }
  for _ in cells.size..width { sheet.write_cell("") }
  sheet.end_row()
}
