// A statement's table and unmatched trade as CSV, for people to open.
import csv
import ./consolidation { Statement }
import ./figures { Figures }
import ./terms { Code, Kind, Name }
import ./trades { Trade }

// The title goes in the top left cell.
pub fn of(statement: Statement, title: Str) -> csv.Writer {
  // Each entry of the unmatched trade is written once, in order, and no other is.
  claim write_trade.calls.size == statement.unmatched_trade.size
  claim before write_trade(_, trade, _, _) {
    statement.unmatched_trade.get(write_trade.calls.size) == some(trade)
  }

  var sheet = csv.Writer.for_people(',', [:words])
  sheet.write_cell("{title} in {statement.currency}")
  for column in statement.columns { sheet.write_cell(column.name) }
  sheet.write_cell("Removals")
  sheet.write_cell("Total")
  sheet.end_row()

  write_headings(edit sheet, statement, :income)
  write_row(edit sheet, "Total income", statement.income)
  write_headings(edit sheet, statement, :expense)
  write_row(edit sheet, "Total expenses", statement.expenses)
  write_row(edit sheet, "Profit", statement.profit)
  write_row(edit sheet, "Less minority owners", statement.minority)
  write_row(edit sheet, "Profit for the group's owners", statement.owners)
  if not statement.unmatched_trade.is_empty() { write_unmatched(edit sheet, statement) }
  sheet
}

fn write_headings(edit sheet: csv.Writer, statement: Statement, kind: Kind) {
  for row in statement.rows {
    if row.heading.kind == kind { write_row(edit sheet, row.heading.name, row.figures) }
  }
}

fn write_row(edit sheet: csv.Writer, label: Str, figures: Figures) {
  sheet.write_cell(label)
  for cell in figures.companies { sheet.write_cell(cell.text()) }
  sheet.write_cell(figures.removals.text())
  sheet.write_cell(figures.total.text())
  sheet.end_row()
}

fn write_unmatched(edit sheet: csv.Writer, statement: Statement) {
  width = statement.columns.size + 3  // with the labels, the removals and the total
  write_padded(edit sheet, [], width)
  write_padded(
    edit sheet,
    ["Unmatched trade: seller", "Buyer", "Sold", "Bought", "Difference"],
    width,
  )

  names = Map.of(statement.columns, column => (column.code, column.name))
  for trade in statement.unmatched_trade { write_trade(edit sheet, trade, names, width) }
}

fn write_trade(edit sheet: csv.Writer, trade: Trade, names: Map<Code, Name>, width: Int) {
  Trade { seller, buyer, sold, bought } = trade
  write_padded(
    edit sheet,
    [names[seller], names[buyer], sold.text(), bought.text(), (sold - bought).text()],
    width,
  )
}

fn write_padded(edit sheet: csv.Writer, cells: [Str], width: Int) {
  for cell in cells { sheet.write_cell(cell) }
  for _ in cells.size..width { sheet.write_cell("") }
  sheet.end_row()
}
