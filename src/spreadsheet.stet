// A statement's table as CSV, for people to open.
import csv
import ./consolidation { Statement }
import ./figures { Figures }
import ./terms { Kind }

// The title goes in the top left cell.
pub fn of(statement: Statement, title: Str) -> csv.Writer {
  var sheet = csv.Writer.for_people(',', [:words])
  sheet.write_cell("{title} in {statement.currency}")
  for column in statement.columns { sheet.write_cell(column.name) }
  sheet.write_cell("Removals")
  sheet.write_cell("Total")
  sheet.end_row()

  write_headings(edit sheet, statement, :income)
  write_row(edit sheet, "Total income", statement.income)
  write_headings(edit sheet, statement, :expense)
  write_row(edit sheet, "Total expenses", statement.expenses)
  write_row(edit sheet, "Profit", statement.profit)
  write_row(edit sheet, "Less minority owners", statement.minority)
  write_row(edit sheet, "Profit for the group's owners", statement.owners)
  sheet
}

fn write_headings(edit sheet: csv.Writer, statement: Statement, kind: Kind) {
  for row in statement.rows {
    if row.heading.kind == kind { write_row(edit sheet, row.heading.name, row.figures) }
  }
}

fn write_row(edit sheet: csv.Writer, label: Str, figures: Figures) {
  sheet.write_cell(label)
  for cell in figures.companies { sheet.write_cell(cell.text()) }
  sheet.write_cell(figures.removals.text())
  sheet.write_cell(figures.total.text())
  sheet.end_row()
}
