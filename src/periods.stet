// A group's report for a run of months, such as a quarter. It's made from the months' own reports,
// and is never saved.
import error
import json { Json }
import serving
import time { YearMonth }
import server/db { Tx }
import server/http
import server/verbs { Verbs }
import ./access { Controller }
import ./consolidation { Missing }
import ./limit { TooLarge }
import ./spreadsheet
import ./statements
import ./terms { Code }
import ./totals { MonthlyStatement, Totals }

pub fn add_routes(edit router: http.Router<access.Login>) {
  router.query("GET /groups/:head/periods/:first/:last", show)
  router.query("GET /groups/:head/periods/:first/:last/csv", download)
}

const max_months = 12

type Status = incomplete | draft | final

data MonthStatus { month: YearMonth, status: Status, missing: Missing? = none }

// While any month is incomplete there's no table, since a partial one could be taken for the whole.
data Report is Json { status: Status, months: List<MonthStatus>, statement: Totals? }

Report is spreadsheet.Downloadable {
  Column = totals.PeriodColumn
  fn statement(self) -> read Totals? { @statement }
  fn is_final(self) -> Bool { @status == :final }
}

// A year of a large group takes seconds to add up, so this gives other requests their turns.
fn show(
  controller: Controller,
  edit tx: Tx,
  head: Code,
  first: YearMonth,
  last: YearMonth,
) -> Report {
  claim if succeeds {
    any report_on(_, _, of_head, _) returned report {
      of_head == head and identical(report, result)
    }
  }

  period = months_of(first, last)
  serving.yielding(() => report_on(controller, edit tx, head, period))
}

fn download(
  controller: Controller,
  edit tx: Tx,
  head: Code,
  first: YearMonth,
  last: YearMonth,
  options: spreadsheet.Options,
) -> http.Response {
  report = show(controller, edit tx, head, first, last)
  spreadsheet.download(report, head, :period(first, last), options.zeros)
}

fn months_of(first: YearMonth, last: YearMonth) -> List<YearMonth> {
  if not 0 <= first.months_until(last) < max_months {
    fail error.bad_request("A period runs forward for 1 to 12 months.", code: "bad_period")
  }

  first.through(last)
}

fn report_on(controller: Controller, edit tx: Tx, head: Code, period: [YearMonth]) -> Report {
  claim before statements.report_on(_, _, of_head, month) { of_head == head and period.has(month) }

  // There's no table while any month is incomplete, and a final period has only saved months.
  claim if succeeds { (result.statement is none) == (result.status == :incomplete) }
  claim if succeeds {
    every statements.report_on(_, _, _, _) returned report {
      (report is not :incomplete(_) or result.status == :incomplete)
        and (report is :final(_) or result.status != :final)
    }
  }

  // The table adds up a statement for each of the period's months.
  claim if succeeds and result.statement is some(statement) {
    any add_up(added, _) returned _ {
      added.size == period.size
        and every at, month in period { added[at].month == month }
        and totals.shows(statement, added)
    }
  }

  var months = List<MonthStatus>(), complete = List<MonthlyStatement>()
  for done, month in period {
    invariant months.any(seen => seen.status == :incomplete)
      or (complete.size == done and every at, added in complete { added.month == period[at] })

    match take statements.report_on(controller, edit tx, head, month) {
      :incomplete(gaps) =>
        months.push(MonthStatus { month, status: :incomplete, missing: gaps.missing })
      :draft(draft) => {
        months.push(MonthStatus { month, status: :draft })
        complete.push(MonthlyStatement { month, statement: draft.statement })
      }
      :final(saved) => {
        months.push(MonthStatus { month, status: :final })
        complete.push(MonthlyStatement { month, statement: saved.statement })
      }
    }
  }

  status = status_of(months)
  if status == :incomplete { return Report { status, months, statement: none } }
  Report { status, months, statement: add_up(complete, head) }
}

fn status_of(months: [MonthStatus]) -> Status {
  if months.any(month => month.status == :incomplete) { return :incomplete }
  if months.all(month => month.status == :final) { :final } else { :draft }
}

fn add_up(months: [MonthlyStatement], head: Code) -> Totals {
  totals.add_up(months, head) catch TooLarge(_) {
    fail error.new(
      422,
      "The months add up to a figure that's too large for a statement. Ask for fewer months.",
      code: "too_large",
    )
  }
}
