// Each company's income and expenses for a month, in its own currency and under its own headings.
import error
import format
import json { Json }
import sql { Row }
import time { YearMonth }
import server/db { Tx }
import server/http
import server/verbs { Verbs }
import ./access { Bookkeeper }
import ./companies
import ./finals
import ./terms { Code, Currency, Kind, Line, LocalHeading }

pub fn add_routes(edit router: http.Router<access.Login>) {
  router.query("GET /companies/:company/submissions", list_submissions)
  router.query("GET /companies/:company/submissions/:month", show_submission)
  router.change("PUT /companies/:company/submissions/:month", put_submission)
  router.change("DELETE /companies/:company/submissions/:month", withdraw_submission)
}

data Summary is Json, Row {
  month: YearMonth,
  currency: Currency,
  submitted_by: Text,
  submitted_at: Moment,
}

fn list_submissions(keeper: Bookkeeper, edit tx: Tx) -> List<Summary> {
  tx.all<Summary>("select * from {keeper.submissions()} order by month")
}

data Submission is Json { summary: format.Flat<Summary>, lines: List<Line> }

fn show_submission(keeper: Bookkeeper, edit tx: Tx, month: YearMonth) -> Submission {
  summary =
    error.found(tx.one<Summary>("select * from {keeper.submissions()} where month = {month}"))
  lines = tx.all<Line>("select * from {keeper.lines()} where month = {month} order by position")
  Submission { summary: format.Flat(summary), lines }
}

type Lines = List<Line> where it.size <= 2000, "can have up to 2000 lines"

// It names its currency, so that figures in another can't be taken for the company's own.
data NewSubmission is Json { currency: Currency, lines: Lines }

data LineRow is Row { company: Code, month: YearMonth, position: Int, line: Line }

// Replaces whatever was submitted for the month. Its headings needn't be mapped yet.
fn put_submission(keeper: Bookkeeper, edit tx: Tx, month: YearMonth, new: NewSubmission) {
  company = keeper.company
  check_open(edit tx, company, month)
  if new.currency != companies.find(edit tx, company).currency {
    fail invalid("currency", "This isn't the company's currency.", "wrong_currency")
  }

  check_lines(edit tx, company, new.lines)

  tx.execute("delete from {keeper.submissions()} where month = {month}")
  tx.execute("""
    insert into {keeper.submissions()} (company, month, currency, submitted_by, submitted_at)
    values ({company}, {month}, {new.currency}, {keeper.name}, now())
    """)
  rows = List.filled_by(new.lines.size, position => LineRow {
    company,
    month,
    position,
    line: new.lines[position],
  })

  _ = tx.insert_all(keeper.lines(), rows)
}

// The database deletes its lines with it.
fn withdraw_submission(keeper: Bookkeeper, edit tx: Tx, month: YearMonth) {
  claim if succeeds {
    finals.has_submission(_, keeper.company, month) returned false
  }

  check_open(edit tx, keeper.company, month)
  tx.must_change("delete from {keeper.submissions()} where month = {month}")
}

fn check_open(edit tx: Tx, company: Code, month: YearMonth) {
  if finals.has_submission(edit tx, company, month) {
    fail error.conflict("This month is in a final statement.", code: "month_is_final")
  }
}

fn check_lines(edit tx: Tx, company: Code, lines: [Line]) {
  var seen = Set<(Kind, LocalHeading, Code?)>()
  var counterparties = List<Code>(), positions = List<Int>()
  for at, line in lines {
    key = (line.kind, line.heading, line.counterparty)
    if seen.has(key) {
      fail invalid(
        "lines[{at}]",
        "An earlier line has this kind, heading and counterparty.",
        "repeated_line",
      )
    }

    seen.add(key)
    other = line.counterparty else continue
    if other == company {
      fail invalid("lines[{at}].counterparty", "A company can't trade with itself.", "own_company")
    }

    counterparties.push(other)
    positions.push(at)
  }

  // A misspelled member would pass for an outsider, and its trade wouldn't be removed.
  companies.check_registered(edit tx, counterparties, at => "lines[{positions[at]}].counterparty")
}

fn invalid(field: Str, reason: error.Sentence, code: error.Sentence) -> error.Error {
  error.with_field(error.bad_request(reason, code), field)
}
