// Reads a group's report for a month, as JSON or as CSV. Any company can head a group.
import codec
import error
import json { Json }
import serving
import sha256
import time { YearMonth }
import server/db { Tx }
import server/http
import server/verbs { Verbs }
import ./access { Controller }
import ./books
import ./consolidation { Books, Missing, Outcome, Statement }
import ./finals { Final }
import ./limit { TooLarge }
import ./spreadsheet
import ./terms { Code }

pub fn add_routes(edit router: http.Router<access.Login>) {
  router.query("GET /groups/:head/statements/:month", show)
  router.query("GET /groups/:head/statements/:month/csv", download)
}

// While anything is missing there's no table, since a partial one could be taken for the whole.
pub type Report = incomplete(Incomplete) | draft(Draft) | final(Final)
Report is Json { tag = :member("status") }

Report is spreadsheet.Downloadable {
  Column = consolidation.Column

  fn statement(self) -> read Statement? {
    match self {
      :incomplete(_) => none
      :draft(draft) => draft.statement
      :final(saved) => saved.statement
    }
  }

  fn is_final(self) -> Bool { self is :final(_) }
}

pub data Incomplete { missing: Missing }
pub data Draft { fingerprint: Text, statement: Statement }

pub fn fingerprint_of(statement: Statement) -> Text {
  codec.hex(sha256.sha256(json.encode(statement)))
}

// Whether the draft is made from books that were read for this group and month.
spec fn shows_books_of(draft: Draft, head: Code, month: YearMonth) -> Bool {
  any books.load(_, _, loaded_head, loaded_month) returned loaded {
    (loaded_head, loaded_month) == (head, month)
      and consolidation.is_complete(loaded)
      and consolidation.shows(draft.statement, loaded)
      and consolidation.divides_profit(draft.statement, loaded)
  }
}

// The largest group takes over a second to add up, so this gives other requests their turns.
fn show(controller: Controller, edit tx: Tx, head: Code, month: YearMonth) -> Report {
  claim before report_on(_, _, of_head, of_month) { (of_head, of_month) == (head, month) }
  claim if succeeds and result is :draft(draft) { shows_books_of(draft, head, month) }

  // No report is altered on its way out, whatever its status.
  claim if succeeds {
    any report_on(_, _, _, _) returned report { identical(report, result) }
  }

  serving.yielding(() => report_on(controller, edit tx, head, month))
}

pub fn report_on(controller: Controller, edit tx: Tx, head: Code, month: YearMonth) -> Report {
  claim if succeeds and result is :draft(draft) { shows_books_of(draft, head, month) }

  // A month that's final is never worked out again.
  claim before books.load(_, _, _, _) { finals.find(_, _, head, month) returned none }

  if finals.find(edit tx, controller, head, month) is some(saved) { return :final(saved) }

  match take consolidate(books.load(edit tx, controller, head, month)) {
    :incomplete(missing) => :incomplete(Incomplete { missing })
    :complete(statement) => :draft(Draft { fingerprint: fingerprint_of(statement), statement })
  }
}

fn download(
  controller: Controller,
  edit tx: Tx,
  head: Code,
  month: YearMonth,
  options: spreadsheet.Options,
) -> http.Response {
  report = show(controller, edit tx, head, month)
  spreadsheet.download(report, head, :month(month), options.zeros)
}

pub fn consolidate(loaded: Books) -> Outcome {
  consolidation.consolidate(loaded) catch TooLarge(_) {
    fail error.new(
      422,
      "The translated figures are too large for a statement. Check the rates and the amounts.",
      code: "too_large",
    )
  }
}
