// A group's statement for a month. Any company can head a group.
import codec
import error
import json { Json }
import serving
import sha256
import time { YearMonth }
import url
import server/db { Tx }
import server/http
import server/verbs { Verbs }
import ./access { Controller }
import ./books
import ./consolidation { Books, Missing, Outcome, Statement }
import ./finals { Final }
import ./postings { TooLarge }
import ./spreadsheet
import ./terms { Code }

pub fn add_routes(edit router: http.Router<access.Login>) {
  router.query("GET /groups/:head/statements/:month", show)
  router.query("GET /groups/:head/statements/:month/csv", download)
  router.change("POST /groups/:head/statements/:month/finalize", finalize)
}

// While anything is missing there's no table, since a partial one could be taken for the whole.
pub type Report = incomplete(Incomplete) | draft(Draft) | final(Final)
Report is Json { tag = :member("status") }

Report is spreadsheet.Downloadable {
  Column = consolidation.Column

  fn statement(self) -> read Statement? {
    match self {
      :incomplete(_) => none
      :draft(draft) => draft.statement
      :final(saved) => saved.statement
    }
  }

  fn is_final(self) -> Bool { self is :final(_) }
}

pub data Incomplete { missing: Missing }
pub data Draft { fingerprint: Text, statement: Statement }

fn fingerprint_of(statement: Statement) -> Text { codec.hex(sha256.sha256(json.encode(statement))) }

// Whether the draft is made from books that were read for this group and month.
spec fn shows_books_of(draft: Draft, head: Code, month: YearMonth) -> Bool {
  any books.load(_, _, loaded_head, loaded_month) returned loaded {
    (loaded_head, loaded_month) == (head, month)
      and consolidation.is_complete(loaded)
      and consolidation.shows(draft.statement, loaded)
      and consolidation.divides_profit(draft.statement, loaded)
  }
}

// The largest group takes over a second to add up, so this gives other requests their turns.
fn show(controller: Controller, edit tx: Tx, head: Code, month: YearMonth) -> Report {
  claim before report_on(_, _, of_head, of_month) { (of_head, of_month) == (head, month) }
  claim if succeeds and result is :draft(draft) { shows_books_of(draft, head, month) }

  // No report is altered on its way out, whatever its status.
  claim if succeeds {
    any report_on(_, _, _, _) returned report { identical(report, result) }
  }

  serving.yielding(() => report_on(controller, edit tx, head, month))
}

pub fn report_on(controller: Controller, edit tx: Tx, head: Code, month: YearMonth) -> Report {
  claim if succeeds and result is :draft(draft) { shows_books_of(draft, head, month) }

  // A month that's final is never worked out again.
  claim before books.load(_, _, _, _) { finals.find(_, _, head, month) returned none }

  if finals.find(edit tx, controller, head, month) is some(saved) { return :final(saved) }

  match take consolidate(books.load(edit tx, controller, head, month)) {
    :incomplete(missing) => :incomplete(Incomplete { missing })
    :complete(statement) => :draft(Draft { fingerprint: fingerprint_of(statement), statement })
  }
}

fn download(
  controller: Controller,
  edit tx: Tx,
  head: Code,
  month: YearMonth,
  options: spreadsheet.Options,
) -> http.Response {
  report = show(controller, edit tx, head, month)
  spreadsheet.download(report, head, :month(month), options.zeros)
}

// Finalizing can't be undone, so a controller may say which draft they reviewed. They have to if it
// lists unmatched trade.
data Reviewed { fingerprint: Text? }
Reviewed is http.Query { null_is_none = false }

fn Reviewed.check(self, statement: Statement) {
  if @fingerprint is some(reviewed) and reviewed != fingerprint_of(statement) {
    fail error.conflict("The statement has changed since that draft.", code: "draft_changed")
  }
}

pub spec fn was_reviewed(statement: Statement) -> Bool {
  any Reviewed.check(reviewed, _) returned _ {
    reviewed.fingerprint == some(fingerprint_of(statement))
  }
}

data NoFields is Json {}

// The library ignores a query's unknown names, and a body that no handler reads. A fingerprint that
// was misspelled or sent as the body would then finalize a draft that nobody had reviewed.
fn refuse_unread_input(request: http.Request, body: http.Body) {
  (_, query) = request.target().cut('?')
  for param in url.parse_query(query else "") {
    if param.name != "fingerprint" {
      refusal = error.bad_request("Only a fingerprint may be given.", code: "unknown_parameter")
      fail error.with_field(refusal, param.name)
    }
  }

  if body.bytes.is_empty() { return }
  _ = json.decode_strict<NoFields>(body.bytes) catch _ {
    fail error.bad_request(
      "A fingerprint goes in the query, not the body.",
      code: "unexpected_body",
    )
  }
}

// A repeat gets the statement that was saved the first time.
fn finalize(
  controller: Controller,
  edit tx: Tx,
  head: Code,
  month: YearMonth,
  reviewed: Reviewed,
  request: http.Request,
  body: http.Body,
) -> http.Response {
  claim before finals.save(_, _, saved_head, saved_month, statement) {
    (saved_head, saved_month) == (head, month)
      and refuse_unread_input returned _
      and if reviewed.fingerprint is some(expected) {
        expected == fingerprint_of(statement)
      } else {
        statement.unmatched_trade.is_empty()
      }
  }

  // Unless the month is final already, its books are read, and they're saved if they're complete.
  claim if succeeds {
    finals.find(_, _, head, month) returned some(_) or books.load(_, _, head, month) returned _
  }

  claim if succeeds {
    after books.load(_, _, _, _) returned loaded {
      if consolidation.is_complete(loaded) { finals.save returned _ }
    }
  }

  refuse_unread_input(request, body)
  if finals.find(edit tx, controller, head, month) is some(saved) {
    reviewed.check(saved.statement)
    return reply(200, :final(saved))
  }

  match take consolidate(books.load(edit tx, controller, head, month)) {
    :incomplete(missing) => reply(409, :incomplete(Incomplete { missing }))
    :complete(statement) => {
      // Only a person can tell which side of a disagreement is right.
      if reviewed.fingerprint is none and not statement.unmatched_trade.is_empty() {
        fail error.conflict(
          "This draft lists unmatched trade. Review it, and send its fingerprint to finalize it.",
          code: "unmatched_trade",
        )
      }

      reviewed.check(statement)
      reply(201, :final(finals.save(edit tx, controller, head, month, statement)))
    }
  }
}

fn reply(status: u16, report: Report) -> http.Response { http.json(status, json.encode(report)) }

fn consolidate(loaded: Books) -> Outcome {
  consolidation.consolidate(loaded) catch TooLarge(_) {
    fail error.new(
      422,
      "The translated figures are too large for a statement. Check the rates and the amounts.",
      code: "too_large",
    )
  }
}
