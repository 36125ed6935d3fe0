// Turns a month's draft into its final statement, at a controller's request.
import error
import json { Json }
import time { YearMonth }
import url
import server/db { Tx }
import server/http
import server/verbs { Verbs }
import ./access { Controller }
import ./books
import ./consolidation { Statement }
import ./finals
import ./statements { Incomplete, Report, fingerprint_of }
import ./terms { Code }

pub fn add_routes(edit router: http.Router<access.Login>) {
  router.change("POST /groups/:head/statements/:month/finalize", finalize)
}

// Finalizing can't be undone, so a controller may say which draft they reviewed. They have to if it
// lists unmatched trade.
data Reviewed { fingerprint: Text? }
Reviewed is http.Query { null_is_none = false }

// This is the whole rule on fingerprints. A statement that's final already needs no second review.
fn Reviewed.check(self, statement: Statement, is_final: Bool) {
  claim succeeds
    == if @fingerprint is some(given) {
      given == fingerprint_of(statement)
    } else {
      is_final or statement.unmatched_trade.is_empty()
    }

  match @fingerprint {
    some(given) => if given != fingerprint_of(statement) {
      fail error.conflict("The statement has changed since that draft.", code: "draft_changed")
    }

    // Only a person can tell which side of a disagreement is right.
    none => if not is_final and not statement.unmatched_trade.is_empty() {
      fail error.conflict(
        "This draft lists unmatched trade. Review it, and send its fingerprint to finalize it.",
        code: "unmatched_trade",
      )
    }
  }
}

pub spec fn was_reviewed(statement: Statement) -> Bool {
  any Reviewed.check(reviewed, _, _) returned _ {
    reviewed.fingerprint == some(fingerprint_of(statement))
  }
}

data NoFields is Json {}

// The library ignores a query's unknown names, and a body that no handler reads. A fingerprint that
// was misspelled or sent as the body would then finalize a draft that nobody had reviewed.
fn refuse_unread_input(request: http.Request, body: http.Body) {
  (_, query) = request.target().cut('?')
  for param in url.parse_query(query else "") {
    if param.name != "fingerprint" {
      refusal = error.bad_request("Only a fingerprint may be given.", code: "unknown_parameter")
      fail error.with_field(refusal, param.name)
    }
  }

  if body.bytes.is_empty() { return }
  _ = json.decode_strict<NoFields>(body.bytes) catch _ {
    fail error.bad_request(
      "A fingerprint goes in the query, not the body.",
      code: "unexpected_body",
    )
  }
}

// A repeat gets the statement that was saved the first time.
fn finalize(
  controller: Controller,
  edit tx: Tx,
  head: Code,
  month: YearMonth,
  reviewed: Reviewed,
  request: http.Request,
  body: http.Body,
) -> http.Response {
  claim before finals.save(_, _, saved_head, saved_month, statement) {
    (saved_head, saved_month) == (head, month)
      and refuse_unread_input returned _
      and if reviewed.fingerprint is some(expected) {
        expected == fingerprint_of(statement)
      } else {
        statement.unmatched_trade.is_empty()
      }
  }

  // Unless the month is final already, its books are read, and they're saved if they're complete.
  claim if succeeds {
    finals.find(_, _, head, month) returned some(_) or books.load(_, _, head, month) returned _
  }

  claim if succeeds {
    after books.load(_, _, _, _) returned loaded {
      if consolidation.is_complete(loaded) { finals.save returned _ }
    }
  }

  refuse_unread_input(request, body)
  if finals.find(edit tx, controller, head, month) is some(saved) {
    reviewed.check(saved.statement, is_final: true)
    return reply(200, :final(saved))
  }

  match take statements.consolidate(books.load(edit tx, controller, head, month)) {
    :incomplete(missing) => reply(409, :incomplete(Incomplete { missing }))
    :complete(statement) => {
      reviewed.check(statement, is_final: false)
      reply(201, :final(finals.save(edit tx, controller, head, month, statement)))
    }
  }
}

fn reply(status: u16, report: Report) -> http.Response { http.json(status, json.encode(report)) }
