// A group's statement for a month. Any company can head a group.
import error
import json { Json }
import time { YearMonth }
import server/db { Tx }
import server/http
import server/verbs { Verbs }
import ./access { Controller }
import ./books
import ./consolidation { Books, Missing, Outcome, Statement }
import ./postings { TooLarge }
import ./terms { Code }

pub fn add_routes(edit router: http.Router<Text>) {
  router.query("GET /groups/:head/statements/:month", show)
}

// While anything is missing there's no table, since a partial one could be taken for the whole.
type Report = incomplete(Incomplete) | draft(Draft)
Report is Json { tag = :member("status") }

data Incomplete { missing: Missing }
data Draft { statement: Statement }

fn show(controller: Controller, edit tx: Tx, head: Code, month: YearMonth) -> Report {
  match take consolidate(books.load(edit tx, controller, head, month)) {
    :incomplete(missing) => :incomplete(Incomplete { missing })
    :complete(statement) => :draft(Draft { statement })
  }
}

fn consolidate(loaded: Books) -> Outcome {
  consolidation.consolidate(loaded) catch TooLarge(_) {
    fail error.new(
      422,
      "The translated figures are too large for a statement. Check the rates and the amounts.",
      code: "too_large",
    )
  }
}
