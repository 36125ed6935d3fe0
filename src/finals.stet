// Final statements. Each is saved whole, so later changes to shares, rates, mappings or names don't
// reach it.
import json { Json }
import sql { Row }
import time { YearMonth }
import server/db { Tx }
import server/row
import ./access { Controller }
import ./consolidation { Statement }
import ./terms { Code }

pub data Final is Json { finalized_by: Text, finalized_at: Moment, statement: Statement }

data FinalRow is Row { finalized_by: Text, finalized_at: Moment, statement: json.AsText<Statement> }
data MemberRow is Row { head: Code, month: YearMonth, company: Code }

pub fn find(edit tx: Tx, controller: Controller, head: Code, month: YearMonth) -> Final? {
  saved = try tx.one<FinalRow>(
    "select * from {access.final_statements(controller)} where head = {head} and month = {month}"
  )
  Final {
    finalized_by: saved.finalized_by,
    finalized_at: saved.finalized_at,
    statement: saved.statement.value,
  }
}

pub fn save(
  edit tx: Tx,
  controller: Controller,
  head: Code,
  month: YearMonth,
  statement: Statement,
) -> Final {
  finalized_by = controller.name
  finalized_at = row.required(tx.execute_one<Moment>("""
    insert into {access.final_statements(controller)} (head, month, statement, finalized_by, finalized_at)
    values ({head}, {month}, {json.AsText(statement)}, {finalized_by}, now())
    returning finalized_at
    """))

  // Each of these rows refers to a submission, which the database then won't let go.
  members = statement.columns.map(column => MemberRow { head, month, company: column.code })
  _ = tx.insert_all_into("final_member", members)
  Final { finalized_by, finalized_at, statement }
}

pub fn has_submission(edit tx: Tx, company: Code, month: YearMonth) -> Bool {
  tx.one<Int>("select 1 from final_member where company = {company} and month = {month} limit 1")
    is not none
}
