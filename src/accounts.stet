// Controllers add accounts, say which companies each accountant works for, and hand out tokens.
import error
import json { Json }
import sql { Row }
import server/auth
import server/db { Tx }
import server/http
import server/verbs { Verbs }
import ./access { Controller, Role }
import ./companies
import ./terms { Code }

pub fn add_routes(edit router: http.Router<access.Login>) {
  router.query("GET /accounts", list_accounts)
  router.change("PUT /accounts/:name", put_account)
  router.change("DELETE /accounts/:name", delete_account)
  router.change("POST /accounts/:name/token", replace_token)
}

data Account is Json, Row { name: Code, role: Role, companies: List<Code> }

fn list_accounts(controller: Controller, edit tx: Tx) -> List<Account> {
  tx.all<Account>("""
    select name, role, array(
      select company from {access.assignments(controller)}
      where assignment.account = account.name order by company) as companies
    from {access.accounts(controller)} order by name
    """)
}

data Duties is Json { role: Role, companies: List<Code> = [] }

fn put_account(controller: Controller, edit tx: Tx, name: Code, duties: Duties) {
  if name == access.admin_name {
    fail error.conflict("That name is reserved.", code: "reserved_name")
  }

  companies.check_registered(edit tx, duties.companies, at => "companies[{at}]")

  tx.execute("""
    insert into {access.accounts(controller)} (name, role) values ({name}, {duties.role})
    on conflict (name) do update set role = excluded.role
    """)
  assignments = access.assignments(controller)
  tx.execute("delete from {assignments} where account = {name}")
  _ = tx.insert_all(assignments, Set.of(duties.companies)
    .keys()
    .map(company => Assignment { account: name, company }))
}

data Assignment is Row { account: Code, company: Code }

fn delete_account(controller: Controller, edit tx: Tx, name: Code) {
  tx.must_change("delete from {access.accounts(controller)} where name = {name}")
}

// The account's last token stops working.
fn replace_token(controller: Controller, edit tx: Tx, name: Code) -> http.Response {
  token = auth.new_token()
  tx.must_change(
    "update {access.accounts(controller)} set token_hash = {token.hash} where name = {name}"
  )
  http.json_with_token(201, "token", token)
}
