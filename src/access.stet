// Who is calling, and which rows they may reach. A statement takes the tables of accounts and of
// figures from these functions, so a handler can't forget the check.

import error
import json { Json }
import keys
import sql { Row }
import server/auth
import server/db { Tx }
import server/http { SignedIn, Staff }
import server/tables
import server/verbs
import ./terms { Code }

// ## Callers

// In order of rank, since the library knows a role by its number.
pub type Role = accountant | controller
pub Role is Json
pub Role is Row

pub type Controller = Staff<Text>

// The controller who signs in with ADMIN_TOKEN, and has no row.
pub const admin_name: Str = "admin"

data TokenOwner is Row { name: Text, role: Role }

// The admin's token is a setting. Every other is stored, as its hash.
pub fn sign_in(request: http.SignInRequest, admin_token: keys.Key) -> auth.SignIn<Text> {
  proof = auth.verify_key("ADMIN_TOKEN", request.bearer(), admin_token) catch e {
    return auth.key_unavailable(e)
  }

  if proof is not none {
    return auth.by_proof_lookup(proof, _ => :found(copy admin_name, Int(Role.controller)))
  }

  auth.by_hash(request.bearer(), hash => {
    owner = Accounts.whole().find_by_token<TokenOwner>("token_hash", hash) else return :unknown
    :found(owner.name, Int(owner.role))
  })
}

// An accountant of the company in the path, or a controller.
pub check Bookkeeper { pub readonly name: Text, pub readonly company: Code }

data InCompany { company: Code }

pub Bookkeeper is verbs.Caller<Text> {
  checks = ["keeps the company's books"]

  fn admit(take by: SignedIn<Text>, given: InCompany, edit tx: Tx) -> Bookkeeper {
    company = error.found(tx.one<Code>("select code from company where code = {given.company}"))
    if by.role < Int(Role.controller) {
      _ = tx.one<Int>(
        "select 1 from {Assignments.rows()} where account = {by.id} and company = {company}"
      ) else fail error.forbidden("You don't keep this company's books.")
    }

    Bookkeeper { name: by.id, company }
  }
}

// ## Tables

pub type Table<T> = sql.Writable<T, sql.Everyone>

pub type Accounts {}
Accounts is tables.Shared { name = "account" }

pub type Assignments {}
Assignments is tables.Shared { name = "assignment" }

pub fn accounts(_: Controller) -> Table<Accounts> { Accounts.rows() }
pub fn assignments(_: Controller) -> Table<Assignments> { Assignments.rows() }

pub type Submissions {}
Submissions is tables.Shared { name = "submission" }

pub type Lines {}
Lines is tables.Shared { name = "line" }

pub fn submissions(_: Controller) -> sql.Rows<Submissions> { Submissions.rows().read_only() }
pub fn lines(_: Controller) -> sql.Rows<Lines> { Lines.rows().read_only() }

pub fn Bookkeeper.submissions(self) -> Table<Submissions> {
  Submissions.rows().restrict_to("company = {@company}")
}

pub fn Bookkeeper.lines(self) -> Table<Lines> { Lines.rows().restrict_to("company = {@company}") }

pub type FinalStatements {}
FinalStatements is tables.Shared { name = "final_statement" }

pub fn final_statements(_: Controller) -> Table<FinalStatements> { FinalStatements.rows() }
