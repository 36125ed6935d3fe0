// Who is calling, and which rows they may reach. A statement takes the tables of accounts and of
// figures from these functions, so a handler can't forget the check.

import error
import json { Json }
import keys
import sql { Row }
import server/auth
import server/db { Tx }
import server/http { SignedIn }
import server/tables
import server/verbs
import ./terms { Code }

// ## Callers

// In order of rank, since the library knows a role by its number.
pub type Role = accountant | controller
pub Role is Json
pub Role is Row

// The controller who signs in with ADMIN_TOKEN, and has no row.
pub const admin_name: Str = "admin"

// Who signed in, and with which token. The admin's isn't stored, so it has no hash.
pub type Login { name: Text, token_hash: [u8; 32]? }

data TokenOwner is Row { name: Text, role: Role }

// The admin's token is a setting. Every other is stored, as its hash.
pub fn sign_in(request: http.SignInRequest, admin_token: keys.Key) -> auth.SignIn<Login> {
  proof = auth.verify_key("ADMIN_TOKEN", request.bearer(), admin_token) catch e {
    return auth.key_unavailable(e)
  }

  if proof is not none {
    admin = Login { name: admin_name, token_hash: none }
    return auth.by_proof_lookup_with_id(
      proof,
      _ => :found(admin, Int(Role.controller)),
      login => login.name,
    )
  }

  auth.by_hash_with_id(
    request.bearer(),
    hash => {
      owner = Accounts.whole().find_by_token<TokenOwner>("token_hash", hash) else return :unknown
      :found(Login { name: owner.name, token_hash: hash }, Int(owner.role))
    },
    login => login.name,
  )
}

// A client can hold a request open after it has signed in, and lose its access meanwhile. So each
// kind of caller reads the token's role again, in the request's transaction.
fn current_role(edit tx: Tx, login: Login) -> Role {
  hash = login.token_hash else return :controller
  tx.one<Role>("select role from {Accounts.rows()} where token_hash = {hash}")
    else fail error.new(401, "That token has been revoked.", code: "token_revoked")
}

// Any accountant or controller.
pub check Colleague {}

pub Colleague is verbs.Caller<Login> {
  checks = ["has an account"]

  fn admit(take by: SignedIn<Login>, _given: (), edit tx: Tx) -> Colleague {
    _ = current_role(edit tx, by.id)
    Colleague {}
  }
}

pub check Controller { pub readonly name: Text }

pub Controller is verbs.Caller<Login> {
  checks = ["is a controller"]
  role = Int(Role.controller)

  fn admit(take by: SignedIn<Login>, _given: (), edit tx: Tx) -> Controller {
    if current_role(edit tx, by.id) != :controller { fail error.forbidden() }
    Controller { name: by.id.name }
  }
}

// An accountant of the company in the path, or a controller.
pub check Bookkeeper { pub readonly name: Text, pub readonly company: Code }

data InCompany { company: Code }

pub Bookkeeper is verbs.Caller<Login> {
  checks = ["keeps the company's books"]

  fn admit(take by: SignedIn<Login>, given: InCompany, edit tx: Tx) -> Bookkeeper {
    (name, rank) = (by.id.name, current_role(edit tx, by.id))
    company = error.found(tx.one<Code>("select code from company where code = {given.company}"))
    if rank != :controller {
      _ = tx.one<Int>(
        "select 1 from {Assignments.rows()} where account = {name} and company = {company}"
      ) else fail error.forbidden("You don't keep this company's books.")
    }

    Bookkeeper { name, company }
  }
}

// ## Tables

pub type Table<T> = sql.Writable<T, sql.Everyone>

pub type Accounts {}
Accounts is tables.Shared { name = "account" }

pub type Assignments {}
Assignments is tables.Shared { name = "assignment" }

pub fn accounts(_: Controller) -> Table<Accounts> { Accounts.rows() }
pub fn assignments(_: Controller) -> Table<Assignments> { Assignments.rows() }

pub type Submissions {}
Submissions is tables.Shared { name = "submission" }

pub type Lines {}
Lines is tables.Shared { name = "line" }

pub fn submissions(_: Controller) -> sql.Rows<Submissions> { Submissions.rows().read_only() }
pub fn lines(_: Controller) -> sql.Rows<Lines> { Lines.rows().read_only() }

pub fn Bookkeeper.submissions(self) -> Table<Submissions> {
  Submissions.rows().restrict_to("company = {@company}")
}

pub fn Bookkeeper.lines(self) -> Table<Lines> { Lines.rows().restrict_to("company = {@company}") }

pub type FinalStatements {}
FinalStatements is tables.Shared { name = "final_statement" }

pub fn final_statements(_: Controller) -> Table<FinalStatements> { FinalStatements.rows() }
