// Who is calling, and which rows they may reach. A statement takes the tables of accounts and of
// figures from these functions, so a handler can't forget the check.

import json { Json }
import keys
import sql { Row }
import server/auth
import server/http { Staff }
import server/tables

// ## Callers

// In order of rank, since the library knows a role by its number.
pub type Role = accountant | controller
pub Role is Json
pub Role is Row

pub type Controller = Staff<Text>

// The controller who signs in with ADMIN_TOKEN, and has no row.
pub const admin: Str = "admin"

data TokenOwner is Row { name: Text, role: Role }

// The admin's token is a setting. Every other is stored, as its hash.
pub fn sign_in(request: http.SignInRequest, admin_token: keys.Key) -> auth.SignIn<Text> {
  proof = auth.verify_key("ADMIN_TOKEN", request.bearer(), admin_token) catch e {
    return auth.key_unavailable(e)
  }

  if proof is not none {
    return auth.by_proof_lookup(proof, _ => :found(copy admin, Int(Role.controller)))
  }

  auth.by_hash(request.bearer(), hash => {
    owner = Accounts.whole().find_by_token<TokenOwner>("token_hash", hash) else return :unknown
    :found(owner.name, Int(owner.role))
  })
}

// ## Tables

pub type Table<T> = sql.Writable<T, sql.Everyone>

pub type Accounts {}
Accounts is tables.Shared { name = "account" }

pub type Assignments {}
Assignments is tables.Shared { name = "assignment" }

pub fn accounts(_: Controller) -> Table<Accounts> { Accounts.rows() }
pub fn assignments(_: Controller) -> Table<Assignments> { Assignments.rows() }
