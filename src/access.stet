// Who is calling, and which rows they may reach.

import keys
import server/auth
import server/http { Staff }

// In order of rank, since the library knows a role by its number.
pub type Role = accountant | controller

pub type Controller = Staff<Text>

// The controller who signs in with ADMIN_TOKEN.
pub const admin: Str = "admin"

pub fn sign_in(request: http.SignInRequest, admin_token: keys.Key) -> auth.SignIn<Text> {
  proof = auth.verify_key("ADMIN_TOKEN", request.bearer(), admin_token) catch e {
    return auth.key_unavailable(e)
  }

  auth.by_proof_lookup(proof, _ => :found(copy admin, Int(Role.controller)))
}
