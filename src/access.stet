// Who is calling, and which rows they may reach. A statement takes each table from one of these
// functions, so a handler can't write to one without holding the right kind of caller.

import keys
import sql
import server/auth
import server/http { Staff }
import server/tables

// ## Callers

// The library knows a role by its number. The admin is its "staff", and so has to come last.
pub type Role = developer | admin

// The admin's token is a setting.
pub fn sign_in(request: http.SignInRequest, admin_token: keys.Key) -> auth.SignIn<Text> {
  proof = auth.verify_key("ADMIN_TOKEN", request.bearer(), admin_token) catch e {
    return auth.key_unavailable(e)
  }

  auth.by_proof_lookup(proof, _ => :found("admin", Int(Role.admin)))
}

// ## Tables

pub type Apps {}
Apps is tables.Shared { name = "app" }

pub fn apps_for_admin(_: Staff<Text>) -> sql.Writable<Apps, sql.Everyone> { Apps.rows() }
