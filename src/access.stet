// Who is calling, and which rows they may reach. A statement takes each table from one of these
// functions, so a handler can't write to one without holding the right kind of caller.

import json { Json }
import keys
import sql { Row }
import server/auth
import server/http { SignedIn, Staff }
import server/tables

// ## Callers

// The roles that an account can have. The library knows each by its position.
pub type Role = developer | builder | lead
pub Role is Json
pub Role is Row

// The admin has no account, and is the library's "staff", which has to outrank every role.
pub const admin_rank = Role.all.size

data TokenOwner is Row { name: Text, role: Role }

// The admin's token is a setting. Every other is stored, as its hash.
pub fn sign_in(request: http.SignInRequest, admin_token: keys.Key) -> auth.SignIn<Text> {
  proof = auth.verify_key("ADMIN_TOKEN", request.bearer(), admin_token) catch e {
    return auth.key_unavailable(e)
  }

  if proof is not none {
    // No account can have this name.
    return auth.by_proof_lookup(proof, _ => :found("(admin)", admin_rank))
  }

  auth.by_hash(request.bearer(), hash => {
    owner = Accounts.whole().find_by_token<TokenOwner>("token_hash", hash) else return :unknown
    :found(owner.name, Int(owner.role))
  })
}

// ## Tables

pub type Accounts {}

Accounts is tables.Shared {
  name = "account"
  fixed = ["name", "role"]
}

pub fn accounts_for_admin(_: Staff<Text>) -> sql.Writable<Accounts, sql.Everyone> {
  Accounts.rows()
}

pub type Apps {}
Apps is tables.Shared { name = "app" }

pub fn apps(_: SignedIn<Text>) -> sql.Rows<Apps> { Apps.rows().read_only() }

pub fn apps_for_admin(_: Staff<Text>) -> sql.Writable<Apps, sql.Everyone> { Apps.rows() }
