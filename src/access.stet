// Who is calling, and which rows they may reach. A statement takes each table from one of these
// functions, so a handler can't write to one without holding the right kind of caller.

import error
import json { Json }
import keys
import sql { Row }
import server/auth
import server/http { SignedIn, Staff }
import server/tables
import server/verbs

// ## Callers

// The roles that an account can have. The library knows each by its position.
pub type Role = developer | builder | lead
pub Role is Json
pub Role is Row

// The admin has no account, and is the library's "staff", which has to outrank every role.
pub const admin_rank = Role.all.size

data TokenOwner is Row { name: Text, role: Role }

// The admin's token is a setting. Every other is stored, as its hash.
pub fn sign_in(request: http.SignInRequest, admin_token: keys.Key) -> auth.SignIn<Text> {
  proof = auth.verify_key("ADMIN_TOKEN", request.bearer(), admin_token) catch e {
    return auth.key_unavailable(e)
  }

  if proof is not none {
    // No account can have this name.
    return auth.by_proof_lookup(proof, _ => :found("(admin)", admin_rank))
  }

  auth.by_hash(request.bearer(), hash => {
    owner = Accounts.whole().find_by_token<TokenOwner>("token_hash", hash) else return :unknown
    :found(owner.name, Int(owner.role))
  })
}

pub check Builder { pub readonly name: Text }

pub Builder is verbs.Caller<Text> {
  checks = ["builder"]
  fn admit(take by: SignedIn<Text>, _given: (), edit _tx: verbs.NoDatabase) -> Builder {
    claim succeeds == ((old by).role == Int(Role.builder))

    if by.role != Int(Role.builder) { fail error.forbidden("Only a builder may do that.") }
    Builder { name: by.id }
  }
}

pub check Lead { pub readonly name: Text }

pub Lead is verbs.Caller<Text> {
  checks = ["lead"]
  fn admit(take by: SignedIn<Text>, _given: (), edit _tx: verbs.NoDatabase) -> Lead {
    claim succeeds == ((old by).role == Int(Role.lead))

    if by.role != Int(Role.lead) { fail error.forbidden("Only a lead may do that.") }
    Lead { name: by.id }
  }
}

// ## Tables
// Anyone who's signed in may read every app's rows.

pub type Accounts {}

Accounts is tables.Shared {
  name = "account"
  fixed = ["name", "role"]
}

pub fn accounts_for_admin(_: Staff<Text>) -> sql.Writable<Accounts, sql.Everyone> {
  Accounts.rows()
}

pub type Apps {}
Apps is tables.Shared { name = "app" }

pub fn apps() -> sql.Rows<Apps> { Apps.rows().read_only() }

pub fn apps_for_admin(_: Staff<Text>) -> sql.Writable<Apps, sql.Everyone> { Apps.rows() }

pub type Builds {}

Builds is tables.Shared {
  name = "build"
  fixed = ["app_id", "name", "uploaded_by", "uploaded_at"]
}

pub fn builds(app_id: Int) -> sql.Rows<Builds> {
  Builds.rows().where("app_id = {app_id}").read_only()
}

pub fn builds_for_builder(_: Builder, app_id: Int) -> sql.Writable<Builds, sql.Everyone> {
  Builds.rows().restrict_to("app_id = {app_id}")
}

pub type Excuses {}

Excuses is tables.Shared {
  name = "excuse"
  fixed = ["app_id", "steps", "slow", "platforms"]
}

pub fn excuses(app_id: Int) -> sql.Rows<Excuses> {
  Excuses.rows().where("app_id = {app_id}").read_only()
}

pub fn excuses_for_lead(_: Lead, app_id: Int) -> sql.Writable<Excuses, sql.Everyone> {
  Excuses.rows().restrict_to("app_id = {app_id}")
}

pub type Baselines {}

Baselines is tables.Shared {
  name = "baseline"
  fixed = ["app_id"]
}

// It has at most one row.
pub fn baseline(app_id: Int) -> sql.Rows<Baselines> {
  Baselines.rows().where("app_id = {app_id}").read_only()
}

pub fn baseline_for_lead(_: Lead, app_id: Int) -> sql.Writable<Baselines, sql.Everyone> {
  Baselines.rows().restrict_to("app_id = {app_id}")
}
