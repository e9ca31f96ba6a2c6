// The admin adds accounts, and hands out and revokes their tokens.
import error
import json { Json }
import sql { Row }
import server/auth
import server/db { Page, Tx }
import server/http { Created, Staff }
import server/owned
import server/verbs { Verbs }
import ./access { Role }
import ./names { Name }

pub fn add_routes(edit router: http.Router<Text>) {
  router.change("POST /accounts", add_account)
  router.read("GET /accounts", list_accounts)
  router.change("POST /accounts/:account/token", replace_token)
  router.change("DELETE /accounts/:account/token", revoke_token)
}

data Account is Json, Row { name: Name, role: Role }

fn add_account(admin: Staff<Text>, edit tx: Tx, new: Account) -> Created<Account> {
  Created(
    tx.execute_one<Account>("""
      insert into {access.accounts_for_admin(admin)} (name, role) values ({new.name}, {new.role})
      on conflict (name) do nothing returning name, role
      """)
      else fail error.conflict("There's already an account of that name.", code: "name_taken")
  )
}

fn list_accounts(admin: Staff<Text>, paging: owned.Wanted<100>) -> Page<Account> {
  db.page<Account>(access.accounts_for_admin(admin), "name", paging.page())
}

// The account's last token stops working.
fn replace_token(admin: Staff<Text>, edit tx: Tx, account: Name) -> http.Response {
  token = auth.new_token()
  tx.must_change("""
    update {access.accounts_for_admin(admin)} set token_hash = {token.hash} where name = {account}
    """)
  http.json_with_token(201, "token", token)
}

// The account stays, so that its name is never given to someone else.
fn revoke_token(admin: Staff<Text>, edit tx: Tx, account: Name) {
  tx.must_change(
    "update {access.accounts_for_admin(admin)} set token_hash = null where name = {account}"
  )
}
