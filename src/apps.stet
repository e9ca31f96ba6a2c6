// The apps whose calls are followed. Each has its own builds and excuses.
import error
import json { Json }
import sql { Row }
import server/db { Page, Tx }
import server/http { Created, SignedIn, Staff }
import server/owned
import server/verbs { Verbs }
import ./access
import ./names { Name }

pub fn add_routes(edit router: http.Router<Text>) {
  router.change("POST /apps", add_app)
  router.read("GET /apps", list_apps)
}

data App is Json, Row { name: Name }

fn add_app(admin: Staff<Text>, edit tx: Tx, new: App) -> Created<App> {
  Created(
    tx.execute_one<App>("""
      insert into {access.apps_for_admin(admin)} (name) values ({new.name})
      on conflict (name) do nothing returning name
      """)
      else fail error.conflict("There's already an app of that name.", code: "name_taken")
  )
}

fn list_apps(_: SignedIn<Text>, paging: owned.Wanted<100>) -> Page<App> {
  db.page<App>(access.apps(), "name", paging.page())
}

// Returns the app's id, or fails with 404.
pub fn find(edit tx: Tx, name: Str) -> Int {
  tx.one<Int>("select id from {access.apps()} where name = {name}")
    else fail error.not_found("There's no such app.")
}
