// The apps whose calls are followed. Each has its own builds and excuses.
import error
import json { Json }
import sql { Row }
import server/db { Page, Tx }
import server/http { Created, SignedIn, Staff }
import server/owned
import server/verbs { Verbs }
import ./access
import ./names { Name }

pub fn add_routes(edit router: http.Router<Text>) {
  router.change("POST /apps", add_app)
  router.read("GET /apps", list_apps)
}

data App is Json, Row { name: Name }

fn add_app(admin: Staff<Text>, edit tx: Tx, new: App) -> Created<App> {
  Created(
    tx.execute_one<App>("""
      insert into {access.apps_for_admin(admin)} (name) values ({new.name})
      on conflict (name) do nothing returning name
      """)
      else fail error.conflict("There's already an app of that name.", code: "name_taken")
  )
}

fn list_apps(caller: SignedIn<Text>, paging: owned.Wanted<100>) -> Page<App> {
  db.page<App>(access.apps(caller), "name", paging.page())
}
