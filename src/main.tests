// These tests run the real server beside an empty database, on a simulated network and clock.
import json
import keys { FakeKeys }
import server/db { Schema }
import server/scenarios { Reply, TestClient, anonymous, as_user }
import server/test_db

with scenarios

const admin_token: Str = "the admin's token for tests"

// The test database accepts any client, so its password is empty.
with Keys, KeyChecks =
  FakeKeys.with_keys([("DATABASE_URL", "".bytes), ("ADMIN_TOKEN", admin_token.bytes)])

fn with_server(scene: fn()) { test_db.run(main, database.Migrations.steps, scene) }

fn with_token(name: Str, token: Str) -> TestClient {
  as_user(name).with_header("authorization", "Bearer {token}")
}

fn admin() -> TestClient { with_token("admin", admin_token) }

fn add_account(name: Str, role: access.Role) -> TestClient {
  body = json.object().put("name", name).put("role", role).finish()
  expect admin().post("/accounts", body).status() == 201
  with_token(name, admin().post("/accounts/{name}/token", "").text_at("token"))
}

fn add_app(name: Str) -> Reply {
  admin().post("/apps", json.object().put("name", name).finish())
}

test "the admin adds apps, each under a name of its own" {
  with_server(() => {
    expect add_app("paint").status() == 201
    expect add_app("paint").status() == 409
    expect add_app("a/b").status() == 400
    expect anonymous().post("/apps", `{"name":"mail"}`).status() == 401
    expect add_account("dev", :developer).get("/apps").json_at("items") == `[{"name":"paint"}]`
  })
}

test "only the admin manages accounts and apps" {
  with_server(() => {
    for role in access.Role.all {
      client = add_account(role.name, role)
      expect client.post("/accounts", `{"name":"eve","role":"lead"}`).status() == 403
      expect client.get("/accounts").status() == 403
      expect client.post("/accounts/{role.name}/token", "").status() == 403
      expect client.delete("/accounts/{role.name}/token").status() == 403
      expect client.post("/apps", `{"name":"mail"}`).status() == 403
    }

    expect admin().post("/accounts", `{"name":"builder","role":"lead"}`).status() == 409
    expect admin().get("/accounts").json_at("items.0") == `{"name":"builder","role":"builder"}`
  })
}

test "a token stops working when it's replaced or revoked" {
  with_server(() => {
    first = add_account("ann", :lead)
    second = with_token("ann", admin().post("/accounts/ann/token", "").text_at("token"))
    expect first.get("/apps").status() == 401 and second.get("/apps").status() == 200
    expect admin().delete("/accounts/ann/token").status() == 204
    expect second.get("/apps").status() == 401
    expect admin().post("/accounts/nobody/token", "").status() == 404
  })
}
