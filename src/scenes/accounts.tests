// Who the admin lets in, and which apps there are.
import keys { KeyChecks }
import server/scenarios { anonymous }
import /src/access
import /src/main { with_server }
import /src/teams { add_account, add_app, admin, with_token }

with scenarios
with Keys, KeyChecks = teams.server_keys()

test "the admin adds apps, each under a name of its own" {
  with_server(() => {
    expect add_app("paint").status() == 201
    expect add_app("paint").status() == 409
    expect add_app("a/b").status() == 400
    expect anonymous().post("/apps", `{"name":"mail"}`).status() == 401
    expect add_account("dev", :developer).get("/apps").json_at("items") == `[{"name":"paint"}]`
  })
}

test "only the admin manages accounts and apps" {
  with_server(() => {
    for role in access.Role.all {
      client = add_account(role.name, role)
      expect client.post("/accounts", `{"name":"eve","role":"lead"}`).status() == 403
      expect client.get("/accounts").status() == 403
      expect client.post("/accounts/{role.name}/token", "").status() == 403
      expect client.delete("/accounts/{role.name}/token").status() == 403
      expect client.post("/apps", `{"name":"mail"}`).status() == 403
    }

    expect admin().post("/accounts", `{"name":"builder","role":"lead"}`).status() == 409
    expect admin().get("/accounts").json_at("items.0") == `{"name":"builder","role":"builder"}`
  })
}

test "a token stops working when it's replaced or revoked" {
  with_server(() => {
    first = add_account("ann", :lead)
    second = with_token("ann", admin().post("/accounts/ann/token", "").text_at("token"))
    expect first.get("/apps").status() == 401 and second.get("/apps").status() == 200
    expect admin().delete("/accounts/ann/token").status() == 204
    expect second.get("/apps").status() == 401
    expect admin().post("/accounts/nobody/token", "").status() == 404
  })
}
