// Uploading, listing and deleting whole builds.
import json
import keys { KeyChecks }
import tasks
import server/scenarios
import /src/main { with_team }
import /src/samples { idle, saving, saving_on, with_function }
import /src/teams { add_app, admin }
import /src/uploads { UploadedFunction }

with scenarios
with Keys, KeyChecks = teams.server_keys()

// The saving build with two functions that nothing calls, as a person would write it.
const handwritten: Str = `
  {"platforms": ["windows", "linux"],
  "functions": [
    {"name": "write", "slow": "disk"}, {"name": "save"}, {"name": "main"},
    {"name": "autosave"}, {"name": "fetch", "slow": "network"}],
  "entries": [{"function": "main", "thread": "interface"}],
  "calls": [{"from": "save", "to": "write"}, {"from": "main", "to": "save"}]}
  `

test "a build can be sent again, in any order, but not changed" {
  with_team(team => {
    with_autosave = with_function(saving(), UploadedFunction { name: "autosave" })
    fetch = UploadedFunction { name: "fetch", slow: :network }
    first = team.put("1", with_function(with_autosave, fetch))
    expect first.status() == 201 and first.text_at("uploaded_by") == "ci"
    expect first.int_at("function_count") == 5 and first.int_at("call_count") == 2

    again = team.ci.put("/apps/paint/builds/1", handwritten)
    expect again.status() == 200 and again.body == first.body

    changed = handwritten.replace(`{"from": "save", "to": "write"}, `, "")
    expect team.ci.put("/apps/paint/builds/1", changed).status() == 409
    expect team.ci.put("/apps/paint/builds/2", changed).status() == 201
    expect team.dev.get("/apps/paint/builds").text_at("items.0.name") == "2"
  })
}

test "of two different uploads under one name at once, one is kept" {
  with_team(team => {
    builds = [saving(["main write"]), saving(["save main"])]
    statuses = tasks.map_index(2, i => team.put("1", builds[i]).status())
    expect statuses.sorted() == [201, 409]
  })
}

test "a bad upload is refused, with the field at fault" {
  with_team(team => {
    path = "/apps/paint/builds/1"
    for (call, field) in [
      (`{"from": "main", "to": "nothing"}`, "calls[0].to"),
      (`{"from": "main", "to": "save", "via": "later"}`, "calls[0].via"),
      (`{"from": "main", "to": "save", "platform": ["linux"]}`, "calls[0].platform"),
    ] {
      refusal = team.ci.put(path, handwritten.replace(`{"from": "save", "to": "write"}`, call))
      expect refusal.status() == 400 and refusal.text_at("field") == field
    }

    expect team.ci.put(path, "not JSON").status() == 400
    expect team.put("1", idle(), app: "mail").status() == 404
    expect team.dev.get("/apps/paint/builds").int_at("items.size") == 0
  })
}

test "only a builder uploads or deletes a build, and only in the app that it names" {
  with_team(team => {
    path = "/apps/paint/builds/1"
    expect add_app("mail").status() == 201 and team.put("1", idle()).status() == 201
    for client in [team.dev, team.lead, admin()] {
      expect client.put(path, json.encode(idle())).status() == 403
        and client.delete(path).status() == 403
    }

    expect team.dev.get("/apps/mail/builds").int_at("items.size") == 0
    expect team.ci.delete("/apps/mail/builds/1").status() == 404
    expect team.ci.delete(path).status() == 204 and team.ci.delete(path).status() == 404
  })
}

test "builds are listed a page at a time, with the newest first" {
  with_team(team => {
    for build in ["b", "c", "a"] { team.upload(build, saving_on(["linux"])) }
    first = team.dev.get("/apps/paint/builds?limit=2")
    expect first.int_at("items.size") == 2
    expect first.text_at("items.0.name") == "a" and first.text_at("items.1.name") == "c"

    second = team.dev.get("/apps/paint/builds?limit=2&after={first.text_at("next")}")
    expect second.int_at("items.size") == 1 and second.text_at("items.0.name") == "b"
    expect not second.contains("next")
  })
}
