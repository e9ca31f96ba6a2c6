// These tests run the real server beside an empty database, on a simulated network and clock.
import bytes
import json
import keys { FakeKeys }
import random
import sql
import tasks
import server/access_test { Customer }
import server/db { Schema }
import server/scenarios { Reply, TestClient, anonymous, as_user, kill, start }
import server/test_db
import ./findings { Report, ShownStep }
import ./mirror { Mirror, Team }
import ./model
import ./names { Name, Symbol }
import ./samples
import ./uploads { Upload, UploadedFunction }

with scenarios

const admin_token: Str = "the admin's token for tests"

// The test database accepts any client, so its password is empty.
with Keys, KeyChecks =
  FakeKeys.with_keys([("DATABASE_URL", "".bytes), ("ADMIN_TOKEN", admin_token.bytes)])

fn with_server(scene: fn()) { test_db.run(main, database.Migrations.steps, scene) }

fn with_token(name: Str, token: Str) -> TestClient {
  as_user(name).with_header("authorization", "Bearer {token}")
}

fn admin() -> TestClient { with_token("admin", admin_token) }

fn add_account(name: Str, role: access.Role) -> TestClient {
  body = json.object().put("name", name).put("role", role).finish()
  expect admin().post("/accounts", body).status() == 201
  with_token(name, admin().post("/accounts/{name}/token", "").text_at("token"))
}

fn add_app(name: Str) -> Reply {
  admin().post("/apps", json.object().put("name", name).finish())
}

test "the admin adds apps, each under a name of its own" {
  with_server(() => {
    expect add_app("paint").status() == 201
    expect add_app("paint").status() == 409
    expect add_app("a/b").status() == 400
    expect anonymous().post("/apps", `{"name":"mail"}`).status() == 401
    expect add_account("dev", :developer).get("/apps").json_at("items") == `[{"name":"paint"}]`
  })
}

test "only the admin manages accounts and apps" {
  with_server(() => {
    for role in access.Role.all {
      client = add_account(role.name, role)
      expect client.post("/accounts", `{"name":"eve","role":"lead"}`).status() == 403
      expect client.get("/accounts").status() == 403
      expect client.post("/accounts/{role.name}/token", "").status() == 403
      expect client.delete("/accounts/{role.name}/token").status() == 403
      expect client.post("/apps", `{"name":"mail"}`).status() == 403
    }

    expect admin().post("/accounts", `{"name":"builder","role":"lead"}`).status() == 409
    expect admin().get("/accounts").json_at("items.0") == `{"name":"builder","role":"builder"}`
  })
}

test "a token stops working when it's replaced or revoked" {
  with_server(() => {
    first = add_account("ann", :lead)
    second = with_token("ann", admin().post("/accounts/ann/token", "").text_at("token"))
    expect first.get("/apps").status() == 401 and second.get("/apps").status() == 200
    expect admin().delete("/accounts/ann/token").status() == 204
    expect second.get("/apps").status() == 401
    expect admin().post("/accounts/nobody/token", "").status() == 404
  })
}

// ## Builds

fn add_team(prefix: Str = "") -> Team {
  Team {
    ci: add_account("{prefix}ci", :builder),
    dev: add_account("{prefix}dev", :developer),
    lead: add_account("{prefix}lead", :lead),
  }
}

// Runs a scene that has the app "paint", and an account in each role.
fn with_team(scene: fn(Team)) {
  with_server(() => {
    expect add_app("paint").status() == 201
    scene(add_team())
  })
}

// Runs a scene on a database that the first `step_count` migrations made. It has the app "paint",
// an account "old", and whatever `fill` adds.
fn with_old_data(fill: Sql, step_count: Size = database.Migrations.steps.size, scene: fn(Team)) {
  inserts: List<Sql> = [
    "insert into app (name) values ('paint')",
    "insert into account (name, role) values ('old', 'lead')",
    fill,
  ]
  steps = database.Migrations.steps[..step_count]
  test_db.run(main, steps, inserts: inserts, () => scene(add_team()))
}

// A build whose entries and calls are written as in samples.tests.
fn build_of(lines: [Text], platforms: List<Name> = ["linux", "windows"]) -> Upload {
  Upload { ..samples.upload_of(lines.map(line => line[..])), platforms }
}

fn with_function(take upload: Upload, function: UploadedFunction) -> Upload {
  upload.functions.retain(listed => listed.name != function.name)
  upload.functions.push(function)
  upload
}

// The saving build has the one route `saving_chain`, and any that `more` adds.
fn saving(more: [Text] = [], platforms: List<Name> = ["linux", "windows"]) -> Upload {
  lines: List<Text> = ["interface:main", "main save", "save write"]
  build_of(lines + more, platforms)
}

fn saving_on(platforms: List<Name>) -> Upload { saving(platforms: platforms) }

const saving_chain: Str = "interface:main save write"

fn idle() -> Upload { build_of(["interface:main"]) }

fn Team.put(self, build: Str, upload: Upload, app: Str = "paint") -> Reply {
  @ci.put("/apps/{app}/builds/{build}", json.encode(upload))
}

fn Team.upload(self, build: Str, upload: Upload, app: Str = "paint") {
  expect @put(build, upload, app).status() == 201
}

// The saving build with two functions that nothing calls, as a person would write it.
const handwritten: Str = `
  {"platforms": ["windows", "linux"],
  "functions": [
    {"name": "write", "slow": "disk"}, {"name": "save"}, {"name": "main"},
    {"name": "autosave"}, {"name": "fetch", "slow": "network"}],
  "entries": [{"function": "main", "thread": "interface"}],
  "calls": [{"from": "save", "to": "write"}, {"from": "main", "to": "save"}]}
  `

test "a build can be sent again, in any order, but not changed" {
  with_team(team => {
    with_autosave = with_function(saving(), UploadedFunction { name: "autosave" })
    fetch = UploadedFunction { name: "fetch", slow: :network }
    first = team.put("1", with_function(with_autosave, fetch))
    expect first.status() == 201 and first.text_at("uploaded_by") == "ci"
    expect first.int_at("function_count") == 5 and first.int_at("call_count") == 2

    again = team.ci.put("/apps/paint/builds/1", handwritten)
    expect again.status() == 200 and again.body == first.body

    changed = handwritten.replace(`{"from": "save", "to": "write"}, `, "")
    expect team.ci.put("/apps/paint/builds/1", changed).status() == 409
    expect team.ci.put("/apps/paint/builds/2", changed).status() == 201
    expect team.dev.get("/apps/paint/builds").text_at("items.0.name") == "2"
  })
}

test "of two different uploads under one name at once, one is kept" {
  with_team(team => {
    builds = [saving(["main write"]), saving(["save main"])]
    statuses = tasks.map_index(2, i => team.put("1", builds[i]).status())
    expect statuses.sorted() == [201, 409]
  })
}

test "a bad upload is refused, with the field at fault" {
  with_team(team => {
    path = "/apps/paint/builds/1"
    for (call, field) in [
      (`{"from": "main", "to": "nothing"}`, "calls[0].to"),
      (`{"from": "main", "to": "save", "via": "later"}`, "calls[0].via"),
      (`{"from": "main", "to": "save", "platform": ["linux"]}`, "calls[0].platform"),
    ] {
      refusal = team.ci.put(path, handwritten.replace(`{"from": "save", "to": "write"}`, call))
      expect refusal.status() == 400 and refusal.text_at("field") == field
    }

    expect team.ci.put(path, "not JSON").status() == 400
    expect team.put("1", idle(), app: "mail").status() == 404
    expect team.dev.get("/apps/paint/builds").int_at("items.size") == 0
  })
}

test "only a builder uploads or deletes a build, and only in the app that it names" {
  with_team(team => {
    path = "/apps/paint/builds/1"
    expect add_app("mail").status() == 201 and team.put("1", idle()).status() == 201
    for client in [team.dev, team.lead, admin()] {
      expect client.put(path, json.encode(idle())).status() == 403
        and client.delete(path).status() == 403
    }

    expect team.dev.get("/apps/mail/builds").int_at("items.size") == 0
    expect team.ci.delete("/apps/mail/builds/1").status() == 404
    expect team.ci.delete(path).status() == 204 and team.ci.delete(path).status() == 404
  })
}

test "builds are listed a page at a time, with the newest first" {
  with_team(team => {
    for build in ["b", "c", "a"] { team.upload(build, saving_on(["linux"])) }
    first = team.dev.get("/apps/paint/builds?limit=2")
    expect first.int_at("items.size") == 2
    expect first.text_at("items.0.name") == "a" and first.text_at("items.1.name") == "c"

    second = team.dev.get("/apps/paint/builds?limit=2&after={first.text_at("next")}")
    expect second.int_at("items.size") == 1 and second.text_at("items.0.name") == "b"
    expect not second.contains("next")
  })
}

// ## Reports

fn Team.report(self, build: Str, query: Str = "") -> Reply {
  @dev.get("/apps/paint/builds/{build}/report?{query}")
}

test "a report shows each step's thread, and the chain's platforms" {
  with_team(team => {
    waiting = build_of(["interface:main", "main background_wait:save @linux", "save write"])
    write = UploadedFunction { name: "write", slow: :disk, location: "io.c:7" }
    team.upload("1", with_function(waiting, write))
    expect json.normalize(team.report("1").body) == json.normalize(`
      {"causes": [{
        "function": "write", "slow": "disk", "platforms": ["linux"],
        "chains": [{"platforms": ["linux"], "steps": [
          {"function": "main", "via": "interface", "thread": "interface"},
          {"function": "save", "via": "background_wait", "thread": "awaited"},
          {"function": "write", "via": "direct", "thread": "awaited", "location": "io.c:7"}]}],
        "has_more_chains": false}], "baseline": null}
      `)
    expect team.report("2").status() == 404
    expect anonymous().get("/apps/paint/builds/1/report").status() == 401
  })
}

test "a report can be paged and narrowed, but not by a name that the build lacks" {
  with_team(team => {
    team.upload("1", saving(["main fetch @windows", "main write"]))
    first = team.report("1", "limit=1")
    expect first.int_at("causes.size") == 1 and first.text_at("causes.0.function") == "fetch"

    second = team.report("1", "limit=1&chains=1&after={first.int_at("next")}")
    expect second.text_at("causes.0.function") == "write" and not second.contains("next")
    expect second.int_at("causes.0.chains.size") == 1
    expect second.json_at("causes.0.has_more_chains") == "true"

    for query in ["platform=linux", "function=write&entry=main"] {
      expect team.report("1", query).int_at("causes.size") == 1
    }

    for query in [
      "platform=macos", "entry=save", "function=save", "function=x", "chains=0", "limit=101",
    ] {
      expect team.report("1", query).status() == 400
    }
  })
}

// On linux, each of four handlers calls all of the slow functions s00 to s20.
fn many_causes() -> Upload {
  slow = List.filled_by(21, n => "s{n.zero_pad(2)}")
  var lines: List<Text> = ["interface:main"]
  for handler in 0..4 {
    lines.push("main h{handler}")
    for name in slow { lines.push("h{handler} {name}") }
  }

  var upload = build_of(lines, ["linux"])
  for name in slow {
    upload = with_function(upload, UploadedFunction { name, slow: :disk })
  }

  upload
}

test "unless it's told otherwise, a page has 20 causes with three chains each" {
  with_team(team => {
    team.upload("1", many_causes())
    first = json.decode<Report>(team.report("1").body)
    expect first.causes.map(cause => Text(cause.function))
      == List.filled_by(20, n => "s{n.zero_pad(2)}")
    expect first.causes.all(cause => cause.chains.size == 3 and cause.has_more_chains)

    second = team.report("1", "after={team.report("1").int_at("next")}")
    expect second.int_at("causes.size") == 1 and second.text_at("causes.0.function") == "s20"
    expect not second.contains("next")

    beyond = team.report("1", "after=1000")
    expect beyond.status() == 200 and beyond.body == `{"causes":[],"baseline":null}`
  })
}

test "a report ignores an empty filter, and a name that it doesn't read" {
  with_team(team => {
    team.upload("1", many_causes())
    for query in ["platform=&entry=&function=", "needs=windows"] {
      report = team.report("1", query)
      expect report.status() == 200 and report.body == team.report("1").body
    }
  })
}

// ## Excuses

fn excuse_body(build: Str, chain: Str, platforms: List<Text> = ["linux", "windows"]) -> Text {
  json.object()
    .put("build", build)
    .put("platforms", platforms)
    .put("reason", "It's a small file.")
    .put("steps", samples.chain_of(chain).steps)
    .finish()
}

fn Team.post_excuse(self, body: Str) -> Reply { @lead.post("/apps/paint/excuses", body) }

fn Team.excuse(
  self,
  build: Str,
  chain: Str,
  platforms: List<Text> = ["linux", "windows"],
) -> Reply {
  @post_excuse(excuse_body(build, chain, platforms))
}

// Excuses a chain just as a report has shown it.
fn Team.paste(self, build: Str, shown: Str) -> Reply {
  @post_excuse(shown.replace(`"steps"`, "\"build\":\"{build}\",\"reason\":\"Known\",\"steps\""))
}

fn Team.withdraw(self, id: Int) -> Reply { @lead.delete("/apps/paint/excuses/{id}") }

test "an excuse lasts into later builds, where a new route to the same function is still caught" {
  with_team(team => {
    team.upload("1", saving())
    added = team.paste("1", team.report("1").json_at("causes.0.chains.0"))
    expect added.status() == 201 and added.text_at("excused_by") == "lead"
    expect team.report("1").int_at("causes.size") == 0
    expect team.dev.get("/apps/paint/excuses").json_at("items.0") == added.body

    team.upload("2", saving(["main autosave", "autosave save"]))
    expect team.ci.delete("/apps/paint/builds/1").status() == 204
    expect team.report("2").int_at("causes.0.chains.size") == 1
    expect team.report("2").text_at("causes.0.chains.0.steps.1.function") == "autosave"

    expect team.withdraw(added.int_at("id")).status() == 204
    expect team.report("2").int_at("causes.0.chains.size") == 2
  })
}

test "an excuse doesn't cover another platform, app or kind of slow work" {
  with_team(team => {
    team.upload("1", saving())
    id = team.excuse("1", saving_chain, ["linux"]).int_at("id")
    expect team.report("1").json_at("causes.0.chains.0.platforms") == `["windows"]`

    expect add_app("mail").status() == 201
    team.upload("1", saving(), app: "mail")
    expect team.dev.get("/apps/mail/builds/1/report").int_at("causes.0.platforms.size") == 2
    expect team.dev.get("/apps/mail/excuses").int_at("items.size") == 0
    expect team.lead.delete("/apps/mail/excuses/{id}").status() == 404

    team.upload("2", with_function(saving(), UploadedFunction { name: "write", slow: :network }))
    expect team.report("2").int_at("causes.0.platforms.size") == 2
  })
}

test "only a lead adds or withdraws an excuse" {
  with_team(team => {
    team.upload("1", saving())
    id = team.excuse("1", saving_chain, ["linux"]).int_at("id")
    body = excuse_body("1", saving_chain, ["windows"])
    for client in [team.dev, team.ci, admin()] {
      expect client.post("/apps/paint/excuses", body).status() == 403
      expect client.delete("/apps/paint/excuses/{id}").status() == 403
    }

    expect team.report("1").json_at("causes.0.platforms") == `["windows"]`
  })
}

test "a lead whose token is revoked can't excuse, though their earlier excuses stand" {
  with_team(team => {
    team.upload("1", saving())
    expect team.excuse("1", saving_chain, ["linux"]).status() == 201
    expect admin().delete("/accounts/lead/token").status() == 204
    expect team.excuse("1", saving_chain, ["windows"]).status() == 401
    expect team.report("1").json_at("causes.0.platforms") == `["windows"]`
  })
}

test "an excuse matches its chain through the database, whatever its functions are called" {
  name = each(`operator""_kb<'a', \>`, "\{a,b} NULL", "é 保存 🖌\n\t", "x".repeat(4096))
  with_team(team => {
    renamed = json.quote(name)
    body = json.encode(saving()).replace(`"save"`, renamed)
    expect team.ci.put("/apps/paint/builds/1", body).status() == 201
    expect team.report("1").text_at("causes.0.chains.0.steps.1.function") == name

    excuse = excuse_body("1", saving_chain).replace(`"save"`, renamed)
    expect team.post_excuse(excuse).status() == 201
    expect team.post_excuse(excuse).status() == 409
    expect team.is_clean("1")
  })
}

test "a chain that a report shows can be excused, even if its names come to megabytes" {
  names = List.filled_by(300, n => "f{n}".pad_end(4096, 'x'))
  var lines: List<Text> = ["interface:{names[0]}", "{names[299]} write"]
  for n in 0..299 { lines.push("{names[n]} {names[n + 1]}") }

  with_team(team => {
    team.upload("1", build_of(lines))
    shown = team.report("1").json_at("causes.0.chains.0")
    expect team.paste("1", shown).status() == 201
    expect team.is_clean("1")
  })
}

test "only a chain that offends in the build can be excused, and it takes a reason" {
  with_team(team => {
    team.upload("1", saving(["main fetch @windows"]))
    for chain in ["interface:main write", "interface:main save", "interface:main fetch"] {
      expect team.excuse("1", chain).status() == 422
    }

    expect team.excuse("1", saving_chain, ["linux", "macos"]).status() == 422
    expect team.excuse("1", saving_chain, []).status() == 400
    unexplained = excuse_body("1", saving_chain).replace("It's a small file.", " ")
    expect team.post_excuse(unexplained).status() == 400
    with_nul = excuse_body("1", saving_chain).replace("small", `\u0000`)
    expect team.post_excuse(with_nul).status() == 400
    expect team.excuse("2", saving_chain).status() == 404
    expect team.dev.get("/apps/paint/excuses").int_at("items.size") == 0
  })
}

const looping_chain: Str = "interface:main save save write"

test "a chain that goes round a recursion can't be excused, since no report has it" {
  with_team(team => {
    team.upload("1", saving(["save save"]))
    refusal = team.excuse("1", looping_chain)
    expect refusal.status() == 422 and refusal.text_at("code") == "has_loop"
    expect team.excuse("1", saving_chain).status() == 201
    expect team.is_clean("1")
  })
}

test "when several leads excuse one chain at once, it gets one excuse on each platform" {
  with_team(team => {
    team.upload("1", saving())
    leads = [team.lead, add_account("bo", :lead), add_account("cy", :lead)]
    bodies = [
      excuse_body("1", saving_chain, ["linux"]),
      excuse_body("1", saving_chain, ["windows"]),
      excuse_body("1", saving_chain, ["linux"]),
    ]
    statuses = tasks.map_index(3, i => leads[i].post("/apps/paint/excuses", bodies[i]).status())
    expect statuses.sorted() == [201, 201, 409] and team.excuse("1", saving_chain).status() == 409
  })
}

test "a retry adds nothing twice, even if a reply is lost" {
  with_team(team => {
    _ = simulate(
      only: [:lost_reply],
      () => (team.put("1", saving()), team.excuse("1", saving_chain)),
    )
    _ = (team.put("1", saving()), team.excuse("1", saving_chain))
    expect team.dev.get("/apps/paint/builds").int_at("items.size") == 1
    expect team.dev.get("/apps/paint/excuses").int_at("items.size") == 1
    expect team.report("1").int_at("causes.size") == 0
  })
}

test "an excuse lists each of its platforms once, and is unused in a build that has none of them" {
  with_team(team => {
    team.upload("1", saving_on(["linux", "windows"]))
    id = team.excuse("1", saving_chain, ["windows", "linux", "windows"]).int_at("id")
    expect team.dev.get("/apps/paint/excuses").json_at("items.0.platforms") == `["linux","windows"]`

    refusal = team.excuse("1", saving_chain, ["linux"])
    expect refusal.status() == 409 and refusal.text_at("code") == "already_excused"
    expect refusal.text_at("error").contains("Excuse {id} ")

    team.upload("2", saving_on(["macos"]))
    expect not team.is_clean("2") and team.verdict("2").json_at("unused_excuses") == "[{id}]"
  })
}

// ## Verdicts

fn Team.verdict(self, build: Str, query: Str = "") -> Reply {
  @ci.get("/apps/paint/builds/{build}/verdict?{query}")
}

test "a build is clean only once every chain is excused on every platform" {
  with_team(team => {
    team.upload("1", saving(["main write"]))
    expect team.excuse("1", "interface:main write").status() == 201
    expect team.excuse("1", saving_chain, ["windows"]).status() == 201
    expect not team.is_clean("1")
    expect team.verdict("1").json_at("platforms")
      == `[{"platform":"linux","causes":1},{"platform":"windows","causes":0}]`

    expect team.excuse("1", saving_chain, ["linux"]).status() == 201
    kill()
    start([])
    expect team.is_clean("1")

    team.upload("2", saving(["main write", "main autosave", "autosave save"]))
    expect not team.is_clean("2") and team.verdict("3").status() == 404
  })
}

test "a verdict names the excuses whose chains have been fixed" {
  with_team(team => {
    team.upload("1", saving(["main write"]))
    fixed = team.excuse("1", saving_chain).int_at("id")
    expect team.excuse("1", "interface:main write").status() == 201
    expect team.verdict("1").json_at("unused_excuses") == "[]"

    team.upload("2", build_of([
      "interface:main",
      "main background:save",
      "save write",
      "main write",
    ]))
    expect team.verdict("2").json_at("unused_excuses") == "[{fixed}]"
    expect team.is_clean("2")
  })
}

// Such excuses were once accepted, so a database may still have them.
test "a verdict names a saved excuse that goes round a recursion" {
  steps = json.encode(samples.chain_of(looping_chain).steps)
  fill: Sql = """
    insert into excuse (app_id, steps, slow, platforms, reason, build, excused_by)
    select id, {steps}, 'disk', array['linux'], 'Old', '0', 'old' from app
    """
  with_old_data(fill, team => {
    team.upload("1", saving(["save save"]))
    id = team.dev.get("/apps/paint/excuses").int_at("items.0.id")
    expect team.verdict("1").json_at("unused_excuses") == "[{id}]"
    expect not team.is_clean("1")
  })
}

// ## Baselines

const baseline_path: Str = "/apps/paint/baseline"

fn baseline_body(build: Str) -> Text {
  json.object().put("build", build).put("reason", "Old debt").finish()
}

fn Team.set_baseline(self, build: Str) -> Reply { @lead.put(baseline_path, baseline_body(build)) }

test "a lead sets and removes an app's baseline, and anyone who's signed in can read it" {
  with_team(team => {
    team.upload("1", saving())
    expect team.dev.get(baseline_path).status() == 404
    set = team.set_baseline("1")
    expect set.status() == 200 and set.text_at("build") == "1"
    expect set.text_at("reason") == "Old debt" and set.text_at("set_by") == "lead"

    for client in [team.dev, team.ci, admin()] {
      expect client.put(baseline_path, baseline_body("1")).status() == 403
      expect client.delete(baseline_path).status() == 403
      expect client.get(baseline_path).body == set.body
    }

    expect anonymous().get(baseline_path).status() == 401
    expect add_app("mail").status() == 201 and team.dev.get("/apps/mail/baseline").status() == 404
    expect team.lead.put("/apps/mail/baseline", baseline_body("1")).status() == 404
    expect team.lead.delete("/apps/mail/baseline").status() == 404

    scenarios.wait(1m)
    again = add_account("bo", :lead).put(baseline_path, `{"build":"1","reason":"Still old"}`)
    expect again.text_at("reason") == "Still old" and again.text_at("set_by") == "bo"
    expect again.text_at("set_at") > set.text_at("set_at")

    expect team.lead.delete(baseline_path).status() == 204
    expect team.lead.delete(baseline_path).status() == 404
    expect team.dev.get(baseline_path).status() == 404
  })
}

test "a baseline takes one of the app's builds and a reason, and no unknown field" {
  with_team(team => {
    team.upload("1", saving())
    for body in [
      `{"build":"1"}`,
      `{"reason":"Old"}`,
      `{"build":"a/b","reason":"Old"}`,
      `{"build":"1","reason":" "}`,
      `{"build":"1","reason":"\u0000"}`,
      baseline_body("1").replace("Old debt", "x".repeat(2001)),
      `{"build":"1","reason":"Old","accept_new":"yes"}`,
      `{"build":"1","reason":"Old","platforms":["linux"]}`,
    ] {
      expect team.lead.put(baseline_path, body).status() == 400
    }

    expect team.set_baseline("2").status() == 404
    expect team.lead.put("/apps/mail/baseline", baseline_body("1")).status() == 404
    expect team.dev.get(baseline_path).status() == 404
  })
}

test "a build can't be deleted while it's the baseline, even as it's being made one" {
  with_team(team => {
    path = "/apps/paint/builds/1"
    team.upload("1", saving())
    expect team.set_baseline("1").status() == 200
    refusal = team.ci.delete(path)
    expect refusal.status() == 409 and refusal.text_at("code") == "is_baseline"
    expect team.lead.delete(baseline_path).status() == 204

    replies = simulate(only: [], () => tasks.map_index(2, i => {
      if i == 0 { team.set_baseline("1") } else { team.ci.delete(path) }
    }))

    if replies[0].status() == 200 {
      expect replies[1].text_at("code") == "is_baseline" and team.verdict("1").status() == 200
    } else {
      expect replies[0].status() == 404 and replies[1].status() == 204
    }
  })
}

// It has old debt: a route to `write` on both platforms, and one to `fetch` on windows.
const legacy_calls: List<Text> = [
  "interface:main",
  "main save",
  "save write",
  "main background:sync @linux",
  "main background_wait:sync @windows",
  "sync fetch",
]

fn legacy() -> Upload { build_of(legacy_calls) }

fn Team.is_clean(self, build: Str) -> Bool {
  json.decode<Bool>(@verdict(build).json_at("is_clean"))
}

const one_and_two_causes: Str =
  `[{"platform":"linux","causes":1},{"platform":"windows","causes":2}]`

test "a baseline covers its build's routes in its own app, unless it's ignored" {
  with_team(team => {
    team.upload("1", legacy())
    without = (team.report("1").body, team.verdict("1").body)
    expect team.set_baseline("1").status() == 200
    expect team.is_clean("1") and team.verdict("1").text_at("baseline") == "1"
    expect team.report("1").body == `{"causes":[],"baseline":"1"}`

    ignoring = team.dev.get("/apps/paint/builds/1/verdict?baseline=ignore")
    expect ignoring.json_at("baseline") == "null"
    expect ignoring.json_at("platforms") == one_and_two_causes
    expect (team.report("1", "baseline=ignore").body, ignoring.body) == without
    for query in ["baseline=1", "baseline=", "baseline=IGNORE", "baseline=ignore&baseline=x"] {
      expect team.report("1", query).status() == 400
      expect team.dev.get("/apps/paint/builds/1/verdict?{query}").status() == 400
    }

    expect add_app("mail").status() == 201
    team.upload("1", legacy(), app: "mail")
    expect team.ci.get("/apps/mail/builds/1/verdict").body == without.1
  })
}

// A new entry calls `save`, and so does a new function.
fn legacy_with_new_callers() -> Upload {
  build_of(legacy_calls + ["interface:key", "key save", "main export", "export save"])
}

// It waits for its sync on linux too, and `write` waits for the network.
fn legacy_with_new_waits() -> Upload {
  var upload = build_of(legacy_calls.map(line => line.replace("background:", "background_wait:")))
  for edit function in upload.functions {
    if function.name == "write" { function.slow = :network }
  }

  upload
}

fn legacy_without(line: Str) -> Upload { build_of(legacy_calls.filter(other => other != line)) }

// Each of a report's chains, as its platforms and then its steps.
fn Team.chains_by(self, build: Str, show: fn(ShownStep) -> Text) -> List<Text> {
  json.decode<Report>(@report(build).body).causes.flat_map(cause => {
    expect not cause.has_more_chains
    cause.chains.map(chain => "{chain.platforms.join(",")}: {chain.steps.map(show).join(" ")}")
  })
}

// With no baseline, as in "linux,windows: main save write".
fn Team.chains(self, build: Str) -> List<Text> {
  @chains_by(build, step => {
    expect step.new_on is none
    Text(step.function)
  })
}

// Under a baseline, with where each step is new, as in "linux,windows: main[] save[linux] write[]".
fn Team.arrivals(self, build: Str) -> List<Text> {
  @chains_by(build, step => {
    new_on = step.new_on else panic("under a baseline, each step says where it's new")
    "{step.function}[{new_on.join(",")}]"
  })
}

test "under a baseline, a report shows the new routes, and where each of their steps is new" {
  with_team(team => {
    team.upload("1", legacy())
    expect team.set_baseline("1").status() == 200
    both = "linux,windows"

    team.upload("2", legacy_with_new_callers())
    expect team.arrivals("2") == [
      "{both}: key[{both}] save[{both}] write[]",
      "{both}: main[] export[{both}] save[{both}] write[]",
    ]

    team.upload("3", legacy_with_new_waits())
    expect team.arrivals("3")
      == ["linux: main[] sync[linux] fetch[]", "{both}: main[] save[] write[{both}]"]

    var with_macos = legacy()
    with_macos.platforms.push("macos")
    team.upload("4", with_macos)
    expect team.arrivals("4") == ["macos: main[macos] save[macos] write[macos]"]

    team.upload("5", legacy_without("save write"))
    expect team.set_baseline("5").status() == 200
    expect team.arrivals("1") == ["{both}: main[] save[] write[{both}]"]
    expect not team.report("1", "baseline=ignore").contains("new_on")
    expect team.lead.delete(baseline_path).status() == 204
    expect not team.report("3").contains("new_on")
  })
}

test "a baseline only moves to a build with new chains once they're excused or accepted" {
  with_team(team => {
    team.upload("1", legacy())
    team.upload("2", legacy_with_new_callers())
    team.upload("3", legacy_with_new_waits())
    team.upload("4", legacy_without("save write"))
    expect team.set_baseline("1").status() == 200
    refusal = team.set_baseline("2")
    expect refusal.status() == 409 and refusal.text_at("code") == "has_new_chains"
    expect team.dev.get(baseline_path).text_at("build") == "1"

    shown = team.report("2")
    ids = [0, 1].map(at => team.paste("2", shown.json_at("causes.0.chains.{at}")).int_at("id"))
    expect team.set_baseline("2").status() == 200 and team.is_clean("1")

    // The new baseline covers what was excused, and the next one locks in a fix.
    for id in ids { expect team.withdraw(id).status() == 204 }

    expect team.is_clean("2")
    expect team.set_baseline("4").status() == 200 and not team.is_clean("1")

    expect team.set_baseline("3").status() == 409
    accepting = `{"build":"3","reason":"Old debt","accept_new":true}`
    expect team.lead.put(baseline_path, accepting).status() == 200 and team.is_clean("3")
    expect team.excuse("3", "interface:main background_wait:sync fetch", ["linux"]).status() == 201
    expect team.verdict("3").json_at("unused_excuses") == "[]"

    expect team.lead.delete(baseline_path).status() == 204
    expect team.verdict("3").json_at("platforms") == one_and_two_causes
    expect team.ci.delete("/apps/paint/builds/3").status() == 204
  })
}

// Each of the two builds has a route that the other lacks.
test "of two moves at once, one doesn't undo what the other locked in" {
  has_baseline = each(false, true)
  with_team(team => {
    team.upload("1", legacy())
    team.upload("2", legacy_without("save write"))
    team.upload("3", legacy_without("sync fetch"))
    if has_baseline { expect team.set_baseline("1").status() == 200 }

    names: List<Text> = ["2", "3"]
    statuses =
      simulate(only: [], () => tasks.map_index(2, i => team.set_baseline(names[i]).status()))
    expect statuses.sorted() == [200, 409]
    expect team.dev.get(baseline_path).text_at("build") == names[Int(statuses[1] == 200)]
  })
}

test "a move isn't saved for a build that's replaced while it's being checked" {
  with_team(team => {
    team.upload("1", legacy())
    team.upload("2", legacy())
    expect team.set_baseline("1").status() == 200
    statuses = simulate(only: [], () => tasks.map_index(2, i => {
      if i == 0 { return team.set_baseline("2").status() }
      status = team.ci.delete("/apps/paint/builds/2").status()
      if status == 204 { team.upload("2", legacy_with_new_callers()) }
      status
    }))

    expect statuses is [200, 409] | [404, 204] | [409, 204]
  })
}

test "a lead whose token is revoked can't remove the baseline, which stands" {
  with_team(team => {
    team.upload("1", saving_on(["linux"]))
    expect team.set_baseline("1").status() == 200
    expect admin().delete("/accounts/lead/token").status() == 204
    expect team.lead.delete(baseline_path).status() == 401
    expect team.dev.get(baseline_path).text_at("set_by") == "lead" and team.is_clean("1")
  })
}

// ## Parts

// `main` waits for a sync, and saving isn't slow.
const syncing_calls: List<Text> = [
  "interface:main",
  "main save",
  "main background_wait:sync",
  "sync fetch",
]

fn syncing_on(platforms: List<Name>) -> Upload { build_of(syncing_calls, platforms) }

fn Team.send_part(self, build: Str, sent: Upload) -> Reply {
  @ci.post("/apps/paint/builds/{build}/parts", json.encode(sent))
}

// A build's platforms, and its counts of functions and calls.
fn summary(build: Reply) -> Text {
  "{build.json_at("platforms")} {build.int_at("function_count")} {build.int_at("call_count")}"
}

// The status of a PUT of the two parts below, written as one upload.
fn Team.put_whole(self, build: Str) -> Int {
  whole = build_of([
    "interface:main",
    "main save",
    "save write @linux",
    "main background_wait:sync @windows",
    "sync fetch @windows",
  ])
  @put(build, whole).status()
}

// Runs a scene in which build 1 has been sent as linux's saving part and windows's syncing one.
fn with_two_parts(scene: fn(Team)) {
  with_team(team => {
    for sent in [saving_on(["linux"]), syncing_on(["windows"])] {
      expect team.send_part("1", sent).status() == 201
    }

    scene(team)
  })
}

test "a part starts a build, and another builder's part adds its platform" {
  with_team(team => {
    first = team.send_part("1", saving_on(["linux"]))
    expect first.status() == 201 and summary(first) == `["linux"] 3 2`

    scenarios.wait(1m)
    second =
      Team { ..team, ci: add_account("other", :builder) }.send_part("1", syncing_on(["windows"]))
    expect second.status() == 201 and summary(second) == `["linux","windows"] 5 4`
    for field in ["id", "uploaded_by", "uploaded_at"] {
      expect second.json_at(field) == first.json_at(field)
    }

    expect team.dev.get("/apps/paint/builds").json_at("items") == "[{second.body}]"
    expect team.chains("1") == ["windows: main sync fetch", "linux: main save write"]
    expect team.put_whole("1") == 200
    expect team.put("1", saving_on(["linux"])).status() == 409

    expect team.ci.post("/apps/mail/builds/1/parts", json.encode(saving_on(["linux"]))).status()
      == 404
    expect add_app("mail").status() == 201
    expect summary(team.ci.post("/apps/mail/builds/1/parts", json.encode(saving_on(["macos"]))))
      == `["macos"] 3 2`
    expect team.put_whole("1") == 200
  })
}

test "a part may follow a PUT, or arrive at the same moment as another" {
  with_two_parts(team => {
    team.upload("2", syncing_on(["windows"]))
    expect team.send_part("2", saving_on(["linux"])).status() == 201

    parts = [saving_on(["linux"]), syncing_on(["windows"])]
    statuses =
      simulate(only: [], () => tasks.map_index(2, i => team.send_part("3", parts[i]).status()))
    expect statuses == [201, 201]
    for build in ["2", "3"] { expect team.report(build).body == team.report("1").body }
  })
}

test "a part for a platform that the build has is a retry or is refused, and changes nothing" {
  with_two_parts(team => {
    before = team.dev.get("/apps/paint/builds").json_at("items.0")
    located =
      with_function(syncing_on(["windows"]), UploadedFunction { name: "save", location: "doc.c:1" })
    for sent in [syncing_on(["windows"]), located] {
      again = team.send_part("1", sent)
      expect again.status() == 200 and again.body == before
    }

    for sent in [
      build_of(syncing_calls.filter(line => line != "sync fetch"), ["windows"]),
      saving_on(["linux", "macos"]),
      saving_on(["linux", "windows"]),
      with_function(saving_on(["linux"]), UploadedFunction { name: "unused" }),
    ] {
      refusal = team.send_part("1", sent)
      expect refusal.status() == 409 and refusal.text_at("code") == "has_platform"
    }

    expect team.dev.get("/apps/paint/builds").json_at("items.0") == before
    expect team.put_whole("1") == 200
  })
}

test "a part is refused if it disagrees on what's slow, is invalid or isn't a builder's" {
  with_two_parts(team => {
    for sent in [saving_on(["macos"]), saving_on(["linux"])] {
      for function in [
        UploadedFunction { name: "write", slow: :network },
        UploadedFunction { name: "write" },
        UploadedFunction { name: "save", slow: :disk },
      ] {
        refusal = team.send_part("1", with_function(sent, function))
        expect refusal.status() == 409 and refusal.text_at("code") == "slow_differs"
        expect refusal.text_at("error").contains(function.name)
      }
    }

    var unlisted = saving_on(["macos"])
    unlisted.functions.retain(function => function.name != "save")
    expect team.send_part("1", unlisted).status() == 400
    for client in [team.lead, team.dev, admin()] {
      expect client.post("/apps/paint/builds/1/parts", json.encode(saving_on(["macos"]))).status()
        == 403
    }

    expect team.put_whole("1") == 200
  })
}

test "slow_differs names its function, whatever that's called" {
  name: Text = each(`operator""_kb<'a', \>`, "é 保存 🖌\n\t", "x".repeat(4096))
  with_team(team => {
    team.upload("1", with_function(saving_on(["linux"]), UploadedFunction { name }))
    slow = with_function(syncing_on(["windows"]), UploadedFunction { name, slow: :disk })
    expect team.send_part("1", slow).text_at("error").contains(name)
  })
}

test "an excuse doesn't reach a later part's platform, and a step shows its first platform's location" {
  with_two_parts(team => {
    expect team.excuse("1", saving_chain, ["linux"]).status() == 201
    expect team.send_part("1", saving_at("doc.c:40", ["macos"])).status() == 201
    expect team.verdict("1").json_at("platforms")
      == `[{"platform":"linux","causes":0},{"platform":"macos","causes":1},{"platform":"windows","causes":1}]`

    expect team.send_part("1", saving_at("doc.c:99", ["bsd"])).status() == 201
    expect team.chains("1") == ["windows: main sync fetch", "bsd,macos: main save write"]
    expect team.report("1").text_at("causes.1.chains.0.steps.1.location") == "doc.c:99"
    expect team.location_of_save("1", "platform=macos") == "doc.c:40"
  })
}

fn saving_at(location: Symbol?, platforms: List<Name>) -> Upload {
  with_function(saving_on(platforms), UploadedFunction { name: "save", location })
}

fn Team.location_of_save(self, build: Str, query: Str = "") -> Text {
  @report(build, query).text_at("causes.0.chains.0.steps.1.location")
}

test "a step shows the location that was given for its chain's own platforms" {
  with_team(team => {
    windows = saving_at("file_win.c:80", ["windows"])
    linux = saving_at("file_posix.c:10", ["linux"])
    for sent in [windows, linux, saving_at(none, ["macos"])] {
      expect team.send_part("1", sent).status() == 201
    }

    expect team.send_part("1", saving_at("other.c:1", ["linux"])).status() == 200
    for (location, status) in [("file_win.c:80", 200), ("file_posix.c:10", 409)] {
      whole = saving_at(Symbol(location), ["linux", "macos", "windows"])
      expect team.put("1", whole).status() == status
    }

    expect team.chains("1") == ["linux,macos,windows: main save write"]
    expect team.location_of_save("1") == "file_posix.c:10"
    expect team.location_of_save("1", "platform=windows") == "file_win.c:80"
    expect team.location_of_save("1", "platform=linux") == "file_posix.c:10"
    expect team.location_of_save("1", "platform=macos") == "file_win.c:80"

    expect team.excuse("1", saving_chain, ["linux"]).status() == 201
    expect team.chains("1") == ["macos,windows: main save write"]
    expect team.location_of_save("1") == "file_win.c:80"

    for sent in [linux, windows] { expect team.send_part("2", sent).status() == 201 }
    expect team.chains("2") == ["windows: main save write"]
    expect team.location_of_save("2") == "file_win.c:80"
  })
}

// It was sent as windows's part and then linux's, before locations had platforms.
test "a stored build's locations count as given for all the platforms that it had" {
  graph = bytes.encode(uploads.read(saving_at("file_win.c:80", ["linux", "windows"])))
  fill: Sql = """
    insert into build (app_id, name, platforms, function_count, call_count, uploaded_by, graph)
    select id, '1', array['linux', 'windows'], 3, 2, 'old', {graph} from app
    """
  with_old_data(fill, step_count: 5, team => {
    expect team.location_of_save("1") == "file_win.c:80"
    expect team.send_part("1", saving_at("file_posix.c:10", ["linux"])).status() == 200
    for sent in [saving_at("file_mac.c:5", ["macos"]), saving_at(none, ["bsd"])] {
      expect team.send_part("1", sent).status() == 201
    }

    expect team.location_of_save("1") == "file_win.c:80"
    expect team.excuse("1", saving_chain, ["linux"]).status() == 201
    expect team.location_of_save("1") == "file_mac.c:5"
  })
}

test "sixteen parts at once are all kept, and a seventeenth is refused" {
  with_team(team => {
    statuses = tasks.map_index(16, i => team.send_part("1", saving_on(["p{i}"])).status())
    expect statuses == List.filled(16, 201)
    expect team.send_part("1", saving_on(["p16"])).status() == 400

    listed = team.dev.get("/apps/paint/builds")
    expect listed.int_at("items.0.platforms.size") == 16
    expect listed.int_at("items.0.function_count") == 3 and listed.int_at("items.0.call_count") == 2
    expect team.report("1").int_at("causes.0.chains.0.platforms.size") == 16
  })
}

test "of two parts at once that can't both be added, just one is" {
  (has_build, rival) = (each(false, true), each(:has_platform, model.PartAnswer.slow_differs))
  with_team(team => {
    if has_build { team.upload("1", build_of(["interface:main"], ["bsd"])) }
    parts = [
      saving_on(["linux"]),
      if rival == :has_platform {
        syncing_on(["linux"])
      } else {
        with_function(syncing_on(["windows"]), UploadedFunction { name: "write" })
      },
    ]
    replies = simulate(only: [], () => tasks.map_index(2, i => team.send_part("1", parts[i])))
    winner = Int(replies[1].status() == 201)
    expect replies[1 - winner].text_at("code") == rival.name
    expect team.dev.get("/apps/paint/builds").json_at("items") == "[{replies[winner].body}]"
    expect team.send_part("1", parts[winner]).status() == 200
  })
}

test "a part doesn't bring back a build that's replaced while it's being merged" {
  with_team(team => {
    team.upload("1", saving_on(["linux"]))
    replacement = build_of(["interface:main"], ["linux"])
    statuses = simulate(only: [], () => tasks.map_index(2, i => {
      if i == 0 { return team.send_part("1", syncing_on(["windows"])).status() }
      expect team.ci.delete("/apps/paint/builds/1").status() == 204
      team.put("1", replacement).status()
    }))

    expect statuses[0] == 201 and not team.report("1").contains("write")
  })
}

test "no accepted part is lost, and a retry adds none twice, whatever fails" {
  set_time_limit(120s)
  with_team(team => {
    parts = [saving_on(["linux"]), syncing_on(["windows"])]
    replies = simulate(() => tasks.map_index(2, i => team.send_part("1", parts[i])))
    for at, reply in replies {
      status = team.send_part("1", parts[at]).status()
      expect status == 200 or (status == 201 and reply.end is not :status(201))
    }

    expect team.put_whole("1") == 200
  })
}

// Such a part would have the baseline cover routes that no lead has accepted.
test "a part can't add a route to the baseline's build" {
  with_two_parts(team => {
    expect team.set_baseline("1").status() == 200
    team.upload("2", saving_on(["macos"]))
    expect team.excuse("2", saving_chain, ["macos"]).status() == 201
    refusal = team.send_part("1", saving_on(["macos"]))
    expect refusal.status() == 409 and refusal.text_at("code") == "is_baseline"
    expect team.send_part("1", syncing_on(["windows"])).status() == 200
      and team.put_whole("1") == 200

    harmless = build_of(["interface:main", "main background:save", "save write"], ["bsd"])
    expect team.send_part("1", harmless).status() == 201
    expect team.send_part("2", saving_on(["bsd"])).status() == 201
    expect team.arrivals("2") == ["bsd: main[] save[bsd] write[]"]

    expect team.lead.delete(baseline_path).status() == 204
    expect team.send_part("1", saving_on(["macos"])).status() == 201
  })
}

test "a part isn't saved for a build that becomes the baseline while it's being merged" {
  with_team(team => {
    team.upload("1", saving_on(["linux"]))
    team.upload("2", syncing_on(["windows"]))
    answers = simulate(only: [], () => tasks.map_index(2, i => {
      if i == 0 {
        return team.send_part("1", syncing_on(["windows"])).status() == 201
      }

      expect team.set_baseline("1").status() == 200
      team.is_clean("2")
    }))

    // What's covered hasn't changed since the lead was answered.
    expect answers[0] == answers[1] and team.is_clean("2") == answers[1]
  })
}

test "a move isn't saved for a build that gains a part while it's being checked" {
  with_team(team => {
    for build in ["0", "1"] { team.upload(build, saving_on(["linux"])) }
    expect team.set_baseline("0").status() == 200
    statuses = simulate(only: [], () => tasks.map_index(2, i => {
      if i == 0 {
        team.set_baseline("1").status()
      } else {
        team.send_part("1", syncing_on(["windows"])).status()
      }
    }))

    expect statuses is [200, 409] | [409, 201]
  })
}

test "a part that has several faults is refused for the one that's checked first" {
  with_team(team => {
    sixteen = List.filled_by(16, n => Name("p{n}"))
    slow_save = UploadedFunction { name: "save", slow: :disk }
    team.upload("1", saving_on(sixteen))
    expect team.set_baseline("1").status() == 200

    differing = team.send_part("1", with_function(saving_on(["linux"]), slow_save))
    expect differing.status() == 409 and differing.text_at("code") == "slow_differs"

    overlapping = team.send_part("1", saving_on(["linux", "p0"]))
    expect overlapping.status() == 409 and overlapping.text_at("code") == "has_platform"

    one_too_many = team.send_part("1", saving_on(["linux"]))
    expect one_too_many.status() == 400 and one_too_many.text_at("code") == "invalid_build"
    expect not one_too_many.contains(`"field"`)

    invalid = team.send_part("1", with_function(saving_on(sixteen + [Name("linux")]), slow_save))
    expect invalid.status() == 400 and invalid.text_at("code") == "invalid_build"
    expect invalid.text_at("field") == "platforms"
  })
}

test "a deleted build's locations don't pass to the next build of that name" {
  with_team(team => {
    first = team.send_part("1", saving_at("old.c:1", ["linux"]))
    expect first.status() == 201
    expect team.send_part("1", saving_at("win.c:2", ["windows"])).status() == 201
    expect team.ci.delete("/apps/paint/builds/1").status() == 204

    again = team.send_part("1", saving_at(none, ["windows"]))
    expect again.status() == 201 and again.int_at("id") != first.int_at("id")
    expect again.json_at("platforms") == `["windows"]`
    expect team.report("1").json_at("causes.0.chains.0.steps.1")
      == `{"function":"save","via":"direct","thread":"interface"}`

    expect team.send_part("1", saving_at("new.c:3", ["linux"])).status() == 201
    expect team.location_of_save("1", "platform=windows") == "new.c:3"
  })
}

// ## The platforms that a verdict needs

test "a build whose part was refused gets no verdict that needs that platform" {
  with_team(team => {
    harmless = with_function(saving_on(["linux"]), UploadedFunction { name: "write" })
    expect team.send_part("1", harmless).status() == 201
    expect team.send_part("1", saving_on(["windows"])).text_at("code") == "slow_differs"
    expect team.is_clean("1")

    for rest in ["", "&baseline=ignore"] {
      expect team.verdict("1", "needs=linux{rest}").body == team.verdict("1").body
      refusal = team.verdict("1", "needs=linux,windows,macos{rest}")
      expect refusal.status() == 409 and refusal.text_at("code") == "missing_platform"
      expect ["linux", "windows", "macos"].map(name => refusal.text_at("error").contains(name))
        == [false, true, true]
    }

    for query in [
      "needs=", "needs", "needs=linux,", "needs=,linux", "needs=linux,+windows", "needs=a/b",
      "needs=%ff", "needs=windows&needs=linux", "needs=linux&needs=linux", "need=windows",
      "platform=windows", "platform=", "Needs=windows", "needs=linux&windows", "=windows",
      "needs=linux;needs=windows", "baseline=ignore&baseline=ignore",
    ] {
      expect team.verdict("1", query).status() == 400
    }
  })
}

test "once the platforms that it needs have arrived, a verdict is about the whole build" {
  with_team(team => {
    expect team.send_part("1", build_of(["interface:main"], ["linux"])).status() == 201
    expect team.verdict("1", "needs=linux,windows").status() == 409

    expect team.send_part("1", build_of(["interface:main", "main write"], ["windows"])).status()
      == 201
    for needs in ["linux,windows", "linux", "windows,linux,linux", "linux%2Cwindows"] {
      verdict = team.verdict("1", "needs={needs}")
      expect verdict.status() == 200 and verdict.json_at("is_clean") == "false"
      expect verdict.json_at("platforms")
        == `[{"platform":"linux","causes":0},{"platform":"windows","causes":1}]`
    }

    expect team.verdict("2", "needs=linux").status() == 404
  })
}

test "a verdict names each missing platform once, and checks its query before its build" {
  with_team(team => {
    team.upload("1", many_causes())
    refusal = team.verdict("1", "needs=windows,bsd,windows,linux")
    expect refusal.status() == 409 and refusal.text_at("error").ends_with(": windows, bsd")
    for query in ["needs=", "need=linux"] { expect team.verdict("2", query).status() == 400 }
  })
}

// ## Against the model

// The two apps have much the same chains, so an excuse that strayed into the other would show.
test "from uploads and excuses to reports and verdicts, the server agrees with the model" (
  seed: u64,
) {
  set_time_limit(120s)
  with_team(team => {
    expect add_app("mail").status() == 201
    var rng = random.new(seed)
    base = model.random_upload(edit rng)
    var mirrors = ["paint", "mail"].map(app => Mirror { team, app, base })
    for turn in 0..32 {
      edit mirror = mirrors[Int(turn % 4 == 3)]
      mirror.act(edit rng)
      mirror.expect_agreement(edit rng)
    }

    kill()
    start([])
    for mirror in mirrors { mirror.expect_agreement(edit rng) }
  })
}

test "a build that's sent in parts agrees with the model after each, and once it has excuses" (
  seed: u64,
) {
  with_team(team => {
    var rng = random.new(seed)
    var mirror = Mirror { team, app: "paint", base: model.random_upload(edit rng) }
    mirror.send_in_parts(edit rng)
    for _ in 0..4 {
      mirror.act(edit rng)
      mirror.expect_agreement(edit rng)
    }
  })
}

// ## Quotas

// `fill` adds excuses to "paint", until just one more fits.
fn expect_room_for_one_excuse(fill: Sql) {
  with_old_data(fill, team => {
    team.upload("1", saving())
    id = team.excuse("1", saving_chain, ["linux"]).int_at("id")
    expect team.excuse("1", saving_chain, ["windows"]).text_at("code") == "too_many_excuses"
    expect team.withdraw(id).status() == 204

    // Of two that ask for the last place at once, one gets it.
    platforms: List<Text> = ["linux", "windows"]
    statuses = tasks.map_index(2, i => team.excuse("1", saving_chain, [platforms[i]]).status())
    expect statuses.sorted() == [201, 409]
  })
}

test "an app has room for 20,000 excuses" {
  expect_room_for_one_excuse("""
    insert into excuse (app_id, steps, slow, platforms, reason, build, excused_by)
    select id, '[]', 'disk', array['linux'], 'Old', '0', 'old' from app, generate_series(1, 19999)
    """)
}

test "an app has room for 32 MiB of excused steps" {
  expect_room_for_one_excuse("""
    insert into excuse (app_id, steps, slow, platforms, reason, build, excused_by)
    select id, rpad('[]', (32 << 20) - 200), 'disk', array['linux'], 'Old', '0', 'old' from app
    """)
}

// ## Every route

fn set_up_team(name: Str) -> Customer {
  team = add_team(prefix: "{name}-")
  expect add_app(name).status() == 201
  build = "/apps/{name}/builds/1"
  team.upload("1", saving(), app: name)
  expect team.ci.post("/apps/{name}/builds/2/parts", json.encode(saving_on(["linux"]))).status()
    == 201
  expect team.lead.post("/apps/{name}/excuses", excuse_body("1", saving_chain, ["linux"])).status()
    == 201
  team.upload("0", idle(), app: name)
  expect team.lead.put("/apps/{name}/baseline", baseline_body("0")).status() == 200
  for path in [
    "/apps/{name}/baseline",
    "/apps/{name}/builds",
    "/apps/{name}/excuses",
    "{build}/report?entry=main",
    "{build}/verdict?needs=linux",
  ] {
    expect team.dev.get(path).status() == 200 and anonymous().get(path).status() == 401
  }

  Customer {
    people: [team.lead, team.ci, team.dev],
    staff: [admin()],
    staff_only: ["/accounts/*", "POST /apps"],
    refused: [(team.dev, "POST PUT PATCH DELETE /*")],
    never_changes: [
      ([team.ci, team.dev], "select * from excuse"),
      ([team.ci, team.dev], "select * from baseline"),
      ([team.lead, team.dev], "select id, md5(graph) from build"),
    ],
  }
}

// This finds each route by itself, so it covers those that are added later.
test "no route lets a role change what it mayn't" {
  set_time_limit(5m)
  access_test.run(with_server, set_up_team, [:shared("/*")], read_rows: test_db.rows)
}
