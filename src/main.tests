// These tests run the real server beside an empty database, on a simulated network and clock.
import bytes
import json
import keys { FakeKeys }
import random
import sql
import tasks
import server/access_test { Customer }
import server/db { Schema }
import server/scenarios { Reply, TestClient, anonymous, as_user, kill, start }
import server/test_db
import ./findings
import ./mirror { Mirror, Team }
import ./model
import ./names { Name, Symbol }
import ./samples
import ./uploads { Upload, UploadedFunction }

with scenarios

const admin_token: Str = "the admin's token for tests"

// The test database accepts any client, so its password is empty.
with Keys, KeyChecks =
  FakeKeys.with_keys([("DATABASE_URL", "".bytes), ("ADMIN_TOKEN", admin_token.bytes)])

fn with_server(scene: fn()) { test_db.run(main, database.Migrations.steps, scene) }

fn with_token(name: Str, token: Str) -> TestClient {
  as_user(name).with_header("authorization", "Bearer {token}")
}

fn admin() -> TestClient { with_token("admin", admin_token) }

fn add_account(name: Str, role: access.Role) -> TestClient {
  body = json.object().put("name", name).put("role", role).finish()
  expect admin().post("/accounts", body).status() == 201
  with_token(name, admin().post("/accounts/{name}/token", "").text_at("token"))
}

fn add_app(name: Str) -> Reply {
  admin().post("/apps", json.object().put("name", name).finish())
}

test "the admin adds apps, each under a name of its own" {
  with_server(() => {
    expect add_app("paint").status() == 201
    expect add_app("paint").status() == 409
    expect add_app("a/b").status() == 400
    expect anonymous().post("/apps", `{"name":"mail"}`).status() == 401
    expect add_account("dev", :developer).get("/apps").json_at("items") == `[{"name":"paint"}]`
  })
}

test "only the admin manages accounts and apps" {
  with_server(() => {
    for role in access.Role.all {
      client = add_account(role.name, role)
      expect client.post("/accounts", `{"name":"eve","role":"lead"}`).status() == 403
      expect client.get("/accounts").status() == 403
      expect client.post("/accounts/{role.name}/token", "").status() == 403
      expect client.delete("/accounts/{role.name}/token").status() == 403
      expect client.post("/apps", `{"name":"mail"}`).status() == 403
    }

    expect admin().post("/accounts", `{"name":"builder","role":"lead"}`).status() == 409
    expect admin().get("/accounts").json_at("items.0") == `{"name":"builder","role":"builder"}`
  })
}

test "a token stops working when it's replaced or revoked" {
  with_server(() => {
    first = add_account("ann", :lead)
    second = with_token("ann", admin().post("/accounts/ann/token", "").text_at("token"))
    expect first.get("/apps").status() == 401 and second.get("/apps").status() == 200
    expect admin().delete("/accounts/ann/token").status() == 204
    expect second.get("/apps").status() == 401
    expect admin().post("/accounts/nobody/token", "").status() == 404
  })
}

// ## Builds

fn add_team() -> Team {
  Team {
    ci: add_account("ci", :builder),
    dev: add_account("dev", :developer),
    lead: add_account("lead", :lead),
  }
}

// Runs a scene that has the app "paint", and an account in each role.
fn with_team(scene: fn(Team)) {
  with_server(() => {
    expect add_app("paint").status() == 201
    scene(add_team())
  })
}

// Returns an upload that has these calls, and a click that starts on the interface thread.
fn paint_with(calls: [Str]) -> Text {
  head = `
    "platforms": ["windows", "linux"],
    "functions": [
      {"name": "click"}, {"name": "save"}, {"name": "autosave"},
      {"name": "write", "slow": "disk", "location": "io.c:7"}, {"name": "fetch", "slow": "network"}],
    "entries": [{"function": "click", "thread": "interface"}]
    `
  "\{{head}, \"calls\": [{calls.join(", ")}]}"
}

const click_saves: Str = `{"from": "click", "to": "save"}`
const save_writes: Str = `{"from": "save", "to": "write"}`

test "a build can be sent again, in any order, but not changed" {
  with_team(team => {
    path = "/apps/paint/builds/1"
    first = team.ci.put(path, paint_with([click_saves, save_writes]))
    expect first.status() == 201 and first.text_at("uploaded_by") == "ci"
    expect first.int_at("function_count") == 5 and first.int_at("call_count") == 2

    again = team.ci.put(path, paint_with([save_writes, click_saves]))
    expect again.status() == 200 and again.body == first.body
    expect team.ci.put(path, paint_with([click_saves])).status() == 409
    expect team.ci.put("/apps/paint/builds/2", paint_with([click_saves])).status() == 201
    expect team.dev.get("/apps/paint/builds").text_at("items.0.name") == "2"
  })
}

test "of two different uploads under one name at once, one is kept" {
  with_team(team => {
    bodies = [paint_with([click_saves]), paint_with([save_writes])]
    statuses = tasks.map_index(2, i => team.ci.put("/apps/paint/builds/1", bodies[i]).status())
    expect statuses.sorted() == [201, 409]
  })
}

test "a bad upload is refused, with the field at fault" {
  with_team(team => {
    path = "/apps/paint/builds/1"
    for (call, field) in [
      (`{"from": "click", "to": "nothing"}`, "calls[0].to"),
      (`{"from": "click", "to": "save", "via": "later"}`, "calls[0].via"),
      (`{"from": "click", "to": "save", "platform": ["linux"]}`, "calls[0].platform"),
    ] {
      refusal = team.ci.put(path, paint_with([call]))
      expect refusal.status() == 400 and refusal.text_at("field") == field
    }

    expect team.ci.put(path, "not JSON").status() == 400
    expect team.ci.put("/apps/mail/builds/1", paint_with([])).status() == 404
    expect team.dev.get("/apps/paint/builds").int_at("items.size") == 0
  })
}

test "only a builder uploads or deletes a build, and only in the app that it names" {
  with_team(team => {
    path = "/apps/paint/builds/1"
    expect add_app("mail").status() == 201 and team.ci.put(path, paint_with([])).status() == 201
    for client in [team.dev, team.lead, admin()] {
      expect client.put(path, paint_with([])).status() == 403
        and client.delete(path).status() == 403
    }

    expect team.dev.get("/apps/mail/builds").int_at("items.size") == 0
    expect team.ci.delete("/apps/mail/builds/1").status() == 404
    expect team.ci.delete(path).status() == 204 and team.ci.delete(path).status() == 404
  })
}

const saving_calls: List<Text> = ["interface:main", "main save", "save write"]

fn saving_on(platforms: List<Name>) -> Upload { part_of(saving_calls, platforms) }

test "builds are listed a page at a time, with the newest first" {
  with_team(team => {
    for build in ["b", "c", "a"] { team.send(build, saving_on(["linux"])) }
    first = team.dev.get("/apps/paint/builds?limit=2")
    expect first.int_at("items.size") == 2
    expect first.text_at("items.0.name") == "a" and first.text_at("items.1.name") == "c"

    second = team.dev.get("/apps/paint/builds?limit=2&after={first.text_at("next")}")
    expect second.int_at("items.size") == 1 and second.text_at("items.0.name") == "b"
    expect not second.contains("next")
  })
}

// ## Reports

fn Team.upload(self, build: Str, calls: [Str]) {
  expect @ci.put("/apps/paint/builds/{build}", paint_with(calls)).status() == 201
}

fn Team.report(self, build: Str, query: Str = "") -> Reply {
  @dev.get("/apps/paint/builds/{build}/report?{query}")
}

const click_fetches: Str = `{"from": "click", "to": "fetch", "platforms": ["windows"]}`
const click_writes: Str = `{"from": "click", "to": "write"}`

test "a report shows each step's thread, and the chain's platforms" {
  with_team(team => {
    team.upload("1", [
      `{"from": "click", "to": "save", "via": "background_wait", "platforms": ["linux"]}`,
      save_writes,
    ])
    expect json.normalize(team.report("1").body) == json.normalize(`
      {"causes": [{
        "function": "write", "slow": "disk", "platforms": ["linux"],
        "chains": [{"platforms": ["linux"], "steps": [
          {"function": "click", "via": "interface", "thread": "interface"},
          {"function": "save", "via": "background_wait", "thread": "awaited"},
          {"function": "write", "via": "direct", "thread": "awaited", "location": "io.c:7"}]}],
        "has_more_chains": false}], "baseline": null}
      `)
    expect team.report("2").status() == 404
    expect anonymous().get("/apps/paint/builds/1/report").status() == 401
  })
}

test "a report can be paged and narrowed, but not by a name that the build lacks" {
  with_team(team => {
    team.upload("1", [click_saves, save_writes, click_fetches, click_writes])
    first = team.report("1", "limit=1")
    expect first.int_at("causes.size") == 1 and first.text_at("causes.0.function") == "fetch"

    second = team.report("1", "limit=1&chains=1&after={first.int_at("next")}")
    expect second.text_at("causes.0.function") == "write" and not second.contains("next")
    expect second.int_at("causes.0.chains.size") == 1
    expect second.json_at("causes.0.has_more_chains") == "true"

    for query in ["platform=linux", "function=write&entry=click"] {
      expect team.report("1", query).int_at("causes.size") == 1
    }

    for query in [
      "platform=macos", "entry=save", "function=save", "function=x", "chains=0", "limit=101",
    ] {
      expect team.report("1", query).status() == 400
    }
  })
}

// On linux, each of four handlers calls all of the slow functions s00 to s20.
fn many_causes() -> Upload {
  slow = List.filled_by(21, n => "s{n.zero_pad(2)}")
  var lines: List<Text> = ["interface:main"]
  for handler in 0..4 {
    lines.push("main h{handler}")
    for name in slow { lines.push("h{handler} {name}") }
  }

  var upload = part_of(lines, ["linux"])
  for name in slow {
    upload = with_function(upload, UploadedFunction { name, slow: :disk })
  }

  upload
}

test "unless it's told otherwise, a page has 20 causes with three chains each" {
  with_team(team => {
    team.send("1", many_causes())
    first = json.decode<findings.Report>(team.report("1").body)
    expect first.causes.map(cause => Text(cause.function))
      == List.filled_by(20, n => "s{n.zero_pad(2)}")
    expect first.causes.all(cause => cause.chains.size == 3 and cause.has_more_chains)

    second = team.report("1", "after={team.report("1").int_at("next")}")
    expect second.int_at("causes.size") == 1 and second.text_at("causes.0.function") == "s20"
    expect not second.contains("next")

    beyond = team.report("1", "after=1000")
    expect beyond.status() == 200 and beyond.body == `{"causes":[],"baseline":null}`
  })
}

test "a report ignores an empty filter, and a name that it doesn't read" {
  with_team(team => {
    team.send("1", many_causes())
    for query in ["platform=&entry=&function=", "needs=windows"] {
      report = team.report("1", query)
      expect report.status() == 200 and report.body == team.report("1").body
    }
  })
}

// ## Excuses

const short_chain: Str = "interface:click save write"
const click_autosaves: Str = `{"from": "click", "to": "autosave"}`
const autosave_saves: Str = `{"from": "autosave", "to": "save"}`

fn excuse_body(chain: Str, platforms: List<Text> = ["linux", "windows"], build: Str = "1") -> Text {
  json.object()
    .put("build", build)
    .put("platforms", platforms)
    .put("reason", "It's a small file.")
    .put("steps", samples.chain_of(chain).steps)
    .finish()
}

fn Team.excuse(self, chain: Str, platforms: List<Text> = ["linux", "windows"]) -> Reply {
  @lead.post("/apps/paint/excuses", excuse_body(chain, platforms))
}

test "an excuse lasts into later builds, where a new route to the same function is still caught" {
  with_team(team => {
    team.upload("1", [click_saves, save_writes])
    shown = team.report("1").json_at("causes.0.chains.0")
    added = team.lead.post(
      "/apps/paint/excuses",
      shown.replace(`"steps"`, `"build":"1","reason":"Known","steps"`),
    )
    expect added.status() == 201 and added.text_at("excused_by") == "lead"
    expect team.report("1").int_at("causes.size") == 0
    expect team.dev.get("/apps/paint/excuses").json_at("items.0") == added.body

    team.upload("2", [click_saves, save_writes, click_autosaves, autosave_saves])
    expect team.ci.delete("/apps/paint/builds/1").status() == 204
    expect team.report("2").int_at("causes.0.chains.size") == 1
    expect team.report("2").text_at("causes.0.chains.0.steps.1.function") == "autosave"

    expect team.lead.delete("/apps/paint/excuses/{added.int_at("id")}").status() == 204
    expect team.report("2").int_at("causes.0.chains.size") == 2
  })
}

test "an excuse doesn't cover another platform, app or kind of slow work" {
  with_team(team => {
    body = paint_with([click_saves, save_writes])
    team.upload("1", [click_saves, save_writes])
    id = team.excuse(short_chain, ["linux"]).int_at("id")
    expect team.report("1").json_at("causes.0.chains.0.platforms") == `["windows"]`

    expect add_app("mail").status() == 201
      and team.ci.put("/apps/mail/builds/1", body).status() == 201
    expect team.dev.get("/apps/mail/builds/1/report").int_at("causes.0.platforms.size") == 2
    expect team.dev.get("/apps/mail/excuses").int_at("items.size") == 0
    expect team.lead.delete("/apps/mail/excuses/{id}").status() == 404

    expect team.ci.put("/apps/paint/builds/2", body.replace("disk", "network")).status() == 201
    expect team.report("2").int_at("causes.0.platforms.size") == 2
  })
}

test "only a lead adds or withdraws an excuse" {
  with_team(team => {
    team.upload("1", [click_saves, save_writes])
    id = team.excuse(short_chain, ["linux"]).int_at("id")
    for client in [team.dev, team.ci, admin()] {
      expect client.post("/apps/paint/excuses", excuse_body(short_chain, ["windows"])).status()
        == 403
      expect client.delete("/apps/paint/excuses/{id}").status() == 403
    }

    expect team.report("1").json_at("causes.0.platforms") == `["windows"]`
  })
}

test "a lead whose token is revoked can't excuse, though their earlier excuses stand" {
  with_team(team => {
    team.upload("1", [click_saves, save_writes])
    expect team.excuse(short_chain, ["linux"]).status() == 201
    expect admin().delete("/accounts/lead/token").status() == 204
    expect team.excuse(short_chain, ["windows"]).status() == 401
    expect team.report("1").json_at("causes.0.platforms") == `["windows"]`
  })
}

test "an excuse matches its chain through the database, whatever its functions are called" {
  name = each(`operator""_kb<'a', \>`, "\{a,b} NULL", "é 保存 🖌\n\t", "x".repeat(4096))
  with_team(team => {
    renamed = json.quote(name)
    body = paint_with([click_saves, save_writes]).replace(`"save"`, renamed)
    expect team.ci.put("/apps/paint/builds/1", body).status() == 201
    expect team.report("1").text_at("causes.0.chains.0.steps.1.function") == name

    excuse = excuse_body(short_chain).replace(`"save"`, renamed)
    expect team.lead.post("/apps/paint/excuses", excuse).status() == 201
    expect team.lead.post("/apps/paint/excuses", excuse).status() == 409
    expect team.verdict("1").json_at("is_clean") == "true"
  })
}

test "a chain that a report shows can be excused, even if its names come to megabytes" {
  names = List.filled_by(300, n => "f{n}".pad_end(4096, 'x'))
  var lines: List<Text> = ["interface:{names[0]}", "{names[299]} write"]
  for n in 0..299 { lines.push("{names[n]} {names[n + 1]}") }

  with_team(team => {
    upload = samples.upload_of(lines.map(line => line[..]))
    expect team.ci.put("/apps/paint/builds/1", json.encode(upload)).status() == 201
    shown = team.report("1").json_at("causes.0.chains.0")
    pasted = shown.replace(`"steps"`, `"build":"1","reason":"Known","steps"`)
    expect team.lead.post("/apps/paint/excuses", pasted).status() == 201
    expect team.verdict("1").json_at("is_clean") == "true"
  })
}

test "only a chain that offends in the build can be excused, and it takes a reason" {
  with_team(team => {
    team.upload("1", [click_saves, save_writes, click_fetches])
    for chain in ["interface:click write", "interface:click save", "interface:click fetch"] {
      expect team.excuse(chain).status() == 422
    }

    expect team.excuse(short_chain, ["linux", "macos"]).status() == 422
    expect team.excuse(short_chain, []).status() == 400
    unexplained = excuse_body(short_chain).replace("It's a small file.", " ")
    expect team.lead.post("/apps/paint/excuses", unexplained).status() == 400
    with_nul = excuse_body(short_chain).replace("small", `\u0000`)
    expect team.lead.post("/apps/paint/excuses", with_nul).status() == 400
    expect team.lead.post("/apps/paint/excuses", excuse_body(short_chain, build: "2")).status()
      == 404
    expect team.dev.get("/apps/paint/excuses").int_at("items.size") == 0
  })
}

const save_saves: Str = `{"from": "save", "to": "save"}`
const looping_chain: Str = "interface:click save save write"

test "a chain that goes round a recursion can't be excused, since no report has it" {
  with_team(team => {
    team.upload("1", [click_saves, save_saves, save_writes])
    refusal = team.excuse(looping_chain)
    expect refusal.status() == 422 and refusal.text_at("code") == "has_loop"
    expect team.excuse(short_chain).status() == 201
    expect team.verdict("1").json_at("is_clean") == "true"
  })
}

test "when several leads excuse one chain at once, it gets one excuse on each platform" {
  with_team(team => {
    team.upload("1", [click_saves, save_writes])
    leads = [team.lead, add_account("bo", :lead), add_account("cy", :lead)]
    bodies = [
      excuse_body(short_chain, ["linux"]),
      excuse_body(short_chain, ["windows"]),
      excuse_body(short_chain, ["linux"]),
    ]
    statuses = tasks.map_index(3, i => leads[i].post("/apps/paint/excuses", bodies[i]).status())
    expect statuses.sorted() == [201, 201, 409] and team.excuse(short_chain).status() == 409
  })
}

test "a retry adds nothing twice, even if a reply is lost" {
  with_team(team => {
    body = paint_with([click_saves, save_writes])
    _ = simulate(
      only: [:lost_reply],
      () => (team.ci.put("/apps/paint/builds/1", body), team.excuse(short_chain)),
    )
    _ = (team.ci.put("/apps/paint/builds/1", body), team.excuse(short_chain))
    expect team.dev.get("/apps/paint/builds").int_at("items.size") == 1
    expect team.dev.get("/apps/paint/excuses").int_at("items.size") == 1
    expect team.report("1").int_at("causes.size") == 0
  })
}

test "an excuse lists each of its platforms once, and is unused in a build that has none of them" {
  with_team(team => {
    chain = "interface:main save write"
    team.send("1", saving_on(["linux", "windows"]))
    id = team.excuse(chain, ["windows", "linux", "windows"]).int_at("id")
    expect team.dev.get("/apps/paint/excuses").json_at("items.0.platforms") == `["linux","windows"]`

    refusal = team.excuse(chain, ["linux"])
    expect refusal.status() == 409 and refusal.text_at("code") == "already_excused"
    expect refusal.text_at("error").contains("Excuse {id} ")

    team.send("2", saving_on(["macos"]))
    expect not team.is_clean("2") and team.verdict("2").json_at("unused_excuses") == "[{id}]"
  })
}

// ## Verdicts

fn Team.verdict(self, build: Str, query: Str = "") -> Reply {
  @ci.get("/apps/paint/builds/{build}/verdict?{query}")
}

test "a build is clean only once every chain is excused on every platform" {
  with_team(team => {
    team.upload("1", [click_saves, save_writes, click_writes])
    expect team.excuse("interface:click write").status() == 201
    expect team.excuse(short_chain, ["windows"]).status() == 201
    expect team.verdict("1").json_at("is_clean") == "false"
    expect team.verdict("1").json_at("platforms")
      == `[{"platform":"linux","causes":1},{"platform":"windows","causes":0}]`

    expect team.excuse(short_chain, ["linux"]).status() == 201
    kill()
    start([])
    expect team.verdict("1").json_at("is_clean") == "true"

    team.upload("2", [click_saves, save_writes, click_writes, click_autosaves, autosave_saves])
    expect team.verdict("2").json_at("is_clean") == "false" and team.verdict("3").status() == 404
  })
}

test "a verdict names the excuses whose chains have been fixed" {
  with_team(team => {
    team.upload("1", [click_saves, save_writes, click_writes])
    (fixed, _) = (team.excuse(short_chain).int_at("id"), team.excuse("interface:click write"))
    expect team.verdict("1").json_at("unused_excuses") == "[]"

    team.upload("2", [
      `{"from": "click", "to": "save", "via": "background"}`,
      save_writes,
      click_writes,
    ])
    expect team.verdict("2").json_at("unused_excuses") == "[{fixed}]"
    expect team.verdict("2").json_at("is_clean") == "true"
  })
}

// Such excuses were once accepted, so a database may still have them.
test "a verdict names a saved excuse that goes round a recursion" {
  steps = json.encode(samples.chain_of(looping_chain).steps)
  inserts: List<Sql> = [
    "insert into app (name) values ('paint')",
    "insert into account (name, role) values ('old', 'lead')",
    """
      insert into excuse (app_id, steps, slow, platforms, reason, build, excused_by)
      select id, {steps}, 'disk', array['linux'], 'Old', '0', 'old' from app
      """,
  ]
  test_db.run(main, database.Migrations.steps, inserts: inserts, () => {
    team = add_team()
    team.upload("1", [click_saves, save_saves, save_writes])
    id = team.dev.get("/apps/paint/excuses").int_at("items.0.id")
    expect team.verdict("1").json_at("unused_excuses") == "[{id}]"
    expect team.verdict("1").json_at("is_clean") == "false"
  })
}

// ## Baselines

const baseline_path: Str = "/apps/paint/baseline"

fn baseline_body(build: Str) -> Text {
  json.object().put("build", build).put("reason", "Old debt").finish()
}

fn Team.set_baseline(self, build: Str) -> Reply { @lead.put(baseline_path, baseline_body(build)) }

test "a lead sets and removes an app's baseline, and anyone who's signed in can read it" {
  with_team(team => {
    team.upload("1", [click_saves, save_writes])
    expect team.dev.get(baseline_path).status() == 404
    set = team.set_baseline("1")
    expect set.status() == 200 and set.text_at("build") == "1"
    expect set.text_at("reason") == "Old debt" and set.text_at("set_by") == "lead"

    for client in [team.dev, team.ci, admin()] {
      expect client.put(baseline_path, baseline_body("1")).status() == 403
      expect client.delete(baseline_path).status() == 403
      expect client.get(baseline_path).body == set.body
    }

    expect anonymous().get(baseline_path).status() == 401
    expect add_app("mail").status() == 201 and team.dev.get("/apps/mail/baseline").status() == 404
    expect team.lead.put("/apps/mail/baseline", baseline_body("1")).status() == 404
    expect team.lead.delete("/apps/mail/baseline").status() == 404

    scenarios.wait(1m)
    again = add_account("bo", :lead).put(baseline_path, `{"build":"1","reason":"Still old"}`)
    expect again.text_at("reason") == "Still old" and again.text_at("set_by") == "bo"
    expect again.text_at("set_at") > set.text_at("set_at")

    expect team.lead.delete(baseline_path).status() == 204
    expect team.lead.delete(baseline_path).status() == 404
    expect team.dev.get(baseline_path).status() == 404
  })
}

test "a baseline takes one of the app's builds and a reason, and no unknown field" {
  with_team(team => {
    team.upload("1", [click_saves, save_writes])
    for body in [
      `{"build":"1"}`,
      `{"reason":"Old"}`,
      `{"build":"a/b","reason":"Old"}`,
      `{"build":"1","reason":" "}`,
      `{"build":"1","reason":"\u0000"}`,
      baseline_body("1").replace("Old debt", "x".repeat(2001)),
      `{"build":"1","reason":"Old","accept_new":"yes"}`,
      `{"build":"1","reason":"Old","platforms":["linux"]}`,
    ] {
      expect team.lead.put(baseline_path, body).status() == 400
    }

    expect team.set_baseline("2").status() == 404
    expect team.lead.put("/apps/mail/baseline", baseline_body("1")).status() == 404
    expect team.dev.get(baseline_path).status() == 404
  })
}

test "a build can't be deleted while it's the baseline, even as it's being made one" {
  with_team(team => {
    path = "/apps/paint/builds/1"
    team.upload("1", [click_saves, save_writes])
    expect team.set_baseline("1").status() == 200
    refusal = team.ci.delete(path)
    expect refusal.status() == 409 and refusal.text_at("code") == "is_baseline"
    expect team.lead.delete(baseline_path).status() == 204

    replies = simulate(only: [], () => tasks.map_index(2, i => {
      if i == 0 { team.set_baseline("1") } else { team.ci.delete(path) }
    }))

    if replies[0].status() == 200 {
      expect replies[1].text_at("code") == "is_baseline" and team.verdict("1").status() == 200
    } else {
      expect replies[0].status() == 404 and replies[1].status() == 204
    }
  })
}

const first_build: List<Text> = [
  "interface:click",
  "click save",
  "save write",
  "click background:sync @linux",
  "click background_wait:sync @windows",
  "sync fetch",
]

fn upload_of(lines: [Text]) -> uploads.Upload { samples.upload_of(lines.map(line => line[..])) }

fn Team.send(self, build: Str, upload: uploads.Upload, app: Str = "paint") {
  expect @ci.put("/apps/{app}/builds/{build}", json.encode(upload)).status() == 201
}

fn Team.is_clean(self, build: Str) -> Bool { @verdict(build).json_at("is_clean") == "true" }

const one_and_two_causes: Str =
  `[{"platform":"linux","causes":1},{"platform":"windows","causes":2}]`

test "a baseline covers its build's routes in its own app, unless it's ignored" {
  with_team(team => {
    team.send("1", upload_of(first_build))
    without = (team.report("1").body, team.verdict("1").body)
    expect team.set_baseline("1").status() == 200
    expect team.is_clean("1") and team.verdict("1").text_at("baseline") == "1"
    expect team.report("1").body == `{"causes":[],"baseline":"1"}`

    ignoring = team.dev.get("/apps/paint/builds/1/verdict?baseline=ignore")
    expect ignoring.json_at("baseline") == "null"
    expect ignoring.json_at("platforms") == one_and_two_causes
    expect (team.report("1", "baseline=ignore").body, ignoring.body) == without
    for query in ["baseline=1", "baseline=", "baseline=IGNORE", "baseline=ignore&baseline=x"] {
      expect team.report("1", query).status() == 400
      expect team.dev.get("/apps/paint/builds/1/verdict?{query}").status() == 400
    }

    expect add_app("mail").status() == 201
    team.send("1", upload_of(first_build), app: "mail")
    expect team.ci.get("/apps/mail/builds/1/verdict").body == without.1
  })
}

fn second_build() -> uploads.Upload {
  upload_of(first_build + ["interface:key", "key save", "click export", "export save"])
}

fn third_build() -> uploads.Upload {
  var upload = upload_of(first_build.map(line => line.replace("background:", "background_wait:")))
  for edit function in upload.functions {
    if function.name == "write" { function.slow = :network }
  }

  upload
}

fn first_build_without(line: Str) -> uploads.Upload {
  upload_of(first_build.filter(other => other != line))
}

// Each of a report's chains, as in "linux,windows: click[] save[linux] write[]".
fn Team.arrivals(self, build: Str) -> List<Text> {
  json.decode<findings.Report>(@report(build).body).causes.flat_map(cause => {
    expect not cause.has_more_chains
    cause.chains.map(chain => {
      steps = chain.steps.map(step => "{step.function}[{step.new_on?.join(",") else "?"}]")
      "{chain.platforms.join(",")}: {steps.join(" ")}"
    })
  })
}

test "under a baseline, a report shows the new routes, and where each of their steps is new" {
  with_team(team => {
    team.send("1", upload_of(first_build))
    expect team.set_baseline("1").status() == 200
    both = "linux,windows"

    team.send("2", second_build())
    expect team.arrivals("2") == [
      "{both}: key[{both}] save[{both}] write[]",
      "{both}: click[] export[{both}] save[{both}] write[]",
    ]

    team.send("3", third_build())
    expect team.arrivals("3")
      == ["linux: click[] sync[linux] fetch[]", "{both}: click[] save[] write[{both}]"]

    var with_macos = upload_of(first_build)
    with_macos.platforms.push("macos")
    team.send("4", with_macos)
    expect team.arrivals("4") == ["macos: click[macos] save[macos] write[macos]"]

    team.send("5", first_build_without("save write"))
    expect team.set_baseline("5").status() == 200
    expect team.arrivals("1") == ["{both}: click[] save[] write[{both}]"]
    expect not team.report("1", "baseline=ignore").contains("new_on")
    expect team.lead.delete(baseline_path).status() == 204
    expect not team.report("3").contains("new_on")
  })
}

fn Team.paste(self, build: Str, shown: Str) -> Reply {
  @lead.post(
    "/apps/paint/excuses",
    shown.replace(`"steps"`, "\"build\":\"{build}\",\"reason\":\"Known\",\"steps\""),
  )
}

test "a baseline only moves to a build with new chains once they're excused or accepted" {
  with_team(team => {
    team.send("1", upload_of(first_build))
    team.send("2", second_build())
    team.send("3", third_build())
    team.send("5", first_build_without("save write"))
    expect team.set_baseline("1").status() == 200
    refusal = team.set_baseline("2")
    expect refusal.status() == 409 and refusal.text_at("code") == "has_new_chains"
    expect team.dev.get(baseline_path).text_at("build") == "1"

    shown = team.report("2")
    ids = [0, 1].map(at => team.paste("2", shown.json_at("causes.0.chains.{at}")).int_at("id"))
    expect team.set_baseline("2").status() == 200 and team.is_clean("1")

    // The new baseline covers what was excused, and the next one locks in a fix.
    for id in ids {
      expect team.lead.delete("/apps/paint/excuses/{id}").status() == 204
    }

    expect team.is_clean("2")
    expect team.set_baseline("5").status() == 200 and not team.is_clean("1")

    expect team.set_baseline("3").status() == 409
    accepting = `{"build":"3","reason":"Old debt","accept_new":true}`
    expect team.lead.put(baseline_path, accepting).status() == 200 and team.is_clean("3")
    fetching = excuse_body("interface:click background_wait:sync fetch", ["linux"], build: "3")
    expect team.lead.post("/apps/paint/excuses", fetching).status() == 201
    expect team.verdict("3").json_at("unused_excuses") == "[]"

    expect team.lead.delete(baseline_path).status() == 204
    expect team.verdict("3").json_at("platforms") == one_and_two_causes
    expect team.ci.delete("/apps/paint/builds/3").status() == 204
  })
}

// Each of the two builds has a route that the other lacks.
test "of two moves at once, one doesn't undo what the other locked in" {
  has_baseline = each(false, true)
  with_team(team => {
    team.send("1", upload_of(first_build))
    team.send("2", first_build_without("save write"))
    team.send("3", first_build_without("sync fetch"))
    if has_baseline { expect team.set_baseline("1").status() == 200 }

    names: List<Text> = ["2", "3"]
    statuses =
      simulate(only: [], () => tasks.map_index(2, i => team.set_baseline(names[i]).status()))
    expect statuses.sorted() == [200, 409]
    expect team.dev.get(baseline_path).text_at("build") == names[Int(statuses[1] == 200)]
  })
}

test "a move isn't saved for a build that's replaced while it's being checked" {
  with_team(team => {
    team.send("1", upload_of(first_build))
    team.send("2", upload_of(first_build))
    expect team.set_baseline("1").status() == 200
    statuses = simulate(only: [], () => tasks.map_index(2, i => {
      if i == 0 { return team.set_baseline("2").status() }
      status = team.ci.delete("/apps/paint/builds/2").status()
      if status == 204 { team.send("2", second_build()) }
      status
    }))

    expect statuses is [200, 409] | [404, 204] | [409, 204]
  })
}

test "a lead whose token is revoked can't remove the baseline, which stands" {
  with_team(team => {
    team.send("1", saving_on(["linux"]))
    expect team.set_baseline("1").status() == 200
    expect admin().delete("/accounts/lead/token").status() == 204
    expect team.lead.delete(baseline_path).status() == 401
    expect team.dev.get(baseline_path).text_at("set_by") == "lead" and team.is_clean("1")
  })
}

// ## Parts

const linux_calls: List<Text> = ["interface:click", "click save", "save write"]

const windows_calls: List<Text> = [
  "interface:click",
  "click save",
  "click background_wait:sync",
  "sync fetch",
]

fn part_of(lines: [Text], platforms: List<Name>) -> Upload {
  Upload { ..upload_of(lines), platforms }
}

fn part_l(platforms: List<Name> = ["linux"]) -> Upload { part_of(linux_calls, platforms) }

fn part_w() -> Upload { part_of(windows_calls, ["windows"]) }

fn with_function(take upload: Upload, function: UploadedFunction) -> Upload {
  upload.functions.retain(listed => listed.name != function.name)
  upload.functions.push(function)
  upload
}

fn Team.send_part(self, build: Str, sent: Upload) -> Reply {
  @ci.post("/apps/paint/builds/{build}/parts", json.encode(sent))
}

// A build's platforms, and its counts of functions and calls.
fn summary(build: Reply) -> Text {
  "{build.json_at("platforms")} {build.int_at("function_count")} {build.int_at("call_count")}"
}

// The status of a PUT of L and W, written as one upload.
fn Team.put_both(self, build: Str) -> Int {
  whole = upload_of([
    "interface:click",
    "click save",
    "save write @linux",
    "click background_wait:sync @windows",
    "sync fetch @windows",
  ])
  @ci.put("/apps/paint/builds/{build}", json.encode(whole)).status()
}

// Runs a scene in which build 7 has been sent as L and then W.
fn with_two_parts(scene: fn(Team)) {
  with_team(team => {
    for sent in [part_l(), part_w()] { expect team.send_part("7", sent).status() == 201 }
    scene(team)
  })
}

test "a part starts a build, and another builder's part adds its platform" {
  with_team(team => {
    first = team.send_part("7", part_l())
    expect first.status() == 201 and summary(first) == `["linux"] 3 2`

    scenarios.wait(1m)
    second = Team { ..team, ci: add_account("other", :builder) }.send_part("7", part_w())
    expect second.status() == 201 and summary(second) == `["linux","windows"] 5 4`
    for field in ["id", "uploaded_by", "uploaded_at"] {
      expect second.json_at(field) == first.json_at(field)
    }

    expect team.dev.get("/apps/paint/builds").json_at("items") == "[{second.body}]"
    expect team.arrivals("7")
      == ["windows: click[?] sync[?] fetch[?]", "linux: click[?] save[?] write[?]"]
    expect team.put_both("7") == 200
    expect team.ci.put("/apps/paint/builds/7", json.encode(part_l())).status() == 409

    expect team.ci.post("/apps/mail/builds/7/parts", json.encode(part_l())).status() == 404
    expect add_app("mail").status() == 201
    expect summary(team.ci.post("/apps/mail/builds/7/parts", json.encode(part_l(["macos"]))))
      == `["macos"] 3 2`
    expect team.put_both("7") == 200
  })
}

test "a part may follow a PUT, or arrive at the same moment as another" {
  with_two_parts(team => {
    team.send("8", part_w())
    expect team.send_part("8", part_l()).status() == 201

    parts = [part_l(), part_w()]
    statuses =
      simulate(only: [], () => tasks.map_index(2, i => team.send_part("9", parts[i]).status()))
    expect statuses == [201, 201]
    for build in ["8", "9"] { expect team.report(build).body == team.report("7").body }
  })
}

test "a part for a platform that the build has is a retry or is refused, and changes nothing" {
  with_two_parts(team => {
    before = team.dev.get("/apps/paint/builds").json_at("items.0")
    located = with_function(part_w(), UploadedFunction { name: "save", location: "doc.c:1" })
    for sent in [part_w(), located] {
      again = team.send_part("7", sent)
      expect again.status() == 200 and again.body == before
    }

    for sent in [
      part_of(windows_calls.filter(line => line != "sync fetch"), ["windows"]),
      part_l(["linux", "macos"]),
      part_l(["linux", "windows"]),
      with_function(part_l(), UploadedFunction { name: "unused" }),
    ] {
      refusal = team.send_part("7", sent)
      expect refusal.status() == 409 and refusal.text_at("code") == "has_platform"
    }

    expect team.dev.get("/apps/paint/builds").json_at("items.0") == before
    expect team.put_both("7") == 200
  })
}

test "a part is refused if it disagrees on what's slow, is invalid or isn't a builder's" {
  with_two_parts(team => {
    for sent in [part_l(["macos"]), part_l()] {
      for function in [
        UploadedFunction { name: "write", slow: :network },
        UploadedFunction { name: "write" },
        UploadedFunction { name: "save", slow: :disk },
      ] {
        refusal = team.send_part("7", with_function(sent, function))
        expect refusal.status() == 409 and refusal.text_at("code") == "slow_differs"
        expect refusal.text_at("error").contains(function.name)
      }
    }

    var unlisted = part_l(["macos"])
    unlisted.functions.retain(function => function.name != "save")
    expect team.send_part("7", unlisted).status() == 400
    for client in [team.lead, team.dev, admin()] {
      expect client.post("/apps/paint/builds/7/parts", json.encode(part_l(["macos"]))).status()
        == 403
    }

    expect team.put_both("7") == 200
  })
}

test "slow_differs names its function, whatever that's called" {
  name: Text = each(`operator""_kb<'a', \>`, "é 保存 🖌\n\t", "x".repeat(4096))
  with_team(team => {
    team.send("7", with_function(part_l(), UploadedFunction { name }))
    refusal = team.send_part("7", with_function(part_w(), UploadedFunction { name, slow: :disk }))
    expect refusal.text_at("error").contains(name)
  })
}

test "an excuse doesn't reach a later part's platform, and a step shows its first platform's location" {
  with_two_parts(team => {
    expect team.lead.post("/apps/paint/excuses", excuse_body(short_chain, ["linux"], "7")).status()
      == 201
    macos =
      with_function(part_l(["macos"]), UploadedFunction { name: "save", location: "doc.c:40" })
    expect team.send_part("7", macos).status() == 201
    expect team.verdict("7").json_at("platforms")
      == `[{"platform":"linux","causes":0},{"platform":"macos","causes":1},{"platform":"windows","causes":1}]`

    bsd = with_function(part_l(["bsd"]), UploadedFunction { name: "save", location: "doc.c:99" })
    expect team.send_part("7", bsd).status() == 201
    expect team.arrivals("7")
      == ["windows: click[?] sync[?] fetch[?]", "bsd,macos: click[?] save[?] write[?]"]
    expect team.report("7").text_at("causes.1.chains.0.steps.1.location") == "doc.c:99"
    expect team.report("7", "platform=macos").text_at("causes.0.chains.0.steps.1.location")
      == "doc.c:40"
  })
}

fn saving_at(location: Symbol?, platforms: List<Name>) -> Upload {
  with_function(part_l(platforms), UploadedFunction { name: "save", location })
}

fn Team.location_of_save(self, build: Str, query: Str = "") -> Text {
  @report(build, query).text_at("causes.0.chains.0.steps.1.location")
}

test "a step shows the location that was given for its chain's own platforms" {
  with_team(team => {
    windows = saving_at("file_win.c:80", ["windows"])
    linux = saving_at("file_posix.c:10", ["linux"])
    for sent in [windows, linux, saving_at(none, ["macos"])] {
      expect team.send_part("7", sent).status() == 201
    }

    expect team.send_part("7", saving_at("other.c:1", ["linux"])).status() == 200
    for (location, status) in [("file_win.c:80", 200), ("file_posix.c:10", 409)] {
      whole = saving_at(Symbol(location), ["linux", "macos", "windows"])
      expect team.ci.put("/apps/paint/builds/7", json.encode(whole)).status() == status
    }

    expect team.arrivals("7") == ["linux,macos,windows: click[?] save[?] write[?]"]
    expect team.location_of_save("7") == "file_posix.c:10"
    expect team.location_of_save("7", "platform=windows") == "file_win.c:80"
    expect team.location_of_save("7", "platform=linux") == "file_posix.c:10"
    expect team.location_of_save("7", "platform=macos") == "file_win.c:80"

    expect team.lead.post("/apps/paint/excuses", excuse_body(short_chain, ["linux"], "7")).status()
      == 201
    expect team.arrivals("7") == ["macos,windows: click[?] save[?] write[?]"]
    expect team.location_of_save("7") == "file_win.c:80"

    for sent in [linux, windows] { expect team.send_part("8", sent).status() == 201 }
    expect team.arrivals("8") == ["windows: click[?] save[?] write[?]"]
    expect team.location_of_save("8") == "file_win.c:80"
  })
}

// It was sent as windows's part and then linux's, before locations had platforms.
test "a stored build's locations count as given for all the platforms that it had" {
  graph = bytes.encode(uploads.read(saving_at("file_win.c:80", ["linux", "windows"])))
  inserts: List<Sql> = [
    "insert into app (name) values ('paint')",
    "insert into account (name, role) values ('old', 'builder')",
    """
      insert into build (app_id, name, platforms, function_count, call_count, uploaded_by, graph)
      select id, '7', array['linux', 'windows'], 3, 2, 'old', {graph} from app
      """,
  ]
  test_db.run(main, database.Migrations.steps[..5], inserts: inserts, () => {
    team = add_team()
    expect team.location_of_save("7") == "file_win.c:80"
    expect team.send_part("7", saving_at("file_posix.c:10", ["linux"])).status() == 200
    for sent in [saving_at("file_mac.c:5", ["macos"]), saving_at(none, ["bsd"])] {
      expect team.send_part("7", sent).status() == 201
    }

    expect team.location_of_save("7") == "file_win.c:80"
    expect team.lead.post("/apps/paint/excuses", excuse_body(short_chain, ["linux"], "7")).status()
      == 201
    expect team.location_of_save("7") == "file_mac.c:5"
  })
}

test "sixteen parts at once are all kept, and a seventeenth is refused" {
  with_team(team => {
    statuses = tasks.map_index(16, i => team.send_part("10", part_l(["p{i}"])).status())
    expect statuses == List.filled(16, 201)
    expect team.send_part("10", part_l(["p16"])).status() == 400

    listed = team.dev.get("/apps/paint/builds")
    expect listed.int_at("items.0.platforms.size") == 16
    expect listed.int_at("items.0.function_count") == 3 and listed.int_at("items.0.call_count") == 2
    expect team.report("10").int_at("causes.0.chains.0.platforms.size") == 16
  })
}

test "of two parts at once that can't both be added, just one is" {
  (has_build, rival) = (each(false, true), each(:has_platform, model.PartAnswer.slow_differs))
  with_team(team => {
    if has_build { team.send("7", part_of(["interface:click"], ["bsd"])) }
    parts = [
      part_l(),
      if rival == :has_platform {
        part_of(windows_calls, ["linux"])
      } else {
        with_function(part_w(), UploadedFunction { name: "write" })
      },
    ]
    replies = simulate(only: [], () => tasks.map_index(2, i => team.send_part("7", parts[i])))
    winner = Int(replies[1].status() == 201)
    expect replies[1 - winner].text_at("code") == rival.name
    expect team.dev.get("/apps/paint/builds").json_at("items") == "[{replies[winner].body}]"
    expect team.send_part("7", parts[winner]).status() == 200
  })
}

test "a part doesn't bring back a build that's replaced while it's being merged" {
  with_team(team => {
    team.send("7", part_l())
    replacement = part_of(["interface:click"], ["linux"])
    statuses = simulate(only: [], () => tasks.map_index(2, i => {
      if i == 0 { return team.send_part("7", part_w()).status() }
      expect team.ci.delete("/apps/paint/builds/7").status() == 204
      team.ci.put("/apps/paint/builds/7", json.encode(replacement)).status()
    }))

    expect statuses[0] == 201 and not team.report("7").contains("write")
  })
}

test "no accepted part is lost, and a retry adds none twice, whatever fails" {
  set_time_limit(120s)
  with_team(team => {
    parts = [part_l(), part_w()]
    replies = simulate(() => tasks.map_index(2, i => team.send_part("7", parts[i])))
    for at, reply in replies {
      status = team.send_part("7", parts[at]).status()
      expect status == 200 or (status == 201 and reply.end is not :status(201))
    }

    expect team.put_both("7") == 200
  })
}

// Such a part would have the baseline cover routes that no lead has accepted.
test "a part can't add a route to the baseline's build" {
  with_two_parts(team => {
    expect team.set_baseline("7").status() == 200
    team.send("8", part_l(["macos"]))
    expect team.lead.post("/apps/paint/excuses", excuse_body(short_chain, ["macos"], "8")).status()
      == 201
    refusal = team.send_part("7", part_l(["macos"]))
    expect refusal.status() == 409 and refusal.text_at("code") == "is_baseline"
    expect team.send_part("7", part_w()).status() == 200 and team.put_both("7") == 200

    harmless = part_of(["interface:click", "click background:save", "save write"], ["bsd"])
    expect team.send_part("7", harmless).status() == 201
    expect team.send_part("8", part_l(["bsd"])).status() == 201
    expect team.arrivals("8") == ["bsd: click[] save[bsd] write[]"]

    expect team.lead.delete(baseline_path).status() == 204
    expect team.send_part("7", part_l(["macos"])).status() == 201
  })
}

test "a part isn't saved for a build that becomes the baseline while it's being merged" {
  with_team(team => {
    team.send("7", part_l())
    team.send("8", part_w())
    answers = simulate(only: [], () => tasks.map_index(2, i => {
      if i == 0 { return team.send_part("7", part_w()).status() == 201 }
      expect team.set_baseline("7").status() == 200
      team.is_clean("8")
    }))

    // What's covered hasn't changed since the lead was answered.
    expect answers[0] == answers[1] and team.is_clean("8") == answers[1]
  })
}

test "a move isn't saved for a build that gains a part while it's being checked" {
  with_team(team => {
    for build in ["6", "7"] { team.send(build, part_l()) }
    expect team.set_baseline("6").status() == 200
    statuses = simulate(only: [], () => tasks.map_index(2, i => {
      if i == 0 { team.set_baseline("7").status() } else { team.send_part("7", part_w()).status() }
    }))

    expect statuses is [200, 409] | [409, 201]
  })
}

test "a part that has several faults is refused for the one that's checked first" {
  with_team(team => {
    sixteen = List.filled_by(16, n => Name("p{n}"))
    slow_save = UploadedFunction { name: "save", slow: :disk }
    team.send("1", saving_on(sixteen))
    expect team.set_baseline("1").status() == 200

    differing = team.send_part("1", with_function(saving_on(["linux"]), slow_save))
    expect differing.status() == 409 and differing.text_at("code") == "slow_differs"

    overlapping = team.send_part("1", saving_on(["linux", "p0"]))
    expect overlapping.status() == 409 and overlapping.text_at("code") == "has_platform"

    one_too_many = team.send_part("1", saving_on(["linux"]))
    expect one_too_many.status() == 400 and one_too_many.text_at("code") == "invalid_build"
    expect not one_too_many.contains(`"field"`)

    invalid = team.send_part("1", with_function(saving_on(sixteen + [Name("linux")]), slow_save))
    expect invalid.status() == 400 and invalid.text_at("code") == "invalid_build"
    expect invalid.text_at("field") == "platforms"
  })
}

test "a deleted build's locations don't pass to the next build of that name" {
  with_team(team => {
    first = team.send_part("1", saving_at("old.c:1", ["linux"]))
    expect first.status() == 201
    expect team.send_part("1", saving_at("win.c:2", ["windows"])).status() == 201
    expect team.ci.delete("/apps/paint/builds/1").status() == 204

    again = team.send_part("1", saving_at(none, ["windows"]))
    expect again.status() == 201 and again.int_at("id") != first.int_at("id")
    expect again.json_at("platforms") == `["windows"]`
    expect team.report("1").json_at("causes.0.chains.0.steps.1")
      == `{"function":"save","via":"direct","thread":"interface"}`

    expect team.send_part("1", saving_at("new.c:3", ["linux"])).status() == 201
    expect team.location_of_save("1", "platform=windows") == "new.c:3"
  })
}

// ## The platforms that a verdict needs

test "a build whose part was refused gets no verdict that needs that platform" {
  with_team(team => {
    harmless = with_function(part_l(), UploadedFunction { name: "write" })
    expect team.send_part("7", harmless).status() == 201
    expect team.send_part("7", part_l(["windows"])).text_at("code") == "slow_differs"
    expect team.is_clean("7")

    for rest in ["", "&baseline=ignore"] {
      expect team.verdict("7", "needs=linux{rest}").body == team.verdict("7").body
      refusal = team.verdict("7", "needs=linux,windows,macos{rest}")
      expect refusal.status() == 409 and refusal.text_at("code") == "missing_platform"
      expect ["linux", "windows", "macos"].map(name => refusal.text_at("error").contains(name))
        == [false, true, true]
    }

    for query in [
      "needs=", "needs", "needs=linux,", "needs=,linux", "needs=linux,+windows", "needs=a/b",
      "needs=%ff", "needs=windows&needs=linux", "needs=linux&needs=linux", "need=windows",
      "platform=windows", "platform=", "Needs=windows", "needs=linux&windows", "=windows",
      "needs=linux;needs=windows", "baseline=ignore&baseline=ignore",
    ] {
      expect team.verdict("7", query).status() == 400
    }
  })
}

test "once the platforms that it needs have arrived, a verdict is about the whole build" {
  with_team(team => {
    expect team.send_part("7", part_of(["interface:main"], ["linux"])).status() == 201
    expect team.verdict("7", "needs=linux,windows").status() == 409

    expect team.send_part("7", part_of(["interface:main", "main write"], ["windows"])).status()
      == 201
    for needs in ["linux,windows", "linux", "windows,linux,linux", "linux%2Cwindows"] {
      verdict = team.verdict("7", "needs={needs}")
      expect verdict.status() == 200 and verdict.json_at("is_clean") == "false"
      expect verdict.json_at("platforms")
        == `[{"platform":"linux","causes":0},{"platform":"windows","causes":1}]`
    }

    expect team.verdict("8", "needs=linux").status() == 404
  })
}

test "a verdict names each missing platform once, and checks its query before its build" {
  with_team(team => {
    team.send("1", many_causes())
    refusal = team.verdict("1", "needs=windows,bsd,windows,linux")
    expect refusal.status() == 409 and refusal.text_at("error").ends_with(": windows, bsd")
    for query in ["needs=", "need=linux"] { expect team.verdict("2", query).status() == 400 }
  })
}

// ## Against the model

// The two apps have much the same chains, so an excuse that strayed into the other would show.
test "from uploads and excuses to reports and verdicts, the server agrees with the model" (
  seed: u64,
) {
  set_time_limit(120s)
  with_team(team => {
    expect add_app("mail").status() == 201
    var rng = random.new(seed)
    base = model.random_upload(edit rng)
    var mirrors = ["paint", "mail"].map(app => Mirror { team, app, base })
    for turn in 0..32 {
      edit mirror = mirrors[Int(turn % 4 == 3)]
      mirror.act(edit rng)
      mirror.expect_agreement(edit rng)
    }

    kill()
    start([])
    for mirror in mirrors { mirror.expect_agreement(edit rng) }
  })
}

test "a build that's sent in parts agrees with the model after each, and once it has excuses" (
  seed: u64,
) {
  with_team(team => {
    var rng = random.new(seed)
    var mirror = Mirror { team, app: "paint", base: model.random_upload(edit rng) }
    mirror.send_in_parts(edit rng)
    for _ in 0..4 {
      mirror.act(edit rng)
      mirror.expect_agreement(edit rng)
    }
  })
}

// ## Quotas

// `fill` adds excuses to "paint", until just one more fits.
fn expect_room_for_one_excuse(fill: Sql) {
  inserts: List<Sql> = [
    "insert into app (name) values ('paint')",
    "insert into account (name, role) values ('old', 'lead')",
    fill,
  ]
  test_db.run(main, database.Migrations.steps, inserts: inserts, () => {
    team = add_team()
    team.upload("1", [click_saves, save_writes])
    id = team.excuse(short_chain, ["linux"]).int_at("id")
    expect team.excuse(short_chain, ["windows"]).text_at("code") == "too_many_excuses"
    expect team.lead.delete("/apps/paint/excuses/{id}").status() == 204

    // Of two that ask for the last place at once, one gets it.
    platforms: List<Text> = ["linux", "windows"]
    statuses = tasks.map_index(2, i => team.excuse(short_chain, [platforms[i]]).status())
    expect statuses.sorted() == [201, 409]
  })
}

test "an app has room for 20,000 excuses" {
  expect_room_for_one_excuse("""
    insert into excuse (app_id, steps, slow, platforms, reason, build, excused_by)
    select id, '[]', 'disk', array['linux'], 'Old', '0', 'old' from app, generate_series(1, 19999)
    """)
}

test "an app has room for 32 MiB of excused steps" {
  expect_room_for_one_excuse("""
    insert into excuse (app_id, steps, slow, platforms, reason, build, excused_by)
    select id, rpad('[]', (32 << 20) - 200), 'disk', array['linux'], 'Old', '0', 'old' from app
    """)
}

// ## Every route

fn set_up_team(name: Str) -> Customer {
  team = Team {
    ci: add_account("{name}-ci", :builder),
    dev: add_account("{name}-dev", :developer),
    lead: add_account("{name}-lead", :lead),
  }

  expect add_app(name).status() == 201
  build = "/apps/{name}/builds/1"
  expect team.ci.put(build, paint_with([click_saves, save_writes])).status() == 201
  expect team.ci.post("/apps/{name}/builds/2/parts", json.encode(part_l())).status() == 201
  expect team.lead.post("/apps/{name}/excuses", excuse_body(short_chain, ["linux"])).status() == 201
  expect team.ci.put("/apps/{name}/builds/0", paint_with([])).status() == 201
  expect team.lead.put("/apps/{name}/baseline", baseline_body("0")).status() == 200
  for path in [
    "/apps/{name}/baseline",
    "/apps/{name}/builds",
    "/apps/{name}/excuses",
    "{build}/report?entry=click",
    "{build}/verdict?needs=linux",
  ] {
    expect team.dev.get(path).status() == 200 and anonymous().get(path).status() == 401
  }

  Customer {
    people: [team.lead, team.ci, team.dev],
    staff: [admin()],
    staff_only: ["/accounts/*", "POST /apps"],
    refused: [(team.dev, "POST PUT PATCH DELETE /*")],
    never_changes: [
      ([team.ci, team.dev], "select * from excuse"),
      ([team.ci, team.dev], "select * from baseline"),
      ([team.lead, team.dev], "select id, md5(graph) from build"),
    ],
  }
}

// This finds each route by itself, so it covers those that are added later.
test "no route lets a role change what it mayn't" {
  set_time_limit(5m)
  access_test.run(with_server, set_up_team, [:shared("/*")], read_rows: test_db.rows)
}
