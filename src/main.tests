// A scene runs the real server beside its own database, on a simulated network and clock. Those
// here take in the whole service, and scenes/ has a file for each subject.
import json
import random
import sql
import server/access_test { Customer }
import server/db { Schema }
import server/scenarios { anonymous, kill, start }
import server/test_db
import ./mirror { Mirror }
import ./model
import ./samples { idle, saving, saving_chain, saving_on }
import ./teams { Team, add_app, add_team, admin, baseline_body, excuse_body }

with scenarios
with Keys, KeyChecks = teams.server_keys()

// ## Starting a scene

pub fn with_server(scene: fn()) { test_db.run(main, database.Migrations.steps, scene) }

// Runs a scene that has the app "paint", and an account in each role.
pub fn with_team(scene: fn(Team)) {
  with_server(() => {
    expect add_app("paint").status() == 201
    scene(add_team())
  })
}

// Runs a scene on a database that the first `step_count` migrations made. It has the app "paint",
// an account "old", and whatever `fill` adds.
pub fn with_old_data(
  fill: Sql,
  step_count: Size = database.Migrations.steps.size,
  scene: fn(Team),
) {
  inserts: List<Sql> = [
    "insert into app (name) values ('paint')",
    "insert into account (name, role) values ('old', 'lead')",
    fill,
  ]
  steps = database.Migrations.steps[..step_count]
  test_db.run(main, steps, inserts: inserts, () => scene(add_team()))
}

// ## Against the model

// The two apps have much the same chains, so an excuse that strayed into the other would show.
test "from uploads and excuses to reports and verdicts, the server agrees with the model" (
  seed: u64,
) {
  set_time_limit(120s)
  with_team(team => {
    expect add_app("mail").status() == 201
    var rng = random.new(seed)
    base = model.random_upload(edit rng)
    var mirrors = ["paint", "mail"].map(app => Mirror { team, app, base })
    for turn in 0..32 {
      edit mirror = mirrors[Int(turn % 4 == 3)]
      mirror.act(edit rng)
      mirror.expect_agreement(edit rng)
    }

    kill()
    start([])
    for mirror in mirrors { mirror.expect_agreement(edit rng) }
  })
}

test "a build that's sent in parts agrees with the model after each, and once it has excuses" (
  seed: u64,
) {
  with_team(team => {
    var rng = random.new(seed)
    var mirror = Mirror { team, app: "paint", base: model.random_upload(edit rng) }
    mirror.send_in_parts(edit rng)
    for _ in 0..4 {
      mirror.act(edit rng)
      mirror.expect_agreement(edit rng)
    }
  })
}

// ## Every route

fn set_up_team(name: Str) -> Customer {
  team = add_team(prefix: "{name}-")
  expect add_app(name).status() == 201
  build = "/apps/{name}/builds/1"
  team.upload("1", saving(), app: name)
  expect team.ci.post("/apps/{name}/builds/2/parts", json.encode(saving_on(["linux"]))).status()
    == 201
  expect team.lead.post("/apps/{name}/excuses", excuse_body("1", saving_chain, ["linux"])).status()
    == 201
  team.upload("0", idle(), app: name)
  expect team.lead.put("/apps/{name}/baseline", baseline_body("0")).status() == 200
  for path in [
    "/apps/{name}/baseline",
    "/apps/{name}/builds",
    "/apps/{name}/excuses",
    "{build}/report?entry=main",
    "{build}/verdict?needs=linux",
  ] {
    expect team.dev.get(path).status() == 200 and anonymous().get(path).status() == 401
  }

  Customer {
    people: [team.lead, team.ci, team.dev],
    staff: [admin()],
    staff_only: ["/accounts/*", "POST /apps"],
    refused: [(team.dev, "POST PUT PATCH DELETE /*")],
    never_changes: [
      ([team.ci, team.dev], "select * from excuse"),
      ([team.ci, team.dev], "select * from baseline"),
      ([team.lead, team.dev], "select id, md5(graph) from build"),
    ],
  }
}

// This finds each route by itself, so it covers those that are added later.
test "no route lets a role change what it mayn't" {
  set_time_limit(5m)
  access_test.run(with_server, set_up_team, [:shared("/*")], read_rows: test_db.rows)
}
