// Builds that are sent a few platforms at a time.
import json
import keys { KeyChecks }
import tasks
import server/scenarios { Reply }
import /src/main { with_team }
import /src/model
import /src/names { Name }
import /src/samples { build_of, saving_chain, saving_on, syncing_calls, syncing_on, with_function }
import /src/teams { Team, add_account, add_app, admin, baseline_path }
import /src/uploads { UploadedFunction }

with scenarios
with Keys, KeyChecks = teams.server_keys()

// A build's platforms, and its counts of functions and calls.
fn summary(build: Reply) -> Text {
  "{build.json_at("platforms")} {build.int_at("function_count")} {build.int_at("call_count")}"
}

// The status of a PUT of the two parts below, written as one upload.
fn Team.put_whole(self, build: Str) -> Int {
  whole = build_of([
    "interface:main",
    "main save",
    "save write @linux",
    "main background_wait:sync @windows",
    "sync fetch @windows",
  ])
  @put(build, whole).status()
}

// Runs a scene in which build 1 has been sent as linux's saving part and windows's syncing one.
fn with_two_parts(scene: fn(Team)) {
  with_team(team => {
    for sent in [saving_on(["linux"]), syncing_on(["windows"])] {
      expect team.send_part("1", sent).status() == 201
    }

    scene(team)
  })
}

// ## Adding a part

test "a part starts a build, and another builder's part adds its platform" {
  with_team(team => {
    first = team.send_part("1", saving_on(["linux"]))
    expect first.status() == 201 and summary(first) == `["linux"] 3 2`

    scenarios.wait(1m)
    second =
      Team { ..team, ci: add_account("other", :builder) }.send_part("1", syncing_on(["windows"]))
    expect second.status() == 201 and summary(second) == `["linux","windows"] 5 4`
    for field in ["id", "uploaded_by", "uploaded_at"] {
      expect second.json_at(field) == first.json_at(field)
    }

    expect team.dev.get("/apps/paint/builds").json_at("items") == "[{second.body}]"
    expect team.chains("1") == ["windows: main sync fetch", "linux: main save write"]
    expect team.put_whole("1") == 200
    expect team.put("1", saving_on(["linux"])).status() == 409

    expect team.ci.post("/apps/mail/builds/1/parts", json.encode(saving_on(["linux"]))).status()
      == 404
    expect add_app("mail").status() == 201
    expect summary(team.ci.post("/apps/mail/builds/1/parts", json.encode(saving_on(["macos"]))))
      == `["macos"] 3 2`
    expect team.put_whole("1") == 200
  })
}

test "a part may follow a PUT, or arrive at the same moment as another" {
  with_two_parts(team => {
    team.upload("2", syncing_on(["windows"]))
    expect team.send_part("2", saving_on(["linux"])).status() == 201

    parts = [saving_on(["linux"]), syncing_on(["windows"])]
    statuses =
      simulate(only: [], () => tasks.map_index(2, i => team.send_part("3", parts[i]).status()))
    expect statuses == [201, 201]
    for build in ["2", "3"] { expect team.report(build).body == team.report("1").body }
  })
}

// ## Retries and refusals

test "a part for a platform that the build has is a retry or is refused, and changes nothing" {
  with_two_parts(team => {
    before = team.dev.get("/apps/paint/builds").json_at("items.0")
    located =
      with_function(syncing_on(["windows"]), UploadedFunction { name: "save", location: "doc.c:1" })
    for sent in [syncing_on(["windows"]), located] {
      again = team.send_part("1", sent)
      expect again.status() == 200 and again.body == before
    }

    for sent in [
      build_of(syncing_calls.filter(line => line != "sync fetch"), ["windows"]),
      saving_on(["linux", "macos"]),
      saving_on(["linux", "windows"]),
      with_function(saving_on(["linux"]), UploadedFunction { name: "unused" }),
    ] {
      refusal = team.send_part("1", sent)
      expect refusal.status() == 409 and refusal.text_at("code") == "has_platform"
    }

    expect team.dev.get("/apps/paint/builds").json_at("items.0") == before
    expect team.put_whole("1") == 200
  })
}

test "a part is refused if it disagrees on what's slow, is invalid or isn't a builder's" {
  with_two_parts(team => {
    for sent in [saving_on(["macos"]), saving_on(["linux"])] {
      for function in [
        UploadedFunction { name: "write", slow: :network },
        UploadedFunction { name: "write" },
        UploadedFunction { name: "save", slow: :disk },
      ] {
        refusal = team.send_part("1", with_function(sent, function))
        expect refusal.status() == 409 and refusal.text_at("code") == "slow_differs"
        expect refusal.text_at("error").contains(function.name)
      }
    }

    var unlisted = saving_on(["macos"])
    unlisted.functions.retain(function => function.name != "save")
    expect team.send_part("1", unlisted).status() == 400
    for client in [team.lead, team.dev, admin()] {
      expect client.post("/apps/paint/builds/1/parts", json.encode(saving_on(["macos"]))).status()
        == 403
    }

    expect team.put_whole("1") == 200
  })
}

test "slow_differs names its function, whatever that's called" {
  name: Text = each(`operator""_kb<'a', \>`, "é 保存 🖌\n\t", "x".repeat(4096))
  with_team(team => {
    team.upload("1", with_function(saving_on(["linux"]), UploadedFunction { name }))
    slow = with_function(syncing_on(["windows"]), UploadedFunction { name, slow: :disk })
    expect team.send_part("1", slow).text_at("error").contains(name)
  })
}

// Such a part would have the baseline cover routes that no lead has accepted.
test "a part can't add a route to the baseline's build" {
  with_two_parts(team => {
    expect team.set_baseline("1").status() == 200
    team.upload("2", saving_on(["macos"]))
    expect team.excuse("2", saving_chain, ["macos"]).status() == 201
    refusal = team.send_part("1", saving_on(["macos"]))
    expect refusal.status() == 409 and refusal.text_at("code") == "is_baseline"
    expect team.send_part("1", syncing_on(["windows"])).status() == 200
      and team.put_whole("1") == 200

    harmless = build_of(["interface:main", "main background:save", "save write"], ["bsd"])
    expect team.send_part("1", harmless).status() == 201
    expect team.send_part("2", saving_on(["bsd"])).status() == 201
    expect team.arrivals("2") == ["bsd: main[] save[bsd] write[]"]

    expect team.lead.delete(baseline_path).status() == 204
    expect team.send_part("1", saving_on(["macos"])).status() == 201
  })
}

test "a part that has several faults is refused for the one that's checked first" {
  with_team(team => {
    sixteen = List.filled_by(16, n => Name("p{n}"))
    slow_save = UploadedFunction { name: "save", slow: :disk }
    team.upload("1", saving_on(sixteen))
    expect team.set_baseline("1").status() == 200

    differing = team.send_part("1", with_function(saving_on(["linux"]), slow_save))
    expect differing.status() == 409 and differing.text_at("code") == "slow_differs"

    overlapping = team.send_part("1", saving_on(["linux", "p0"]))
    expect overlapping.status() == 409 and overlapping.text_at("code") == "has_platform"

    one_too_many = team.send_part("1", saving_on(["linux"]))
    expect one_too_many.status() == 400 and one_too_many.text_at("code") == "invalid_build"
    expect not one_too_many.contains(`"field"`)

    invalid = team.send_part("1", with_function(saving_on(sixteen + [Name("linux")]), slow_save))
    expect invalid.status() == 400 and invalid.text_at("code") == "invalid_build"
    expect invalid.text_at("field") == "platforms"
  })
}

// ## Races and faults

test "sixteen parts at once are all kept, and a seventeenth is refused" {
  with_team(team => {
    statuses = tasks.map_index(16, i => team.send_part("1", saving_on(["p{i}"])).status())
    expect statuses == List.filled(16, 201)
    expect team.send_part("1", saving_on(["p16"])).status() == 400

    listed = team.dev.get("/apps/paint/builds")
    expect listed.int_at("items.0.platforms.size") == 16
    expect listed.int_at("items.0.function_count") == 3 and listed.int_at("items.0.call_count") == 2
    expect team.report("1").int_at("causes.0.chains.0.platforms.size") == 16
  })
}

test "of two parts at once that can't both be added, just one is" {
  (has_build, rival) = (each(false, true), each(:has_platform, model.PartAnswer.slow_differs))
  with_team(team => {
    if has_build { team.upload("1", build_of(["interface:main"], ["bsd"])) }
    parts = [
      saving_on(["linux"]),
      if rival == :has_platform {
        syncing_on(["linux"])
      } else {
        with_function(syncing_on(["windows"]), UploadedFunction { name: "write" })
      },
    ]
    replies = simulate(only: [], () => tasks.map_index(2, i => team.send_part("1", parts[i])))
    winner = Int(replies[1].status() == 201)
    expect replies[1 - winner].text_at("code") == rival.name
    expect team.dev.get("/apps/paint/builds").json_at("items") == "[{replies[winner].body}]"
    expect team.send_part("1", parts[winner]).status() == 200
  })
}

test "a part doesn't bring back a build that's replaced while it's being merged" {
  with_team(team => {
    team.upload("1", saving_on(["linux"]))
    replacement = build_of(["interface:main"], ["linux"])
    statuses = simulate(only: [], () => tasks.map_index(2, i => {
      if i == 0 { return team.send_part("1", syncing_on(["windows"])).status() }
      expect team.ci.delete("/apps/paint/builds/1").status() == 204
      team.put("1", replacement).status()
    }))

    expect statuses[0] == 201 and not team.report("1").contains("write")
  })
}

test "a part isn't saved for a build that becomes the baseline while it's being merged" {
  with_team(team => {
    team.upload("1", saving_on(["linux"]))
    team.upload("2", syncing_on(["windows"]))
    answers = simulate(only: [], () => tasks.map_index(2, i => {
      if i == 0 {
        return team.send_part("1", syncing_on(["windows"])).status() == 201
      }

      expect team.set_baseline("1").status() == 200
      team.is_clean("2")
    }))

    // What's covered hasn't changed since the lead was answered.
    expect answers[0] == answers[1] and team.is_clean("2") == answers[1]
  })
}

test "no accepted part is lost, and a retry adds none twice, whatever fails" {
  set_time_limit(120s)
  with_team(team => {
    parts = [saving_on(["linux"]), syncing_on(["windows"])]
    replies = simulate(() => tasks.map_index(2, i => team.send_part("1", parts[i])))
    for at, reply in replies {
      status = team.send_part("1", parts[at]).status()
      expect status == 200 or (status == 201 and reply.end is not :status(201))
    }

    expect team.put_whole("1") == 200
  })
}
