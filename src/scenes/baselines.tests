// Setting and moving an app's baseline, and what it covers.
import keys { KeyChecks }
import tasks
import server/scenarios { anonymous }
import /src/main { with_team }
import /src/samples {
  legacy, legacy_with_new_callers, legacy_with_new_waits, legacy_without, saving, saving_on,
  syncing_on,
}
import /src/teams { add_account, add_app, admin, baseline_body, baseline_path }

with scenarios
with Keys, KeyChecks = teams.server_keys()

// ## Setting it

test "a lead sets and removes an app's baseline, and anyone who's signed in can read it" {
  with_team(team => {
    team.upload("1", saving())
    expect team.dev.get(baseline_path).status() == 404
    set = team.set_baseline("1")
    expect set.status() == 200 and set.text_at("build") == "1"
    expect set.text_at("reason") == "Old debt" and set.text_at("set_by") == "lead"

    for client in [team.dev, team.ci, admin()] {
      expect client.put(baseline_path, baseline_body("1")).status() == 403
      expect client.delete(baseline_path).status() == 403
      expect client.get(baseline_path).body == set.body
    }

    expect anonymous().get(baseline_path).status() == 401
    expect add_app("mail").status() == 201 and team.dev.get("/apps/mail/baseline").status() == 404
    expect team.lead.put("/apps/mail/baseline", baseline_body("1")).status() == 404
    expect team.lead.delete("/apps/mail/baseline").status() == 404

    scenarios.wait(1m)
    again = add_account("bo", :lead).put(baseline_path, `{"build":"1","reason":"Still old"}`)
    expect again.text_at("reason") == "Still old" and again.text_at("set_by") == "bo"
    expect again.text_at("set_at") > set.text_at("set_at")

    expect team.lead.delete(baseline_path).status() == 204
    expect team.lead.delete(baseline_path).status() == 404
    expect team.dev.get(baseline_path).status() == 404
  })
}

test "a baseline takes one of the app's builds and a reason, and no unknown field" {
  with_team(team => {
    team.upload("1", saving())
    for body in [
      `{"build":"1"}`,
      `{"reason":"Old"}`,
      `{"build":"a/b","reason":"Old"}`,
      `{"build":"1","reason":" "}`,
      `{"build":"1","reason":"\u0000"}`,
      baseline_body("1").replace("Old debt", "x".repeat(2001)),
      `{"build":"1","reason":"Old","accept_new":"yes"}`,
      `{"build":"1","reason":"Old","platforms":["linux"]}`,
    ] {
      expect team.lead.put(baseline_path, body).status() == 400
    }

    expect team.set_baseline("2").status() == 404
    expect team.lead.put("/apps/mail/baseline", baseline_body("1")).status() == 404
    expect team.dev.get(baseline_path).status() == 404
  })
}

test "a lead whose token is revoked can't remove the baseline, which stands" {
  with_team(team => {
    team.upload("1", saving_on(["linux"]))
    expect team.set_baseline("1").status() == 200
    expect admin().delete("/accounts/lead/token").status() == 204
    expect team.lead.delete(baseline_path).status() == 401
    expect team.dev.get(baseline_path).text_at("set_by") == "lead" and team.is_clean("1")
  })
}

test "a build can't be deleted while it's the baseline, even as it's being made one" {
  with_team(team => {
    path = "/apps/paint/builds/1"
    team.upload("1", saving())
    expect team.set_baseline("1").status() == 200
    refusal = team.ci.delete(path)
    expect refusal.status() == 409 and refusal.text_at("code") == "is_baseline"
    expect team.lead.delete(baseline_path).status() == 204

    replies = simulate(only: [], () => tasks.map_index(2, i => {
      if i == 0 { team.set_baseline("1") } else { team.ci.delete(path) }
    }))

    if replies[0].status() == 200 {
      expect replies[1].text_at("code") == "is_baseline" and team.verdict("1").status() == 200
    } else {
      expect replies[0].status() == 404 and replies[1].status() == 204
    }
  })
}

// ## What it covers

const one_and_two_causes: Str =
  `[{"platform":"linux","causes":1},{"platform":"windows","causes":2}]`

test "a baseline covers its build's routes in its own app, unless it's ignored" {
  with_team(team => {
    team.upload("1", legacy())
    without = (team.report("1").body, team.verdict("1").body)
    expect team.set_baseline("1").status() == 200
    expect team.is_clean("1") and team.verdict("1").text_at("baseline") == "1"
    expect team.report("1").body == `{"causes":[],"baseline":"1"}`

    ignoring = team.dev.get("/apps/paint/builds/1/verdict?baseline=ignore")
    expect ignoring.json_at("baseline") == "null"
    expect ignoring.json_at("platforms") == one_and_two_causes
    expect (team.report("1", "baseline=ignore").body, ignoring.body) == without
    for query in ["baseline=1", "baseline=", "baseline=IGNORE", "baseline=ignore&baseline=x"] {
      expect team.report("1", query).status() == 400
      expect team.dev.get("/apps/paint/builds/1/verdict?{query}").status() == 400
    }

    expect add_app("mail").status() == 201
    team.upload("1", legacy(), app: "mail")
    expect team.ci.get("/apps/mail/builds/1/verdict").body == without.1
  })
}

test "under a baseline, a report shows the new routes, and where each of their steps is new" {
  with_team(team => {
    team.upload("1", legacy())
    expect team.set_baseline("1").status() == 200
    both = "linux,windows"

    team.upload("2", legacy_with_new_callers())
    expect team.arrivals("2") == [
      "{both}: key[{both}] save[{both}] write[]",
      "{both}: main[] export[{both}] save[{both}] write[]",
    ]

    team.upload("3", legacy_with_new_waits())
    expect team.arrivals("3")
      == ["linux: main[] sync[linux] fetch[]", "{both}: main[] save[] write[{both}]"]

    var with_macos = legacy()
    with_macos.platforms.push("macos")
    team.upload("4", with_macos)
    expect team.arrivals("4") == ["macos: main[macos] save[macos] write[macos]"]

    team.upload("5", legacy_without("save write"))
    expect team.set_baseline("5").status() == 200
    expect team.arrivals("1") == ["{both}: main[] save[] write[{both}]"]
    expect not team.report("1", "baseline=ignore").contains("new_on")
    expect team.lead.delete(baseline_path).status() == 204
    expect not team.report("3").contains("new_on")
  })
}

// ## Moving it

test "a baseline only moves to a build with new chains once they're excused or accepted" {
  with_team(team => {
    team.upload("1", legacy())
    team.upload("2", legacy_with_new_callers())
    team.upload("3", legacy_with_new_waits())
    team.upload("4", legacy_without("save write"))
    expect team.set_baseline("1").status() == 200
    refusal = team.set_baseline("2")
    expect refusal.status() == 409 and refusal.text_at("code") == "has_new_chains"
    expect team.dev.get(baseline_path).text_at("build") == "1"

    shown = team.report("2")
    ids = [0, 1].map(at => team.paste("2", shown.json_at("causes.0.chains.{at}")).int_at("id"))
    expect team.set_baseline("2").status() == 200 and team.is_clean("1")

    // The new baseline covers what was excused, and the next one locks in a fix.
    for id in ids { expect team.withdraw(id).status() == 204 }

    expect team.is_clean("2")
    expect team.set_baseline("4").status() == 200 and not team.is_clean("1")

    expect team.set_baseline("3").status() == 409
    accepting = `{"build":"3","reason":"Old debt","accept_new":true}`
    expect team.lead.put(baseline_path, accepting).status() == 200 and team.is_clean("3")
    expect team.excuse("3", "interface:main background_wait:sync fetch", ["linux"]).status() == 201
    expect team.verdict("3").json_at("unused_excuses") == "[]"

    expect team.lead.delete(baseline_path).status() == 204
    expect team.verdict("3").json_at("platforms") == one_and_two_causes
    expect team.ci.delete("/apps/paint/builds/3").status() == 204
  })
}

// Each of the two builds has a route that the other lacks.
test "of two moves at once, one doesn't undo what the other locked in" {
  has_baseline = each(false, true)
  with_team(team => {
    team.upload("1", legacy())
    team.upload("2", legacy_without("save write"))
    team.upload("3", legacy_without("sync fetch"))
    if has_baseline { expect team.set_baseline("1").status() == 200 }

    names: List<Text> = ["2", "3"]
    statuses =
      simulate(only: [], () => tasks.map_index(2, i => team.set_baseline(names[i]).status()))
    expect statuses.sorted() == [200, 409]
    expect team.dev.get(baseline_path).text_at("build") == names[Int(statuses[1] == 200)]
  })
}

test "a move isn't saved for a build that's replaced while it's being checked" {
  with_team(team => {
    team.upload("1", legacy())
    team.upload("2", legacy())
    expect team.set_baseline("1").status() == 200
    statuses = simulate(only: [], () => tasks.map_index(2, i => {
      if i == 0 { return team.set_baseline("2").status() }
      status = team.ci.delete("/apps/paint/builds/2").status()
      if status == 204 { team.upload("2", legacy_with_new_callers()) }
      status
    }))

    expect statuses is [200, 409] | [404, 204] | [409, 204]
  })
}

test "a move isn't saved for a build that gains a part while it's being checked" {
  with_team(team => {
    for build in ["0", "1"] { team.upload(build, saving_on(["linux"])) }
    expect team.set_baseline("0").status() == 200
    statuses = simulate(only: [], () => tasks.map_index(2, i => {
      if i == 0 {
        team.set_baseline("1").status()
      } else {
        team.send_part("1", syncing_on(["windows"])).status()
      }
    }))

    expect statuses is [200, 409] | [409, 201]
  })
}
