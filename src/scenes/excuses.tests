// Adding and withdrawing excuses, and what they cover.
import json
import keys { KeyChecks }
import sql
import tasks
import server/scenarios
import /src/main { with_old_data, with_team }
import /src/samples { build_of, looping_chain, saving, saving_chain, saving_on, with_function }
import /src/teams { add_account, add_app, admin, excuse_body }
import /src/uploads { UploadedFunction }

with scenarios
with Keys, KeyChecks = teams.server_keys()

// ## What an excuse covers

test "an excuse lasts into later builds, where a new route to the same function is still caught" {
  with_team(team => {
    team.upload("1", saving())
    added = team.paste("1", team.report("1").json_at("causes.0.chains.0"))
    expect added.status() == 201 and added.text_at("excused_by") == "lead"
    expect team.report("1").int_at("causes.size") == 0
    expect team.dev.get("/apps/paint/excuses").json_at("items.0") == added.body

    team.upload("2", saving(["main autosave", "autosave save"]))
    expect team.ci.delete("/apps/paint/builds/1").status() == 204
    expect team.report("2").int_at("causes.0.chains.size") == 1
    expect team.report("2").text_at("causes.0.chains.0.steps.1.function") == "autosave"

    expect team.withdraw(added.int_at("id")).status() == 204
    expect team.report("2").int_at("causes.0.chains.size") == 2
  })
}

test "an excuse doesn't cover another platform, app or kind of slow work" {
  with_team(team => {
    team.upload("1", saving())
    id = team.excuse("1", saving_chain, ["linux"]).int_at("id")
    expect team.report("1").json_at("causes.0.chains.0.platforms") == `["windows"]`

    expect add_app("mail").status() == 201
    team.upload("1", saving(), app: "mail")
    expect team.dev.get("/apps/mail/builds/1/report").int_at("causes.0.platforms.size") == 2
    expect team.dev.get("/apps/mail/excuses").int_at("items.size") == 0
    expect team.lead.delete("/apps/mail/excuses/{id}").status() == 404

    team.upload("2", with_function(saving(), UploadedFunction { name: "write", slow: :network }))
    expect team.report("2").int_at("causes.0.platforms.size") == 2
  })
}

test "an excuse lists each of its platforms once, and is unused in a build that has none of them" {
  with_team(team => {
    team.upload("1", saving_on(["linux", "windows"]))
    id = team.excuse("1", saving_chain, ["windows", "linux", "windows"]).int_at("id")
    expect team.dev.get("/apps/paint/excuses").json_at("items.0.platforms") == `["linux","windows"]`

    refusal = team.excuse("1", saving_chain, ["linux"])
    expect refusal.status() == 409 and refusal.text_at("code") == "already_excused"
    expect refusal.text_at("error").contains("Excuse {id} ")

    team.upload("2", saving_on(["macos"]))
    expect not team.is_clean("2") and team.verdict("2").json_at("unused_excuses") == "[{id}]"
  })
}

test "an excuse matches its chain through the database, whatever its functions are called" {
  name = each(`operator""_kb<'a', \>`, "\{a,b} NULL", "é 保存 🖌\n\t", "x".repeat(4096))
  with_team(team => {
    renamed = json.quote(name)
    body = json.encode(saving()).replace(`"save"`, renamed)
    expect team.ci.put("/apps/paint/builds/1", body).status() == 201
    expect team.report("1").text_at("causes.0.chains.0.steps.1.function") == name

    excuse = excuse_body("1", saving_chain).replace(`"save"`, renamed)
    expect team.post_excuse(excuse).status() == 201
    expect team.post_excuse(excuse).status() == 409
    expect team.is_clean("1")
  })
}

test "a chain that a report shows can be excused, even if its names come to megabytes" {
  names = List.filled_by(300, n => "f{n}".pad_end(4096, 'x'))
  var lines: List<Text> = ["interface:{names[0]}", "{names[299]} write"]
  for n in 0..299 { lines.push("{names[n]} {names[n + 1]}") }

  with_team(team => {
    team.upload("1", build_of(lines))
    shown = team.report("1").json_at("causes.0.chains.0")
    expect team.paste("1", shown).status() == 201
    expect team.is_clean("1")
  })
}

// ## Who may excuse, and what

test "only a lead adds or withdraws an excuse" {
  with_team(team => {
    team.upload("1", saving())
    id = team.excuse("1", saving_chain, ["linux"]).int_at("id")
    body = excuse_body("1", saving_chain, ["windows"])
    for client in [team.dev, team.ci, admin()] {
      expect client.post("/apps/paint/excuses", body).status() == 403
      expect client.delete("/apps/paint/excuses/{id}").status() == 403
    }

    expect team.report("1").json_at("causes.0.platforms") == `["windows"]`
  })
}

test "a lead whose token is revoked can't excuse, though their earlier excuses stand" {
  with_team(team => {
    team.upload("1", saving())
    expect team.excuse("1", saving_chain, ["linux"]).status() == 201
    expect admin().delete("/accounts/lead/token").status() == 204
    expect team.excuse("1", saving_chain, ["windows"]).status() == 401
    expect team.report("1").json_at("causes.0.platforms") == `["windows"]`
  })
}

test "only a chain that offends in the build can be excused, and it takes a reason" {
  with_team(team => {
    team.upload("1", saving(["main fetch @windows"]))
    for chain in ["interface:main write", "interface:main save", "interface:main fetch"] {
      expect team.excuse("1", chain).status() == 422
    }

    expect team.excuse("1", saving_chain, ["linux", "macos"]).status() == 422
    expect team.excuse("1", saving_chain, []).status() == 400
    unexplained = excuse_body("1", saving_chain).replace("It's a small file.", " ")
    expect team.post_excuse(unexplained).status() == 400
    with_nul = excuse_body("1", saving_chain).replace("small", `\u0000`)
    expect team.post_excuse(with_nul).status() == 400
    expect team.excuse("2", saving_chain).status() == 404
    expect team.dev.get("/apps/paint/excuses").int_at("items.size") == 0
  })
}

test "a chain that goes round a recursion can't be excused, since no report has it" {
  with_team(team => {
    team.upload("1", saving(["save save"]))
    refusal = team.excuse("1", looping_chain)
    expect refusal.status() == 422 and refusal.text_at("code") == "has_loop"
    expect team.excuse("1", saving_chain).status() == 201
    expect team.is_clean("1")
  })
}

// ## Races and retries

test "when several leads excuse one chain at once, it gets one excuse on each platform" {
  with_team(team => {
    team.upload("1", saving())
    leads = [team.lead, add_account("bo", :lead), add_account("cy", :lead)]
    bodies = [
      excuse_body("1", saving_chain, ["linux"]),
      excuse_body("1", saving_chain, ["windows"]),
      excuse_body("1", saving_chain, ["linux"]),
    ]
    statuses = tasks.map_index(3, i => leads[i].post("/apps/paint/excuses", bodies[i]).status())
    expect statuses.sorted() == [201, 201, 409] and team.excuse("1", saving_chain).status() == 409
  })
}

test "a retry adds nothing twice, even if a reply is lost" {
  with_team(team => {
    _ = simulate(
      only: [:lost_reply],
      () => (team.put("1", saving()), team.excuse("1", saving_chain)),
    )
    _ = (team.put("1", saving()), team.excuse("1", saving_chain))
    expect team.dev.get("/apps/paint/builds").int_at("items.size") == 1
    expect team.dev.get("/apps/paint/excuses").int_at("items.size") == 1
    expect team.report("1").int_at("causes.size") == 0
  })
}

// ## Quotas

// `fill` adds excuses to "paint", until just one more fits.
fn expect_room_for_one_excuse(fill: Sql) {
  with_old_data(fill, team => {
    team.upload("1", saving())
    id = team.excuse("1", saving_chain, ["linux"]).int_at("id")
    expect team.excuse("1", saving_chain, ["windows"]).text_at("code") == "too_many_excuses"
    expect team.withdraw(id).status() == 204

    // Of two that ask for the last place at once, one gets it.
    platforms: List<Text> = ["linux", "windows"]
    statuses = tasks.map_index(2, i => team.excuse("1", saving_chain, [platforms[i]]).status())
    expect statuses.sorted() == [201, 409]
  })
}

test "an app has room for 20,000 excuses" {
  expect_room_for_one_excuse("""
    insert into excuse (app_id, steps, slow, platforms, reason, build, excused_by)
    select id, '[]', 'disk', array['linux'], 'Old', '0', 'old' from app, generate_series(1, 19999)
    """)
}

test "an app has room for 32 MiB of excused steps" {
  expect_room_for_one_excuse("""
    insert into excuse (app_id, steps, slow, platforms, reason, build, excused_by)
    select id, rpad('[]', (32 << 20) - 200), 'disk', array['linux'], 'Old', '0', 'old' from app
    """)
}
