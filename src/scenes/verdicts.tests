// Whether a build is clean, and what else its verdict says.
import json
import keys { KeyChecks }
import sql
import server/scenarios { kill, start }
import /src/main { with_old_data, with_team }
import /src/samples {
  build_of, looping_chain, many_causes, saving, saving_chain, saving_on, with_function,
}
import /src/teams
import /src/uploads { UploadedFunction }

with scenarios
with Keys, KeyChecks = teams.server_keys()

test "a build is clean only once every chain is excused on every platform" {
  with_team(team => {
    team.upload("1", saving(["main write"]))
    expect team.excuse("1", "interface:main write").status() == 201
    expect team.excuse("1", saving_chain, ["windows"]).status() == 201
    expect not team.is_clean("1")
    expect team.verdict("1").json_at("platforms")
      == `[{"platform":"linux","causes":1},{"platform":"windows","causes":0}]`

    expect team.excuse("1", saving_chain, ["linux"]).status() == 201
    kill()
    start([])
    expect team.is_clean("1")

    team.upload("2", saving(["main write", "main autosave", "autosave save"]))
    expect not team.is_clean("2") and team.verdict("3").status() == 404
  })
}

test "a verdict names the excuses whose chains have been fixed" {
  with_team(team => {
    team.upload("1", saving(["main write"]))
    fixed = team.excuse("1", saving_chain).int_at("id")
    expect team.excuse("1", "interface:main write").status() == 201
    expect team.verdict("1").json_at("unused_excuses") == "[]"

    team.upload("2", build_of([
      "interface:main",
      "main background:save",
      "save write",
      "main write",
    ]))
    expect team.verdict("2").json_at("unused_excuses") == "[{fixed}]"
    expect team.is_clean("2")
  })
}

// Such excuses were once accepted, so a database may still have them.
test "a verdict names a saved excuse that goes round a recursion" {
  steps = json.encode(samples.chain_of(looping_chain).steps)
  fill: Sql = """
    insert into excuse (app_id, steps, slow, platforms, reason, build, excused_by)
    select id, {steps}, 'disk', array['linux'], 'Old', '0', 'old' from app
    """
  with_old_data(fill, team => {
    team.upload("1", saving(["save save"]))
    id = team.dev.get("/apps/paint/excuses").int_at("items.0.id")
    expect team.verdict("1").json_at("unused_excuses") == "[{id}]"
    expect not team.is_clean("1")
  })
}

// ## The platforms that a verdict needs

test "a build whose part was refused gets no verdict that needs that platform" {
  with_team(team => {
    harmless = with_function(saving_on(["linux"]), UploadedFunction { name: "write" })
    expect team.send_part("1", harmless).status() == 201
    expect team.send_part("1", saving_on(["windows"])).text_at("code") == "slow_differs"
    expect team.is_clean("1")

    for rest in ["", "&baseline=ignore"] {
      expect team.verdict("1", "needs=linux{rest}").body == team.verdict("1").body
      refusal = team.verdict("1", "needs=linux,windows,macos{rest}")
      expect refusal.status() == 409 and refusal.text_at("code") == "missing_platform"
      expect ["linux", "windows", "macos"].map(name => refusal.text_at("error").contains(name))
        == [false, true, true]
    }

    for query in [
      "needs=", "needs", "needs=linux,", "needs=,linux", "needs=linux,+windows", "needs=a/b",
      "needs=%ff", "needs=windows&needs=linux", "needs=linux&needs=linux", "need=windows",
      "platform=windows", "platform=", "Needs=windows", "needs=linux&windows", "=windows",
      "needs=linux;needs=windows", "baseline=ignore&baseline=ignore",
    ] {
      expect team.verdict("1", query).status() == 400
    }
  })
}

test "once the platforms that it needs have arrived, a verdict is about the whole build" {
  with_team(team => {
    expect team.send_part("1", build_of(["interface:main"], ["linux"])).status() == 201
    expect team.verdict("1", "needs=linux,windows").status() == 409

    expect team.send_part("1", build_of(["interface:main", "main write"], ["windows"])).status()
      == 201
    for needs in ["linux,windows", "linux", "windows,linux,linux", "linux%2Cwindows"] {
      verdict = team.verdict("1", "needs={needs}")
      expect verdict.status() == 200 and verdict.json_at("is_clean") == "false"
      expect verdict.json_at("platforms")
        == `[{"platform":"linux","causes":0},{"platform":"windows","causes":1}]`
    }

    expect team.verdict("2", "needs=linux").status() == 404
  })
}

test "a verdict names each missing platform once, and checks its query before its build" {
  with_team(team => {
    team.upload("1", many_causes())
    refusal = team.verdict("1", "needs=windows,bsd,windows,linux")
    expect refusal.status() == 409 and refusal.text_at("error").ends_with(": windows, bsd")
    for query in ["needs=", "need=linux"] { expect team.verdict("2", query).status() == 400 }
  })
}
