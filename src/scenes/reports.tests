// A report's form, its pages and its filters.
import json
import keys { KeyChecks }
import server/scenarios { anonymous }
import /src/findings { Report }
import /src/main { with_team }
import /src/samples { build_of, many_causes, saving, with_function }
import /src/teams
import /src/uploads { UploadedFunction }

with scenarios
with Keys, KeyChecks = teams.server_keys()

test "a report shows each step's thread, and the chain's platforms" {
  with_team(team => {
    waiting = build_of(["interface:main", "main background_wait:save @linux", "save write"])
    write = UploadedFunction { name: "write", slow: :disk, location: "io.c:7" }
    team.upload("1", with_function(waiting, write))
    expect json.normalize(team.report("1").body) == json.normalize(`
      {"causes": [{
        "function": "write", "slow": "disk", "platforms": ["linux"],
        "chains": [{"platforms": ["linux"], "steps": [
          {"function": "main", "via": "interface", "thread": "interface"},
          {"function": "save", "via": "background_wait", "thread": "awaited"},
          {"function": "write", "via": "direct", "thread": "awaited", "location": "io.c:7"}]}],
        "has_more_chains": false}], "baseline": null}
      `)
    expect team.report("2").status() == 404
    expect anonymous().get("/apps/paint/builds/1/report").status() == 401
  })
}

test "unless it's told otherwise, a page has 20 causes with three chains each" {
  with_team(team => {
    team.upload("1", many_causes())
    first = json.decode<Report>(team.report("1").body)
    expect first.causes.map(cause => Text(cause.function))
      == List.filled_by(20, n => "s{n.zero_pad(2)}")
    expect first.causes.all(cause => cause.chains.size == 3 and cause.has_more_chains)

    second = team.report("1", "after={team.report("1").int_at("next")}")
    expect second.int_at("causes.size") == 1 and second.text_at("causes.0.function") == "s20"
    expect not second.contains("next")

    beyond = team.report("1", "after=1000")
    expect beyond.status() == 200 and beyond.body == `{"causes":[],"baseline":null}`
  })
}

test "a report can be paged and narrowed, but not by a name that the build lacks" {
  with_team(team => {
    team.upload("1", saving(["main fetch @windows", "main write"]))
    first = team.report("1", "limit=1")
    expect first.int_at("causes.size") == 1 and first.text_at("causes.0.function") == "fetch"

    second = team.report("1", "limit=1&chains=1&after={first.int_at("next")}")
    expect second.text_at("causes.0.function") == "write" and not second.contains("next")
    expect second.int_at("causes.0.chains.size") == 1
    expect second.json_at("causes.0.has_more_chains") == "true"

    for query in ["platform=linux", "function=write&entry=main"] {
      expect team.report("1", query).int_at("causes.size") == 1
    }

    for query in [
      "platform=macos", "entry=save", "function=save", "function=x", "chains=0", "limit=101",
    ] {
      expect team.report("1", query).status() == 400
    }
  })
}

test "a report ignores an empty filter, and a name that it doesn't read" {
  with_team(team => {
    team.upload("1", many_causes())
    for query in ["platform=&entry=&function=", "needs=windows"] {
      report = team.report("1", query)
      expect report.status() == 200 and report.body == team.report("1").body
    }
  })
}
