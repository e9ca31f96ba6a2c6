// Which location a step shows, in a build that was sent in parts.
import bytes
import keys { KeyChecks }
import sql
import server/scenarios
import /src/main { with_old_data, with_team }
import /src/names { Symbol }
import /src/samples { saving_at, saving_chain, saving_on, syncing_on }
import /src/teams { Team }
import /src/uploads

with scenarios
with Keys, KeyChecks = teams.server_keys()

fn Team.location_of_save(self, build: Str, query: Str = "") -> Text {
  @report(build, query).text_at("causes.0.chains.0.steps.1.location")
}

test "a step shows the location that was given for its chain's own platforms" {
  with_team(team => {
    windows = saving_at("file_win.c:80", ["windows"])
    linux = saving_at("file_posix.c:10", ["linux"])
    for sent in [windows, linux, saving_at(none, ["macos"])] {
      expect team.send_part("1", sent).status() == 201
    }

    expect team.send_part("1", saving_at("other.c:1", ["linux"])).status() == 200
    for (location, status) in [("file_win.c:80", 200), ("file_posix.c:10", 409)] {
      whole = saving_at(Symbol(location), ["linux", "macos", "windows"])
      expect team.put("1", whole).status() == status
    }

    expect team.chains("1") == ["linux,macos,windows: main save write"]
    expect team.location_of_save("1") == "file_posix.c:10"
    expect team.location_of_save("1", "platform=windows") == "file_win.c:80"
    expect team.location_of_save("1", "platform=linux") == "file_posix.c:10"
    expect team.location_of_save("1", "platform=macos") == "file_win.c:80"

    expect team.excuse("1", saving_chain, ["linux"]).status() == 201
    expect team.chains("1") == ["macos,windows: main save write"]
    expect team.location_of_save("1") == "file_win.c:80"

    for sent in [linux, windows] { expect team.send_part("2", sent).status() == 201 }
    expect team.chains("2") == ["windows: main save write"]
    expect team.location_of_save("2") == "file_win.c:80"
  })
}

test "an excuse doesn't reach a later part's platform, and a step shows its first platform's location" {
  with_team(team => {
    for sent in [saving_on(["linux"]), syncing_on(["windows"])] {
      expect team.send_part("1", sent).status() == 201
    }

    expect team.excuse("1", saving_chain, ["linux"]).status() == 201
    expect team.send_part("1", saving_at("doc.c:40", ["macos"])).status() == 201
    expect team.verdict("1").json_at("platforms")
      == `[{"platform":"linux","causes":0},{"platform":"macos","causes":1},{"platform":"windows","causes":1}]`

    expect team.send_part("1", saving_at("doc.c:99", ["bsd"])).status() == 201
    expect team.chains("1") == ["windows: main sync fetch", "bsd,macos: main save write"]
    expect team.report("1").text_at("causes.1.chains.0.steps.1.location") == "doc.c:99"
    expect team.location_of_save("1", "platform=macos") == "doc.c:40"
  })
}

test "a deleted build's locations don't pass to the next build of that name" {
  with_team(team => {
    first = team.send_part("1", saving_at("old.c:1", ["linux"]))
    expect first.status() == 201
    expect team.send_part("1", saving_at("win.c:2", ["windows"])).status() == 201
    expect team.ci.delete("/apps/paint/builds/1").status() == 204

    again = team.send_part("1", saving_at(none, ["windows"]))
    expect again.status() == 201 and again.int_at("id") != first.int_at("id")
    expect again.json_at("platforms") == `["windows"]`
    expect team.report("1").json_at("causes.0.chains.0.steps.1")
      == `{"function":"save","via":"direct","thread":"interface"}`

    expect team.send_part("1", saving_at("new.c:3", ["linux"])).status() == 201
    expect team.location_of_save("1", "platform=windows") == "new.c:3"
  })
}

// It was sent as windows's part and then linux's, before locations had platforms.
test "a stored build's locations count as given for all the platforms that it had" {
  graph = bytes.encode(uploads.read(saving_at("file_win.c:80", ["linux", "windows"])))
  fill: Sql = """
    insert into build (app_id, name, platforms, function_count, call_count, uploaded_by, graph)
    select id, '1', array['linux', 'windows'], 3, 2, 'old', {graph} from app
    """
  with_old_data(fill, step_count: 5, team => {
    expect team.location_of_save("1") == "file_win.c:80"
    expect team.send_part("1", saving_at("file_posix.c:10", ["linux"])).status() == 200
    for sent in [saving_at("file_mac.c:5", ["macos"]), saving_at(none, ["bsd"])] {
      expect team.send_part("1", sent).status() == 201
    }

    expect team.location_of_save("1") == "file_win.c:80"
    expect team.excuse("1", saving_chain, ["linux"]).status() == 201
    expect team.location_of_save("1") == "file_mac.c:5"
  })
}
