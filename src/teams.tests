// The people in a scene, and the requests that they make.
import json
import keys { FakeKeys }
import server/scenarios { Reply, TestClient, as_user }
import ./access
import ./findings { Report, ShownStep }
import ./samples
import ./uploads { Upload }

const admin_token: Str = "the admin's token for tests"

// The test database accepts any client, so its password is empty.
pub fn server_keys() -> FakeKeys {
  FakeKeys.with_keys([("DATABASE_URL", "".bytes), ("ADMIN_TOKEN", admin_token.bytes)])
}

pub fn with_token(name: Str, token: Str) -> TestClient {
  as_user(name).with_header("authorization", "Bearer {token}")
}

pub fn admin() -> TestClient { with_token("admin", admin_token) }

pub fn add_account(name: Str, role: access.Role) -> TestClient {
  body = json.object().put("name", name).put("role", role).finish()
  expect admin().post("/accounts", body).status() == 201
  with_token(name, admin().post("/accounts/{name}/token", "").text_at("token"))
}

pub fn add_app(name: Str) -> Reply {
  admin().post("/apps", json.object().put("name", name).finish())
}

// An account in each role. Unless a method takes an app, it acts on "paint".
pub data Team { ci: TestClient, dev: TestClient, lead: TestClient }

pub fn add_team(prefix: Str = "") -> Team {
  Team {
    ci: add_account("{prefix}ci", :builder),
    dev: add_account("{prefix}dev", :developer),
    lead: add_account("{prefix}lead", :lead),
  }
}

// ## Builds

pub fn Team.put(self, build: Str, upload: Upload, app: Str = "paint") -> Reply {
  @ci.put("/apps/{app}/builds/{build}", json.encode(upload))
}

pub fn Team.upload(self, build: Str, upload: Upload, app: Str = "paint") {
  expect @put(build, upload, app).status() == 201
}

pub fn Team.send_part(self, build: Str, sent: Upload) -> Reply {
  @ci.post("/apps/paint/builds/{build}/parts", json.encode(sent))
}

// ## Reports and verdicts

pub fn Team.report(self, build: Str, query: Str = "") -> Reply {
  @dev.get("/apps/paint/builds/{build}/report?{query}")
}

pub fn Team.verdict(self, build: Str, query: Str = "") -> Reply {
  @ci.get("/apps/paint/builds/{build}/verdict?{query}")
}

pub fn Team.is_clean(self, build: Str) -> Bool {
  json.decode<Bool>(@verdict(build).json_at("is_clean"))
}

// Each of a report's chains, as its platforms and then its steps.
fn Team.chains_by(self, build: Str, show: fn(ShownStep) -> Text) -> List<Text> {
  json.decode<Report>(@report(build).body).causes.flat_map(cause => {
    expect not cause.has_more_chains
    cause.chains.map(chain => "{chain.platforms.join(",")}: {chain.steps.map(show).join(" ")}")
  })
}

// With no baseline, as in "linux,windows: main save write".
pub fn Team.chains(self, build: Str) -> List<Text> {
  @chains_by(build, step => {
    expect step.new_on is none
    Text(step.function)
  })
}

// Under a baseline, with where each step is new, as in "linux,windows: main[] save[linux] write[]".
pub fn Team.arrivals(self, build: Str) -> List<Text> {
  @chains_by(build, step => {
    new_on = step.new_on else panic("under a baseline, each step says where it's new")
    "{step.function}[{new_on.join(",")}]"
  })
}

// ## Excuses and baselines

pub fn excuse_body(build: Str, chain: Str, platforms: List<Text> = ["linux", "windows"]) -> Text {
  json.object()
    .put("build", build)
    .put("platforms", platforms)
    .put("reason", "It's a small file.")
    .put("steps", samples.chain_of(chain).steps)
    .finish()
}

pub fn Team.post_excuse(self, body: Str) -> Reply { @lead.post("/apps/paint/excuses", body) }

pub fn Team.excuse(
  self,
  build: Str,
  chain: Str,
  platforms: List<Text> = ["linux", "windows"],
) -> Reply {
  @post_excuse(excuse_body(build, chain, platforms))
}

// Excuses a chain just as a report has shown it.
pub fn Team.paste(self, build: Str, shown: Str) -> Reply {
  @post_excuse(shown.replace(`"steps"`, "\"build\":\"{build}\",\"reason\":\"Known\",\"steps\""))
}

pub fn Team.withdraw(self, id: Int) -> Reply { @lead.delete("/apps/paint/excuses/{id}") }

pub const baseline_path: Str = "/apps/paint/baseline"

pub fn baseline_body(build: Str) -> Text {
  json.object().put("build", build).put("reason", "Old debt").finish()
}

pub fn Team.set_baseline(self, build: Str) -> Reply {
  @lead.put(baseline_path, baseline_body(build))
}
