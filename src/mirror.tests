// Takes random actions on an app through the API, and the same ones on the model, and compares what
// the two say. src/main.tests runs it, on the real server and database.
import json { Json }
import random
import ./chains { Step }
import ./findings { Cause, PlatformVerdict, Report }
import ./model { Excuse, OpenChains }
import ./names { Name }
import ./teams { Team }
import ./uploads { Upload }

// What the server should have for one app. Every build is a revision of `base`.
pub data Mirror {
  team: Team,
  app: Text,
  base: Upload,
  builds: Map<Text, Upload> = Map(),
  parts: Map<Text, List<Upload>> = Map(),  // What each build was made from.
  excuses: List<Excuse> = [],
  baseline: Text? = none,
}

const build_names: List<Text> = ["1", "2"]

fn Mirror.path_of(self, build: Str) -> Text { "/apps/{@app}/builds/{build}" }

pub fn Mirror.act(edit self, edit rng: random.Rng) {
  build = build_names[rng.below(build_names.size)]
  if rng.below(4) == 0 {
    whole = if rng.below(3) == 0 { model.random_revision(edit rng, @base) } else { @base }
    @send_part(build, model.random_attempt(edit rng, whole))
  }

  upload = @builds.get(build) else return @upload(build, model.random_revision(edit rng, @base))
  match rng.below(14) {
    10..=12 => @set_baseline(build, rng.below(3) == 0)
    13 => @remove_baseline()
    0 => @delete(build)
    1 | 2 => @withdraw(edit rng)
    3 => @excuse_what_is_shown(build)
    4..=6 => {
      steps = model.random_walk(edit rng, upload)
      @excuse(build, steps, some_of(edit rng, upload.platforms))
    }
    else => {
      offending = model.open_chains(upload, []).entry_list()
      chosen = rng.choice(offending) else return
      @excuse(build, chosen.key.steps, some_of(edit rng, chosen.value))
    }
  }
}

// Sends all of a new build in parts, each of which has its own locations.
pub fn Mirror.send_in_parts(edit self, edit rng: random.Rng) {
  for sent in model.random_parts(edit rng, model.random_revision(edit rng, @base)) {
    @send_part(build_names[0], sent)
    @expect_agreement(edit rng)
  }
}

// One or two, in any order, and perhaps the same one twice.
fn some_of(edit rng: random.Rng, platforms: [Name]) -> List<Name> {
  List.filled_by(1 + rng.below(2), _ => platforms[rng.below(platforms.size)])
}

fn Mirror.upload(edit self, build: Str, upload: Upload) {
  expect @team.ci.put(@path_of(build), json.encode(upload)).status() == 201
  @builds[build] = upload
  @parts[build] = [upload]
}

fn Mirror.send_part(edit self, build: Str, sent: Upload) {
  reply = @team.ci.post("{@path_of(build)}/parts", json.encode(sent))
  if @builds.get(build) is some(before) {
    answer = model.answer_to_part(before, sent)
    if answer == :retry {
      expect reply.status() == 200
    } else if answer != :added {
      expect reply.status() == 409 and reply.text_at("code") == answer.name
    } else if @baseline == build and not model.open_chains(sent, []).is_empty() {
      expect reply.status() == 409 and reply.text_at("code") == "is_baseline"
    } else {
      expect reply.status() == 201
      @builds[build] = model.with_part(before, sent)
      @parts[build].push(sent)
    }
  } else {
    expect reply.status() == 201
    @builds[build] = sent
    @parts[build] = [sent]
  }

  expect @team.ci.put(@path_of(build), json.encode(@builds[build])).status() == 200
}

fn Mirror.delete(edit self, build: Str) {
  is_baseline = @baseline == build
  expect @team.ci.delete(@path_of(build)).status() == if is_baseline { 409 } else { 204 }
  if not is_baseline { _ = @builds.swap_remove(build) }
}

fn Mirror.set_baseline(edit self, build: Str, accept_new: Bool) {
  body = json.object().put("build", build).put("reason", "Old debt").put("accept_new", accept_new)
  is_refused =
    @baseline is not none and not accept_new and not @open_chains(build, @baseline).is_empty()
  reply = @team.lead.put("/apps/{@app}/baseline", body.finish())
  expect reply.status() == if is_refused { 409 } else { 200 }
  if not is_refused { @baseline = Text(build) }
}

fn Mirror.open_chains(self, build: Str, baseline: Text?) -> OpenChains {
  model.not_covered(
    model.open_chains(@builds[build], @excuses),
    baseline.map(name => @builds[name]),
  )
}

fn Mirror.remove_baseline(edit self) {
  status = if @baseline.take() is none { 404 } else { 204 }
  expect @team.lead.delete("/apps/{@app}/baseline").status() == status
}

fn Mirror.excuse(edit self, build: Str, steps: List<Step>, platforms: List<Name>) {
  body = json.object().put("build", build).put("platforms", platforms).put("steps", steps)
  reply = @team.lead.post("/apps/{@app}/excuses", body.put("reason", "Known").finish())
  (status, accepted) = model.answer_to_excuse(@builds[build], @excuses, steps, platforms)
  expect reply.status() == status
  if accepted is some(chain) {
    @excuses.push(Excuse { id: reply.int_at("id"), chain, platforms })
  }
}

// This is what makes builds clean.
fn Mirror.excuse_what_is_shown(edit self, build: Str) {
  for cause in @every_page(build, "chains=4", @baseline) {
    for chain in cause.chains {
      steps = chain.steps.map(step => Step { function: step.function, via: step.via })
      @excuse(build, steps, chain.platforms)
    }
  }
}

fn Mirror.withdraw(edit self, edit rng: random.Rng) {
  if @excuses.is_empty() { return }
  excuse = @excuses.remove(rng.below(@excuses.size))
  expect @team.lead.delete("/apps/{@app}/excuses/{excuse.id}").status() == 204
}

fn Mirror.every_page(self, build: Str, query: Str, baseline: Text?) -> List<Cause> {
  var causes = List<Cause>(), after = ""
  loop {
    reply = @team.dev.get("{@path_of(build)}/report?{query}{after}")
    expect reply.status() == 200
    page = json.decode_strict<Report>(reply.body)
    expect page.baseline is some(named) and named.map(name => Text(name)) == baseline
    causes.extend(page.causes)
    after = "&after={page.next else return causes}"
  }
}

data Verdict is Json {
  is_clean: Bool,
  platforms: List<PlatformVerdict>,
  unused_excuses: List<Int>,
  baseline: Text??,
}

pub fn Mirror.expect_agreement(self, edit rng: random.Rng) {
  for build in build_names {
    baseline = if rng.below(4) == 0 { none } else { @baseline }
    query = if baseline == @baseline { "" } else { "baseline=ignore" }
    verdict = @team.ci.get("{@path_of(build)}/verdict?{query}")
    upload = @builds.get(build) else {
      expect verdict.status() == 404
      continue
    }

    open = @open_chains(build, baseline)
    expect json.decode_strict<Verdict>(verdict.body) == Verdict {
      is_clean: open.is_empty(),
      platforms: model.causes_on_each_platform(upload, open),
      unused_excuses: model.unused_excuses(upload, @excuses),
      baseline: some(baseline),
    }

    @expect_needs_met(edit rng, build, query, verdict.body)
    @expect_report(edit rng, build, baseline, open)
  }
}

const every_platform: List<Name> = ["android", "bsd", "linux", "macos", "windows"]

// Whatever became of its parts, a build only gets its verdict if it has each platform that's named.
// A query that says anything else is refused.
fn Mirror.expect_needs_met(self, edit rng: random.Rng, build: Str, query: Str, verdict: Str) {
  needs = some_of(edit rng, every_platform)
  slip = if rng.below(4) == 0 { ["need", "needs", "platform", "limit"][rng.below(4)] } else { none }
  var pairs: List<Text> = [query, "needs={needs.join(",")}"]
  if slip is some(name) { pairs.push("{name}={needs[0]}") }
  rng.shuffle(edit pairs)

  reply = @team.ci.get("{@path_of(build)}/verdict?{pairs.join("&")}")
  missing = needs.filter(name => not @builds[build].platforms.has(name))
  if slip is not none {
    expect reply.status() == 400
  } else if missing.is_empty() {
    expect reply.status() == 200 and reply.body == verdict
  } else {
    expect reply.status() == 409 and reply.text_at("code") == "missing_platform"
    expect every_platform.all(name => reply.text_at("error").contains(name) == missing.has(name))
  }
}

// Asks for the report with any mix of filters and sizes.
fn Mirror.expect_report(
  self,
  edit rng: random.Rng,
  build: Str,
  baseline: Text?,
  take open: OpenChains,
) {
  (upload, chains) = (@builds[build], [1, 2, 100][rng.below(3)])
  var query = "limit={1 + rng.below(3)}&chains={chains}"
  if baseline != @baseline { query += "&baseline=ignore" }
  if rng.below(3) == 0 and rng.choice(upload.platforms) is some(platform) {
    query += "&platform={platform}"
    open.retain((_, platforms) => platforms.has(platform))
    for _, edit platforms in open { platforms = [platform] }
  }

  if rng.below(3) == 0 and rng.choice(upload.entries) is some(entry) {
    query += "&entry={entry.function}"
    open.retain((chain, _) => chain.steps[0].function == entry.function)
  }

  slow = upload.functions.filter(function => function.slow is not none)
  if rng.below(3) == 0 and rng.choice(slow) is some(function) {
    query += "&function={function.name}"
    open.retain((chain, _) => model.ends_in(chain) == function.name)
  }

  model.expect_shortest_of(
    @parts[build],
    open,
    @every_page(build, query, baseline),
    chains,
    baseline.map(name => @builds[name]),
  )
}
