import random
import ./model { OpenChains, ends_in, expect_shortest_of }
import ./samples { chain_of, graph_of }
import ./uploads

const everything = Wanted { platforms: [0, 1], causes: 100, chains: 100 }

// Each chain of a report, as in "interface:click save write @linux,windows".
fn lines_of(report: Report) -> List<Text> {
  report.causes.flat_map(cause => cause.chains.map(chain => {
    words = chain.steps.map(step => if step.via == :direct {
      "{step.function}"
    } else {
      "{step.via.name}:{step.function}"
    })

    "{words.join(" ")} @{chain.platforms.join(",")}"
  }))
}

fn found_in(lines: [Str], excused_on_both: [Str] = []) -> List<Text> {
  var excused = Excused()
  for text in excused_on_both {
    for platform in ["linux", "windows"] { excused.add(chain_of(text), platform) }
  }

  lines_of(report(graph_of(lines), Locations(), excused, everything))
}

test "a chain isn't pieced together from two platforms' calls" {
  expect found_in(["interface:click", "click save @linux", "save write @windows"]) == []
  expect found_in(["interface:click", "click save @linux", "save write"])
    == ["interface:click save write @linux"]
}

test "a handoff ends the danger, even if the background thread then waits for another" {
  expect found_in(["interface:click", "click background:save", "save background_wait:write"]) == []
  expect found_in(["interface:click", "click background_wait:save", "save background:write"]) == []
  expect found_in(["background:sync", "sync fetch"]) == []
}

test "waiting for the result keeps the danger, through any number of threads" {
  expect found_in(["interface:click", "click background_wait:save", "save background_wait:write"])
    == ["interface:click background_wait:save background_wait:write @linux,windows"]
}

test "work that's handed back to the interface thread is a danger again" {
  expect found_in([
    "background:sync",
    "sync fetch",
    "sync interface:redraw @windows",
    "redraw write",
  ]) == ["background:sync interface:redraw write @windows"]
}

test "a function that's safe on one thread is still followed on the other" {
  expect found_in([
    "interface:click",
    "click background:save",
    "click menu",
    "menu save",
    "save write",
  ]) == ["interface:click menu save write @linux,windows"]
}

test "chains are grouped by slow function, shortest first, even through another slow function" {
  expect found_in([
    "interface:click",
    "click save",
    "save write",
    "click write @windows",
    "write fetch @linux",
  ])
    == [
      "interface:click save write fetch @linux",
      "interface:click write @windows",
      "interface:click save write @linux,windows",
    ]
}

test "an entry may be slow itself" {
  expect found_in(["interface:write"]) == ["interface:write @linux,windows"]
}

test "excusing the shortest chain shows the next, even if it has the same first and last calls" {
  lines = ["interface:click", "click save", "save write", "click menu", "menu save"]
  expect found_in(lines, ["interface:click save write"])
    == ["interface:click menu save write @linux,windows"]
}

test "a chain through recursion can be excused" {
  lines = ["interface:click", "click save", "save save", "save menu", "menu save", "save write"]
  expect found_in(lines, ["interface:click save write"]) == []
}

// Any handler may open a dialog, which runs the dispatcher again. So each of them leads to every
// slow function, though only by going round a recursion.
test "thousands of excuses are checked in time, in an app whose dialogs run the event loop" {
  var lines: List<Text> = ["interface:main", "main dispatch", "dialog dispatch"]
  var excused = Excused()
  for n in 0..40_000 { lines.extend(["dispatch on_{n}", "on_{n} dialog"]) }
  for n in 0..5000 {
    lines.push("on_{n} write")
    for platform in ["linux", "windows"] {
      excused.add(chain_of("interface:main dispatch on_{n} write"), platform)
    }
  }

  build = graph_of(lines.map(line => line[..]))
  expect verdict(build, excused).is_clean
  expect report(build, Locations(), excused, everything).causes.is_empty()
}

test "a deep chain is found in time, though there's a short way to the same function" {
  var lines: List<Text> = ["interface:f0", "f0 write", "f5000 write"]
  for n in 0..5000 { lines.push("f{n} f{n + 1}") }

  found = report(graph_of(lines.map(line => line[..])), Locations(), Excused(), everything)
  expect found.causes[0].chains.map(chain => chain.steps.size) == [2, 5002]
}

// ## Baselines with too many routes to list

// There are 2^60 ways from f0 to write, each of 121 steps.
fn diamonds() -> List<Text> {
  var lines = List<Text>()
  for n in 0..60 {
    next: Text = if n == 59 { "write" } else { "f{n + 1}" }
    lines.extend(["f{n} a{n}", "f{n} b{n}", "a{n} {next}", "b{n} {next}"])
  }

  lines
}

// Those lie behind a dispatcher, whose handlers each open a dialog that runs it again.
fn event_loop() -> List<Text> {
  var lines = diamonds() + ["interface:main", "main dispatch", "dispatch f0", "dialog dispatch"]
  for n in 0..10_000 { lines.extend(["dispatch on_{n}", "on_{n} dialog"]) }
  lines
}

// The report on a build that adds some calls to its baseline. The verdict has to agree with it.
fn arrivals_in(baseline: List<Text>, added: List<Text>, chains: ChainCount = 3) -> Report {
  var excused = Excused()
  excused.baseline = Baseline { name: "1", graph: graph_of(baseline.map(line => line[..])) }
  lines = baseline + added
  build = graph_of(lines.map(line => line[..]))
  found = report(build, Locations(), excused, Wanted { ..everything, chains })
  expect verdict(build, excused).platforms.all(platform => platform.causes == found.causes.size)
  found
}

fn expect_many_through(found: Report, function: Str, size: Int) {
  [cause] = found.causes else panic("only `write` is slow")
  expect cause.chains.map(chain => chain.steps.size) == [size; 3] and cause.has_more_chains
  expect cause.chains.all(chain => chain.steps.any(step => step.function == function))
}

test "a longer new route is found among 2^60 that are covered" {
  baseline = diamonds() + ["interface:f0"]
  expect arrivals_in(baseline, []).causes.is_empty()
  expect_many_through(arrivals_in(baseline, ["f30 x", "x y", "y f31"]), "x", 122)
  expect arrivals_in(baseline, ["f30 f10", "write f0", "a40 f40"]).causes.is_empty()
}

// A second way into the dialog means that the dispatcher isn't a gate to it.
test "a new handler whose dialog runs the dispatcher again makes no new route" {
  var baseline = event_loop()
  if each(false, true) {
    baseline.extend(["background:timer", "timer interface:dialog"])
  }

  if each(false, true) {
    for n in 0..60 { baseline.extend(["a{n} dialog", "b{n} dialog"]) }
  }

  handler: List<Text> = ["dispatch on_new", "on_new dialog"]
  expect arrivals_in(baseline, handler).causes.is_empty()

  found = arrivals_in(baseline, handler + ["on_new write"])
  expect found.causes.size == 1 and not found.causes[0].has_more_chains
  expect lines_of(found).filter(line => not line.contains("timer"))
    == ["interface:main dispatch on_new write @linux,windows"]
  expect lines_of(found).size == if baseline.has("background:timer") { 2 } else { 1 }

  // The way round the recursion is shorter than this, which is a route.
  long_way: List<Text> = ["main v", "v w", "w x", "x y", "y z", "z dialog"]
  expect_many_through(arrivals_in(baseline, handler + long_way), "x", 129)
}

test "thousands of handlers may each gain a recursion, with or without a new route to them all" {
  var baseline = event_loop(), added = List<Text>()
  baseline.push("dialog write")
  for n in 0..10_000 { added.extend(["on_{n} retry_{n}", "retry_{n} on_{n}"]) }
  expect arrivals_in(baseline, added).causes.is_empty()
  long_way: List<Text> = ["main w", "w x", "x y", "y z", "z dispatch"]
  expect_many_through(arrivals_in(baseline, added + long_way), "x", 9)
}

// Each loop can be entered at either end, and what they all lead to calls them again.
test "hundreds of dispatchers in one recursion may each gain a handler" {
  var baseline = diamonds() + ["interface:main"], added = List<Text>()
  for n in 0..300 {
    baseline.extend(["main loop_{n}", "main dialog_{n}", "dialog_{n} loop_{n}"])
    baseline.extend(["loop_{n} f0", "write dialog_{n}"])
    added.extend(["loop_{n} on_{n}", "on_{n} dialog_{n}"])
  }

  expect arrivals_in(baseline, added).causes.is_empty()
}

test "a small build's new routes are found in time, though its dialogs run the dispatcher again" {
  count = each(30, 90)
  var baseline: List<Text> = ["interface:main", "main dispatch"], added = List<Text>()
  for n in 0..count {
    baseline.extend(["main cmd{n}", "dispatch on{n}"])
    baseline.extend(["cmd{n} write", "cmd{n} on{n}", "cmd{n} dispatch"])
    added.push("on{n} cmd{n}")
  }

  [cause] = arrivals_in(baseline, added, chains: 100).causes else panic("only `write` is slow")
  expect cause.function == "write" and cause.has_more_chains
  expect cause.chains.map(chain => chain.steps.size)
    == List.filled(count, 5) + List.filled(100 - count, 6)
  expect cause.chains.all(chain => chain.steps[chain.steps.size - 3].function.starts_with("on"))
}

// ## Against the model

data World { upload: uploads.Upload, excused: Excused, open: OpenChains }

// A random build, in which some of the offending chains are excused on some of their platforms.
fn random_world(edit rng: random.Rng) -> World {
  var world = World { upload: model.random_upload(edit rng), excused: Excused(), open: Map() }
  excused_share = rng.below(5)
  for platform in world.upload.platforms.sorted() {
    for chain in model.offending_chains(world.upload, platform) {
      if rng.below(4) < excused_share {
        world.excused.add(chain, platform)
      } else {
        world.open.get_or_insert(chain, []).push(platform)
      }
    }
  }

  world
}

fn every_page(build: CallGraph, excused: Excused, first: Wanted) -> List<Cause> {
  var causes = List<Cause>(), wanted = copy first
  loop {
    page = report(build, Locations(), excused, wanted)
    expect page.causes.size <= wanted.causes
      and (wanted.after is none or not page.causes.is_empty())
    causes.extend(page.causes)
    wanted.after = page.next else return causes
  }
}

test "the pages of a report have the shortest of the model's chains that aren't excused" {
  for seed in 0..600 {
    var rng = random.new(u64(seed))
    world = random_world(edit rng)
    wanted = Wanted {
      platforms: [0, 1, 2],
      causes: CauseCount(1 + rng.below(3)),
      chains: if rng.below(2) == 0 { 100 } else { ChainCount(1 + rng.below(3)) },
    }

    causes = every_page(uploads.read(world.upload), world.excused, wanted)
    expect_shortest_of([world.upload], world.open, causes, wanted.chains)
  }
}

test "a report for one platform, entry or function has just the model's chains for that" {
  for seed in 0..200 {
    var rng = random.new(u64(seed))
    world = random_world(edit rng)
    (build, all) = (uploads.read(world.upload), Wanted { ..everything, platforms: [0, 1, 2] })

    var on_macos = world.open.filter((_, platforms) => platforms.has("macos"))
    for _, edit platforms in on_macos { platforms = ["macos"] }
    from_b = world.open.filter((chain, _) => chain.steps[0].function == "b")
    to_b = world.open.filter((chain, _) => ends_in(chain) == "b")
    for (wanted, open) in [
      (Wanted { ..all, platforms: [1] }, on_macos),
      (Wanted { ..all, entry: 1 }, from_b),
      (Wanted { ..all, function: 1 }, to_b),
    ] {
      expect_shortest_of([world.upload], open, every_page(build, world.excused, wanted), 100)
    }
  }
}

test "ties between chains don't depend on the order of the upload" {
  for seed in 0..200 {
    var rng = random.new(u64(seed))
    world = random_world(edit rng)
    var shuffled = copy world.upload
    rng.shuffle(edit shuffled.platforms)
    rng.shuffle(edit shuffled.functions)
    rng.shuffle(edit shuffled.entries)
    rng.shuffle(edit shuffled.calls)

    wanted = Wanted { platforms: [0, 1, 2], causes: 100, chains: 2 }
    expect report(uploads.read(shuffled), Locations(), world.excused, wanted)
      == report(uploads.read(world.upload), Locations(), world.excused, wanted)
  }
}

test "a verdict counts the functions that the model has an open chain to" {
  for seed in 0..600 {
    var rng = random.new(u64(seed))
    world = random_world(edit rng)
    Verdict { is_clean, platforms: found } = verdict(uploads.read(world.upload), world.excused)
    expect is_clean == world.open.is_empty()
    expect found == model.causes_on_each_platform(world.upload, world.open)
  }
}

test "under a baseline, reports and verdicts have just the model's chains that it doesn't cover" {
  for seed in 0..1500 {
    var rng = random.new(u64(seed))
    base = model.random_upload(edit rng)
    (was, upload) = (model.random_revision(edit rng, base), model.random_revision(edit rng, base))
    var excused = Excused(), excuses = List<model.Excuse>()
    for chain, platforms in model.open_chains(upload, []) {
      if seed % 2 == 0 or rng.below(2) == 0 { continue }
      excused.add(chain, platforms[0])
      excuses.push(model.Excuse { id: 0, chain, platforms: [platforms[0]] })
    }

    excused.baseline = Baseline { name: "1", graph: uploads.read(was) }
    build = uploads.read(upload)
    var open = model.not_covered(model.open_chains(upload, excuses), was)
    expect verdict(build, excused) == Verdict {
      is_clean: open.is_empty(),
      platforms: model.causes_on_each_platform(upload, open),
    }

    var wanted = Wanted {
      platforms: build.platform_ids(),
      causes: CauseCount(1 + rng.below(3)),
      chains: if rng.below(2) == 0 { 100 } else { ChainCount(1 + rng.below(3)) },
    }

    if rng.below(3) == 0 {
      wanted.entry = build.function_named("b")
      open.retain((chain, _) => chain.steps[0].function == "b")
    }

    expect_shortest_of([upload], open, every_page(build, excused, wanted), wanted.chains, was)
  }
}
