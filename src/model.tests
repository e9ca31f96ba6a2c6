// A slow, plain model of the spec, for tests to compare with. It works on the upload as it was sent
// and tries every route, and calls nothing of the program's.
import random
import ./chains { Chain, Step }
import ./findings { Cause, PlatformVerdict, ShownStep }
import ./names { Name, Symbol }
import ./threads { Handoff, Thread }
import ./uploads { Upload, UploadedCall, UploadedEntry, UploadedFunction }

// Every chain that can freeze the window on a platform.
pub fn offending_chains(upload: Upload, platform: Name) -> Set<Chain> {
  var found = Set<Chain>()
  if not upload.platforms.has(platform) { return found }

  for entry in upload.entries {
    if not is_on(entry.platforms, platform) { continue }
    is_interface = entry.thread == :interface
    first = Step {
      function: entry.function,
      via: if is_interface { :interface } else { :background },
    }

    walk(upload, platform, [Visit { step: first, window_waits: is_interface }], edit found)
  }

  found
}

data Visit { step: Step, window_waits: Bool }

fn is_on(listed: List<Name>?, platform: Name) -> Bool {
  platforms = listed else return true
  platforms.has(platform)
}

fn walk(upload: Upload, platform: Name, route: [Visit], edit found: Set<Chain>) {
  here = route[route.size - 1]
  for function in upload.functions {
    if function.name == here.step.function and here.window_waits and function.slow is some(slow) {
      found.add(Chain { steps: route.map(visit => visit.step), slow })
    }
  }

  for call in upload.calls {
    if call.from != here.step.function or not is_on(call.platforms, platform) { continue }
    window_waits = call.via == :interface or (here.window_waits and call.via != :background)
    if route.any(visit => visit.step.function == call.to and visit.window_waits == window_waits) {
      continue
    }

    walk(
      upload,
      platform,
      route + [Visit { step: Step { function: call.to, via: call.via }, window_waits }],
      edit found,
    )
  }
}

// The thread that the last of these steps runs on. It's found by looking back along the chain.
fn thread_at_end(steps: [Step]) -> Thread {
  var has_left_its_thread = false
  for step in reverse steps {
    match step.via {
      :direct => {}
      :background_wait => has_left_its_thread = true
      :background => return :background
      :interface => return if has_left_its_thread { :awaited } else { :interface }
    }
  }

  :background
}

// Whether an upload lists the entry or the call that leads to the last of these steps.
fn lists_last_step(upload: Upload, steps: [Step], platform: Name) -> Bool {
  if not upload.platforms.has(platform) { return false }

  step = steps[steps.size - 1]
  if steps.size == 1 {
    return upload.entries.any(entry => {
      entry.function == step.function
        and entry.thread.name == step.via.name
        and is_on(entry.platforms, platform)
    })
  }

  upload.calls.any(call => {
    (call.from, call.to, call.via) == (steps[steps.size - 2].function, step.function, step.via)
      and is_on(call.platforms, platform)
  })
}

fn is_new(baseline: Upload, chain: Chain, at: Int, platform: Name) -> Bool {
  was_slow = baseline.functions.any(was => was.name == ends_in(chain) and was.slow == chain.slow)
  not lists_last_step(baseline, chain.steps[..at + 1], platform)
    or (at == chain.steps.size - 1 and not was_slow)
}

fn location_in(upload: Upload, function: Symbol) -> Symbol? {
  upload.functions.first_where(listed => listed.name == function)?.location
}

// `parts` are what was accepted of a build, in the order that it came.
fn location_on(parts: [Upload], function: Symbol, platforms: [Name]) -> Symbol? {
  own = platforms.sorted().flat_map(platform => parts.filter(sent => sent.platforms.has(platform)))
  (own + parts).filter_map(sent => location_in(sent, function)).first()
}

fn shown_steps(
  parts: [Upload],
  baseline: Upload?,
  chain: Chain,
  platforms: List<Name>,
) -> List<ShownStep> {
  steps = chain.steps
  List.filled_by(steps.size, at => ShownStep {
    function: steps[at].function,
    via: steps[at].via,
    thread: thread_at_end(steps[..at + 1]),
    location: location_on(parts, steps[at].function, platforms),
    new_on: baseline.map(was => platforms.filter(platform => is_new(was, chain, at, platform))),
  })
}

// ## What a report has to say

// The offending chains that aren't excused, each with the platforms that it's open on.
pub type OpenChains = Map<Chain, List<Name>>

pub fn ends_in(chain: Chain) -> Symbol { chain.steps[chain.steps.size - 1].function }

// `causes` are those of all of a report's pages, with up to `limit` chains each.
pub fn expect_shortest_of(
  parts: [Upload],
  open: OpenChains,
  causes: [Cause],
  limit: Int,
  baseline: Upload? = none,
) {
  expect causes.map(cause => cause.function) == Set.of(open.keys().map(ends_in)).keys().sorted()
  for cause in causes {
    own = open.filter((chain, _) => ends_in(chain) == cause.function)
    expect cause.platforms == Set.of(own.values().flat_map(names => names)).keys().sorted()
    expect cause.has_more_chains == (own.size > limit)
    expect cause.chains.map(shown => shown.steps.size)
      == own.map((chain, _) => chain.steps.size).sorted().first_items(limit)
    expect Set.of(cause.chains).size == cause.chains.size
    for shown in cause.chains {
      steps = shown.steps.map(step => Step { function: step.function, via: step.via })
      chain = Chain { steps, slow: cause.slow }
      expect own.get(chain) == shown.platforms
      expect shown.steps == shown_steps(parts, baseline, chain, shown.platforms)
    }
  }
}

pub fn causes_on_each_platform(upload: Upload, open: OpenChains) -> List<PlatformVerdict> {
  upload.platforms.sorted().map(platform => {
    here = open.filter((_, platforms) => platforms.has(platform))
    PlatformVerdict { platform, causes: Set.of(here.keys().map(ends_in)).size }
  })
}

// ## An app's excuses

pub data Excuse { id: Int, chain: Chain, platforms: List<Name> }

fn is_excused(excuses: [Excuse], chain: Chain, platform: Name) -> Bool {
  excuses.any(excuse => excuse.chain == chain and excuse.platforms.has(platform))
}

pub fn open_chains(upload: Upload, excuses: [Excuse]) -> OpenChains {
  var open: OpenChains = Map()
  for platform in upload.platforms.sorted() {
    for chain in offending_chains(upload, platform) {
      if not is_excused(excuses, chain, platform) { open.get_or_insert(chain, []).push(platform) }
    }
  }

  open
}

// What's left of the open chains, once those that the baseline has on each platform are taken out.
pub fn not_covered(open: OpenChains, baseline: Upload?) -> OpenChains {
  covered = open_chains(baseline else return open, [])
  var left: OpenChains = Map()
  for chain, platforms in open {
    uncovered = platforms.filter(name => not (covered.get(chain) is some(on) and on.has(name)))
    if not uncovered.is_empty() { left[chain] = uncovered }
  }

  left
}

// An excuse is unused if the build would have the same open chains without it.
pub fn unused_excuses(upload: Upload, excuses: [Excuse]) -> List<Int> {
  without_any = open_chains(upload, [])
  excuses.filter(excuse => open_chains(upload, [excuse]) == without_any).map(excuse => excuse.id)
}

// The status that a lead gets for excusing these steps, and the chain if it's accepted.
pub fn answer_to_excuse(
  upload: Upload,
  excuses: [Excuse],
  steps: [Step],
  platforms: [Name],
) -> (Int, Chain?) {
  offending = open_chains(upload, [])
  chain = offending.keys().first_where(known => known.steps == steps) else return (422, none)
  if not platforms.all(platform => offending[chain].has(platform)) { return (422, none) }
  if platforms.any(platform => is_excused(excuses, chain, platform)) { return (409, none) }
  (201, chain)
}

// ## A build that's sent in parts

// The same upload, in which each entry and call lists its platforms.
fn spelled_out(take upload: Upload) -> Upload {
  for edit entry in upload.entries { entry.platforms = entry.platforms else upload.platforms }
  for edit call in upload.calls { call.platforms = call.platforms else upload.platforms }
  upload
}

// A build and a part for other platforms, written as one upload.
pub fn with_part(build: Upload, sent: Upload) -> Upload {
  var whole = spelled_out(build)
  added = spelled_out(sent)
  whole.platforms.extend(added.platforms)
  whole.entries.extend(added.entries)
  whole.calls.extend(added.calls)
  for function in added.functions {
    if edit whole.functions.first_where(listed => listed.name == function.name) is some(listed) {
      listed.location = listed.location else function.location
    } else {
      whole.functions.push(function)
    }
  }

  whole
}

// The entries and calls that an upload has on a platform. An entry has no caller.
fn calls_on(upload: Upload, platform: Name) -> Set<(Text?, Text, Text)> {
  var found = Set<(Text?, Text, Text)>()
  for entry in upload.entries {
    if is_on(entry.platforms, platform) { found.add((none, entry.function, entry.thread.name)) }
  }

  for call in upload.calls {
    if is_on(call.platforms, platform) { found.add((call.from, call.to, call.via.name)) }
  }

  found
}

pub type PartAnswer = added | retry | has_platform | slow_differs

// For a build that exists, and is far from any limit.
pub fn answer_to_part(build: Upload, sent: Upload) -> PartAnswer {
  for function in sent.functions {
    if build.functions.any(known => known.name == function.name and known.slow != function.slow) {
      return :slow_differs
    }
  }

  if sent.platforms.all(platform => not build.platforms.has(platform)) { return :added }

  is_retry = sent.functions.all(
    function => build.functions.any(known => known.name == function.name)
  )
    and sent.platforms.all(platform => {
      build.platforms.has(platform) and calls_on(build, platform) == calls_on(sent, platform)
    })

  if is_retry { :retry } else { :has_platform }
}

// ## Random builds

// Small and dense, so that it has loops, ties and calls that are listed twice.
pub fn random_upload(edit rng: random.Rng) -> Upload {
  names: List<Text> = ["e", "b", "d", "a", "c"]
  var upload = Upload {
    platforms: ["windows", "linux", "macos"],
    functions: [],
    entries: [],
    calls: [],
  }

  for name in names {
    upload.functions.push(UploadedFunction {
      name,
      slow: match rng.below(4) {
        0 => :disk
        1 => :network
        else => none
      },
      location: if rng.below(3) == 0 { none } else { "{name}.c:{rng.below(100)}" },
    })
  }

  for at in 0..=rng.below(3) {
    upload.entries.push(UploadedEntry {
      function: names[rng.below(names.size)],
      thread: if rng.below(4) == 0 { :background } else { :interface },
      platforms: if at == 0 { none } else { random_platforms(edit rng) },
    })
  }

  for _ in 0..rng.below(16) {
    upload.calls.push(UploadedCall {
      from: names[rng.below(names.size)],
      to: names[rng.below(names.size)],
      via: if rng.below(3) == 0 { :direct } else { Handoff.all[rng.below(4)] },
      platforms: random_platforms(edit rng),
    })
  }

  upload
}

fn random_platforms(edit rng: random.Rng) -> List<Name>? {
  match rng.below(6) {
    0 => ["linux"]
    1 => ["windows"]
    2 => ["macos", "linux"]
    else => none
  }
}

// A later build of the same app. It keeps many of the chains, so that old excuses still matter.
pub fn random_revision(edit rng: random.Rng, take upload: Upload) -> Upload {
  other = random_upload(edit rng)
  upload.calls.retain(_ => rng.below(8) > 0)
  upload.calls.extend(other.calls.first_items(2))
  for at, edit function in upload.functions {
    function.location = other.functions[at].location
    if rng.below(8) == 0 { function.slow = other.functions[at].slow }
  }

  // These come first in order of name, so they move every other function's or platform's position.
  if rng.below(2) == 0 { upload.functions.push(UploadedFunction { name: "Added" }) }
  if rng.below(2) == 0 { upload.platforms.push("android") }
  if rng.below(4) == 0 { remove_platform(edit upload, "windows") }
  upload
}

fn remove_platform(edit upload: Upload, platform: Name) {
  upload.platforms.retain(name => name != platform)
  upload.entries.retain(entry => entry.platforms is none or not is_on(entry.platforms, platform))
  upload.calls.retain(call => call.platforms is none or not is_on(call.platforms, platform))
}

// Follows calls from an entry, heedless of platforms, threads and loops, and stops anywhere.
pub fn random_walk(edit rng: random.Rng, upload: Upload) -> List<Step> {
  entry = upload.entries[rng.below(upload.entries.size)]
  via: Handoff = if entry.thread == :interface { :interface } else { :background }
  var steps: List<Step> = [Step { function: entry.function, via }]
  for _ in 0..rng.below(6) {
    onward = upload.calls.filter(call => call.from == steps[steps.size - 1].function)
    call = rng.choice(onward) else break
    steps.push(Step { function: call.to, via: call.via })
  }

  steps
}

// What the job for some of a build's platforms would send. It may leave out the functions that it
// has no use for, and has its own locations.
pub fn random_part(edit rng: random.Rng, whole: Upload, platforms: List<Name>) -> Upload {
  var sent = Upload { ..spelled_out(whole), platforms }
  for edit entry in sent.entries { entry.platforms = narrowed(entry.platforms, platforms) }
  for edit call in sent.calls { call.platforms = narrowed(call.platforms, platforms) }
  sent.entries.retain(entry => entry.platforms is not some([]))
  sent.calls.retain(call => call.platforms is not some([]))

  used =
    sent.entries.map(entry => entry.function) + sent.calls.flat_map(call => [call.from, call.to])
  sent.functions.retain(function => used.has(function.name) or rng.below(2) == 0)
  for edit function in sent.functions {
    function.location = if rng.below(2) == 0 { none } else { "{function.name}.c:{rng.below(100)}" }
  }

  sent
}

fn narrowed(listed: List<Name>?, platforms: [Name]) -> List<Name>? {
  kept = platforms.filter(platform => is_on(listed, platform))
  if kept.size == platforms.size { none } else { kept }
}

// Between them, the parts have each of the build's platforms once. They're in no order.
pub fn random_parts(edit rng: random.Rng, whole: Upload) -> List<Upload> {
  var platforms = copy whole.platforms
  rng.shuffle(edit platforms)
  platforms.chunks(1 + rng.below(2)).map(chosen => random_part(edit rng, whole, copy chosen))
}

// A part of `whole` for one or two platforms, often with one slip.
pub fn random_attempt(edit rng: random.Rng, whole: Upload) -> Upload {
  var sent = random_parts(edit rng, whole)[0]
  match rng.below(12) {
    0 => _ = sent.calls.pop()
    1 => sent.calls.push(UploadedCall {
      from: sent.functions[0].name,
      to: sent.entries[0].function,
    })
    2 => sent.entries[0].thread = :background
    3 => sent.functions.push(UploadedFunction { name: "Unused" })
    4 => sent.functions[0].slow = if rng.below(2) == 0 { none } else { :disk }
    5 => sent.platforms.push("bsd")
    6 => if edit sent.calls.last() is some(call) { call.platforms = [sent.platforms[0]] }
    else => {}
  }

  sent
}
