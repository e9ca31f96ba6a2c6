// Builds and chains for tests, in a short form.
import ./call_graph { CallGraph, SlowWork }
import ./chains { Chain, Step }
import ./names { Name, Symbol }
import ./threads { Handoff }
import ./uploads { Upload, UploadedCall, UploadedEntry, UploadedFunction }

fn slow_work_named(function: Str) -> SlowWork? {
  match function {
    "write" => :disk
    "fetch" => :network
    else => none
  }
}

// Reads "save" or "background:save".
fn step_of(word: Str) -> Step {
  (first, second) = word.cut(':')
  function = second else return Step { function: first, via: :direct }
  Step { function, via: Handoff.from_name(first) else panic("a test names a real handoff") }
}

// Reads a chain such as "interface:click background_wait:save write".
pub fn chain_of(text: Str) -> Chain {
  steps = text.words().map(step_of)
  Chain { slow: slow_work_named(steps[steps.size - 1].function) else :disk, steps }
}

// A build for linux and windows. A line is an entry, such as "interface:click", or a call, such as
// "click background:save". It may end with its only platform, as in "save write @linux". The slow
// functions are `write` and `fetch`.
pub fn upload_of(lines: [Str]) -> Upload {
  var upload = Upload { platforms: ["linux", "windows"], functions: [], entries: [], calls: [] }
  var functions = Set<Text>()
  for line in lines {
    (text, platform) = line.cut('@')
    platforms: List<Name>? = if platform is some(only) { [Name(only)] } else { none }
    steps = text.words().map(step_of)
    for step in steps { functions.add(step.function) }
    if steps is [caller, callee] {
      upload.calls.push(UploadedCall {
        from: caller.function,
        to: callee.function,
        via: callee.via,
        platforms,
      })
    } else {
      thread: uploads.EntryThread = if steps[0].via == :interface {
        :interface
      } else {
        :background
      }

      upload.entries.push(UploadedEntry { function: steps[0].function, thread, platforms })
    }
  }

  upload.functions = functions.map(name => UploadedFunction { name, slow: slow_work_named(name) })
  upload
}

pub fn graph_of(lines: [Str]) -> CallGraph { uploads.read(upload_of(lines)) }

// ## Builds for scenes

// Like `upload_of`, for any platforms.
pub fn build_of(lines: [Text], platforms: List<Name> = ["linux", "windows"]) -> Upload {
  Upload { ..upload_of(lines.map(line => line[..])), platforms }
}

pub fn with_function(take upload: Upload, function: UploadedFunction) -> Upload {
  upload.functions.retain(listed => listed.name != function.name)
  upload.functions.push(function)
  upload
}

pub fn idle() -> Upload { build_of(["interface:main"]) }

// The saving build has the one route `saving_chain`, and any that `more` adds.
pub fn saving(more: [Text] = [], platforms: List<Name> = ["linux", "windows"]) -> Upload {
  lines: List<Text> = ["interface:main", "main save", "save write"]
  build_of(lines + more, platforms)
}

pub const saving_chain: Str = "interface:main save write"

// This goes round the recursion of `saving(["save save"])`.
pub const looping_chain: Str = "interface:main save save write"

pub fn saving_on(platforms: List<Name>) -> Upload { saving(platforms: platforms) }

pub fn saving_at(location: Symbol?, platforms: List<Name>) -> Upload {
  with_function(saving_on(platforms), UploadedFunction { name: "save", location })
}

// `main` waits for a sync, and saving isn't slow.
pub const syncing_calls: List<Text> = [
  "interface:main",
  "main save",
  "main background_wait:sync",
  "sync fetch",
]

pub fn syncing_on(platforms: List<Name>) -> Upload { build_of(syncing_calls, platforms) }

// On linux, each of four handlers calls all of the slow functions s00 to s20.
pub fn many_causes() -> Upload {
  slow = List.filled_by(21, n => "s{n.zero_pad(2)}")
  var lines: List<Text> = ["interface:main"]
  for handler in 0..4 {
    lines.push("main h{handler}")
    for name in slow { lines.push("h{handler} {name}") }
  }

  var upload = build_of(lines, ["linux"])
  for name in slow {
    upload = with_function(upload, UploadedFunction { name, slow: :disk })
  }

  upload
}

// It has old debt: a route to `write` on both platforms, and one to `fetch` on windows.
const legacy_calls: List<Text> = [
  "interface:main",
  "main save",
  "save write",
  "main background:sync @linux",
  "main background_wait:sync @windows",
  "sync fetch",
]

pub fn legacy() -> Upload { build_of(legacy_calls) }

pub fn legacy_without(line: Str) -> Upload { build_of(legacy_calls.filter(other => other != line)) }

// A new entry calls `save`, and so does a new function.
pub fn legacy_with_new_callers() -> Upload {
  build_of(legacy_calls + ["interface:key", "key save", "main export", "export save"])
}

// It waits for its sync on linux too, and `write` waits for the network.
pub fn legacy_with_new_waits() -> Upload {
  var upload = build_of(legacy_calls.map(line => line.replace("background:", "background_wait:")))
  for edit function in upload.functions {
    if function.name == "write" { function.slow = :network }
  }

  upload
}
