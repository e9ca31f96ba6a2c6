// Builds and chains for tests, in a short form.
import ./call_graph { CallGraph, SlowWork }
import ./chains { Chain, Step }
import ./names { Name }
import ./threads { Handoff }
import ./uploads { Upload, UploadedCall, UploadedEntry, UploadedFunction }

fn slow_work_named(function: Str) -> SlowWork? {
  match function {
    "write" => :disk
    "fetch" => :network
    else => none
  }
}

// Reads "save" or "background:save".
fn step_of(word: Str) -> Step {
  (first, second) = word.cut(':')
  function = second else return Step { function: first, via: :direct }
  Step { function, via: Handoff.from_name(first) else panic("a test names a real handoff") }
}

// Reads a chain such as "interface:click background_wait:save write".
pub fn chain_of(text: Str) -> Chain {
  steps = text.words().map(step_of)
  Chain { slow: slow_work_named(steps[steps.size - 1].function) else :disk, steps }
}

// A build for linux and windows. A line is an entry, such as "interface:click", or a call, such as
// "click background:save". It may end with its only platform, as in "save write @linux". The slow
// functions are `write` and `fetch`.
pub fn upload_of(lines: [Str]) -> Upload {
  var upload = Upload { platforms: ["linux", "windows"], functions: [], entries: [], calls: [] }
  var functions = Set<Text>()
  for line in lines {
    (text, platform) = line.cut('@')
    platforms: List<Name>? = if platform is some(only) { [Name(only)] } else { none }
    steps = text.words().map(step_of)
    for step in steps { functions.add(step.function) }
    if steps is [caller, callee] {
      upload.calls.push(UploadedCall {
        from: caller.function,
        to: callee.function,
        via: callee.via,
        platforms,
      })
    } else {
      thread: uploads.EntryThread = if steps[0].via == :interface {
        :interface
      } else {
        :background
      }

      upload.entries.push(UploadedEntry { function: steps[0].function, thread, platforms })
    }
  }

  upload.functions = functions.map(name => UploadedFunction { name, slow: slow_work_named(name) })
  upload
}

pub fn graph_of(lines: [Str]) -> CallGraph { uploads.read(upload_of(lines)) }
