// Reads what a build uploads. Anything that looks like a slip is refused and not skipped, since a
// call that's silently dropped could make a build look clean.
import error
import json { Json }
import ./call_graph { Call, CallGraph, Function, FunctionId, PlatformId, PlatformSet, SlowWork }
import ./names { Name, Symbol }
import ./threads { Handoff }

pub data Upload is Json {
  platforms: List<Name>,
  functions: List<UploadedFunction>,
  entries: List<UploadedEntry>,
  calls: List<UploadedCall>,
}

pub data UploadedFunction { name: Symbol, slow: SlowWork? = none, location: Symbol? = none }

// A function that the system starts, such as a click's handler or a worker thread's body.
pub data UploadedEntry { function: Symbol, thread: EntryThread, platforms: List<Name>? = none }

pub table EntryThread | via: Handoff {
  interface           | :interface
  background          | :background
}

// A call or an entry that doesn't list its platforms exists on all of the build's.
pub data UploadedCall {
  from: Symbol,
  to: Symbol,
  via: Handoff = :direct,
  platforms: List<Name>? = none,
}

// Fails with a 400 that names the field at fault.
pub fn parse(body: [u8]) -> CallGraph {
  upload = json.decode_strict<Upload>(body) catch e {
    fail e.copy_path_to(error.bad_request(e.reason_as_sentence(), code: "invalid_build"))
  }

  read(upload)
}

pub fn read(upload: Upload) -> CallGraph {
  check_size("platforms", upload.platforms.size, call_graph.max_platforms)
  check_size("functions", upload.functions.size, call_graph.max_functions)
  check_size("calls", upload.calls.size + upload.entries.size, call_graph.max_calls)

  var graph = CallGraph {
    platforms: read_platforms(upload.platforms),
    functions: read_functions(upload.functions),
    calls: Map(),
  }

  var entered = PlatformSet {}
  for at, entry in upload.entries {
    callee =
      graph.function_named(entry.function) else fail unknown_function("entries[{at}].function")
    platforms =
      platform_set(graph, entry.platforms) else fail bad_platforms("entries[{at}].platforms")
    add_call(edit graph, Call { caller: none, callee, via: entry.thread.via }, platforms)
    entered.add_all(platforms)
  }

  if platform_set(graph, none) != entered {
    fail invalid("entries", "must have one for each platform, or nothing is checked there")
  }

  for at, call in upload.calls {
    caller = graph.function_named(call.from) else fail unknown_function("calls[{at}].from")
    callee = graph.function_named(call.to) else fail unknown_function("calls[{at}].to")
    platforms = platform_set(graph, call.platforms) else fail bad_platforms("calls[{at}].platforms")
    add_call(edit graph, Call { caller, callee, via: call.via }, platforms)
  }

  var calls = replace(edit graph.calls, Map()).into_list()
  calls.sort_by(
    ((call, _)) => (call.caller is not none, call.caller else 0, call.callee, Int(call.via))
  )
  graph.calls = Map.of_pairs(calls)
  graph
}

fn read_platforms(listed: [Name]) -> List<Name> {
  if Set.of(listed).size < listed.size { fail invalid("platforms", "has a name twice") }
  listed.sorted()
}

fn read_functions(listed: [UploadedFunction]) -> Map<Symbol, Function> {
  var order = List.filled_by(listed.size, at => at), functions = Map<Symbol, Function>()
  order.sort_by(at => listed[at].name[..])
  for at in order {
    UploadedFunction { name, slow, location } = listed[at]
    if functions.has(name) { fail invalid("functions[{at}].name", "is listed twice") }
    functions[name] = Function { slow, location }
  }

  functions
}

// Returns none if the list is empty, or has a platform that the build doesn't.
fn platform_set(graph: CallGraph, listed: List<Name>?) -> PlatformSet? {
  var platforms = PlatformSet {}
  if listed is some(chosen) {
    if chosen.is_empty() { return none }
    for name in chosen { platforms.add(try graph.platform_named(name)) }
  } else {
    for platform in graph.platform_ids() { platforms.add(platform) }
  }

  platforms
}

// The same call may be listed once for each place in the source, each with its own platforms.
fn add_call(edit graph: CallGraph, call: Call, platforms: PlatformSet) {
  graph.calls.get_or_insert(call, PlatformSet {}).add_all(platforms)
}

fn check_size(field: Str, size: Int, most: Int) {
  if not 1 <= size <= most { fail invalid(field, "must have 1 to {most} items") }
}

fn unknown_function(field: Str) -> error.Error { invalid(field, "isn't listed in functions") }

fn bad_platforms(field: Str) -> error.Error {
  invalid(field, "must list one or more of the build's platforms, or be left out")
}

fn invalid(field: Str, take reason: error.Sentence) -> error.Error {
  error.with_field(error.bad_request(reason, code: "invalid_build"), field)
}
