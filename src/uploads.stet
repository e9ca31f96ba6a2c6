// Reads what a build uploads. Anything that looks like a slip is refused and not skipped, since a
// call that's silently dropped could make a build look clean.
import error
import json { Json }
import ./call_graph { Call, CallGraph, Function, FunctionId, PlatformId, PlatformSet, SlowWork }
import ./names { Name, Symbol }
import ./threads { Handoff }

pub const max_bytes = 128 << 20

pub data Upload is Json {
  platforms: List<Name>,
  functions: List<UploadedFunction>,
  entries: List<UploadedEntry>,
  calls: List<UploadedCall>,
}

pub data UploadedFunction { name: Symbol, slow: SlowWork? = none, location: Symbol? = none }

// A function that the system starts, such as a click's handler or a worker thread's body.
pub data UploadedEntry { function: Symbol, thread: EntryThread, platforms: List<Name>? = none }

pub table EntryThread | via: Handoff {
  interface           | :interface
  background          | :background
}

// A call or an entry that doesn't list its platforms exists on all of the build's.
pub data UploadedCall {
  from: Symbol,
  to: Symbol,
  via: Handoff = :direct,
  platforms: List<Name>? = none,
}

// Fails with a 400 that names the field at fault.
pub fn parse(body: [u8]) -> CallGraph {
  upload = json.decode_strict<Upload>(body) catch e {
    fail e.copy_path_to(error.bad_request(e.reason_as_sentence(), code: "invalid_build"))
  }

  read(upload)
}

spec fn is_on(listed: List<Name>?, platform: Name) -> Bool {
  if listed is some(names) { names.has(platform) } else { true }
}

spec fn UploadedEntry.makes(self, call: Call, graph: CallGraph) -> Bool {
  call.caller is none and graph.function_named(@function) == call.callee and match @thread {
    :interface => call.via == :interface
    :background => call.via == :background
  }
}

spec fn UploadedCall.makes(self, call: Call, graph: CallGraph) -> Bool {
  call.caller is some(caller)
    and graph.function_named(@from) == caller
    and graph.function_named(@to) == call.callee
    and @via == call.via
}

spec fn has_just_functions(functions: Map<Symbol, Function>, listed: [UploadedFunction]) -> Bool {
  (every function in listed {
    functions.get(function.name) == Function { slow: function.slow, location: function.location }
  }) and every name, _ in functions { listed.any(function => function.name == name) }
}

// On each platform, the graph has these entries and calls, and no others.
spec fn has_just(graph: CallGraph, entries: [UploadedEntry], calls: [UploadedCall]) -> Bool {
  every call: Call, platform: PlatformId {
    if platform < graph.platforms.size {
      name = graph.platforms[platform]
      graph.has_call(call, platform)
        == ((any entry in entries { entry.makes(call, graph) and is_on(entry.platforms, name) })
          or any listed in calls { listed.makes(call, graph) and is_on(listed.platforms, name) })
    }
  }
}

pub fn read(upload: Upload) -> CallGraph {
  // The graph says what the upload does. Nothing is dropped, added or moved to another platform.
  claim if succeeds { has_just(result, upload.entries, upload.calls) }
  claim if succeeds { is_permutation(result.platforms, upload.platforms) }
  claim if succeeds { has_just_functions(result.functions, upload.functions) }
  claim if succeeds {
    (every entry in upload.entries { result.functions.has(entry.function) })
      and every call in upload.calls {
        result.functions.has(call.from) and result.functions.has(call.to)
      }
  }

  check_size("platforms", upload.platforms.size, call_graph.max_platforms)
  check_size("functions", upload.functions.size, call_graph.max_functions)
  check_size("calls", upload.calls.size + upload.entries.size, call_graph.max_calls)

  var graph = CallGraph {
    platforms: read_platforms(upload.platforms),
    functions: read_functions(upload.functions),
    calls: Map(),
  }

  var entered = PlatformSet {}
  for at, entry in upload.entries {
    invariant has_just(graph, upload.entries[..at], [])

    callee =
      graph.function_named(entry.function) else fail unknown_function("entries[{at}].function")
    platforms =
      platform_set(graph, entry.platforms) else fail bad_platforms("entries[{at}].platforms")
    add_call(edit graph, Call { caller: none, callee, via: entry.thread.via }, platforms)
    entered.add_all(platforms)
  }

  if platform_set(graph, none) != entered {
    fail invalid("entries", "must have one for each platform, or nothing is checked there")
  }

  for at, call in upload.calls {
    invariant has_just(graph, upload.entries, upload.calls[..at])

    caller = graph.function_named(call.from) else fail unknown_function("calls[{at}].from")
    callee = graph.function_named(call.to) else fail unknown_function("calls[{at}].to")
    platforms = platform_set(graph, call.platforms) else fail bad_platforms("calls[{at}].platforms")
    add_call(edit graph, Call { caller, callee, via: call.via }, platforms)
  }

  graph.calls = in_order(replace(edit graph.calls, Map()))
  graph
}

pub fn in_order(take unordered: Map<Call, PlatformSet>) -> Map<Call, PlatformSet> {
  claim every call: Call { result.get(call) == (old unordered).get(call) }

  var calls = unordered.into_list()
  calls.sort_by(
    ((call, _)) => (call.caller is not none, call.caller else 0, call.callee, Int(call.via))
  )
  Map.of_pairs(calls)
}

fn read_platforms(listed: [Name]) -> List<Name> {
  claim if succeeds {
    is_permutation(result, listed) and result.all_distinct(name => name)
  }

  if Set.of(listed).size < listed.size { fail invalid("platforms", "has a name twice") }
  listed.sorted()
}

fn read_functions(listed: [UploadedFunction]) -> Map<Symbol, Function> {
  claim if succeeds { has_just_functions(result, listed) }

  var order = List.filled_by(listed.size, at => at), functions = Map<Symbol, Function>()
  order.sort_by(at => listed[at].name[..])
  for at in order {
    UploadedFunction { name, slow, location } = listed[at]
    if functions.has(name) { fail invalid("functions[{at}].name", "is listed twice") }
    functions[name] = Function { slow, location }
  }

  functions
}

// Returns none if the list is empty, or has a platform that the build doesn't.
fn platform_set(graph: CallGraph, listed: List<Name>?) -> PlatformSet? {
  proved require graph.platforms.all_distinct(name => name)
  claim every platform: PlatformId {
    if result is some(platforms) and platform < graph.platforms.size {
      platforms.has(platform) == is_on(listed, graph.platforms[platform])
    }
  }

  var platforms = PlatformSet {}
  if listed is some(chosen) {
    if chosen.is_empty() { return none }
    for name in chosen { platforms.add(try graph.platform_named(name)) }
  } else {
    for platform in graph.platform_ids() { platforms.add(platform) }
  }

  platforms
}

// The same call may be listed once for each place in the source, each with its own platforms.
pub fn add_call(edit graph: CallGraph, call: Call, platforms: PlatformSet) {
  claim identical(graph, CallGraph { ..old graph, calls: graph.calls })
  claim every other: Call, platform: PlatformId {
    graph.has_call(other, platform)
      == ((old graph).has_call(other, platform) or (other == call and platforms.has(platform)))
  }

  graph.calls.get_or_insert(call, PlatformSet {}).add_all(platforms)
}

fn check_size(field: Str, size: Int, most: Int) {
  if not 1 <= size <= most { fail invalid(field, "must have 1 to {most} items") }
}

fn unknown_function(field: Str) -> error.Error { invalid(field, "isn't listed in functions") }

fn bad_platforms(field: Str) -> error.Error {
  invalid(field, "must list one or more of the build's platforms, or be left out")
}

fn invalid(field: Str, take reason: error.Sentence) -> error.Error {
  error.with_field(error.bad_request(reason, code: "invalid_build"), field)
}
