// Adds a part to a build. Each numbers its functions and platforms in its own way, so they're
// matched by name.
import ./call_graph { Call, CallGraph, Function, FunctionId, PlatformId, PlatformSet }
import ./names { Symbol }
import ./uploads

// What comes of sending a part to a build. Only `grown` changes it.
pub type Outcome = grown(CallGraph) | retry | has_platform | slow_differs(Symbol) | over(Limit)

// A whole build has the limits of one upload.
pub table Limit | most: Int                | unit: Literal {
  platforms     | call_graph.max_platforms | "platforms"
  functions     | call_graph.max_functions | "functions"
  calls         | call_graph.max_calls     | "calls and entries"
  bytes         | uploads.max_bytes        | "bytes"
}

pub fn add_part(build: CallGraph, sent: CallGraph) -> Outcome {
  for name, function in sent.functions {
    if build.functions.get(name) is some(known) and known.slow != function.slow {
      return :slow_differs(name)
    }
  }

  if sent.platforms.any(name => build.platforms.has(name)) {
    return if is_retry(build, sent) { :retry } else { :has_platform }
  }

  if build.platforms.size + sent.platforms.size > Limit.platforms.most { return :over(:platforms) }
  functions = functions_of_both(build.functions, sent.functions)
  if functions.size > Limit.functions.most { return :over(:functions) }

  var whole = CallGraph {
    platforms: (build.platforms + sent.platforms).sorted(),
    functions,
    calls: Map(),
  }

  copy_calls(edit whole, build)
  copy_calls(edit whole, sent)
  if whole.calls.size > Limit.calls.most { return :over(:calls) }
  if written_size(whole) > Limit.bytes.most { return :over(:bytes) }

  whole.calls = uploads.in_order(replace(edit whole.calls, Map()))
  :grown(whole)
}

// The build has all of the part's functions and platforms, with just its entries and calls there.
fn is_retry(build: CallGraph, sent: CallGraph) -> Bool {
  if not sent.functions.all((name, _) => build.functions.has(name)) { return false }

  var own = PlatformSet {}
  for name in sent.platforms { own.add(build.platform_named(name) else return false) }

  var alone = CallGraph { platforms: build.platforms, functions: build.functions, calls: Map() }
  copy_calls(edit alone, sent)
  alone.calls.all((call, _) => build.calls.has(call)) and build.calls.all((call, platforms) => {
    platforms.intersection(own) == (alone.calls.get(call) else PlatformSet {})
  })
}

// A function keeps the first location that it's given.
fn functions_of_both(
  earlier: Map<Symbol, Function>,
  later: Map<Symbol, Function>,
) -> Map<Symbol, Function> {
  var functions = copy earlier
  for name, function in later {
    edit kept = functions.get_or_insert(name, function)
    if kept.location is none { kept.location = function.location }
  }

  var listed = functions.into_list()
  listed.sort_by(((name, _)) => name[..])
  Map.of_pairs(listed)
}

// `graph` has all of the source's functions and platforms.
fn copy_calls(edit graph: CallGraph, source: CallGraph) {
  function_ids = source.functions.map((name, _) => {
    graph.function_named(name) else panic("the graph has each of the source's functions")
  })

  platform_ids = source.platforms.map(name => {
    graph.platform_named(name) else panic("the graph has each of the source's platforms")
  })

  for call, platforms in source.calls {
    renumbered = Call {
      caller: call.caller.map(caller => function_ids[caller]),
      callee: function_ids[call.callee],
      via: call.via,
    }

    uploads.add_call(edit graph, renumbered, renumber(platforms, platform_ids))
  }
}

fn renumber(platforms: PlatformSet, new_ids: [PlatformId]) -> PlatformSet {
  var renumbered = PlatformSet {}
  for at, id in new_ids {
    if platforms.has(PlatformId(at)) { renumbered.add(id) }
  }

  renumbered
}

// The bytes that a graph takes as one upload, with no spaces, escapes or default values. The
// platforms of its entries and calls aren't counted, since no part has to list those.
fn written_size(graph: CallGraph) -> Int {
  var size = `{"platforms":[],"functions":[],"entries":[],"calls":[]}`.size
  for name in graph.platforms { size += `"",`.size + name.size }
  for name, function in graph.functions {
    size += `{"name":""},`.size + name.size
    if function.slow is some(slow) { size += `,"slow":""`.size + slow.name.size }
    if function.location is some(location) { size += `,"location":""`.size + location.size }
  }

  for call, _ in graph.calls {
    size += graph.functions.key_at(call.callee).size
    if call.caller is some(caller) {
      size += `{"from":"","to":""},`.size + graph.functions.key_at(caller).size
      if call.via != :direct { size += `,"via":""`.size + call.via.name.size }
    } else {
      size += `{"function":"","thread":""},`.size + call.via.name.size
    }
  }

  // A list's last item has no comma, and only the list of calls can be empty.
  size - if graph.calls.any((call, _) => call.caller is not none) { 4 } else { 3 }
}
