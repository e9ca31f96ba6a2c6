// Adds a part to a build. Each numbers its functions and platforms in its own way, so they're
// matched by name.
import ./call_graph { Call, CallGraph, Function, FunctionId, PlatformId, PlatformSet }
import ./names { Symbol }
import ./uploads

// What comes of sending a part to a build. Only `grown` changes it.
pub type Outcome = grown(CallGraph) | retry | has_platform | slow_differs(Symbol)

pub fn add_part(build: CallGraph, sent: CallGraph) -> Outcome {
  for name, function in sent.functions {
    if build.functions.get(name) is some(known) and known.slow != function.slow {
      return :slow_differs(name)
    }
  }

  if sent.platforms.any(name => build.platforms.has(name)) {
    return if is_retry(build, sent) { :retry } else { :has_platform }
  }

  :grown(merged(build, sent))
}

// The build has all of the part's functions and platforms, with just its entries and calls there.
fn is_retry(build: CallGraph, sent: CallGraph) -> Bool {
  if not sent.functions.all((name, _) => build.functions.has(name)) { return false }

  var own = PlatformSet {}
  for name in sent.platforms { own.add(build.platform_named(name) else return false) }

  var alone = CallGraph { platforms: build.platforms, functions: build.functions, calls: Map() }
  copy_calls(edit alone, sent)
  alone.calls.all((call, _) => build.calls.has(call)) and build.calls.all((call, platforms) => {
    platforms.intersection(own) == (alone.calls.get(call) else PlatformSet {})
  })
}

// The two have no platform in common, and agree on which functions are slow.
fn merged(build: CallGraph, added: CallGraph) -> CallGraph {
  var whole = CallGraph {
    platforms: (build.platforms + added.platforms).sorted(),
    functions: functions_of_both(build.functions, added.functions),
    calls: Map(),
  }

  copy_calls(edit whole, build)
  copy_calls(edit whole, added)
  whole.calls = uploads.in_order(replace(edit whole.calls, Map()))
  whole
}

// A function keeps the first location that it's given.
fn functions_of_both(
  earlier: Map<Symbol, Function>,
  later: Map<Symbol, Function>,
) -> Map<Symbol, Function> {
  var functions = copy earlier
  for name, function in later {
    edit kept = functions.get_or_insert(name, function)
    if kept.location is none { kept.location = function.location }
  }

  var listed = functions.into_list()
  listed.sort_by(((name, _)) => name[..])
  Map.of_pairs(listed)
}

// `graph` has all of the source's functions and platforms.
fn copy_calls(edit graph: CallGraph, source: CallGraph) {
  function_ids = source.functions.map((name, _) => {
    graph.function_named(name) else panic("the graph has each of the source's functions")
  })

  platform_ids = source.platforms.map(name => {
    graph.platform_named(name) else panic("the graph has each of the source's platforms")
  })

  for call, platforms in source.calls {
    renumbered = Call {
      caller: call.caller.map(caller => function_ids[caller]),
      callee: function_ids[call.callee],
      via: call.via,
    }

    uploads.add_call(edit graph, renumbered, renumber(platforms, platform_ids))
  }
}

fn renumber(platforms: PlatformSet, new_ids: [PlatformId]) -> PlatformSet {
  var renumbered = PlatformSet {}
  for at, id in new_ids {
    if platforms.has(PlatformId(at)) { renumbered.add(id) }
  }

  renumbered
}
