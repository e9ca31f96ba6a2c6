// Adds a part to a build. Each numbers its functions and platforms in its own way, so they're
// matched by name.
import ./call_graph { Call, CallGraph, Function, FunctionId, PlatformId, PlatformSet }
import ./names { Symbol }
import ./uploads

// The two have no platform in common, and agree on which functions are slow.
pub fn merged(build: CallGraph, added: CallGraph) -> CallGraph {
  var whole = CallGraph {
    platforms: (build.platforms + added.platforms).sorted(),
    functions: functions_of_both(build.functions, added.functions),
    calls: Map(),
  }

  copy_calls(edit whole, build)
  copy_calls(edit whole, added)
  whole.calls = uploads.in_order(replace(edit whole.calls, Map()))
  whole
}

// A function keeps the first location that it's given.
fn functions_of_both(
  earlier: Map<Symbol, Function>,
  later: Map<Symbol, Function>,
) -> Map<Symbol, Function> {
  var functions = copy earlier
  for name, function in later {
    edit kept = functions.get_or_insert(name, function)
    if kept.location is none { kept.location = function.location }
  }

  var listed = functions.into_list()
  listed.sort_by(((name, _)) => name[..])
  Map.of_pairs(listed)
}

// `graph` has all of the source's functions and platforms.
fn copy_calls(edit graph: CallGraph, source: CallGraph) {
  function_ids = source.functions.map((name, _) => {
    graph.function_named(name) else panic("the graph has each of the source's functions")
  })

  platform_ids = source.platforms.map(name => {
    graph.platform_named(name) else panic("the graph has each of the source's platforms")
  })

  for call, platforms in source.calls {
    renumbered = Call {
      caller: call.caller.map(caller => function_ids[caller]),
      callee: function_ids[call.callee],
      via: call.via,
    }

    uploads.add_call(edit graph, renumbered, renumber(platforms, platform_ids))
  }
}

fn renumber(platforms: PlatformSet, new_ids: [PlatformId]) -> PlatformSet {
  var renumbered = PlatformSet {}
  for at, id in new_ids {
    if platforms.has(PlatformId(at)) { renumbered.add(id) }
  }

  renumbered
}
