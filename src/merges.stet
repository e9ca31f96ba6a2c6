// Adds a part to a build. Each numbers its functions and platforms in its own way, so they're
// matched by name.
import ./call_graph { Call, CallGraph, Function, FunctionId, PlatformId, PlatformSet }
import ./chains { Chain, Step }
import ./locations { Locations }
import ./names { Name, Symbol }
import ./threads { Handoff }
import ./uploads

part proofs/merges

// What comes of sending a part to a build. Only `grown` changes it.
pub type Outcome =
  | grown(CallGraph, Locations)
  | retry
  | has_platform
  | slow_differs(Symbol)
  | over(Limit)

// A whole build has the limits of one upload.
pub table Limit | most: Int                | unit: Literal {
  platforms     | call_graph.max_platforms | "platforms"
  functions     | call_graph.max_functions | "functions"
  calls         | call_graph.max_calls     | "calls and entries"
  bytes         | uploads.max_bytes        | "bytes"
}

// A call or an entry on one platform, in terms that are the same in every graph.
data NamedCall { caller: Symbol?, callee: Symbol, via: Handoff, platform: Name }

spec fn NamedCall.ids_in(self, graph: CallGraph) -> Call? {
  callee = try graph.function_named(@callee)
  name = @caller else return Call { caller: none, callee, via: @via }
  Call { caller: try graph.function_named(name), callee, via: @via }
}

spec fn lists(graph: CallGraph, call: NamedCall) -> Bool {
  call.ids_in(graph) is some(ids)
    and graph.platform_named(call.platform) is some(platform)
    and graph.has_call(ids, platform)
}

spec fn disagree_on(name: Symbol, build: CallGraph, sent: CallGraph) -> Bool {
  build.functions.get(name) is some(known)
    and sent.functions.get(name) is some(function)
    and known.slow != function.slow
}

// A function keeps the first location that it's given.
spec fn has_functions_of_both(
  both: Map<Symbol, Function>,
  earlier: Map<Symbol, Function>,
  later: Map<Symbol, Function>,
) -> Bool {
  every name: Symbol {
    both.get(name)
      == if earlier.get(name) is some(known) {
        some(Function { slow: known.slow, location: known.location else later.get(name)?.location })
      } else {
        later.get(name)
      }
  }
}

// The build has all of the part's functions and platforms, with just its entries and calls there.
spec fn repeats(sent: CallGraph, build: CallGraph) -> Bool {
  (every name, _ in sent.functions { build.functions.has(name) })
    and (every name in sent.platforms { build.platforms.has(name) })
    and every call: NamedCall {
      if sent.platforms.has(call.platform) { lists(build, call) == lists(sent, call) }
    }
}

pub fn add_part(build: CallGraph, take locations: Locations, sent: CallGraph) -> Outcome {
  // The whole has just what the two have. Nothing is dropped, added or moved to another platform.
  claim if result is :grown(whole, _) {
    is_permutation(whole.platforms, build.platforms + sent.platforms)
      and has_functions_of_both(whole.functions, build.functions, sent.functions)
      and every call: NamedCall {
        lists(whole, call) == (lists(build, call) or lists(sent, call))
      }
  }

  // So each platform has just the routes that it had in the one that brought it.
  claim every chain: Chain, platform: Name {
    if result is :grown(whole, _) {
      chain.is_route_on(platform, whole)
        == (chain.is_route_on(platform, build) or chain.is_route_on(platform, sent))
    }
  } by {
    if result is :grown(whole, _) {
      routes_by_name(chain, platform, whole)
      routes_by_name(chain, platform, build)
      routes_by_name(chain, platform, sent)
    }
  }

  // The part's locations are given for just its own platforms, and the build's keep theirs.
  claim every function: Symbol, platform: Name {
    if result is :grown(whole, all) {
      if build.platforms.has(platform) {
        all.given(whole, function, platform) == (old locations).given(build, function, platform)
      } else if sent.platforms.has(platform) and not (old locations).lists(platform) {
        all.given(whole, function, platform) == sent.functions.get(function)?.location
      }
    }
  }

  // A disagreement on what's slow is always found, and comes before any other answer.
  claim if result is :slow_differs(name) {
    disagree_on(name, build, sent)
  } else {
    every name: Symbol { not disagree_on(name, build, sent) }
  }

  // A part is added or over a limit just if its platforms are all new.
  claim if result is not :slow_differs(_) {
    (result is :grown(_, _) | :over(_))
      == every name in sent.platforms { not build.platforms.has(name) }
  }

  // Nothing is lost by taking a part for a retry.
  claim if result is :retry { repeats(sent, build) }

  for name, function in sent.functions {
    if build.functions.get(name) is some(known) and known.slow != function.slow {
      return :slow_differs(name)
    }
  }

  if sent.platforms.any(name => build.platforms.has(name)) {
    return if is_retry(build, sent) { :retry } else { :has_platform }
  }

  if build.platforms.size + sent.platforms.size > Limit.platforms.most { return :over(:platforms) }
  functions = functions_of_both(build.functions, sent.functions)
  if functions.size > Limit.functions.most { return :over(:functions) }

  var whole = CallGraph {
    platforms: (build.platforms + sent.platforms).sorted(),
    functions,
    calls: Map(),
  }

  copy_calls(edit whole, build)
  copy_calls(edit whole, sent)
  if whole.calls.size > Limit.calls.most { return :over(:calls) }

  // Until a build gains its first part, its locations are only in its graph. `written_size` counts
  // just those in `locations`, so it would come out short if the build's weren't added too.
  locations.add(build)
  locations.add(sent)
  if written_size(whole, locations) > Limit.bytes.most { return :over(:bytes) }

  whole.calls = uploads.in_order(replace(edit whole.calls, Map()))
  :grown(whole, locations)
}

fn is_retry(build: CallGraph, sent: CallGraph) -> Bool {
  claim if result { repeats(sent, build) }

  if not sent.functions.all((name, _) => build.functions.has(name)) { return false }

  var own = PlatformSet {}
  for name in sent.platforms { own.add(build.platform_named(name) else return false) }

  var alone = CallGraph { platforms: build.platforms, functions: build.functions, calls: Map() }
  copy_calls(edit alone, sent)
  alone.calls.all((call, _) => build.calls.has(call)) and build.calls.all((call, platforms) => {
    platforms.intersection(own) == (alone.calls.get(call) else PlatformSet {})
  })
}

fn functions_of_both(
  earlier: Map<Symbol, Function>,
  later: Map<Symbol, Function>,
) -> Map<Symbol, Function> {
  claim has_functions_of_both(result, earlier, later)

  var functions = copy earlier
  for name, function in later {
    edit kept = functions.get_or_insert(name, function)
    if kept.location is none { kept.location = function.location }
  }

  by_name(functions)
}

fn by_name(take unordered: Map<Symbol, Function>) -> Map<Symbol, Function> {
  claim every name: Symbol { result.get(name) == (old unordered).get(name) }

  var functions = unordered.into_list()
  functions.sort_by(((name, _)) => name[..])
  Map.of_pairs(functions)
}

fn copy_calls(edit graph: CallGraph, source: CallGraph) {
  proved require every name in source.platforms { graph.platforms.has(name) }
  claim identical(graph, CallGraph { ..old graph, calls: graph.calls })
  claim every call: NamedCall {
    lists(graph, call) == (lists(old graph, call) or lists(source, call))
  }

  function_ids = source.functions.map((name, _) => {
    graph.function_named(name) else panic("the graph has each of the source's functions")
  })

  source_platforms = graph.platforms.map(name => source.platform_named(name))
  for call, platforms in source.calls {
    invariant identical(graph, CallGraph { ..old graph, calls: graph.calls })
    invariant every named: NamedCall {
      lists(graph, named)
        == (lists(old graph, named)
          or (lists(source, named) and named.ids_in(source) is some(ids) and not _rest.has(ids)))
    }

    renumbered = Call {
      caller: call.caller.map(caller => function_ids[caller]),
      callee: function_ids[call.callee],
      via: call.via,
    }

    prove every named: NamedCall {
      (named.ids_in(graph) == renumbered) == (named.ids_in(source) == call)
    }

    uploads.add_call(edit graph, renumbered, renumber(platforms, source_platforms))
  }
}

// `old_ids` has the id that each platform had before, if any.
fn renumber(platforms: PlatformSet, old_ids: [PlatformId?]) -> PlatformSet {
  claim every platform: PlatformId {
    result.has(platform)
      == (platform < old_ids.size and old_ids[platform] is some(id) and platforms.has(id))
  }

  var renumbered = PlatformSet {}
  for at, old_id in old_ids {
    if old_id is some(id) and platforms.has(id) { renumbered.add(PlatformId(at)) }
  }

  renumbered
}

// The bytes that a graph takes as one upload, with no spaces, escapes or default values. The
// platforms of its entries and calls aren't counted, since no part has to list those. Each
// of a function's different locations is.
fn written_size(graph: CallGraph, locations: Locations) -> Int {
  var size = `{"platforms":[],"functions":[],"entries":[],"calls":[]}`.size
  for name in graph.platforms { size += `"",`.size + name.size }
  for name, function in graph.functions {
    size += `{"name":""},`.size + name.size
    if function.slow is some(slow) { size += `,"slow":""`.size + slow.name.size }
  }

  size += locations.sum(location => `,"location":""`.size + location.size)

  for call, _ in graph.calls {
    size += graph.functions.key_at(call.callee).size
    if call.caller is some(caller) {
      size += `{"from":"","to":""},`.size + graph.functions.key_at(caller).size
      if call.via != :direct { size += `,"via":""`.size + call.via.name.size }
    } else {
      size += `{"function":"","thread":""},`.size + call.via.name.size
    }
  }

  // A list's last item has no comma, and only the list of calls can be empty.
  size - if graph.calls.any((call, _) => call.caller is not none) { 4 } else { 3 }
}
