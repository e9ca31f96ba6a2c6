// Says whether a build is clean, without listing its chains.
part of findings

pub data Verdict { is_clean: Bool, platforms: List<PlatformVerdict> }

// How many slow functions can freeze the window on a platform, by a chain that isn't excused.
pub data PlatformVerdict { platform: Name, causes: Size }

// The function can freeze the window on this platform, by some route that nobody has excused.
spec fn is_cause(function: Int, build: CallGraph, excused: Excused, platform: PlatformId) -> Bool {
  opaque

  FunctionId.of(function) is some(id)
    and any chain: Chain { is_open(chain, id, build, excused, platform) }
}

spec fn cause_count(build: CallGraph, excused: Excused, platform: PlatformId) -> Int {
  range_list(0, build.functions.size).count(at => is_cause(at, build, excused, platform))
}

pub fn verdict(build: CallGraph, excused: Excused) -> Verdict {
  // A build isn't called clean while any route to any slow function is open, on any platform.
  claim every chain: Chain, function: FunctionId, platform: PlatformId {
    if is_open(chain, function, build, excused, platform) { not result.is_clean }
  } by {
    counts_open_route(chain, function, build, excused, platform)
  }

  // It's called clean whenever none is.
  claim result.is_clean or any chain: Chain, function: FunctionId, platform: PlatformId {
    is_open(chain, function, build, excused, platform)
  }

  // Each platform is listed, with just the number of slow functions that have an open route there.
  claim result.platforms.size == build.platforms.size
  claim every at, listed in result.platforms {
    listed.platform == build.platforms[at]
      and listed.causes == cause_count(build, excused, PlatformId(at))
  }

  var platforms = List<PlatformVerdict>()
  for at, name in build.platforms {
    platforms.push(PlatformVerdict {
      platform: name,
      causes: count_causes(build, excused, PlatformId(at)),
    })
  }

  Verdict { is_clean: platforms.all(platform => platform.causes == 0), platforms }
}

fn count_causes(build: CallGraph, excused: Excused, platform: PlatformId) -> Size {
  require platform < build.platforms.size
  claim result == cause_count(build, excused, platform)

  graph = hops.graph_on(build, platform, none)
  has_excuses = excused.slow_functions()
  var count = 0, searcher = searcher_on(build, graph, excused, platform, none)
  for at in 0..build.functions.size {
    // So far, just the causes among the earlier functions have been counted.
    invariant count == range_list(0, at).count(done => is_cause(done, build, excused, platform))

    if build.functions.value_at(at).slow is none { continue }
    if has_open_route(build, graph, edit searcher, excused, has_excuses, platform, FunctionId(at)) {
      count += 1
    }
  }

  count
}

fn has_open_route(
  build: CallGraph,
  graph: Graph,
  edit searcher: Searcher,
  excused: Excused,
  has_excuses: Set<Symbol>,
  platform: PlatformId,
  function: FunctionId,
) -> Bool {
  require platform < build.platforms.size
  proved require hops.is_graph_on(graph, build, platform, none) and build.is_slow(function)
  proved require excused.all_end_in(has_excuses) and searcher.suits(graph)
  proved require tell_coverage(searcher.arrivals, build, graph, excused, platform, none)
  claim searcher.suits(graph) and identical(searcher.arrivals, old searcher.arrivals)
  claim result == any chain: Chain { is_open(chain, function, build, excused, platform) }

  goal = hops.node_of(function, :interface)
  is_listed = has_excuses.has(build.functions.key_at(function))
  if not is_listed and searcher.arrivals is some(known) and known.include(goal, proof_only(graph)) {
    prove every path: Path {
      if graph.is_path(path, goal) and paths.has_new_hop(path, known.new_hops()) {
        any chain: Chain { is_open(chain, function, build, excused, platform) }
      }
    } by {
      hops.path_is_a_route(build, platform, none, graph, path, function)
      prove is_open(hops.chain_along(build, path), function, build, excused, platform)
    }

    return true
  }

  if is_listed or (searcher.arrivals is not none and was_as_slow(build, excused, function)) {
    open = open_paths(build, graph, edit searcher, excused, platform, proof_only(none), function, 1)
    prove if open.size > 0 { open.has(open[0]) }
    return not open.is_empty()
  }

  // Most have no excuses, and then there's no need to find a chain.
  prove every chain: Chain {
    if is_open(chain, function, build, excused, platform) {
      graph.is_path(hops.path_along(build, chain.steps), hops.node_of(function, :interface))
    }
  } by {
    hops.chain_is_a_path(build, platform, none, graph, chain, function)
  }

  prove every path: Path {
    if graph.is_path(path, hops.node_of(function, :interface)) {
      any chain: Chain { is_open(chain, function, build, excused, platform) }
    }
  } by {
    hops.path_is_a_route(build, platform, none, graph, path, function)
    prove is_open(hops.chain_along(build, path), function, build, excused, platform)
  }

  graph.reaches(goal)
}
