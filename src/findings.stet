// Finds a build's offending chains, and groups them by the slow function that they end in.
import json { Json }
import ./call_graph { CallGraph, FunctionId, PlatformId, SlowWork }
import ./chains { Chain, Excused, Step }
import ./hops
import ./names { Name, Symbol }
import ./paths { Graph, Path }
import ./threads { Handoff, Thread }

part proofs/findings

pub type CauseCount = Int where 1 <= it <= 100
pub type ChainCount = Int where 1 <= it <= 100

// Which part of a report is wanted.
pub data Wanted {
  platforms: List<PlatformId>,
  entry: FunctionId? = none,
  function: FunctionId? = none,
  after: Int? = none,
  causes: CauseCount,
  chains: ChainCount,  // For each cause.
}

// Causes are in order of name. `next` is the `after` for the following page.
pub data Report is Json { causes: List<Cause>, next: Int? }

pub data Cause {
  function: Symbol,
  slow: SlowWork,
  platforms: List<Name>,  // These count the chains that aren't shown too.
  chains: List<ShownChain>,
  has_more_chains: Bool,
}

pub data ShownChain { platforms: List<Name>, steps: List<ShownStep> }
pub data ShownStep { function: Symbol, via: Handoff, thread: Thread, location: Symbol? }

fn ShownChain.plain_steps(self) -> List<Step> {
  @steps.map(step => Step { function: step.function, via: step.via })
}

// All of the chain's calls exist on each platform that it names, and it ends holding the window.
spec fn ShownChain.is_real(self, build: CallGraph) -> Bool {
  @platforms.size > 0
    and threads.ends_holding_window(@plain_steps().map(step => step.via))
    and every name in @platforms {
      any platform: PlatformId {
        platform < build.platforms.size
          and build.platforms[platform] == name
          and chains.exists_on(@plain_steps(), build, platform)
      }
    }
}

// What the platforms' searches have found for one slow function.
data Found { slow: SlowWork, platforms: List<Name> = [], paths: Set<Path> = Set() }

pub fn report(build: CallGraph, excused: Excused, wanted: Wanted) -> Report {
  claim every cause in result.causes {
    every chain in cause.chains { chain.is_real(build) }
  }

  // Only one platform's graph is in memory at a time. Each gives one cause and one chain more than
  // can be shown, which says whether there are more.
  var found = Map<FunctionId, Found>()
  candidates = slow_functions(build).filter(((function, _)) => wanted.includes(function))
  for platform in wanted.platforms {
    graph = hops.graph_on(build, platform, wanted.entry)
    var cause_count = 0
    for (function, slow) in candidates {
      open = open_paths(
        build,
        graph,
        excused,
        platform,
        proof_only(wanted.entry),
        function,
        wanted.chains + 1,
      )
      if open.is_empty() { continue }

      edit so_far = found.get_or_insert(function, Found { slow })
      so_far.platforms.push(build.platforms[platform])
      so_far.paths.extend(open)
      cause_count += 1
      if cause_count > wanted.causes { break }
    }
  }

  functions = found.keys().sorted()
  shown = functions.first_items(wanted.causes)
  Report {
    causes: shown.map(function => cause_of(build, excused, wanted, function, found[function])),
    next: if functions.size > shown.size { Int(shown[shown.size - 1]) } else { none },
  }
}

fn Wanted.includes(self, function: FunctionId) -> Bool {
  (@function is none or @function == function) and not (@after is some(after) and function <= after)
}

fn slow_functions(build: CallGraph) -> List<(FunctionId, SlowWork)> {
  claim every at in 0..build.functions.size {
    if build.functions.value_at(at).slow is not none {
      result.any(((function, _)) => function == at)
    }
  }

  claim every (function, slow) in result {
    function < build.functions.size and build.functions.value_at(function).slow == slow
  }

  claim every at in 0..result.size {
    every before in 0..at { result[before].0 < result[at].0 }
  }

  var found = List<(FunctionId, SlowWork)>()
  for at in 0..build.functions.size {
    if build.functions.value_at(at).slow is some(slow) { found.push((FunctionId(at), slow)) }
  }

  found
}

// The chain is a route by which `function` can freeze the window, and nobody has excused it.
spec fn is_open(
  chain: Chain,
  function: FunctionId,
  build: CallGraph,
  excused: Excused,
  platform: PlatformId,
) -> Bool {
  platform < build.platforms.size
    and chain.is_route_to(function, build, platform)
    and not excused.covers(chain, build.platforms[platform])
}

// The function can freeze the window on this platform, by some route that nobody has excused.
spec fn is_cause(function: Int, build: CallGraph, excused: Excused, platform: PlatformId) -> Bool {
  opaque

  FunctionId.of(function) is some(id)
    and any chain: Chain { is_open(chain, id, build, excused, platform) }
}

// The shortest paths by which a function holds the window on one platform, and that aren't excused.
fn open_paths(
  build: CallGraph,
  graph: Graph,
  excused: Excused,
  platform: PlatformId,
  entry: ProofOnly<FunctionId?>,
  function: FunctionId,
  limit: Size,
) -> List<Path> {
  require platform < build.platforms.size
  proved require hops.is_graph_on(graph, build, platform, entry) and build.is_slow(function)

  // Whatever else is excused, a route is only left out if there's no room, and none shown is
  // longer.
  claim every chain: Chain {
    if is_open(chain, function, build, excused, platform) and chain.starts_at(entry, build) {
      result.has(hops.path_along(build, chain.steps))
        or (result.size == limit and result.all(path => path.size <= chain.steps.size))
    }
  } by {
    hops.chain_is_a_path(build, platform, entry, graph, chain, function)
    hops.path_is_its_chain(build, platform, chain, function)
  }

  // Each one is an open route, and none comes twice.
  claim every path in result {
    any chain: Chain {
      is_open(chain, function, build, excused, platform)
        and chain.starts_at(entry, build)
        and hops.path_along(build, chain.steps) == path
    }
  } by {
    hops.path_is_a_route(build, platform, entry, graph, path, function)
    prove is_open(hops.chain_along(build, path), function, build, excused, platform)
  }

  claim result.all_distinct(path => path)

  graph.shortest_paths(
    hops.node_of(function, :interface),
    limit,
    path => excused.covers(hops.chain_along(build, path), build.platforms[platform]),
  )
}

fn cause_of(
  build: CallGraph,
  excused: Excused,
  wanted: Wanted,
  function: FunctionId,
  found: Found,
) -> Cause {
  claim every chain in result.chains { chain.is_real(build) }

  shortest_first = found.paths.keys().sorted_by(path => path.size)
  Cause {
    function: build.functions.key_at(function),
    slow: found.slow,
    platforms: found.platforms,
    chains: shortest_first.first_items(wanted.chains)
      .map(path => show(build, excused, wanted.platforms, hops.chain_along(build, path))),
    has_more_chains: shortest_first.size > wanted.chains,
  }
}

// A chain that was found on one platform may be open on others too, so each is asked afresh.
fn show(build: CallGraph, excused: Excused, asked: [PlatformId], chain: Chain) -> ShownChain {
  claim result.plain_steps() == chain.steps
  claim result.is_real(build)

  platforms = asked.filter(
    platform => chain.can_freeze(build, platform)
      and not excused.covers(chain, build.platforms[platform])
  )
  if platforms.is_empty() {
    panic("the search only finds chains that can freeze the window")
  }

  along = threads.threads_along(chain.handoffs())
  ShownChain {
    platforms: platforms.map(platform => build.platforms[platform]),
    steps: List.filled_by(chain.steps.size, at => {
      step = chain.steps[at]
      ShownStep {
        function: step.function,
        via: step.via,
        thread: along[at],
        location: build.functions[step.function].location,
      }
    }),
  }
}

// ## Verdicts

pub data Verdict { is_clean: Bool, platforms: List<PlatformVerdict> }

// How many slow functions can freeze the window on a platform, by a chain that isn't excused.
pub data PlatformVerdict { platform: Name, causes: Size }

spec fn cause_count(build: CallGraph, excused: Excused, platform: PlatformId) -> Int {
  range_list(0, build.functions.size).count(at => is_cause(at, build, excused, platform))
}

pub fn verdict(build: CallGraph, excused: Excused) -> Verdict {
  // A build isn't called clean while any route to any slow function is open, on any platform.
  claim every chain: Chain, function: FunctionId, platform: PlatformId {
    if is_open(chain, function, build, excused, platform) { not result.is_clean }
  } by {
    counts_open_route(chain, function, build, excused, platform)
  }

  // It's called clean whenever none is.
  claim result.is_clean or any chain: Chain, function: FunctionId, platform: PlatformId {
    is_open(chain, function, build, excused, platform)
  }

  // Each platform is listed, with just the number of slow functions that have an open route there.
  claim result.platforms.size == build.platforms.size
  claim every at, listed in result.platforms {
    listed.platform == build.platforms[at]
      and listed.causes == cause_count(build, excused, PlatformId(at))
  }

  var platforms = List<PlatformVerdict>()
  for at, name in build.platforms {
    platforms.push(PlatformVerdict {
      platform: name,
      causes: count_causes(build, excused, PlatformId(at)),
    })
  }

  Verdict { is_clean: platforms.all(platform => platform.causes == 0), platforms }
}

fn count_causes(build: CallGraph, excused: Excused, platform: PlatformId) -> Size {
  require platform < build.platforms.size
  claim result == cause_count(build, excused, platform)

  graph = hops.graph_on(build, platform, none)
  has_excuses = excused.slow_functions()
  var count = 0
  for at in 0..build.functions.size {
    invariant count == range_list(0, at).count(done => is_cause(done, build, excused, platform))

    if build.functions.value_at(at).slow is none { continue }
    if has_open_route(build, graph, excused, has_excuses, platform, FunctionId(at)) { count += 1 }
  }

  count
}

fn has_open_route(
  build: CallGraph,
  graph: Graph,
  excused: Excused,
  has_excuses: Set<Symbol>,
  platform: PlatformId,
  function: FunctionId,
) -> Bool {
  require platform < build.platforms.size
  proved require hops.is_graph_on(graph, build, platform, none) and build.is_slow(function)
  proved require excused.all_end_in(has_excuses)
  claim result == any chain: Chain { is_open(chain, function, build, excused, platform) }

  if has_excuses.has(build.functions.key_at(function)) {
    open = open_paths(build, graph, excused, platform, proof_only(none), function, 1)
    prove if open.size > 0 { open.has(open[0]) }
    return not open.is_empty()
  }

  // Most have no excuses, and then there's no need to find a chain.
  prove every chain: Chain {
    if is_open(chain, function, build, excused, platform) {
      graph.is_path(hops.path_along(build, chain.steps), hops.node_of(function, :interface))
    }
  } by {
    hops.chain_is_a_path(build, platform, none, graph, chain, function)
  }

  prove every path: Path {
    if graph.is_path(path, hops.node_of(function, :interface)) {
      any chain: Chain { is_open(chain, function, build, excused, platform) }
    }
  } by {
    hops.path_is_a_route(build, platform, none, graph, path, function)
    prove is_open(hops.chain_along(build, path), function, build, excused, platform)
  }

  graph.reaches(hops.node_of(function, :interface))
}
