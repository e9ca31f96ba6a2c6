// Finds a build's offending chains, and groups them by the slow function that they end in.
import json { Json }
import ./call_graph { CallGraph, FunctionId, PlatformId, SlowWork }
import ./chains { Chain, Excused }
import ./hops
import ./names { Name, Symbol }
import ./paths { Graph, Path }
import ./threads { Handoff, Thread }

pub type CauseCount = Int where 1 <= it <= 100
pub type ChainCount = Int where 1 <= it <= 100

// Which part of a report is wanted.
pub data Wanted {
  platforms: List<PlatformId>,
  entry: FunctionId? = none,
  function: FunctionId? = none,
  after: Int? = none,
  causes: CauseCount,
  chains: ChainCount,  // For each cause.
}

// Causes are in order of name. `next` is the `after` for the following page.
pub data Report is Json { causes: List<Cause>, next: Int? }

pub data Cause {
  function: Symbol,
  slow: SlowWork,
  platforms: List<Name>,  // These count the chains that aren't shown too.
  chains: List<ShownChain>,
  has_more_chains: Bool,
}

pub data ShownChain { platforms: List<Name>, steps: List<ShownStep> }
pub data ShownStep { function: Symbol, via: Handoff, thread: Thread, location: Symbol? }

// What the platforms' searches have found for one slow function.
data Found { slow: SlowWork, platforms: List<Name> = [], paths: Set<Path> = Set() }

pub fn report(build: CallGraph, excused: Excused, wanted: Wanted) -> Report {
  // Only one platform's graph is in memory at a time. Each gives one cause and one chain more than
  // can be shown, which says whether there are more.
  var found = Map<FunctionId, Found>()
  candidates = slow_functions(build).filter(((function, _)) => wanted.includes(function))
  for platform in wanted.platforms {
    (graph, name) = (hops.graph_on(build, platform, wanted.entry), build.platforms[platform])
    var cause_count = 0
    for (function, slow) in candidates {
      open = open_paths(build, graph, excused, name, function, wanted.chains + 1)
      if open.is_empty() { continue }

      edit so_far = found.get_or_insert(function, Found { slow })
      so_far.platforms.push(name)
      so_far.paths.extend(open)
      cause_count += 1
      if cause_count > wanted.causes { break }
    }
  }

  functions = found.keys().sorted()
  shown = functions.first_items(wanted.causes)
  Report {
    causes: shown.map(function => cause_of(build, excused, wanted, function, found[function])),
    next: if functions.size > shown.size { Int(shown[shown.size - 1]) } else { none },
  }
}

fn Wanted.includes(self, function: FunctionId) -> Bool {
  (@function is none or @function == function) and not (@after is some(after) and function <= after)
}

fn slow_functions(build: CallGraph) -> List<(FunctionId, SlowWork)> {
  var found = List<(FunctionId, SlowWork)>()
  for at in 0..build.functions.size {
    if build.functions.value_at(at).slow is some(slow) { found.push((FunctionId(at), slow)) }
  }

  found
}

// The shortest paths by which a function holds the window on one platform, and that aren't excused.
fn open_paths(
  build: CallGraph,
  graph: Graph,
  excused: Excused,
  platform: Name,
  function: FunctionId,
  limit: Size,
) -> List<Path> {
  graph.shortest_paths(
    hops.node_of(function, :interface),
    limit,
    path => excused.covers(hops.chain_along(build, path), platform),
  )
}

fn cause_of(
  build: CallGraph,
  excused: Excused,
  wanted: Wanted,
  function: FunctionId,
  found: Found,
) -> Cause {
  shortest_first = found.paths.keys().sorted_by(path => path.size)
  Cause {
    function: build.functions.key_at(function),
    slow: found.slow,
    platforms: found.platforms,
    chains: shortest_first.first_items(wanted.chains)
      .map(path => show(build, excused, wanted.platforms, hops.chain_along(build, path))),
    has_more_chains: shortest_first.size > wanted.chains,
  }
}

// A chain that was found on one platform may be open on others too, so each is asked afresh.
fn show(build: CallGraph, excused: Excused, asked: [PlatformId], chain: Chain) -> ShownChain {
  platforms = asked.filter(
    platform => chain.can_freeze(build, platform)
      and not excused.covers(chain, build.platforms[platform])
  )
  if platforms.is_empty() {
    panic("the search only finds chains that can freeze the window")
  }

  along = threads.threads_along(chain.handoffs())
  ShownChain {
    platforms: platforms.map(platform => build.platforms[platform]),
    steps: List.filled_by(chain.steps.size, at => {
      step = chain.steps[at]
      ShownStep {
        function: step.function,
        via: step.via,
        thread: along[at],
        location: build.functions[step.function].location,
      }
    }),
  }
}

// ## Verdicts

// The slow functions that can freeze the window on a platform, by a chain that isn't excused.
pub fn open_functions(
  build: CallGraph,
  excused: Excused,
  platform: PlatformId,
) -> List<FunctionId> {
  (graph, name) = (hops.graph_on(build, platform, none), build.platforms[platform])
  has_excuses = excused.slow_functions()
  var open = List<FunctionId>()
  for (function, _) in slow_functions(build) {
    // Most have no excuses, and then there's no need to find a chain.
    is_open = if has_excuses.has(build.functions.key_at(function)) {
      not open_paths(build, graph, excused, name, function, 1).is_empty()
    } else {
      graph.reaches(hops.node_of(function, :interface))
    }

    if is_open { open.push(function) }
  }

  open
}

// How many slow functions are open on one platform.
pub data PlatformVerdict { platform: Name, causes: Int }

pub fn verdicts(build: CallGraph, excused: Excused) -> List<PlatformVerdict> {
  build.platform_ids().map(platform => PlatformVerdict {
    platform: build.platforms[platform],
    causes: open_functions(build, excused, platform).size,
  })
}
