// Finds a build's offending chains, and groups them by the slow function that they end in.
import json { Json }
import ./call_graph { CallGraph, FunctionId, PlatformId, SlowWork }
import ./chains { Baseline, Chain, Excused, Step }
import ./hops
import ./locations { Locations }
import ./names { Name, Symbol }
import ./paths { Arrivals, Graph, Hop, Memo, Node, Path, Searcher }
import ./threads { Handoff, Thread }

part searches, verdicts, proofs/findings

pub type CauseCount = Int where 1 <= it <= 100
pub type ChainCount = Int where 1 <= it <= 100

// Which part of a report is wanted.
pub data Wanted {
  platforms: List<PlatformId>,
  entry: FunctionId? = none,
  function: FunctionId? = none,
  after: Int? = none,
  causes: CauseCount,
  chains: ChainCount,  // For each cause.
}

// Causes are in order of name. `next` is the `after` for the following page. `baseline` is always
// written, as null if there's none.
pub data Report is Json { causes: List<Cause>, next: Int?, baseline: Name?? }

pub data Cause {
  function: Symbol,
  slow: SlowWork,
  platforms: List<Name>,  // These count the chains that aren't shown too.
  chains: List<ShownChain>,
  has_more_chains: Bool,
}

pub data ShownChain { platforms: List<Name>, steps: List<ShownStep> }

pub data ShownStep {
  function: Symbol,
  via: Handoff,
  thread: Thread,
  location: Symbol?,
  new_on: List<Name>?,  // It's none without a baseline.
}

fn ShownChain.plain_steps(self) -> List<Step> {
  @steps.map(step => Step { function: step.function, via: step.via })
}

// ## What's claimed of a report

// The chain is a route by which `function` can freeze the window, and neither an excuse nor the
// baseline covers it.
spec fn is_open(
  chain: Chain,
  function: FunctionId,
  build: CallGraph,
  excused: Excused,
  platform: PlatformId,
) -> Bool {
  platform < build.platforms.size
    and chain.is_route_to(function, build, platform)
    and not excused.covers(chain, build.platforms[platform])
}

// All of the chain's calls exist on each platform that it names, and it ends holding the window.
spec fn ShownChain.is_real(self, build: CallGraph) -> Bool {
  @platforms.size > 0
    and threads.ends_holding_window(@plain_steps().map(step => step.via))
    and every name in @platforms {
      any platform: PlatformId {
        platform < build.platforms.size
          and build.platforms[platform] == name
          and chains.exists_on(@plain_steps(), build, platform)
      }
    }
}

// Each step shows the location that the chain's platforms call for.
spec fn ShownChain.is_located(self, build: CallGraph, locations: Locations) -> Bool {
  every step in @steps {
    locations.call_for(step.location, build, step.function, @platforms)
  }
}

// The chain is an open route that the caller asked about, whether it's due on this page or later.
spec fn Wanted.asks_for(
  self,
  chain: Chain,
  function: FunctionId,
  build: CallGraph,
  excused: Excused,
  platform: PlatformId,
) -> Bool {
  is_open(chain, function, build, excused, platform)
    and @platforms.has(platform)
    and chain.starts_at(@entry, build)
    and (@function is none or @function == function)
    and (if @after is some(after) { function > after })
}

// A route to `function` that the caller asked about is open on the platform of that name.
spec fn Wanted.has_route_on(
  self,
  name: Name,
  function: FunctionId,
  build: CallGraph,
  excused: Excused,
) -> Bool {
  opaque

  any chain: Chain, platform: PlatformId {
    @asks_for(chain, function, build, excused, platform) and build.platforms[platform] == name
  }
}

// The chain names just the platforms on which it's an open route to `function`, and was asked for.
spec fn ShownChain.is_true(
  self,
  function: FunctionId,
  build: CallGraph,
  excused: Excused,
  wanted: Wanted,
) -> Bool {
  opaque

  if function >= build.functions.size { return false }
  slow = build.functions.value_at(function).slow else return false
  chain = Chain { steps: @plain_steps(), slow }
  @platforms.size > 0
    and (every name in @platforms {
      any platform: PlatformId {
        wanted.asks_for(chain, function, build, excused, platform)
          and build.platforms[platform] == name
      }
    })
    and every platform: PlatformId {
      if wanted.asks_for(chain, function, build, excused, platform) {
        @platforms.has(build.platforms[platform])
      }
    }
}

// The cause has one or more chains, and each is true of its slow function.
spec fn Cause.is_true(self, build: CallGraph, excused: Excused, wanted: Wanted) -> Bool {
  build.function_named(@function) is some(function)
    and build.slow_work_of(@function) == @slow
    and 1 <= @chains.size <= wanted.chains
    and every shown in @chains { shown.is_true(function, build, excused, wanted) }
}

// The cause names the platform. It shows the chain there too, unless it's full of chains that are
// no longer, and says that it has more.
spec fn Cause.accounts_for(self, chain: Chain, platform: Name, room: Int) -> Bool {
  @platforms.has(platform)
    and ((any shown in @chains {
      shown.plain_steps() == chain.steps and shown.platforms.has(platform)
    })
      or (@has_more_chains
        and @chains.size == room
        and every shown in @chains { shown.steps.size <= chain.steps.size }))
}

// The shortest chains come first, and none comes twice.
spec fn Cause.is_in_order(self) -> Bool {
  every at in 0..@chains.size {
    every before in 0..at {
      @chains[before].steps.size <= @chains[at].steps.size
        and @chains[before].plain_steps() != @chains[at].plain_steps()
    }
  }
}

// ## Making a report

pub fn report(build: CallGraph, locations: Locations, excused: Excused, wanted: Wanted) -> Report {
  // Each chain exists on the platforms that it names, and holds the window.
  claim every cause in result.causes {
    every chain in cause.chains { chain.is_real(build) }
  }

  // Each chain ends in its cause's slow function, and isn't excused on a platform that it names.
  claim every cause in result.causes { cause.is_true(build, excused, wanted) }

  // Whatever else is excused, no route is hidden. Its cause is on this page, or due on a later one.
  claim every chain: Chain, function: FunctionId, platform: PlatformId {
    if wanted.asks_for(chain, function, build, excused, platform) {
      (result.next is some(next) and function > next) or any cause in result.causes {
        build.function_named(cause.function) == function
          and cause.accounts_for(chain, build.platforms[platform], wanted.chains)
      }
    }
  }

  // No step shows another platform's location, if one of its chain's own was given one.
  claim every cause in result.causes {
    every chain in cause.chains { chain.is_located(build, locations) }
  }

  // The shortest come first.
  claim every cause in result.causes { cause.is_in_order() }

  // A cause names a platform only if it has an open route there.
  claim every cause in result.causes {
    build.function_named(cause.function) is some(function)
      and every name in cause.platforms { wanted.has_route_on(name, function, build, excused) }
  }

  // There's only a next page if this one is full, and it starts just after this one's last cause.
  claim result.causes.size <= wanted.causes and result.causes.all_distinct(cause => cause.function)
  claim if result.next is some(next) {
    result.causes.size == wanted.causes
      and build.function_named(result.causes[wanted.causes - 1].function) is some(last)
      and last == next
  }

  found = search(build, excused, wanted)
  (shown, next) = first_page(found, wanted.causes)
  causes =
    shown.map(function => cause_of(build, locations, excused, wanted, function, found[function]))
  prove every chain: Chain, function: FunctionId, platform: PlatformId {
    if wanted.asks_for(chain, function, build, excused, platform)
        and not (next is some(last) and function > last) {
      any at in 0..shown.size {
        shown[at] == function
          and causes[at].accounts_for(chain, build.platforms[platform], wanted.chains)
      }
    }
  } by {
    path = hops.path_along(build, chain.steps)
    prove is_accounted_for(path, function, build.platforms[platform], found, wanted)
    prove shown.has(function)
  }

  Report { causes, next, baseline: some(excused.baseline?.name) }
}

// Returns the functions that fit on a page, and the `after` for the next one.
fn first_page(found: Map<FunctionId, Found>, room: CauseCount) -> (List<FunctionId>, Int?) {
  claim result.0.size <= room and result.0.all_distinct(function => function)
  claim every function in result.0 { found.has(function) }
  claim if result.1 is some(next) { result.0.size == room and result.0[room - 1] == next }
  claim every function, _ in found {
    result.0.has(function) or (result.1 is some(next) and function > next)
  }

  claim every function: FunctionId {
    if is_beyond_page(function, found, room) { result.1 is some(next) and function > next }
  }

  functions = found.keys().sorted()
  prove every function: FunctionId {
    if is_beyond_page(function, found, room) {
      functions.size > room and functions[room] < function
    }
  } by {
    sorts_beyond_page(function, found, functions, room)
  }

  if functions.size <= room { return (functions, none) }
  (functions[..room], Int(functions[room - 1]))
}

fn cause_of(
  build: CallGraph,
  locations: Locations,
  excused: Excused,
  wanted: Wanted,
  function: FunctionId,
  found: Found,
) -> Cause {
  proved require found.is_sound(function, build, excused, wanted)
  claim build.function_named(result.function) == function and result.platforms == found.platforms
  claim every chain in result.chains { chain.is_real(build) and chain.is_located(build, locations) }
  claim result.is_true(build, excused, wanted) and result.is_in_order()
  claim every chain: Chain, platform: PlatformId {
    if wanted.asks_for(chain, function, build, excused, platform)
        and found.accounts_for(
          hops.path_along(build, chain.steps),
          build.platforms[platform],
          wanted.chains,
        ) {
      result.accounts_for(chain, build.platforms[platform], wanted.chains)
    }
  } by {
    shows_its_route(result, chain, function, build, excused, wanted, platform)
  }

  goal: ProofOnly<FunctionId> = proof_only(function)
  shortest_first = found.paths.keys().sorted_by(path => path.size)
  prove every size: Int {
    if has_too_many(found.paths, size, wanted.chains) {
      shortest_first.size > wanted.chains and shortest_first[wanted.chains].size <= size
    }
  } by {
    sorts_too_many(found.paths, shortest_first, size, wanted.chains)
  }

  listed = shortest_first.first_items(wanted.chains)
    .map(path => show(build, locations, excused, wanted, goal, path))
  prove every at, shown in listed {
    hops.path_along(build, shown.plain_steps()) == shortest_first[at]
      and shown.steps.size == shortest_first[at].size
  }

  Cause {
    function: build.functions.key_at(function),
    slow: found.slow,
    platforms: found.platforms,
    chains: listed,
    has_more_chains: shortest_first.size > wanted.chains,
  }
}

// A chain that was found on one platform may be open on others too, so each is asked afresh.
fn show(
  build: CallGraph,
  locations: Locations,
  excused: Excused,
  wanted: Wanted,
  function: ProofOnly<FunctionId>,
  path: Path,
) -> ShownChain {
  proved require is_wanted_path(path, function, build, excused, wanted)
  claim hops.path_along(build, result.plain_steps()) == path
  claim result.is_real(build) and result.is_located(build, locations)
  claim result.is_true(function, build, excused, wanted)

  chain = hops.chain_along(build, path)
  prove every route: Chain, platform: PlatformId {
    if route.is_route_to(function, build, platform)
        and hops.path_along(build, route.steps) == path {
      route == chain
    }
  } by {
    hops.path_is_its_chain(build, platform, route, function)
  }

  prove any platform: PlatformId { wanted.asks_for(chain, function, build, excused, platform) }
  platforms = wanted.platforms.filter(
    platform => chain.can_freeze(build, platform)
      and not excused.has(chain, build.platforms[platform])
  )
  prove every platform: PlatformId {
    platforms.has(platform) == wanted.asks_for(chain, function, build, excused, platform)
  }

  names = platforms.map(platform => build.platforms[platform])
  shown = ShownChain {
    steps: show_steps(build, locations, excused.baseline, chain, names),
    platforms: names,
  }

  // The claims are about the steps as they're shown, and the facts above are about the chain's.
  prove shown.plain_steps() == chain.steps and shown.platforms.size > 0
  shown
}

fn show_steps(
  build: CallGraph,
  locations: Locations,
  baseline: Baseline?,
  chain: Chain,
  platforms: List<Name>,
) -> List<ShownStep> {
  claim result.size == chain.steps.size
  claim every at, step in chain.steps {
    result[at].function == step.function and result[at].via == step.via
  }

  claim every step in result {
    locations.call_for(step.location, build, step.function, platforms)
  }

  along = threads.threads_along(chain.handoffs())
  List.filled_by(chain.steps.size, at => {
    step = chain.steps[at]
    ShownStep {
      function: step.function,
      via: step.via,
      thread: along[at],
      location: locations.shown(build, step.function, platforms),
      new_on: if baseline is some(accepted) { accepted.new_on(chain, at, platforms) } else { none },
    }
  })
}
