// The terms and lemmas behind the claims about reports and verdicts.
part of findings

// ## Reports

// The path is that of an open route that the caller asked about.
spec fn is_wanted_path(
  path: Path,
  function: FunctionId,
  build: CallGraph,
  excused: Excused,
  wanted: Wanted,
) -> Bool {
  opaque

  any chain: Chain, platform: PlatformId {
    wanted.asks_for(chain, function, build, excused, platform)
      and hops.path_along(build, chain.steps) == path
  }
}

spec fn Find.is_sound(self, build: CallGraph, excused: Excused, wanted: Wanted) -> Bool {
  @function < build.functions.size
    and build.functions.value_at(@function).slow == @slow
    and @paths.size > 0
    and every path in @paths { is_wanted_path(path, @function, build, excused, wanted) }
}

spec fn Found.is_sound(
  self,
  function: FunctionId,
  build: CallGraph,
  excused: Excused,
  wanted: Wanted,
) -> Bool {
  function < build.functions.size
    and build.functions.value_at(function).slow == @slow
    and @paths.size > 0
    and (every path in @paths { is_wanted_path(path, function, build, excused, wanted) })
    and every name in @platforms { wanted.has_route_on(name, function, build, excused) }
}

spec fn are_sound(
  found: Map<FunctionId, Found>,
  build: CallGraph,
  excused: Excused,
  wanted: Wanted,
) -> Bool {
  every function, so_far in found { so_far.is_sound(function, build, excused, wanted) }
}

// More than `room` of the paths have at most `size` hops.
spec fn has_too_many(paths: Set<Path>, size: Int, room: Int) -> Bool {
  any short: List<Path> {
    short.size > room
      and short.all_distinct(path => path)
      and every path in short { paths.has(path) and path.size <= size }
  }
}

// More than `room` of the functions that were found come before this one.
spec fn is_beyond_page(function: FunctionId, found: Map<FunctionId, Found>, room: Int) -> Bool {
  any earlier: List<Find> {
    earlier.size > room
      and earlier.all_distinct(find => find.function)
      and every find in earlier { found.has(find.function) and find.function < function }
  }
}

spec fn Find.accounts_for(self, path: [Hop], room: Int) -> Bool {
  @paths.has(path)
    or (@paths.size > room
      and @paths.all_distinct(other => other)
      and every other in @paths { other.size <= path.size })
}

// One platform's finds have the path, or enough others that come before it.
spec fn is_among(path: [Hop], function: FunctionId, finds: [Find], wanted: Wanted) -> Bool {
  (any find in finds {
    find.function == function and find.accounts_for(path, wanted.chains)
  }) or (finds.size > wanted.causes and every find in finds { find.function < function })
}

spec fn Found.accounts_for(self, path: [Hop], platform: Name, room: Int) -> Bool {
  @platforms.has(platform)
    and ((any kept in @paths { kept == path }) or has_too_many(@paths, path.size, room))
}

// The same as `is_among`, once the platforms' finds are put together.
spec fn is_accounted_for(
  path: [Hop],
  function: FunctionId,
  platform: Name,
  found: Map<FunctionId, Found>,
  wanted: Wanted,
) -> Bool {
  opaque

  (found.get(function) is some(so_far) and so_far.accounts_for(path, platform, wanted.chains))
    or is_beyond_page(function, found, wanted.causes)
}

spec fn are_complete(
  found: Map<FunctionId, Found>,
  searched: [PlatformId],
  build: CallGraph,
  excused: Excused,
  wanted: Wanted,
) -> Bool {
  every chain: Chain, function: FunctionId, platform: PlatformId {
    if wanted.asks_for(chain, function, build, excused, platform) and searched.has(platform) {
      is_accounted_for(
        hops.path_along(build, chain.steps),
        function,
        build.platforms[platform],
        found,
        wanted,
      )
    }
  }
}

spec fn Find.is_in(self, found: Map<FunctionId, Found>, platform: Name) -> Bool {
  found.get(@function) is some(so_far)
    and so_far.platforms.has(platform)
    and every path in @paths { so_far.paths.has(path) }
}

spec fn keeps_all_of(found: Map<FunctionId, Found>, before: Map<FunctionId, Found>) -> Bool {
  every function, was in before {
    found.get(function) is some(now)
      and (every platform in was.platforms { now.platforms.has(platform) })
      and every path in was.paths { now.paths.has(path) }
  }
}

proof fn accounted_for_once_added(
  path: [Hop],
  function: FunctionId,
  platform: Name,
  finds: List<Find>,
  found: Map<FunctionId, Found>,
  wanted: Wanted,
) {
  require is_among(path, function, finds, wanted) and finds.all_distinct(find => find.function)
  require every find in finds { find.is_in(found, platform) }
  claim is_accounted_for(path, function, platform, found, wanted)
}

proof fn stays_accounted_for(
  path: [Hop],
  function: FunctionId,
  platform: Name,
  before: Map<FunctionId, Found>,
  found: Map<FunctionId, Found>,
  wanted: Wanted,
) {
  require is_accounted_for(path, function, platform, before, wanted) and keeps_all_of(found, before)
  claim is_accounted_for(path, function, platform, found, wanted)
}

proof fn sorts_beyond_page(
  function: FunctionId,
  found: Map<FunctionId, Found>,
  sorted: [FunctionId],
  room: Size,
) {
  require is_beyond_page(function, found, room) and every key, _ in found { sorted.has(key) }
  require every at in 0..sorted.size {
    every before in 0..at { sorted[before] <= sorted[at] }
  }

  claim sorted.size > room and sorted[room] < function

  prove every earlier: List<Find> {
    if earlier.all_distinct(find => find.function)
        and (every find in earlier { found.has(find.function) and find.function < function })
        and not (sorted.size > room and sorted[room] < function) {
      earlier.size <= room
    }
  } by {
    pigeonhole(earlier, find => find.function, sorted[..min(room, sorted.size)])
  }
}

proof fn sorts_too_many(paths: Set<Path>, sorted: [Path], size: Int, room: Size) {
  require has_too_many(paths, size, room) and every path in paths { sorted.has(path) }
  require every at in 0..sorted.size {
    every before in 0..at { sorted[before].size <= sorted[at].size }
  }

  claim sorted.size > room and sorted[room].size <= size

  prove every short: List<Path> {
    if short.all_distinct(path => path)
        and (every path in short { paths.has(path) and path.size <= size })
        and not (sorted.size > room and sorted[room].size <= size) {
      short.size <= room
    }
  } by {
    pigeonhole(short, path => path, sorted[..min(room, sorted.size)])
  }
}

// If a cause shows a route's path, it shows that route, on each platform where it's open.
proof fn shows_its_route(
  cause: Cause,
  chain: Chain,
  function: FunctionId,
  build: CallGraph,
  excused: Excused,
  wanted: Wanted,
  platform: PlatformId,
) {
  require wanted.asks_for(chain, function, build, excused, platform)
  claim every shown in cause.chains {
    if shown.is_true(function, build, excused, wanted)
        and hops.path_along(build, shown.plain_steps()) == hops.path_along(build, chain.steps) {
      shown.plain_steps() == chain.steps and shown.platforms.has(build.platforms[platform])
    }
  }
}

// ## Verdicts

proof fn counts_open_route(
  chain: Chain,
  function: FunctionId,
  build: CallGraph,
  excused: Excused,
  platform: PlatformId,
) {
  require is_open(chain, function, build, excused, platform)
  claim cause_count(build, excused, platform) > 0

  prove is_cause(range_list(0, build.functions.size)[function], build, excused, platform)
}

// ## Baselines

// The arrivals tell which of the platform's routes the baseline covers.
spec fn tell_coverage(
  arrivals: Arrivals?,
  build: CallGraph,
  graph: Graph,
  excused: Excused,
  platform: PlatformId,
  entry: FunctionId?,
) -> Bool {
  (if arrivals is some(known) { known.suit(graph) })
    and platform < build.platforms.size
    and every chain: Chain, function: FunctionId {
      if chain.is_route_to(function, build, platform) and chain.starts_at(entry, build) {
        excused.covers(chain, build.platforms[platform])
          == (excused.lists(chain, build.platforms[platform])
            or (arrivals is some(known)
              and was_as_slow(build, excused, function)
              and not paths.has_new_hop(hops.path_along(build, chain.steps), known.new_hops())))
      }
    }
}
