// Searches each platform for the open routes that a report may show, and puts them together.
part of findings

// What the platforms' searches have found for one slow function.
data Found { slow: SlowWork, platforms: List<Name> = [], paths: Set<Path> = Set() }

// Only one platform's graph is in memory at a time.
fn search(build: CallGraph, excused: Excused, wanted: Wanted) -> Map<FunctionId, Found> {
  claim are_sound(result, build, excused, wanted)
  claim are_complete(result, wanted.platforms, build, excused, wanted)

  var found = Map<FunctionId, Found>()
  for at, platform in wanted.platforms {
    invariant are_sound(found, build, excused, wanted)
    invariant are_complete(found, wanted.platforms[..at], build, excused, wanted)

    finds = search_on(build, excused, wanted, platform)
    spec before = found
    for count, find in finds {
      invariant are_sound(found, build, excused, wanted) and keeps_all_of(found, before)
      invariant every done in finds[..count] { done.is_in(found, build.platforms[platform]) }

      edit so_far = found.get_or_insert(find.function, Found { slow: find.slow })
      so_far.platforms.push(build.platforms[platform])
      so_far.paths.extend(find.paths)
    }

    prove every chain: Chain, function: FunctionId, done: PlatformId {
      if wanted.asks_for(chain, function, build, excused, done)
          and wanted.platforms[..at + 1].has(done) {
        is_accounted_for(
          hops.path_along(build, chain.steps),
          function,
          build.platforms[done],
          found,
          wanted,
        )
      }
    } by {
      path = hops.path_along(build, chain.steps)
      if done == platform {
        accounted_for_once_added(path, function, build.platforms[done], finds, found, wanted)
      } else {
        stays_accounted_for(path, function, build.platforms[done], before, found, wanted)
      }
    }
  }

  found
}

// What one platform's search has found for one slow function.
data Find { function: FunctionId, slow: SlowWork, paths: List<Path> }

// Gives one cause and one chain more than can be shown, which says whether there are more.
fn search_on(
  build: CallGraph,
  excused: Excused,
  wanted: Wanted,
  platform: PlatformId,
) -> List<Find> {
  require platform < build.platforms.size
  proved require wanted.platforms.has(platform)
  claim every find in result { find.is_sound(build, excused, wanted) }
  claim every find in result {
    wanted.has_route_on(build.platforms[platform], find.function, build, excused)
  }

  claim result.all_distinct(find => find.function)
  claim every chain: Chain, function: FunctionId {
    if wanted.asks_for(chain, function, build, excused, platform) {
      is_among(hops.path_along(build, chain.steps), function, result, wanted)
    }
  }

  graph = hops.graph_on(build, platform, wanted.entry)
  var finds = List<Find>()
  var searcher = searcher_on(build, graph, excused, platform, wanted.entry)
  for at in 0..build.functions.size {
    invariant searcher.suits(graph)
    invariant tell_coverage(searcher.arrivals, build, graph, excused, platform, wanted.entry)
    invariant every find in finds { find.is_sound(build, excused, wanted) and find.function < at }
    invariant every find in finds {
      wanted.has_route_on(build.platforms[platform], find.function, build, excused)
    }

    invariant finds.all_distinct(find => find.function)
    invariant every chain: Chain, done: FunctionId {
      if done < at and wanted.asks_for(chain, done, build, excused, platform) {
        any find in finds {
          find.function == done
            and find.accounts_for(hops.path_along(build, chain.steps), wanted.chains)
        }
      }
    }

    function = FunctionId(at)
    slow = build.functions.value_at(at).slow else continue
    if not wanted.includes(function) { continue }

    limit = wanted.chains + 1
    open = open_paths(
      build,
      graph,
      edit searcher,
      excused,
      platform,
      proof_only(wanted.entry),
      function,
      limit,
    )
    if open.is_empty() { continue }

    prove open.has(open[0])
      and wanted.has_route_on(build.platforms[platform], function, build, excused)
    finds.push(Find { function, slow, paths: open })
    if finds.size > wanted.causes { break }
  }

  finds
}

fn Wanted.includes(self, function: FunctionId) -> Bool {
  (@function is none or @function == function) and not (@after is some(after) and function <= after)
}

// If the baseline has the platform, the searcher knows which calls are new since then.
fn searcher_on(
  build: CallGraph,
  graph: Graph,
  excused: Excused,
  platform: PlatformId,
  entry: FunctionId?,
) -> Searcher {
  require platform < build.platforms.size
  proved require hops.is_graph_on(graph, build, platform, entry)
  claim result.suits(graph)
    and tell_coverage(result.arrivals, build, graph, excused, platform, entry)

  memo = Memo(graph, hops.goals_in(build))
  baseline = excused.baseline else return Searcher(memo)
  was_on = baseline.graph.platform_named(build.platforms[platform]) else return Searcher(memo)
  var goals = List<Node>()
  for at in 0..build.functions.size {
    function = FunctionId(at)
    if was_as_slow(build, excused, function) { goals.push(hops.node_of(function, :interface)) }
  }

  new = hops.new_hops_on(build, platform, entry, baseline.graph, was_on)
  prove every chain: Chain, function: FunctionId {
    if chain.is_route_to(function, build, platform) and chain.starts_at(entry, build) {
      chain.is_route_on(build.platforms[platform], baseline.graph)
        == (was_as_slow(build, excused, function)
          and not paths.has_new_hop(hops.path_along(build, chain.steps), new))
    }
  } by {
    hops.is_old_unless_a_hop_is_new(
      new, build, platform, entry, graph, baseline.graph, was_on, chain,
    )
  }

  Searcher.with_arrivals(graph, new, goals, memo)
}

// The baseline has this slow function, as the same kind of work. So it covers the routes there that
// have no new call. If not, it covers none of them.
fn was_as_slow(build: CallGraph, excused: Excused, function: FunctionId) -> Bool {
  build.functions.value_at(function).slow is some(slow)
    and excused.baseline is some(baseline)
    and baseline.graph.slow_work_of(build.functions.key_at(function)) == slow
}

// The shortest paths by which a function holds the window on one platform, and that aren't excused.
fn open_paths(
  build: CallGraph,
  graph: Graph,
  edit searcher: Searcher,
  excused: Excused,
  platform: PlatformId,
  entry: ProofOnly<FunctionId?>,
  function: FunctionId,
  limit: Size,
) -> List<Path> {
  require platform < build.platforms.size
  proved require hops.is_graph_on(graph, build, platform, entry) and build.is_slow(function)
  proved require searcher.suits(graph)
  proved require tell_coverage(searcher.arrivals, build, graph, excused, platform, entry)
  claim searcher.suits(graph) and identical(searcher.arrivals, old searcher.arrivals)

  // Whatever else is excused, a route is only left out if there's no room, and none shown is
  // longer.
  claim every chain: Chain {
    if is_open(chain, function, build, excused, platform) and chain.starts_at(entry, build) {
      result.has(hops.path_along(build, chain.steps))
        or (result.size == limit and result.all(path => path.size <= chain.steps.size))
    }
  } by {
    hops.chain_is_a_path(build, platform, entry, graph, chain, function)
    hops.path_is_its_chain(build, platform, chain, function)
  }

  // Each one is an open route, and none comes twice.
  claim every path in result {
    any chain: Chain {
      is_open(chain, function, build, excused, platform)
        and chain.starts_at(entry, build)
        and hops.path_along(build, chain.steps) == path
    }
  } by {
    hops.path_is_a_route(build, platform, entry, graph, path, function)
  }

  claim result.all_distinct(path => path)

  graph.shortest_paths(
    hops.node_of(function, :interface),
    limit,
    only_new: was_as_slow(build, excused, function),
    edit searcher,
    path => excused.has(hops.chain_along(build, path), build.platforms[platform]),
  )
}
