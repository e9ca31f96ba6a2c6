// The terms and lemmas behind the claim that a build's routes and its graph's paths match one to
// one.
part of hops

// Whether the window is held once a chain has taken its first `count` steps.
spec fn holds_after(steps: [Step], count: Int) -> Bool {
  if not 1 <= count <= steps.size { return false }
  via = steps[count - 1].via
  via == :interface or (via != :background and holds_after(steps, count - 1))
}

proof fn holds_by_the_rule(chain: Chain, count: Int) {
  require 0 <= count <= chain.steps.size
  claim holds_after(chain.steps, count) == threads.ends_holding_window(chain.handoffs()[..count])
  decreases count

  if count > 0 { holds_by_the_rule(chain, count - 1) }
}

// The node that a chain is at once it has taken its first `count` steps.
spec fn node_after(build: CallGraph, steps: [Step], count: Int) -> Node {
  if not 1 <= count <= steps.size { return paths.start }
  function = build.function_named(steps[count - 1].function) else return paths.start
  node_of(function, if holds_after(steps, count) { :interface } else { :background })
}

spec fn hop_at(build: CallGraph, steps: [Step], at: Int) -> Hop {
  via: Handoff = if 0 <= at < steps.size { steps[at].via } else { :direct }
  Hop { from: node_after(build, steps, at), to: node_after(build, steps, at + 1), via }
}

pub spec fn path_along(build: CallGraph, steps: [Step]) -> [Hop] {
  claim result.size == steps.size
  claim every at in 0..steps.size { result[at] == hop_at(build, steps, steps.size - 1 - at) }

  range_list(0, steps.size).map(at => hop_at(build, steps, steps.size - 1 - at))
}

// ## From a route to its path

proof fn has_hop_at(
  build: CallGraph,
  platform: PlatformId,
  entry: FunctionId?,
  graph: Graph,
  chain: Chain,
  at: Int,
) {
  require is_graph_on(graph, build, platform, entry) and chain.starts_at(entry, build)
  require chains.exists_on(chain.steps, build, platform) and 0 <= at < chain.steps.size
  claim graph.has(hop_at(build, chain.steps, at))
}

pub proof fn chain_is_a_path(
  build: CallGraph,
  platform: PlatformId,
  entry: FunctionId?,
  graph: Graph,
  chain: Chain,
  function: FunctionId,
) {
  require is_graph_on(graph, build, platform, entry)
  require chain.is_route_to(function, build, platform) and chain.starts_at(entry, build)
  claim graph.is_path(path_along(build, chain.steps), node_of(function, :interface))

  (path, size) = (path_along(build, chain.steps), chain.steps.size)
  holds_by_the_rule(chain, size)
  prove every at in 0..size {
    graph.has(path[at]) and path[at].from != node_of(function, :interface)
  } by {
    has_hop_at(build, platform, entry, graph, chain, size - 1 - at)
  }

  prove every at in 0..size {
    every before in 0..at { path[before].from != path[at].from }
  }
}

pub proof fn path_is_its_chain(
  build: CallGraph,
  platform: PlatformId,
  chain: Chain,
  function: FunctionId,
) {
  require chain.is_route_to(function, build, platform)
  claim chain_along(build, path_along(build, chain.steps)) == chain
}

// ## From a path to its route

// The path's hops are calls on the platform, one after another, and `steps` has their names.
spec fn spells(
  steps: [Step],
  path: [Hop],
  build: CallGraph,
  platform: PlatformId,
  entry: FunctionId?,
) -> Bool {
  steps.size == path.size
    and path.size > 0
    and path[path.size - 1].from == paths.start
    and (every at in 1..path.size { path[at].to == path[at - 1].from })
    and every at in 0..path.size {
      hop = path[path.size - 1 - at]
      1 <= hop.to <= 2 * build.functions.size
        and is_called(hop, build, platform, entry)
        and steps[at].via == hop.via
        and build.function_named(steps[at].function) == function_at(hop.to)
    }
}

proof fn spells_hop(
  steps: [Step],
  path: [Hop],
  build: CallGraph,
  platform: PlatformId,
  entry: FunctionId?,
  at: Int,
) {
  require spells(steps, path, build, platform, entry) and 0 <= at < steps.size
  claim hop_at(build, steps, at) == path[path.size - 1 - at]
  decreases at

  if at > 0 { spells_hop(steps, path, build, platform, entry, at - 1) }
}

pub proof fn path_is_a_route(
  build: CallGraph,
  platform: PlatformId,
  entry: FunctionId?,
  graph: Graph,
  path: paths.Path,
  function: FunctionId,
) {
  require is_graph_on(graph, build, platform, entry) and build.is_slow(function)
  require graph.is_path(path, node_of(function, :interface))
  claim every hop in path { 1 <= hop.to <= 2 * build.functions.size }
  claim chain_along(build, path).is_route_to(function, build, platform)
  claim chain_along(build, path).starts_at(entry, build)
  claim path_along(build, chain_along(build, path).steps) == path

  prove every hop in path {
    1 <= hop.to <= 2 * build.functions.size and is_called(hop, build, platform, entry)
  }

  (chain, size) = (chain_along(build, path), path.size)
  prove spells(chain.steps, path, build, platform, entry)
  prove every at in 0..size { hop_at(build, chain.steps, at) == path[size - 1 - at] } by {
    spells_hop(chain.steps, path, build, platform, entry, at)
  }

  prove chains.exists_on(chain.steps, build, platform)
  holds_by_the_rule(chain, size)
  prove threads.ends_holding_window(chain.handoffs())
  prove every later in 0..size {
    every earlier in 0..later {
      node_after(build, chain.steps, earlier + 1) != node_after(build, chain.steps, later + 1)
    }
  }

  prove chain.is_loop_free()
}

// ## From new hops to new routes

// The function that an earlier build has under the name of this node's.
spec fn known_as(node: Node, build: CallGraph, earlier: CallGraph) -> FunctionId? {
  if not 1 <= node <= 2 * build.functions.size { return none }
  earlier.function_named(build.functions.key_at(function_at(node)))
}

// The earlier build has the call or the entry that makes this hop.
spec fn was_made(hop: Hop, build: CallGraph, earlier: CallGraph, was_on: PlatformId) -> Bool {
  caller = known_as(hop.from, build, earlier)
  known_as(hop.to, build, earlier) is some(callee)
    and (hop.from == paths.start or caller is not none)
    and earlier.has_call(Call { caller, callee, via: hop.via }, was_on)
}

// Of the platform's hops, `new` has just those that the earlier build doesn't make.
pub spec fn are_new(
  new: Set<Hop>,
  build: CallGraph,
  platform: PlatformId,
  only_entry: FunctionId?,
  earlier: CallGraph,
  was_on: PlatformId,
) -> Bool {
  opaque

  every hop: Hop {
    if is_called(hop, build, platform, only_entry) {
      new.has(hop) == not was_made(hop, build, earlier, was_on)
    }
  }
}

pub proof fn is_old_unless_a_hop_is_new(
  new: Set<Hop>,
  build: CallGraph,
  platform: PlatformId,
  entry: FunctionId?,
  graph: Graph,
  earlier: CallGraph,
  was_on: PlatformId,
  chain: Chain,
) {
  require is_graph_on(graph, build, platform, entry)
  require are_new(new, build, platform, entry, earlier, was_on)
  require chains.exists_on(chain.steps, build, platform) and chain.starts_at(entry, build)
  claim chains.exists_on(chain.steps, earlier, was_on)
    == not paths.has_new_hop(path_along(build, chain.steps), new)

  (path, size) = (path_along(build, chain.steps), chain.steps.size)
  prove every at in 0..size {
    hop = hop_at(build, chain.steps, at)
    hop == path[size - 1 - at] and new.has(hop) == not was_made(hop, build, earlier, was_on)
  } by {
    has_hop_at(build, platform, entry, graph, chain, at)
  }
}
