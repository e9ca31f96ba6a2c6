// The terms and lemmas behind the claim that each offending chain is one of the graph's paths.
part of hops

// Whether the window is held once a chain has taken its first `count` steps.
spec fn holds_after(steps: [Step], count: Int) -> Bool {
  if not 1 <= count <= steps.size { return false }
  via = steps[count - 1].via
  via == :interface or (via != :background and holds_after(steps, count - 1))
}

proof fn holds_by_the_rule(chain: Chain, count: Int) {
  require 0 <= count <= chain.steps.size
  claim holds_after(chain.steps, count) == threads.ends_holding_window(chain.handoffs()[..count])
  decreases count

  if count > 0 { holds_by_the_rule(chain, count - 1) }
}

// The node that a chain is at once it has taken its first `count` steps.
spec fn node_after(build: CallGraph, steps: [Step], count: Int) -> Node {
  if not 1 <= count <= steps.size { return paths.start }
  function = build.function_named(steps[count - 1].function) else return paths.start
  node_of(function, if holds_after(steps, count) { :interface } else { :background })
}

spec fn hop_at(build: CallGraph, steps: [Step], at: Int) -> Hop {
  via: Handoff = if 0 <= at < steps.size { steps[at].via } else { :direct }
  Hop { from: node_after(build, steps, at), to: node_after(build, steps, at + 1), via }
}

pub spec fn path_along(build: CallGraph, steps: [Step]) -> [Hop] {
  claim result.size == steps.size
  claim every at in 0..steps.size { result[at] == hop_at(build, steps, steps.size - 1 - at) }

  range_list(0, steps.size).map(at => hop_at(build, steps, steps.size - 1 - at))
}

proof fn has_hop_at(build: CallGraph, platform: PlatformId, graph: Graph, steps: [Step], at: Int) {
  require has_every_call(graph, build, platform) and chains.exists_on(steps, build, platform)
  require 0 <= at < steps.size
  claim graph.has(hop_at(build, steps, at))
}

pub proof fn chain_is_a_path(
  build: CallGraph,
  platform: PlatformId,
  graph: Graph,
  chain: Chain,
  function: FunctionId,
) {
  require has_every_call(graph, build, platform) and chain.is_route_to(function, build, platform)
  claim graph.is_path(path_along(build, chain.steps), node_of(function, :interface))

  (path, size) = (path_along(build, chain.steps), chain.steps.size)
  holds_by_the_rule(chain, size)
  prove every at in 0..size {
    graph.has(path[at]) and path[at].from != node_of(function, :interface)
  } by {
    has_hop_at(build, platform, graph, chain.steps, size - 1 - at)
  }

  prove every at in 0..size {
    every before in 0..at { path[before].from != path[at].from }
  }
}

pub proof fn path_is_its_chain(
  build: CallGraph,
  platform: PlatformId,
  chain: Chain,
  function: FunctionId,
) {
  require chain.is_route_to(function, build, platform)
  claim chain_along(build, path_along(build, chain.steps)) == chain
}
