// The terms and lemmas behind the claims that the search misses no path, and makes none up.
part of paths

// None of a node's targets is more than a hop further from the start than it is.
spec fn is_settled(targets: [Node], distances: [Int], node: Int) -> Bool {
  0 <= node < distances.size and every target in targets {
    target >= distances.size or distances[target] <= distances[node] + 1
  }
}

// Each node that's been reached is a target of its parent, which is nearer the start.
spec fn is_traced(targets: [List<Node>], distances: [Int], parents: [Node]) -> Bool {
  distances.size == targets.size
    and parents.size == targets.size
    and every node in 1..targets.size {
      parent = parents[node]
      distances[node] == unreached
        or (parent < targets.size
          and distances[parent] < distances[node]
          and any target in targets[parent] { target == node })
    }
}

spec fn are_targets(targets: [List<Node>], incoming: [List<Hop>]) -> Bool {
  opaque

  targets.size == incoming.size and every hops in incoming {
    every hop in hops { hop.from < targets.size and targets[hop.from].has(hop.to) }
  }
}

// Goes back from a node, each time to one that's nearer the start.
spec fn Graph.way_back(self, node: Node) -> [Hop] {
  decreases if node < @distances.size { @distances[node] } else { 0 }

  if node == start or node >= @distances.size { return [] }
  hop = @incoming[node].first_where(hop => @distances[hop.from] < @distances[node]) else return []
  [hop] + @way_back(hop.from)
}

proof fn way_back_is_a_path(graph: Graph, node: Node) {
  require start < node < graph.distances.size and graph.distances[node] < unreached
  claim graph.is_path(graph.way_back(node), node)
  claim graph.way_back(node).size <= graph.distances[node]
  claim every hop in graph.way_back(node) {
    hop.from < graph.distances.size and graph.distances[hop.from] < graph.distances[node]
  }

  decreases graph.distances[node]

  if graph.way_back(node).first() is some(hop) and hop.from != start {
    way_back_is_a_path(graph, hop.from)
  }
}

// `path` is a path that begins with `tail`, and is longer.
spec fn Graph.goes_on_from(self, tail: Tail, path: [Hop]) -> Bool {
  @is_path(path, tail.goal)
    and tail.hops.size < path.size
    and every at in 0..tail.hops.size { path[at] == tail.hops[at] }
}

// `path` is one of those that `branch` stands for.
spec fn Graph.covers(self, branch: Branch, path: [Hop]) -> Bool {
  @goes_on_from(branch.tail, path)
    and branch.options.has(path[branch.tail.hops.size])
    and branch.least <= path.size
}

// The same for a crowd.
spec fn Graph.crowd_covers(self, crowd: Crowd, path: [Hop]) -> Bool {
  @goes_on_from(crowd.tail, path)
    and not crowd.listed.has(path[crowd.tail.hops.size])
    and crowd.least <= path.size
}

spec fn Graph.stands_for(self, pending: Pending, path: [Hop]) -> Bool {
  match pending {
    :branch(branch) => @covers(branch, path)
    :crowd(crowd) => @crowd_covers(crowd, path)
  }
}

spec fn Graph.any_stands_for(self, queue: [Pending], path: [Hop]) -> Bool {
  any pending in queue { @stands_for(pending, path) }
}

// The node that a tail has got back to.
spec fn Tail.tip(self) -> Node {
  if @hops.size == 0 { @goal } else { @hops[@hops.size - 1].from }
}

// The tail leads back from its goal by the graph's hops, and comes to no node twice.
spec fn Graph.is_tail(self, tail: Tail) -> Bool {
  hops = tail.hops
  tail.goal < @distances.size
    and tail.nearest <= @distances[tail.goal]
    and (hops.size == 0 or hops[0].to == tail.goal)
    and (every hop in hops {
      @has(hop) and hop.from != tail.goal and tail.nearest <= @distances[hop.from]
    })
    and (every at in 1..hops.size { hops[at].to == hops[at - 1].from })
    and every at in 0..hops.size {
      every before in 0..at { hops[before].from != hops[at].from }
    }
}

// Each of these hops would make a longer tail.
spec fn Graph.can_extend(self, tail: Tail, hops: [Hop]) -> Bool {
  opaque

  @is_tail(tail) and every hop in hops {
    @has(hop) and hop.to == tail.tip() and not tail.visits(hop.from)
  }
}

spec fn Graph.is_sound(self, branch: Branch) -> Bool { @can_extend(branch.tail, branch.options) }

spec fn Graph.is_sound_for(self, pending: Pending, goal: Node) -> Bool {
  match pending {
    :branch(branch) => @is_sound(branch) and branch.tail.goal == goal
    :crowd(crowd) => @can_extend(crowd.tail, crowd.listed) and crowd.tail.goal == goal
  }
}

// All that's been added to the queue since `before` is sound, and is for this goal.
spec fn Graph.are_sound_since(self, queue: [Pending], before: [Pending], goal: Node) -> Bool {
  every added in queue { before.has(added) or @is_sound_for(added, goal) }
}

spec fn has_seen(seen: Set<Node>, path: [Hop], at: Int) -> Bool {
  0 <= at < path.size and seen.has(path[at].from)
}

spec fn Graph.has_seen_sources(self, seen: Set<Node>, hops: [Hop]) -> Bool {
  every hop in hops {
    hop.from >= @distances.size or @distances[hop.from] >= unreached or seen.has(hop.from)
  }
}

spec fn Graph.has_looked_beyond(self, seen: Set<Node>, node: Node) -> Bool {
  node != start and node < @incoming.size and @has_seen_sources(seen, @incoming[node])
}

// If any gates are known, they're this graph's.
spec fn Graph.has_gates(self, gates: Gates?) -> Bool {
  if gates is some(known) { known.hold_for(@incoming) }
}

spec fn Tail.blocks(self, node: Node, gates: Gates?) -> Bool {
  @visits(node) or @cuts_off(node, gates)
}

// `detour` has looked beyond every node that it has seen, unless it's in `layer` or is blocked.
spec fn Graph.is_searched_up_to(
  self,
  layer: [Reached],
  seen: Set<Node>,
  tail: Tail,
  gates: Gates?,
) -> Bool {
  every node in seen {
    tail.blocks(node, gates)
      or layer.any(each => each.node == node)
      or @has_looked_beyond(seen, node)
  }
}

// No node of a path is further from the start than the rest of that path is long.
proof fn nears_start(graph: Graph, path: Path, goal: Node) {
  claim if graph.is_path(path, goal) {
    graph.distances[goal] <= path.size and every at in 0..path.size {
      path[at].from < graph.distances.size and graph.distances[path[at].from] < path.size - at
    }
  }

  if graph.is_path(path, goal) {
    prove every at in 0..path.size {
      path[at].from < graph.distances.size and graph.distances[path[at].from] < path.size - at
    }
  }
}

proof fn nears_start_from(graph: Graph, path: Path, goal: Node, at: Int) {
  require graph.is_path(path, goal) and 0 <= at < path.size
  claim path[at].from < graph.distances.size and graph.distances[path[at].from] < path.size - at
  decreases path.size - at

  if at + 1 < path.size { nears_start_from(graph, path, goal, at + 1) }
}

// Beyond its tail, a path only has nodes that the search is willing to go to.
proof fn keeps_clear(graph: Graph, tail: Tail, path: Path, at: Int) {
  claim if graph.goes_on_from(tail, path) and tail.hops.size <= at < path.size {
    path[at].from < graph.distances.size
      and graph.distances[path[at].from] < path.size - at
      and not tail.visits(path[at].from)
  }

  if graph.goes_on_from(tail, path) and tail.hops.size <= at < path.size {
    nears_start_from(graph, path, tail.goal, at)
  }
}

// The rest of a path keeps off its tail, so none of that is behind a node of the tail.
proof fn is_not_cut_off(graph: Graph, gates: Gates?, tail: Tail, path: Path, at: Int) {
  require graph.has_gates(gates)
  claim if graph.goes_on_from(tail, path) and tail.hops.size <= at < path.size {
    not tail.cuts_off(path[at].from, gates)
  }

  if gates is some(known) and graph.goes_on_from(tail, path) and tail.hops.size <= at < path.size {
    passes_its_gates(graph, known, tail, path, at)
  }
}

proof fn passes_its_gates(graph: Graph, gates: Gates, tail: Tail, path: Path, at: Int) {
  require gates.hold_for(graph.incoming)
  require graph.goes_on_from(tail, path) and tail.hops.size <= at < path.size
  claim gates.include(path[at].from) and every gate: Node {
    if gates.is_behind(path[at].from, gate) { not tail.visits(gate) }
  }

  decreases path.size - at

  if at + 1 < path.size {
    passes_its_gates(graph, gates, tail, path, at + 1)
    prove gates.hold_across(path[at + 1])
  }
}

// If `detour` has looked beyond a path's node, it has seen that path's next one.
proof fn sees_next(graph: Graph, seen: Set<Node>, tail: Tail, path: Path, at: Int) {
  require graph.goes_on_from(tail, path) and tail.hops.size <= at < path.size
  require graph.has_looked_beyond(seen, path[at].from)
  claim has_seen(seen, path, at + 1)

  keeps_clear(graph, tail, path, at + 1)
}

// If `detour` runs out of nodes, it has seen none of any path's.
proof fn saw_no_path(
  graph: Graph,
  gates: Gates?,
  layer: [Reached],
  seen: Set<Node>,
  tail: Tail,
  path: Path,
  at: Int,
) {
  require graph.has_gates(gates)
  require layer.is_empty() and graph.is_searched_up_to(layer, seen, tail, gates)
  require graph.goes_on_from(tail, path) and tail.hops.size <= at
  claim not has_seen(seen, path, at)
  decreases path.size - at

  if has_seen(seen, path, at) {
    keeps_clear(graph, tail, path, at)
    is_not_cut_off(graph, gates, tail, path, at)
    sees_next(graph, seen, tail, path, at)
    saw_no_path(graph, gates, layer, seen, tail, path, at + 1)
  }
}
