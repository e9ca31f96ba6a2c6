// The terms and lemmas behind the claims that no path with a new hop is missed, and none made up.
part of paths

pub spec fn has_new_hop(path: [Hop], new: Set<Hop>) -> Bool {
  any hop in path { new.has(hop) }
}

// ## Trails

spec fn Link.visits(self, node: Node) -> Bool {
  @hop.to == node or any hop in @path { hop.from == node }
}

spec fn Link.follows(self, before: Link, graph: Graph, new: Set<Hop>) -> Bool {
  @path == [@hop] + before.path
    and @hop.from == before.hop.to
    and @size == @path.size
    and graph.is_path(@path, @hop.to)
    and (if @has_new { has_new_hop(@path, new) })
}

// Each trail but the first is a path of the graph.
spec fn Trails.are_in(self, graph: Graph, new: Set<Hop>) -> Bool {
  opaque

  @links.size > 0
    and @links[0].hop.to == start
    and @links[0].path.size == 0
    and @links[0].size == 0
    and @links[0].before == 0
    and not @links[0].has_new
    and every at in 1..@links.size {
      @links[at].before < at and @links[at].follows(@links[@links[at].before], graph, new)
    }
}

// ## Searching for a new way

// The place of a path's first new hop, counting from the goal, or its size if it has none.
spec fn first_new(path: [Hop], new: Set<Hop>) -> Int {
  opaque

  claim 0 <= result <= path.size and (result < path.size) == has_new_hop(path, new)
  claim every at in 0..result { not new.has(path[at]) }
  claim if result < path.size { new.has(path[result]) }

  path.find_where(hop => new.has(hop)) else path.size
}

// The path has a new hop, and from there on it gets to no node before the goal sooner than its
// bound.
spec fn Bounds.fit(self, path: [Hop]) -> Bool {
  first_new(path, @new) < path.size and every at in 0..first_new(path, @new) {
    path[at].from < @least.size and @least[path[at].from] < path.size - at
  }
}

// The path is one of those that `new_way` looks for.
spec fn Graph.seeks(self, branch: Branch, bounds: Bounds, path: [Hop]) -> Bool {
  @covers(branch, path) and bounds.fit(path)
}

spec fn spot_at(path: [Hop], at: Int, new: Set<Hop>) -> Spot {
  node = if 0 <= at < path.size { path[at].from } else { start }
  Spot { node, lacks_new: at < first_new(path, new) }
}

spec fn avoids(path: [Hop], barred: Set<Spot>, tail: Tail, new: Set<Hop>) -> Bool {
  every at in tail.hops.size..path.size { not barred.has(spot_at(path, at, new)) }
}

// Whatever a lead says of the paths that were looked for is true of this one.
spec fn allows_for(lead: Lead?, path: [Hop]) -> Bool {
  lead is some(found) and found.least <= path.size
}

// A path comes to a node just once, so it always misses one of that node's two spots.
spec fn misses(path: [Hop], spot: Spot, new: Set<Hop>) -> Bool {
  every at in 0..path.size { spot_at(path, at, new) != spot }
}

// The same as `hops_left`, but for any spot.
spec fn Graph.left_from(self, spot: Spot, bounds: Bounds) -> Int {
  if spot.lacks_new { bounds.least.get(spot.node) else 0 } else { @distances.get(spot.node) else 0 }
}

spec fn Walks.have_reached(self, spot: Spot, size: Int) -> Bool {
  @visits.get(spot) is some(visit) and visit.size <= size
}

// The spot is one that no path goes by.
spec fn Graph.rules_out(
  self,
  spot: Spot,
  barred: Set<Spot>,
  tail: Tail,
  bounds: Bounds,
  gates: Gates?,
) -> Bool {
  @left_from(spot, bounds) >= unreached or barred.has(spot) or tail.cuts_off(spot.node, gates)
}

// A walk of `size` hops has been taken back along each of these.
spec fn Graph.has_gone_back(
  self,
  walks: Walks,
  hops: [Hop],
  lacks_new: Bool,
  size: Int,
  barred: Set<Spot>,
  tail: Tail,
  bounds: Bounds,
  gates: Gates?,
) -> Bool {
  every hop in hops {
    spot = spot_before(hop, lacks_new, bounds.new)
    @rules_out(spot, barred, tail, bounds, gates) or walks.have_reached(spot, size + 1)
  }
}

spec fn Graph.is_due(self, walks: Walks, spot: Spot, size: Int, bounds: Bounds) -> Bool {
  any due in walks.due.items() {
    due.spot == spot and due.size == size and due.least <= size + @left_from(spot, bounds)
  }
}

// Since `before`, no walk has been lost, and each that's been found is due to be gone on from.
spec fn Graph.has_only_added(self, walks: Walks, before: Walks, bounds: Bounds) -> Bool {
  (every spot, visit in before.visits { walks.have_reached(spot, visit.size) })
    and (every due in before.due.items() { walks.due.items().has(due) })
    and every spot, visit in walks.visits {
      before.visits.get(spot) == visit or @is_due(walks, spot, visit.size, bounds)
    }
}

// Each spot that's been reached has been looked beyond, or is due to be.
spec fn Graph.is_explored(
  self,
  walks: Walks,
  barred: Set<Spot>,
  tail: Tail,
  bounds: Bounds,
  gates: Gates?,
) -> Bool {
  every spot, visit in walks.visits {
    @is_due(walks, spot, visit.size, bounds)
      or (spot != walk_end
        and spot.node < @incoming.size
        and @has_gone_back(
          walks,
          @incoming[spot.node],
          spot.lacks_new,
          visit.size,
          barred,
          tail,
          bounds,
          gates,
        ))
  }
}

// Going back from a spot makes up for having taken it off those that are due.
proof fn stays_explored(
  graph: Graph,
  before: Walks,
  popped: Walks,
  walks: Walks,
  next: Due,
  barred: Set<Spot>,
  tail: Tail,
  bounds: Bounds,
  gates: Gates?,
) {
  require graph.is_explored(before, barred, tail, bounds, gates)
  require identical(popped.visits, before.visits) and graph.has_only_added(walks, popped, bounds)
  require every due in before.due.items() { due == next or popped.due.items().has(due) }
  require next.spot != walk_end and next.spot.node < graph.incoming.size
  require graph.has_gone_back(
    walks,
    graph.incoming[next.spot.node],
    next.spot.lacks_new,
    next.size,
    barred,
    tail,
    bounds,
    gates,
  )
  claim graph.is_explored(walks, barred, tail, bounds, gates)

  prove every spot: Spot, size: Int {
    if before.have_reached(spot, size) { walks.have_reached(spot, size) }
  }

  prove every spot, visit in before.visits {
    if graph.is_due(before, spot, visit.size, bounds) {
      graph.is_due(walks, spot, visit.size, bounds)
        or (spot == next.spot and visit.size == next.size)
    }
  }
}

proof fn is_not_ruled_out(
  graph: Graph,
  barred: Set<Spot>,
  branch: Branch,
  bounds: Bounds,
  gates: Gates?,
  path: Path,
  at: Int,
) {
  require graph.has_gates(gates) and graph.seeks(branch, bounds, path)
  require avoids(path, barred, branch.tail, bounds.new) and branch.tail.hops.size <= at < path.size
  claim graph.left_from(spot_at(path, at, bounds.new), bounds) < path.size - at
  claim not graph.rules_out(spot_at(path, at, bounds.new), barred, branch.tail, bounds, gates)

  keeps_clear(graph, branch.tail, path, at)
  is_not_cut_off(graph, gates, branch.tail, path, at)
}

// Once a walk has caught up with a path, the search has some part of that path still to do.
proof fn has_some_due(
  graph: Graph,
  walks: Walks,
  barred: Set<Spot>,
  branch: Branch,
  bounds: Bounds,
  gates: Gates?,
  path: Path,
  at: Int,
) {
  require graph.has_gates(gates) and graph.seeks(branch, bounds, path)
  require avoids(path, barred, branch.tail, bounds.new) and branch.tail.hops.size <= at < path.size
  require graph.is_explored(walks, barred, branch.tail, bounds, gates)
  require walks.have_reached(spot_at(path, at, bounds.new), at + 1)
  claim any due in walks.due.items() { due.least <= path.size }
  decreases path.size - at

  is_not_ruled_out(graph, barred, branch, bounds, gates, path, at)
  if at + 1 < path.size {
    is_not_ruled_out(graph, barred, branch, bounds, gates, path, at + 1)
    prove spot_before(path[at + 1], spot_at(path, at, bounds.new).lacks_new, bounds.new)
      == spot_at(path, at + 1, bounds.new)
    if walks.have_reached(spot_at(path, at + 1, bounds.new), at + 2) {
      has_some_due(graph, walks, barred, branch, bounds, gates, path, at + 1)
    }
  }
}

spec fn is_marked(marks: [Bool], node: Node) -> Bool { marks.get(node) == true }

// `before` has all that the start leads to off the tail, and `after` all that a new hop then does.
spec fn Graph.is_flooded(self, before: [Bool], after: [Bool], tail: Tail, new: Set<Hop>) -> Bool {
  is_marked(before, start) and every hop: Hop {
    if @has(hop) and not tail.visits(hop.to) {
      (if is_marked(before, hop.from) { is_marked(before, hop.to) })
        and (if is_marked(after, hop.from) or (is_marked(before, hop.from) and new.has(hop)) {
          is_marked(after, hop.to)
        })
    }
  }
}

proof fn floods_path(
  graph: Graph,
  before: [Bool],
  after: [Bool],
  tail: Tail,
  new: Set<Hop>,
  path: Path,
  at: Int,
) {
  require graph.is_flooded(before, after, tail, new)
  require graph.goes_on_from(tail, path) and tail.hops.size <= at < path.size
  claim is_marked(before, path[at].from)
  claim if at < first_new(path, new) < path.size { is_marked(after, path[at].from) }
  decreases path.size - at

  keeps_clear(graph, tail, path, at)
  if at + 1 < path.size { floods_path(graph, before, after, tail, new, path, at + 1) }
}

// ## Arrivals

// The hop gives no shorter way to its target than the bound there.
spec fn Graph.agrees_across(self, hop: Hop, bounds: Bounds) -> Bool {
  hop.to < bounds.least.size
    and hop.from < bounds.least.size
    and hop.from < @distances.size
    and bounds.least[hop.to] <= bounds.least[hop.from] + 1
    and (if bounds.new.has(hop) { bounds.least[hop.to] <= @distances[hop.from] + 1 })
}

// No path to the node beats its bound, if it keeps to the bounds of the nodes before.
spec fn Graph.has_no_shorter(self, node: Node, bounds: Bounds) -> Bool {
  opaque

  every path: Path {
    if @is_path(path, node) and bounds.fit(path) {
      node < bounds.least.size and bounds.least[node] <= path.size
    }
  }
}

spec fn Graph.is_final(self, bounds: Bounds) -> Bool {
  every hop: Hop {
    if @has(hop) {
      @agrees_across(hop, bounds) or @has_no_shorter(hop.to, bounds)
    }
  }
}

// The shortest path to beat a bound would keep to all the others, and so there's none.
proof fn keeps_to_bounds(graph: Graph, bounds: Bounds, path: Path, goal: Node) {
  require graph.is_final(bounds) and graph.is_path(path, goal) and has_new_hop(path, bounds.new)
  claim bounds.fit(path) and goal < bounds.least.size and bounds.least[goal] <= path.size
  decreases path.size

  nears_start_from(graph, path, goal, 0)
  if not bounds.new.has(path[0]) { keeps_to_bounds(graph, bounds, path[1..], path[0].from) }

  prove bounds.fit(path)
}

// These were worked out for this graph.
pub spec fn Arrivals.suit(self, graph: Graph) -> Bool {
  opaque

  @trails.are_in(graph, @bounds.new)
}

// No path beats their bounds. Until then, some may be too high.
pub spec fn Arrivals.are_finished(self, graph: Graph) -> Bool {
  opaque

  graph.is_final(@bounds)
}

pub spec fn Arrivals.new_hops(self) -> Set<Hop> { @bounds.new }

// Any path is wanted, unless there are arrivals and only new ones were asked for.
pub spec fn is_wanted(path: [Hop], only_new: Bool, arrivals: Arrivals?) -> Bool {
  if only_new and arrivals is some(known) { has_new_hop(path, known.new_hops()) }
}
