// Works out the shortest path with a new hop to each of a graph's nodes, once for all of its goals.
//
// Most such paths just go on from a neighbor's. Only where that would make a loop does a node need
// a search of its own. So a dispatcher is searched for once, and what lies beyond it never is.
part of paths

pub type Arrivals {
  bounds: Bounds,
  trails: Trails = Trails {},
  new_trails: List<Trail?>,        // By node: the path that has its `least` hops.
  shortest_trails: List<Trail?>,   // By node: its shortest path of all, if that's been needed.
  is_wanted: List<Bool>,           // By node: whether it leads to a goal.
  waiting: List<List<Node>> = [],  // By size: the nodes whose paths have yet to be gone on from.
}

// It begins by supposing that there are no such paths, and lowers a node's bound whenever it finds
// one. It's done when it can't find any more. A node that leads to none of `goals` just gets a
// bound. If a listing cuts that short, the paths that it has found are real, but its bounds mustn't
// be used.
pub fn Arrivals.new(graph: Graph, take new: Set<Hop>, goals: [Node], edit memo: Memo) -> Arrivals {
  proved require memo.suits(graph)
  claim memo.suits(graph) and result.suit(graph) and identical(result.new_hops(), old new)
  claim result.are_finished(graph) or memo.listing is not none

  bounds = graph.bounds_of(new, List.filled(graph.incoming.size, unreached))
  var arrivals = Arrivals {
    // allow(slow-guard): it's checked once, and costs less than the search.
    is_wanted: bounds.onward.reversed().reached(goals.map(goal => Int(goal))),
    bounds,
    new_trails: List.filled(graph.incoming.size, none),
    shortest_trails: List.filled(graph.incoming.size, none),
  }

  for hop in arrivals.bounds.new.keys() {
    size = graph.distances[hop.from] + 1
    if size >= arrivals.bounds.least[hop.to] { continue }
    arrivals.offer(graph, hop.to, size, arrivals.shortest_trail(graph, hop.from), hop.via)
  }

  loop {
    arrivals.spread(graph)
    has_lowered = arrivals.search_doubtful(graph, edit memo) catch Listed { return arrivals }
    if not has_lowered { return arrivals }
  }
}

// A breadth-first search from the nodes that are waiting.
fn Arrivals.spread(edit self, graph: Graph) {
  proved require @trails.are_in(graph, @bounds.new)
  claim @trails.are_in(graph, @bounds.new) and identical(@bounds.new, old @bounds.new)

  var size = 0
  while size < @waiting.size {
    for node in replace(edit @waiting[size], []) {
      if @bounds.least[node] != size { continue }
      for at in 0..@bounds.onward.successors(node).size {
        next = @bounds.onward.successors(node)[at]
        if size + 1 < @bounds.least[next] { @offer(graph, next, size + 1, @new_trails[node], none) }
      }
    }

    size += 1
  }
}

// Takes a trail on to a node, unless that makes a loop. If `via` is none, any hop will do.
fn Arrivals.offer(edit self, graph: Graph, node: Node, size: Int, before: Trail?, via: Handoff?) {
  proved require @trails.are_in(graph, @bounds.new)
  claim @trails.are_in(graph, @bounds.new) and identical(@bounds.new, old @bounds.new)

  if not @is_wanted[node] { return @lower(node, size, none) }

  trail = before else panic("what leads to a wanted node is wanted, and so has a trail")
  if @trails.extend(graph, @bounds.new, trail, node, via) is some(longer) {
    @lower(node, size, longer)
  }
}

fn Arrivals.lower(edit self, node: Node, size: Int, trail: Trail?) {
  @bounds.least[node] = size
  @new_trails[node] = trail
  if @waiting.size <= size { @waiting.grow_to(size + 1, []) }
  @waiting[size].push(node)
}

fn Arrivals.shortest_trail(edit self, graph: Graph, node: Node) -> Trail {
  proved require @trails.are_in(graph, @bounds.new)
  claim @trails.are_in(graph, @bounds.new) and identical(@bounds.new, old @bounds.new)

  var way = List<Node>(), at = node
  while at != start and @shortest_trails[at] is none {
    way.push(at)
    at = graph.parents[at]
  }

  var trail = @shortest_trails[at] else 0
  for next in reverse way {
    trail = @trails.extend(graph, @bounds.new, trail, next, none) else panic("parents make no loop")
    @shortest_trails[next] = trail
  }

  trail
}

// Searches for each node whose bound is more than a hop beyond a neighbor's. Returns whether that
// lowered any.
fn Arrivals.search_doubtful(edit self, graph: Graph, edit memo: Memo) -> Bool {
  proved require @trails.are_in(graph, @bounds.new)
  claim @trails.are_in(graph, @bounds.new) and identical(@bounds.new, old @bounds.new)
  proved require memo.suits(graph)
  claim memo.suits(graph)
  claim if fails { memo.listing is not none } else { result or graph.is_final(@bounds) }

  doubtful = graph.doubtful(@bounds).keys()
  memo.effort.count_scan()
  var has_lowered = false
  for count, node in doubtful {
    invariant has_lowered or identical(@bounds, old @bounds)
    invariant has_lowered
      or every done in doubtful[..count] { graph.has_no_shorter(done, old @bounds) }

    way = graph.shorter_way(node, @bounds, edit memo) else continue
    var trail: Trail = 0
    for hop in way {
      trail = @trails.extend(graph, @bounds.new, trail, hop.to, hop.via)
        else panic("a new way has no loop")
    }

    @lower(node, way.size, trail)
    has_lowered = true
  }

  has_lowered
}

fn Graph.doubtful(self, bounds: Bounds) -> Set<Node> {
  claim every hop: Hop {
    if @has(hop) { @agrees_across(hop, bounds) or result.has(hop.to) }
  }

  var nodes = Set<Node>()
  for node, hops in @incoming {
    invariant every done in 0..node {
      every hop in @incoming[done] {
        nodes.has(hop.to) or keeps_to(hop, bounds.least, bounds.least)
      }
    }

    if not hops.all(hop => keeps_to(hop, bounds.least, bounds.least)) { nodes.add(Node(node)) }
  }

  spec before = nodes
  for hop in bounds.new {
    invariant every node in before { nodes.has(node) }
    invariant every done in bounds.new {
      _rest.has(done) or nodes.has(done.to) or keeps_to(done, @distances, bounds.least)
    }

    if not keeps_to(hop, @distances, bounds.least) { nodes.add(hop.to) }
  }

  nodes
}

fn keeps_to(hop: Hop, from: [Int], to: [Int]) -> Bool { to[hop.to] <= from[hop.from] + 1 }

// A way with a new hop that gets to a node in fewer hops than its bound, and keeps to the others'.
// Returns none if there's no such way.
fn Graph.shorter_way(self, node: Node, bounds: Bounds, edit memo: Memo) -> List<Hop>? {
  proved require memo.suits(self)
  claim memo.suits(self)
  claim if fails {
    memo.listing is not none
  } else {
    result is not none or @has_no_shorter(node, bounds)
  }

  branch = @branch_to(node, memo.gates)
  var size = 0, spent = 0
  loop {
    lead = try @new_way(branch, bounds, size, edit spent, edit memo)
    if lead.least >= bounds.least[node] { return none }
    if not lead.way.is_empty() { return take lead.way }
    size = lead.least
  }
}

// Whether a path with a new hop is known to lead to the node.
pub fn Arrivals.include(self, node: Node, graph: ProofOnly<Graph>) -> Bool {
  proved require @suit(graph)
  claim if result {
    any path: Path { graph.is_path(path, node) and has_new_hop(path, @new_hops()) }
  }

  @new_trails[node] is some(trail)
    and @trails.links[trail].hop.to == node
    and @trails.links[trail].has_new
}

// Finds a way on to a path that has a new hop, or else that such a path is longer than the branch's
// `least`. Returns none if there can't be one.
fn Graph.lead_from_arrivals(
  self,
  branch: Branch,
  arrivals: Arrivals,
  edit spent: Int,
  edit memo: Memo,
) -> Lead? {
  proved require memo.suits(self) and arrivals.are_finished(self)
  claim memo.suits(self) and if fails { memo.listing is not none }
  claim every path: Path {
    if succeeds and @covers(branch, path) and has_new_hop(path, arrivals.new_hops()) {
      allows_for(result, path)
    }
  }

  bounds = arrivals.bounds
  lacks_new = branch.tail.lacks(bounds.new)
  prove every path: Path {
    if @covers(branch, path) and has_new_hop(path, bounds.new) {
      size = branch.tail.hops.size
      @seeks(branch, bounds, path)
        and @left_from(spot_before(path[size], lacks_new, bounds.new), bounds) < path.size - size
    }
  } by {
    keeps_to_bounds(self, bounds, path, branch.tail.goal)
    keeps_clear(self, branch.tail, path, branch.tail.hops.size)
  }

  (nearest, least) =
    try branch.nearest_by(hop => @hops_left(spot_before(hop, lacks_new, bounds.new), bounds))
  if least > branch.least { return Lead { least } }
  if @clear_way_by(nearest, lacks_new, branch.tail, arrivals) is some(way) {
    return Lead { least, way }
  }

  @new_way(branch, bounds, branch.least, edit spent, edit memo)
}

// The way by this hop that's been worked out already, unless it crosses the tail. It does only if
// there's recursion. Once there's a new hop, any path will do, so the way is just this hop.
fn Graph.clear_way_by(
  self,
  hop: Hop,
  lacks_new: Bool,
  tail: Tail,
  arrivals: Arrivals,
) -> List<Hop>? {
  if not spot_before(hop, lacks_new, arrivals.bounds.new).lacks_new {
    return if @has_clear_way(hop.from, tail) { [hop] } else { none }
  }

  way = arrivals.trails.way(try arrivals.new_trails[hop.from])
  visited = tail.nodes()
  if way.any(next => visited.has(next.to)) { none } else { way + [hop] }
}
