// Works out the shortest path with a new hop to each of a graph's nodes, once for all of its goals.
//
// Most such paths just go on from a neighbor's. Only where that would make a loop does a node need
// a search of its own. So a dispatcher is searched for once, and what lies beyond it never is.
part of paths

pub type Arrivals {
  bounds: Bounds,
  trails: Trails = Trails {},
  new_trails: List<Trail?>,       // By node: its shortest path with a new hop, if that's known.
  shortest_trails: List<Trail?>,  // By node: its shortest path of all, if that's been needed.
  spent: Map<Node, Int> = Map(),  // The work that's gone into a node's own searches.
}

// Only the nodes that lead to one of `goals` are worked out in full.
pub fn Arrivals.new(graph: Graph, take new: Set<Hop>, goals: [Node], edit memo: Memo) -> Arrivals {
  firsts = new.map(hop => (hop.to, graph.distances[hop.from] + 1))
  var arrivals = Arrivals {
    bounds: graph.first_bounds(new),
    new_trails: List.filled(graph.incoming.size, none),
    shortest_trails: List.filled(graph.incoming.size, none),
  }

  onward = copy arrivals.bounds.onward

  // allow(slow-guard): it's checked once, and costs less than the search.
  leads_to_goal = onward.reversed().reached(goals.map(goal => Int(goal)))

  // The first pass allows loops. Its sizes guide the searches of the second.
  arrivals.bounds.raise(graph, spread(onward, firsts, (_, size) => size))
  sizes = spread(onward, firsts, (node, size) => {
    if leads_to_goal[node] { arrivals.settle(graph, node, size, edit memo) } else { size }
  })

  arrivals.bounds.raise(graph, sizes)
  arrivals
}

// Whether a path with a new hop is known to lead to the node.
pub fn Arrivals.include(self, node: Node) -> Bool {
  @new_trails[node] is some(trail)
    and @trails.links[trail].hop.to == node
    and @trails.links[trail].has_new
}

fn Arrivals.is_new(self, path: [Hop]) -> Bool { path.any(hop => @bounds.new.has(hop)) }

// For a branch whose tail has no new hop. Returns it with a way to take one, or else put off until
// there might be such a way. Returns none if there can't be.
fn Graph.with_lead(self, take branch: Branch, arrivals: Arrivals, edit memo: Memo) -> Branch? {
  bounds = arrivals.bounds
  nearest = try branch.options.min_by(hop => @hops_left(bounds.spot_before(hop, true), bounds))
  left = @hops_left(bounds.spot_before(nearest, true), bounds)
  if left >= unreached { return none }

  least = branch.tail.hops.size + 1 + left
  if least > branch.least { return Branch { ..branch, least } }
  if @clear_way_by(nearest, branch.tail, arrivals) is some(way) { return Branch { ..branch, way } }

  var spent = branch.spent
  lead = try @new_way(branch, bounds, branch.least, edit spent, edit memo)
  Branch { ..branch, least: max(branch.least, lead.least), way: take lead.way, spent }
}

// The way by this hop that's been worked out already, unless it crosses the tail. It does only if
// there's recursion. A way can end at a new hop, since any path will do from there.
fn Graph.clear_way_by(self, hop: Hop, tail: Tail, arrivals: Arrivals) -> List<Hop>? {
  if arrivals.bounds.new.has(hop) {
    return if @has_clear_way(hop.from, tail) { [hop] } else { none }
  }

  way = arrivals.trails.way(try arrivals.new_trails[hop.from])
  visited = Set.of(tail.hops.map(taken => taken.from) + [tail.goal])
  if way.any(next => visited.has(next.to)) { none } else { way + [hop] }
}

// A breadth-first search from nodes that each have a size to begin with. It returns every node's
// size. When it comes to a node, `settle` says if that size is right, or else gives a later one.
fn spread(onward: graphs.Graph, firsts: [(Node, Int)], settle: fn(Node, Int) -> Int) -> List<Int> {
  var levels = Levels { sizes: List.filled(onward.node_count, unreached) }, size = 0
  for (node, first_size) in firsts {
    if first_size < levels.sizes[node] { levels.put(node, first_size) }
  }

  while size < levels.nodes.size {
    for node in replace(edit levels.nodes[size], []) {
      if levels.sizes[node] != size { continue }
      later = settle(node, size)
      if later > size {
        levels.put(node, later)
        continue
      }

      for next in onward.successors(node) {
        if size + 1 < levels.sizes[next] { levels.put(next, size + 1) }
      }
    }

    size += 1
  }

  take levels.sizes
}

// Each node's size, and the nodes that are waiting at each size.
data Levels { sizes: List<Int>, nodes: List<List<Node>> = [] }

fn Levels.put(edit self, node: Node, size: Int) {
  @sizes[node] = size
  if size >= unreached { return }
  if @nodes.size <= size { @nodes.grow_to(size + 1, []) }
  @nodes[size].push(node)
}

// `spread` isn't proved, and a size that's too large would hide a route. So each has to be known
// already, or follow from those of the nodes before it.
fn Bounds.raise(edit self, graph: Graph, take sizes: List<Int>) {
  holds = sizes.size == @least.size
    and graph.incoming.all(hops => hops.all(hop => @allow(hop, sizes, sizes[hop.from])))
    and @new.all(hop => @allow(hop, sizes, graph.distances[hop.from]))
  if not holds { panic("no hop leads to a node sooner than `spread` did") }
  @least = sizes
}

fn Bounds.allow(self, hop: Hop, sizes: [Int], size_before: Int) -> Bool {
  sizes[hop.to] <= size_before + 1 or sizes[hop.to] <= @least[hop.to]
}

// Looks for a path of `size` hops to a node, given that there's none shorter. Returns that size if
// there is one, and otherwise the next that there might be.
fn Arrivals.settle(edit self, graph: Graph, node: Node, size: Int, edit memo: Memo) -> Int {
  if @bounds.least[node] > size { return @bounds.least[node] }
  if @new_trails[node] is not none { return size }

  for hop in graph.incoming[node] {
    before = @trail_before(graph, hop, size - 1) else continue
    @new_trails[node] = @trails.extend(graph, @bounds.new, before, hop) else continue
    return size
  }

  branch = graph.branch_to(node, memo.gates)
  edit spent = @spent.get_or_insert(node, 0)
  lead = graph.new_way(branch, @bounds, size, edit spent, edit memo) else Lead { least: unreached }
  @bounds.least[node] = max(@bounds.least[node], lead.least)
  if not lead.way.is_empty() { @new_trails[node] = @lay(graph, lead.way) }
  max(size, lead.least)
}

// A trail of `size` hops, after which this hop ends a walk that has a new one.
fn Arrivals.trail_before(edit self, graph: Graph, hop: Hop, size: Int) -> Trail? {
  if @new_trails[hop.from] is some(trail) and @trails.links[trail].size == size { return trail }
  if graph.distances[hop.from] != size or not @bounds.new.has(hop) { return none }

  var way = List<Hop>(), at = hop.from
  while at != start and @shortest_trails[at] is none {
    way.push(
      graph.incoming[at].first_where(last => last.from == graph.parents[at])
        else panic("a node is reached from its parent")
    )
    at = graph.parents[at]
  }

  var trail = @shortest_trails[at] else 0
  for next in reverse way {
    trail = @trails.extend(graph, @bounds.new, trail, next) else panic("parents make no loop")
    @shortest_trails[next.to] = trail
  }

  trail
}

fn Arrivals.lay(edit self, graph: Graph, way: [Hop]) -> Trail {
  var trail: Trail = 0
  for hop in way {
    trail = @trails.extend(graph, @bounds.new, trail, hop) else panic("a new way has no loop")
  }

  trail
}
