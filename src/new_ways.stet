// Finds the shortest way to finish a branch as a path with a new hop, which is one that the
// baseline lacks. Paths that have none are never listed, however many there are.
//
// It's easy to find the shortest walk with a new hop, but that may come to a node twice: once
// before the hop and once after, as when a new handler's dialog runs the dispatcher again. A path
// can only come to it on one side, so each side is barred in turn, and the search is made again.
// Tangled recursion can call for very many of those searches. No method avoids that on every graph,
// but they stop once the memo has a listing of the paths.
part of paths

// A graph's new hops. The searches here take it that no path with one gets to a node in fewer than
// its `least` hops. `onward` has the targets of each node's hops.
data Bounds { new: Set<Hop>, least: List<Int>, onward: graphs.Graph }

fn Graph.bounds_of(self, take new: Set<Hop>, take least: List<Int>) -> Bounds {
  claim identical(result.new, old new)

  backward = graphs.Graph.of(@incoming, (edges, hops) => {
    for hop in hops { edges.add(hop.from) }
  })

  Bounds { new, least, onward: backward.reversed() }
}

fn Tail.lacks(self, new: Set<Hop>) -> Bool { not @hops.any(hop => new.has(hop)) }

// Whether a wanted path has to have a new hop beyond this tail.
fn Tail.needs_new(self, only_new: Bool, arrivals: Arrivals?) -> Bool {
  only_new and arrivals is some(known) and @lacks(known.bounds.new)
}

// Where a walk has got back to, and whether it has yet to take a new hop.
data Spot { node: Node, lacks_new: Bool }

// Where a walk that still `lacks_new`, or doesn't, gets to by going back along a hop.
fn spot_before(hop: Hop, lacks_new: Bool, new: Set<Hop>) -> Spot {
  Spot { node: hop.from, lacks_new: lacks_new and not new.has(hop) }
}

// It takes at least this many hops to get back from a spot to the start.
fn Graph.hops_left(self, spot: Spot, bounds: Bounds) -> Int {
  if spot.lacks_new { bounds.least[spot.node] } else { @distances[spot.node] }
}

// A search may stop once it has ruled out `size`, and the effort's count is past `searched_hops`.
data Stop { size: Int, searched_hops: Int }

fn Stop.is_due(self, least: Int, effort: Effort) -> Bool {
  least > @size and effort.searched_hops > @searched_hops
}

// Returns none if no path of the branch has a new hop. The lead has a whole way if such a path has
// at most `size` hops, and otherwise its `least` is more than that.
//
// `spent` counts the hops that have been searched for this branch.
fn Graph.new_way(
  self,
  branch: Branch,
  bounds: Bounds,
  size: Int,
  edit spent: Int,
  edit memo: Memo,
) -> Lead? {
  proved require memo.suits(self)
  claim memo.suits(self) and if fails { memo.listing is not none }
  claim every path: Path {
    if succeeds and @seeks(branch, bounds, path) { allows_for(result, path) }
  }

  if memo.effort.calls_for_flood(spent) {
    memo.effort.count_flood()
    if not @may_have_new_way(branch, bounds) { return none }
  }

  var barred = Set<Spot>()
  for lacks_new in [false, true] {
    invariant every spot in barred { branch.tail.visits(spot.node) }

    barred.add(Spot { node: branch.tail.goal, lacks_new })
    barred.extend(branch.tail.hops.map(hop => Spot { node: hop.from, lacks_new }))
  }

  prove every path: Path {
    if @seeks(branch, bounds, path) { avoids(path, barred, branch.tail, bounds.new) }
  }

  before = memo.effort.searched_hops
  stop = Stop { size, searched_hops: memo.effort.end_of_next_try(spent) }
  lead = @new_way_without(barred, branch, bounds, stop, edit memo)
  spent += memo.effort.searched_hops - before
  lead
}

fn Graph.new_way_without(
  self,
  barred: Set<Spot>,
  branch: Branch,
  bounds: Bounds,
  stop: Stop,
  edit memo: Memo,
) -> Lead? {
  proved require memo.suits(self)
  claim memo.suits(self) and if fails { memo.listing is not none }
  claim every path: Path {
    if succeeds and @seeks(branch, bounds, path) and avoids(path, barred, branch.tail, bounds.new) {
      allows_for(result, path)
    }
  }

  @stop_if_listed(edit memo)
  @find_gates_if_due(edit memo)
  walk = try @shortest_walk(barred, branch, bounds, stop, edit memo)
  node = first_repeated(walk.way) else return walk
  if stop.is_due(walk.least, memo.effort) { return Lead { least: walk.least } }

  var best: Lead? = none
  for count, lacks_new in [false, true] {
    invariant every path: Path {
      if @seeks(branch, bounds, path)
          and avoids(path, barred, branch.tail, bounds.new)
          and ((count > 0 and misses(path, Spot { node, lacks_new: false }, bounds.new))
            or (count > 1 and misses(path, Spot { node, lacks_new: true }, bounds.new))) {
        allows_for(best, path)
      }
    }

    var narrower = copy barred
    narrower.add(Spot { node, lacks_new })

    // allow(may-not-terminate): each call bars one more of the graph's spots.
    lead = @new_way_without(narrower, branch, bounds, stop, edit memo) else continue
    if lead.least <= max(stop.size, walk.least) { return Lead { least: walk.least, way: lead.way } }
    if not (best is some(other) and other.least <= lead.least) { best = lead }
  }

  best
}

fn first_repeated(way: [Hop]) -> Node? {
  var seen = Set<Node>()
  way.first_where(hop => not seen.add(hop.from))?.from
}

// Whether any walk with a new hop gets to the branch from the start, without crossing its tail. To
// find that none does, this takes a small part of the time that `shortest_walk` would.
fn Graph.may_have_new_way(self, branch: Branch, bounds: Bounds) -> Bool {
  claim every path: Path {
    if @seeks(branch, bounds, path) { result }
  }

  var is_free = List.filled(@incoming.size, true)
  is_free[branch.tail.goal] = false
  for hop in branch.tail.hops {
    invariant every node in 0..is_free.size { is_free[node] or branch.tail.visits(Node(node)) }

    is_free[hop.from] = false
  }

  before = bounds.flood([start], is_free)
  firsts = bounds.new.filter_map(hop => if before[hop.from] { hop.to } else { none })
  after = bounds.flood(firsts.filter(node => is_free[node]), is_free)

  // The library's search isn't tied to this graph by any proof, so what it found is checked.
  is_closed = before[start]
    and @incoming.all(hops => hops.all(hop => {
      carries(hop, before, before, is_free) and carries(hop, after, after, is_free)
    }))
    and bounds.new.all(hop => carries(hop, before, after, is_free))
  if not is_closed { panic("a flood follows every hop to a free node") }

  lacks_new = branch.tail.lacks(bounds.new)
  prove @is_flooded(before, after, branch.tail, bounds.new)
  prove every path: Path {
    if @seeks(branch, bounds, path) {
      hop = path[branch.tail.hops.size]
      is_marked(
        if spot_before(hop, lacks_new, bounds.new).lacks_new { after } else { before },
        hop.from,
      )
    }
  } by {
    floods_path(self, before, after, branch.tail, bounds.new, path, branch.tail.hops.size)
  }

  branch.options.any(hop => {
    if spot_before(hop, lacks_new, bounds.new).lacks_new {
      after[hop.from]
    } else {
      before[hop.from]
    }
  })
}

// Marks these nodes, and all that they lead to by way of free ones.
fn Bounds.flood(self, nodes: [Node], is_free: [Bool]) -> List<Bool> {
  // allow(slow-guard): it's checked once, and costs less than the search.
  @onward.reached_along(nodes.map(node => Int(node)), (_, to) => is_free[to])
}

fn carries(hop: Hop, from: [Bool], to: [Bool], is_free: [Bool]) -> Bool {
  to[hop.to] or not is_free[hop.to] or not from[hop.from]
}

// ## The shortest walk, by an A* search

// The shortest walk that's known to a spot has `size` hops. It came from `after`, by a hop of
// `via`.
data Visit { size: Int, via: Handoff, after: Spot? }

// A spot that has yet to be looked beyond. No path through it has fewer than `least` hops.
data Due { spot: Spot, size: Int, least: Int }

fn is_due_first(a: Due, b: Due) -> Bool {
  a.least < b.least or (a.least == b.least and a.size > b.size)
}

data Walks { visits: Map<Spot, Visit> = Map(), due: Heap<Due> = Heap() }

const walk_end = Spot { node: start, lacks_new: false }

// Like `new_way`, but the way may come to a node twice.
fn Graph.shortest_walk(
  self,
  barred: Set<Spot>,
  branch: Branch,
  bounds: Bounds,
  stop: Stop,
  edit memo: Memo,
) -> Lead? {
  proved require memo.suits(self)
  claim memo.suits(self)
  claim every path: Path {
    if @seeks(branch, bounds, path) and avoids(path, barred, branch.tail, bounds.new) {
      allows_for(result, path)
    }
  }

  var walks = Walks {}, least = 0
  tail = branch.tail
  lacks_new = tail.lacks(bounds.new)
  memo.effort.count_search(branch.options.size)
  @go_back(
    edit walks,
    branch.options,
    none,
    lacks_new,
    tail.hops.size,
    barred,
    tail,
    bounds,
    memo.gates,
  )
  loop {
    invariant memo.suits(self) and is_heap(walks.due.items(), is_due_first)
    invariant @is_explored(walks, barred, tail, bounds, memo.gates)
    invariant @has_gone_back(
      walks, branch.options, lacks_new, tail.hops.size, barred, tail, bounds, memo.gates,
    )

    prove every path: Path {
      if @seeks(branch, bounds, path) and avoids(path, barred, tail, bounds.new) {
        any due in walks.due.items() { due.least <= path.size }
      }
    } by {
      is_not_ruled_out(self, barred, branch, bounds, memo.gates, path, tail.hops.size)
      has_some_due(self, walks, barred, branch, bounds, memo.gates, path, tail.hops.size)
    }

    spec before = walks
    next = try walks.due.pop(is_due_first)
    least = max(least, next.least)
    if next.spot == walk_end { return Lead { least, way: walks.way(branch.options[0].to) } }
    if walks.visits[next.spot].size < next.size { continue }

    hops = @incoming[next.spot.node]
    memo.effort.count_search(hops.size)
    if stop.is_due(least, memo.effort) { return Lead { least } }
    spec popped = walks
    @go_back(
      edit walks,
      hops,
      next.spot,
      next.spot.lacks_new,
      next.size,
      barred,
      tail,
      bounds,
      memo.gates,
    )
    proof stays_explored(self, before, popped, walks, next, barred, tail, bounds, memo.gates)
  }
}

// Takes a walk of `size` hops back along each of these. `after` is none if it's just the tail.
fn Graph.go_back(
  self,
  edit walks: Walks,
  hops: [Hop],
  after: Spot?,
  lacks_new: Bool,
  size: Int,
  barred: Set<Spot>,
  tail: Tail,
  bounds: Bounds,
  gates: Gates?,
) {
  claim if is_heap((old walks).due.items(), is_due_first) {
    is_heap(walks.due.items(), is_due_first)
  }

  claim @has_only_added(walks, old walks, bounds)
  claim @has_gone_back(walks, hops, lacks_new, size, barred, tail, bounds, gates)

  for count, hop in hops {
    invariant @has_only_added(walks, old walks, bounds)
    invariant @has_gone_back(walks, hops[..count], lacks_new, size, barred, tail, bounds, gates)

    spot = spot_before(hop, lacks_new, bounds.new)
    left = @hops_left(spot, bounds)
    if left >= unreached or barred.has(spot) { continue }
    if walks.visits.get(spot) is some(known) and known.size <= size + 1 { continue }
    if tail.cuts_off(spot.node, gates) { continue }

    walks.visits[spot] = Visit { size: size + 1, via: hop.via, after }
    walks.due.push(Due { spot, size: size + 1, least: size + 1 + left }, is_due_first)
  }
}

// The hops from the start to `tip`, where the walks began.
fn Walks.way(self, tip: Node) -> List<Hop> {
  var way = List<Hop>(), at = walk_end
  loop {
    visit = @visits[at]
    way.push(Hop { from: at.node, to: visit.after?.node else tip, via: visit.via })
    at = visit.after else return way
  }
}
