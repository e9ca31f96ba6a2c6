// Keeps many loop-free paths from the start in little room, by sharing their beginnings.
part of paths

// A position in `links`. The first is the trail that has no hops.
type Trail = u32

// A trail is its last hop, and the trail `before` that.
data Link {
  hop: Hop,
  before: Trail,
  size: u32,
  has_new: Bool,
  path: ProofOnly<Path> = proof_only([]),
}

data Trails {
  links: List<Link> = [
    Link { hop: Hop { from: start, to: start, via: :direct }, before: 0, size: 0, has_new: false },
  ],
}

// Returns the trail that goes on from `before` to a node, or none if that would make a loop. If
// `via` is none, any hop will do.
fn Trails.extend(
  edit self,
  graph: Graph,
  new: Set<Hop>,
  before: Trail,
  node: Node,
  via: Handoff?,
) -> Trail? {
  proved require @are_in(graph, new)
  claim @are_in(graph, new)

  if @comes_to(graph, proof_only(new), before, node) { return none }

  end = @links[before].hop.to
  hop = graph.incoming[node].first_where(
    last => last.from == end and (via is none or last.via == via)
  ) else panic("a trail is made of its graph's hops")
  Link { size, has_new, .. } = @links[before]
  path: ProofOnly<Path> = proof_only([hop] + @links[before].path)
  @links.push(Link { hop, before, size: size + 1, has_new: has_new or new.has(hop), path })
  Trail(@links.size - 1)
}

// Only the trail's end is looked at, since it can't get to a node in fewer hops than its distance.
fn Trails.comes_to(self, graph: Graph, new: ProofOnly<Set<Hop>>, trail: Trail, node: Node) -> Bool {
  proved require @are_in(graph, new)
  claim if trail < @links.size and @links[trail].visits(node) { result }

  var at = trail
  while @links[at].size >= graph.distances[node] {
    invariant if trail < @links.size and @links[trail].visits(node) {
      at < @links.size and @links[at].visits(node)
    }

    if @links[at].hop.to == node { return true }
    at = @links[at].before
  }

  proof nears_start(graph, @links[at].path, @links[at].hop.to)
  false
}

// A trail's hops, beginning at the start.
fn Trails.way(self, trail: Trail) -> List<Hop> {
  var way = List<Hop>(), at = trail
  while at != 0 {
    way.push(@links[at].hop)
    at = @links[at].before
  }

  way.reverse()
  way
}
