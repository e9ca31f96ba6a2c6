// The terms and lemmas behind the claim that a survey rules out no path.
part of paths

// No hop to a node that isn't barred gives a shorter walk than these lengths.
spec fn Lengths.hold_for(self, graph: Graph, barred: [Node], new: Set<Hop>) -> Bool {
  opaque

  @plain.size == graph.incoming.size
    and @with_new.size == graph.incoming.size
    and @plain[start] == 0
    and every hop: Hop {
      if graph.has(hop) and not barred.has(hop.to) {
        hop.from < graph.incoming.size
          and @plain[hop.to] <= @plain[hop.from] + 1
          and @with_new[hop.to] <= @with_new[hop.from] + 1
          and (if new.has(hop) { @with_new[hop.to] <= @plain[hop.from] + 1 })
      }
    }
}

// The same as `left_after`, but for any hop.
spec fn Lengths.left_by(self, hop: Hop, lacks_new: Bool, new: Set<Hop>) -> Int {
  if lacks_new and not new.has(hop) {
    @with_new.get(hop.from) else 0
  } else {
    @plain.get(hop.from) else 0
  }
}

// The ranking has those of the hops that the start leads to, with the nearest first.
spec fn Lengths.rank(self, ranking: [Hop], hops: [Hop], lacks_new: Bool, new: Set<Hop>) -> Bool {
  opaque

  (every hop in ranking { hops.has(hop) })
    and (every hop in hops {
      ranking.has(hop) or @left_by(hop, lacks_new, new) >= unreached
    })
    and every at in 0..ranking.size {
      every before in 0..at {
        @left_by(ranking[before], lacks_new, new) <= @left_by(ranking[at], lacks_new, new)
      }
    }
}

spec fn Lengths.rank_all(
  self,
  rankings: Map<Spot, List<Hop>>,
  graph: Graph,
  new: Set<Hop>,
) -> Bool {
  every spot, ranking in rankings {
    spot.node < graph.incoming.size
      and @rank(ranking, graph.incoming[spot.node], spot.lacks_new, new)
  }
}

spec fn Survey.suits(self, graph: Graph, new: Set<Hop>) -> Bool {
  opaque

  @lengths.hold_for(graph, @barred, new) and @lengths.rank_all(@rankings, graph, new)
}

spec fn Surveys.suit(self, graph: Graph, new: Set<Hop>) -> Bool {
  every survey in @kept { survey.suits(graph, new) }
}

spec fn Survey.serves(self, tail: Tail) -> Bool {
  every node in @barred { tail.visits(node) }
}

// With `lacks_new`, the path has a new hop, and it's beyond the tail.
spec fn is_sought(path: [Hop], tail: Tail, lacks_new: Bool, new: Set<Hop>) -> Bool {
  if lacks_new { has_new_hop(path, new) and tail.lacks(new) }
}

proof fn keeps_to_lengths(
  graph: Graph,
  survey: Survey,
  new: Set<Hop>,
  tail: Tail,
  path: Path,
  at: Int,
) {
  require survey.lengths.hold_for(graph, survey.barred, new) and survey.serves(tail)
  require graph.goes_on_from(tail, path) and tail.hops.size <= at < path.size
  claim survey.lengths.plain.get(path[at].from) is some(left) and left < path.size - at
  claim if at < first_new(path, new) < path.size {
    survey.lengths.with_new.get(path[at].from) is some(left) and left < path.size - at
  }

  decreases path.size - at

  keeps_clear(graph, tail, path, at)
  if at + 1 < path.size { keeps_to_lengths(graph, survey, new, tail, path, at + 1) }
}

// A path is no shorter than the survey says, by the hop with which it goes on from its tail.
proof fn is_allowed_for(
  graph: Graph,
  survey: Survey,
  new: Set<Hop>,
  tail: Tail,
  lacks_new: Bool,
  path: Path,
) {
  require survey.suits(graph, new) and survey.serves(tail)
  require graph.goes_on_from(tail, path) and is_sought(path, tail, lacks_new, new)
  claim survey.lengths.left_by(path[tail.hops.size], lacks_new, new) < path.size - tail.hops.size

  keeps_to_lengths(graph, survey, new, tail, path, tail.hops.size)
}
