// The terms and lemmas behind the claim that a listing has every path, and nothing else.
part of paths

spec fn Graph.are_all_paths(self, paths: [Path], goal: Node) -> Bool {
  (every path in paths { @is_path(path, goal) })
    and (every path: Path {
      if @is_path(path, goal) { paths.has(path) }
    })
}

spec fn are_shortest_first(paths: [Path]) -> Bool {
  every at in 0..paths.size {
    every before in 0..at { paths[before].size <= paths[at].size }
  }
}

spec fn Graph.is_listed_in(self, listing: Listing) -> Bool {
  opaque

  every goal, paths in listing { @are_all_paths(paths, goal) and are_shortest_first(paths) }
}

// Nothing has been dropped since `before`, and what's been added are paths to the goal.
spec fn Graph.adds_paths(self, paths: [Path], before: [Path], goal: Node) -> Bool {
  (every path in before { paths.has(path) })
    and every path in paths { before.has(path) or @is_path(path, goal) }
}

spec fn leaks(hop: Hop, marks: [Mark]) -> Bool {
  marks.get(hop.from) == :free and marks.get(hop.to) == :dead
}

// The start is free, and no hop leads from a free node to a dead one.
spec fn Graph.is_closed(self, marks: [Mark]) -> Bool {
  marks.size == @incoming.size and marks[start] == :free and every hop: Hop {
    if @has(hop) { not leaks(hop, marks) }
  }
}

spec fn has_taken(marks: [Mark], tail: Tail, except: Node?) -> Bool {
  every node: Node {
    if node < marks.size {
      (marks[node] == :taken) == (tail.visits(node) and except != node)
    }
  }
}

spec fn frees_none(marks: [Mark], before: [Mark]) -> Bool {
  marks.size == before.size and every node in 0..marks.size {
    if marks[node] == :free { before[node] == :free }
  }
}

// The node is now free, and so may be some that were dead.
spec fn has_released(marks: [Mark], before: [Mark], node: Node) -> Bool {
  marks.size == before.size and marks.get(node) == :free and every other in 0..marks.size {
    other == node
      or marks[other] == before[other]
      or (before[other] == :dead and marks[other] == :free)
  }
}

// Beyond its tail, a path comes from the start by free nodes.
proof fn goes_by_free_nodes(graph: Graph, marks: [Mark], tail: Tail, path: Path, at: Int) {
  require graph.is_closed(marks) and has_taken(marks, tail, none)
  require graph.goes_on_from(tail, path) and tail.hops.size <= at < path.size
  claim marks.get(path[at].from) == :free
  decreases path.size - at

  if at + 1 < path.size { goes_by_free_nodes(graph, marks, tail, path, at + 1) }
}
