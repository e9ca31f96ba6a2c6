// Says which nodes of a graph can only be reached by way of which others, as an app's handlers are
// only reached by way of its dispatcher. Such a gate is also known as a dominator.
//
// The library's dominator tree isn't proved, and a false gate would hide a route. So the tree is
// checked against every hop, and it's that check which is proved.
import graph
import ./paths { Hop, Node }

// A node's rank is its place in a list that has each one just before those that are behind it.
type Rank = u32

pub type Gates {
  ranks: List<Rank?>,  // By node. It's none for one that the start doesn't lead to.
  ends: List<Rank>,    // By rank. The nodes behind one have the ranks from its own up to this.
}

// Whether every way from the start to `node` comes to `gate`. It's false if there's no way at all.
pub fn Gates.is_behind(self, node: Node, gate: Node) -> Bool {
  @rank_of(node) is some(rank)
    and @rank_of(gate) is some(first)
    and @ends.get(first) is some(end)
    and first <= rank < end
}

fn Gates.rank_of(self, node: Node) -> Rank? { try @ranks.get(node) }

// The start leads to this node, as far as the gates say.
pub spec fn Gates.include(self, node: Node) -> Bool { @rank_of(node) is not none }

// A walk begins behind no gate but the start, and only gets behind another by coming to it.
pub spec fn Gates.hold_for(self, incoming: [List<Hop>]) -> Bool {
  opaque

  @include(paths.start)
    and (every gate: Node {
      if @is_behind(paths.start, gate) { gate == paths.start }
    })
    and every hops in incoming {
      every hop in hops { @hold_across(hop) }
    }
}

pub spec fn Gates.hold_across(self, hop: Hop) -> Bool {
  if @include(hop.from) {
    @include(hop.to) and every gate: Node {
      if @is_behind(hop.to, gate) and gate != hop.to { @is_behind(hop.from, gate) }
    }
  }
}

// `incoming` has the hops that arrive at each node.
pub fn Gates.new(incoming: [List<Hop>]) -> Gates {
  claim result.hold_for(incoming)

  (order, ends) = dominator_order(incoming)
  gates = Gates { ranks: ranks_in(order, incoming.size), ends }
  parents = parents_in(gates.ends)
  if gates.rank_of(paths.start) != 0 { panic("the start is the root of its dominator tree") }
  if not incoming.all(hops => hops.all(hop => gates.comes_from_inside(parents, hop))) {
    panic("no hop gets behind a dominator without coming to it")
  }

  gates
}

// A hop to a node has to come from behind that node's nearest gate.
fn Gates.comes_from_inside(self, parents: [Rank], hop: Hop) -> Bool {
  proved require parents.size == max(@ends.size, 1) and are_parents(parents, @ends)
  proved require are_distinct(@ranks)
  claim if result { @hold_across(hop) }

  from = @rank_of(hop.from) else return true
  to = @rank_of(hop.to) else return false
  to == 0 or parents[to] <= from < @ends[parents[to]]
}

// Returns the nodes by rank, and their `ends`.
fn dominator_order(incoming: [List<Hop>]) -> (List<Node>, List<Rank>) {
  backward = graph.Graph.of(incoming, (edges, hops) => {
    for hop in hops { edges.add(hop.from) }
  })

  tree = backward.reversed().dominators(paths.start).tree
  var order = tree.postorder([paths.start]), sizes = List.filled(incoming.size, u32(1))
  for node in order {
    for child in tree.successors(node) { sizes[node] += sizes[child] }
  }

  order.reverse()
  ends = List.filled_by(order.size, rank => Rank(rank) + sizes[order[rank]])
  (order, ends)
}

spec fn are_distinct(ranks: [Rank?]) -> Bool {
  every node in 0..ranks.size {
    every other in 0..ranks.size {
      if ranks[node] is not none and ranks[node] == ranks[other] { node == other }
    }
  }
}

fn ranks_in(order: [Node], node_count: Size) -> List<Rank?> {
  claim are_distinct(result)

  var ranks: List<Rank?> = List.filled(node_count, none)
  for rank, node in order {
    invariant every done, known in ranks {
      if known is some(earlier) { earlier < rank and order[earlier] == done }
    }

    ranks[node] = Rank(rank)
  }

  ranks
}

// Whatever else a node is behind, its parent is behind too, and so is all that's behind its parent.
spec fn are_parents(parents: [Rank], ends: [Rank]) -> Bool {
  every rank in 1..min(parents.size, ends.size) {
    parents[rank] < rank and ends[rank] <= ends[parents[rank]] and every gate in 0..rank {
      if rank < ends[gate] { gate <= parents[rank] and ends[parents[rank]] <= ends[gate] }
    }
  }
}

// Returns the rank of each one's nearest gate, and 0 for the start.
fn parents_in(ends: [Rank]) -> List<Rank> {
  claim are_parents(result, ends) and result.size == max(ends.size, 1)

  var parents: List<Rank> = [0]
  for rank in 1..ends.size {
    invariant parents.size == rank and are_parents(parents, ends)

    var parent = Rank(rank - 1)
    while parent > 0 and ends[parent] <= rank {
      invariant parent < rank and every gate in 0..rank {
        if rank < ends[gate] { gate <= parent }
      }

      parent = parents[parent]
    }

    if ends[rank] > ends[parent] { panic("what's behind a node is behind its gates too") }
    parents.push(parent)
  }

  parents
}
