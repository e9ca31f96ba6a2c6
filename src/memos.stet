// What one search of a graph leaves for the next. effort.stet says when each part is worked out.
part of paths

// What any search can use, including those for a graph's arrivals.
pub type Memo {
  effort: Effort,
  goals: List<Node>?,  // They're kept until listing their paths has been tried.
  gates: Gates? = none,
  listing: Listing? = none,
}

pub spec fn Memo.suits(self, graph: Graph) -> Bool {
  graph.has_gates(@gates) and (if @listing is some(listing) { graph.is_listed_in(listing) })
}

// It's for searches that end in one of `goals`.
pub fn Memo.new(graph: Graph, take goals: List<Node>) -> Memo {
  claim every other: Graph { result.suits(other) }

  Memo { effort: Effort(graph.incoming.size, graph.hop_count), goals }
}

// Ends a search, however deep it has got, because the memo's listing now has all that it could
// find.
data Listed {}

fn Graph.stop_if_listed(self, edit memo: Memo) {
  claim if (old memo).suits(self) { memo.suits(self) }
  claim fails == (memo.listing is not none)
  claim if succeeds { (old memo).listing is none }

  if memo.listing is none and memo.effort.calls_for_listing() and memo.goals.take() is some(goals) {
    memo.listing = @listing(goals)
  }

  if memo.listing is not none { fail Listed {} }
}

// Finding the gates takes twice as long as building the graph, and most searches can do without.
fn Graph.find_gates_if_due(self, edit memo: Memo) {
  claim if (old memo).suits(self) { memo.suits(self) }

  if memo.gates is none and memo.effort.calls_for_gates() { memo.gates = Gates(@incoming) }
}

// All that `shortest_paths` keeps between one goal and the next. Only the arrivals hold the new
// hops, and they never change, so the surveys always go by the same ones.
pub type Searcher {
  memo: Memo,
  pub readonly arrivals: Arrivals? = none,
  surveys: Surveys = Surveys {},
}

pub spec fn Searcher.suits(self, graph: Graph) -> Bool {
  @memo.suits(graph)
    and (if @arrivals is some(known) {
      known.suit(graph) and (known.are_finished(graph) or @memo.listing is not none)
    })
    and @surveys.suit(graph, new_hops_of(@arrivals))
}

// It's for a graph with no baseline, so that no hop is new.
pub fn Searcher.new(take memo: Memo) -> Searcher {
  claim result.arrivals is none
  claim every graph: Graph {
    if (old memo).suits(graph) { result.suits(graph) }
  }

  Searcher { memo }
}

// It can pass over the paths that have none of the `new` hops, and does so quickest for `goals`.
pub fn Searcher.with_arrivals(
  graph: Graph,
  take new: Set<Hop>,
  goals: [Node],
  take memo: Memo,
) -> Searcher {
  proved require memo.suits(graph)
  claim result.suits(graph)
  claim result.arrivals is some(known) and identical(known.new_hops(), old new)

  arrivals = Arrivals(graph, new, goals, edit memo)
  Searcher { memo, arrivals }
}

const no_hops: Set<Hop> = Set()

fn new_hops_of(arrivals: Arrivals?) -> read Set<Hop> {
  if arrivals is some(known) { known.bounds.new } else { no_hops }
}
