// Lets the tails that get in their own way share what's been found out about it.
//
// Thousands of tails may pass through the same few nodes, such as a dispatcher and its loop, and
// each would search the same recursion for a way round them. A survey has every node's distance
// from the start by ways that keep off some nodes, so it serves any tail that has them all. When a
// survey's shortest way crosses a tail, and searching has cost as much as a survey would, another
// is made that bars the crossing too.
part of paths

data Survey {
  barred: List<Node>,
  lengths: Lengths,
  // For a node that has many hops, those that the start leads to, with the nearest first.
  rankings: Map<Spot, List<Hop>> = Map(),
}

// By node: the fewest hops of any walk from the start, and of one that has a new hop.
data Lengths { plain: List<Int>, with_new: List<Int> }

// It takes at least this many more hops to get back to the start, after going back along this one.
fn Lengths.left_after(self, hop: Hop, lacks_new: Bool, new: Set<Hop>) -> Int {
  if spot_before(hop, lacks_new, new).lacks_new { @with_new[hop.from] } else { @plain[hop.from] }
}

fn Graph.survey(self, take barred: List<Node>, new: Set<Hop>, crowd_size: Int) -> Survey {
  claim result.suits(self, new) and result.barred == old barred

  lengths = @lengths_without(barred, new)
  var rankings = Map<Spot, List<Hop>>()
  for node, hops in @incoming {
    invariant lengths.rank_all(rankings, self, new)

    if hops.size < crowd_size { continue }
    for lacks_new in [false, true] {
      rankings[Spot { node: Node(node), lacks_new }] = lengths.ranking(hops, lacks_new, new)
    }
  }

  Survey { barred, lengths, rankings }
}

fn Lengths.ranking(self, hops: [Hop], lacks_new: Bool, new: Set<Hop>) -> List<Hop> {
  claim @rank(result, hops, lacks_new, new)

  var ranking = hops.filter(hop => @left_after(hop, lacks_new, new) < unreached)
  ranking.sort_by_int(hop => @left_after(hop, lacks_new, new))
  ranking
}

// Like the gates, these are checked against every hop, and it's that check which is proved.
fn Graph.lengths_without(self, barred: [Node], new: Set<Hop>) -> Lengths {
  claim result.hold_for(self, barred, new)

  plain = @spread_from([(0, start)], barred)
  firsts = new.filter_map(hop => {
    if plain[hop.from] < unreached { (plain[hop.from] + 1, hop.to) } else { none }
  })

  with_new = @spread_from(firsts, barred)
  is_settled = plain[start] == 0
    and @incoming.all(hops => hops.all(hop => {
      (keeps_to(hop, plain, plain) and keeps_to(hop, with_new, with_new)) or barred.has(hop.to)
    }))
    and new.all(hop => keeps_to(hop, plain, with_new) or barred.has(hop.to))
  if not is_settled { panic("a breadth-first search leaves no shorter way") }

  Lengths { plain, with_new }
}

// A breadth-first search from some nodes, each of which has a distance to begin with.
fn Graph.spread_from(self, take sources: List<(Int, Node)>, barred: [Node]) -> List<Int> {
  claim result.size == @incoming.size

  var distances = List.filled(@incoming.size, unreached), layer = List<Node>(), distance = 0
  for node in barred { distances[node] = 0 }  // So they aren't entered.
  sources.sort_by_int(source => -source.0)
  while not (layer.is_empty() and sources.is_empty()) {
    while sources.last() is some((begins_at, node)) and begins_at == distance {
      layer.push(node)
      _ = sources.pop()
    }

    for node in replace(edit layer, []) {
      if distances[node] < unreached { continue }
      distances[node] = distance
      layer.extend(@targets[node])
    }

    distance += 1
  }

  for node in barred { distances[node] = unreached }
  distances
}

// ## Keeping them

data Surveys {
  kept: List<Survey> = [],          // The oldest come first.
  next_barred: List<Node>? = none,  // What the next will bar.
}

const most_surveys = 64
const most_survey_bytes = 256 << 20

// About how much room each part of a survey takes.
const bytes_per_node = 16
const bytes_per_ranking = 100
const bytes_per_hop = 12

fn Survey.byte_count(self) -> Int {
  var count = bytes_per_node * @lengths.plain.size
  for _, hops in @rankings { count += bytes_per_ranking + bytes_per_hop * hops.size }
  count
}

// The oldest are dropped to make room.
fn Surveys.add(
  edit self,
  take barred: List<Node>,
  graph: Graph,
  new: Set<Hop>,
  edit effort: Effort,
) {
  proved require @suit(graph, new)
  claim @suit(graph, new) and @kept.last() is some(added) and added.barred == old barred

  survey = graph.survey(barred, new, effort.schedule.crowd_size)
  room = min(most_surveys, most_survey_bytes / survey.byte_count())
  @kept.remove_range(0, max(@kept.size - max(room - 1, 1), 0))
  @kept.push(survey)
  effort.note_survey()
}

// The position of the survey that bars the most of a tail's nodes, and no others.
fn Surveys.best_for(
  edit self,
  tail: Tail,
  graph: Graph,
  new: Set<Hop>,
  edit effort: Effort,
) -> Size {
  proved require @suit(graph, new)
  claim @suit(graph, new) and result < @kept.size and @kept[result].serves(tail)

  if effort.calls_for_another_survey() and @next_barred.take() is some(barred) {
    @add(barred, graph, new, edit effort)
  }

  var best: Size? = none
  for at, survey in @kept {
    if best is some(other) and survey.barred.size < @kept[other].barred.size { continue }
    if survey.barred.all(node => tail.visits(node)) { best = at }
  }

  best else {
    @add([], graph, new, edit effort)
    return @kept.size - 1
  }
}

// ## Using them

// Says what a survey knows of a branch, or returns none if it has no wanted path. The lead only has
// a way if the survey's is as short as the branch's `least`, and makes no loop.
fn Graph.lead_from_survey(self, branch: Branch, only_new: Bool, edit searcher: Searcher) -> Lead? {
  proved require searcher.suits(self)
  claim searcher.suits(self) and identical(searcher.arrivals, old searcher.arrivals)
  claim every path: Path {
    if @covers(branch, path) and is_wanted(path, only_new, searcher.arrivals) {
      allows_for(result, path)
    }
  }

  new = new_hops_of(searcher.arrivals)
  lacks_new = branch.tail.needs_new(only_new, searcher.arrivals)
  at = searcher.surveys.best_for(branch.tail, self, new, edit searcher.memo.effort)
  survey = searcher.surveys.kept[at]
  prove every path: Path {
    if @covers(branch, path) and is_sought(path, branch.tail, lacks_new, new) {
      size = branch.tail.hops.size
      survey.lengths.left_by(path[size], lacks_new, new) < path.size - size
    }
  } by {
    is_allowed_for(self, survey, new, branch.tail, lacks_new, path)
  }

  (nearest, least) = try branch.nearest_by(hop => survey.lengths.left_after(hop, lacks_new, new))
  if least > branch.least { return Lead { least } }

  way = @way_by(nearest, lacks_new, survey, new)
  visited = branch.tail.nodes()
  if way.first_where(hop => visited.has(hop.from)) is some(crossing) {
    searcher.surveys.next_barred = survey.barred + [crossing.from]
    return Lead { least }
  }

  if first_repeated(way) is none { Lead { least, way } } else { Lead { least } }
}

// The survey's shortest walk that ends with this hop, beginning at the start.
fn Graph.way_by(self, last: Hop, lacks_new: Bool, survey: Survey, new: Set<Hop>) -> List<Hop> {
  var way: List<Hop> = [last]
  var spot = spot_before(last, lacks_new, new)
  while spot != walk_end {
    hops = if survey.rankings.get(spot) is some(ranking) {
      ranking[..1]
    } else {
      @incoming[spot.node]
    }

    hop = hops.min_by(each => survey.lengths.left_after(each, spot.lacks_new, new))
      else panic("a node that's reached has a hop")
    way.push(hop)
    spot = spot_before(hop, spot.lacks_new, new)
  }

  way.reverse()
  way
}
