// Lists the hops to a busy node a few at a time, with the nearest first.
//
// Each excused chain through a dispatcher leaves a branch for the dispatcher's other callers. As a
// crowd, that takes room for just the callers that have been tried.
part of paths

// Stands for all the paths that begin with `tail` and go on with any hop that isn't `listed`. Its
// `least` and `way` are as a branch's.
data Crowd { tail: Tail, listed: List<Hop>, least: Int, way: List<Hop> = [] }

// Stands for the paths that go on from a tail, which has got back to `tip`.
fn Graph.branch_or_crowd(
  self,
  take tail: Tail,
  tip: Node,
  least: Int,
  take way: List<Hop>,
  memo: Memo,
) -> Pending {
  proved require memo.suits(self)
  claim every path: Path {
    if @goes_on_from(old tail, path)
        and path[(old tail).hops.size].to == tip
        and least <= path.size {
      @stands_for(result, path)
    }
  }

  claim result.tail() == old tail
  claim if @is_tail(old tail) and tip == (old tail).tip() { @is_sound_for(result, (old tail).goal) }

  if memo.effort.calls_for_crowd(@incoming[tip].size) {
    return :crowd(Crowd { tail, listed: [], least, way })
  }

  var branch = @branch_from(tail, tip, least, memo.gates)
  branch.way = way
  :branch(branch)
}

// Replaces a crowd by a branch that has its nearest hops, and a crowd that has any others.
fn Graph.split(
  self,
  crowd: Crowd,
  only_new: Bool,
  edit searcher: Searcher,
  edit queue: Heap<Pending>,
) {
  proved require searcher.suits(self) and @can_extend(crowd.tail, crowd.listed)
  claim searcher.suits(self) and identical(searcher.arrivals, old searcher.arrivals)
  claim if is_heap((old queue).items(), comes_first) { is_heap(queue.items(), comes_first) }
  claim every path: Path {
    if (@crowd_covers(crowd, path) and is_wanted(path, only_new, searcher.arrivals))
        or @any_stands_for((old queue).items(), path) {
      @any_stands_for(queue.items(), path)
    }
  }

  claim @are_sound_since(queue.items(), (old queue).items(), crowd.tail.goal)

  tail = crowd.tail
  searcher.memo.effort.count_copies(tail.hops.size + crowd.listed.size)

  new = new_hops_of(searcher.arrivals)
  lacks_new = tail.needs_new(only_new, searcher.arrivals)
  at = searcher.surveys.best_for(tail, self, new, edit searcher.memo.effort)
  count = searcher.memo.effort.schedule.crowd_size
  (options, left) = @nearest_of(crowd, searcher.surveys.kept[at], lacks_new, new, count)
  searcher.memo.effort.count_lookups(crowd.listed.size + options.size)
  least = max(crowd.least, tail.hops.size + 1 + left)
  rest = Crowd { tail, listed: crowd.listed + options, least }
  way = if crowd.way.last() is some(next) and options.has(next) { crowd.way } else { [] }
  nearest = Branch { tail, options, least: crowd.least, way }
  prove every path: Path {
    if @crowd_covers(crowd, path) and is_sought(path, tail, lacks_new, new) {
      @covers(nearest, path) or (left < unreached and @crowd_covers(rest, path))
    }
  }

  if left < unreached { queue.push(:crowd(rest), comes_first) }
  queue.push(:branch(nearest), comes_first)
}

// Returns `count` or more of the hops that a crowd has yet to list, if it has so many, and the
// fewest hops that are left after any other.
fn Graph.nearest_of(
  self,
  crowd: Crowd,
  survey: Survey,
  lacks_new: Bool,
  new: Set<Hop>,
  count: Int,
) -> (List<Hop>, Int) {
  proved require survey.suits(self, new) and survey.serves(crowd.tail)
  proved require @can_extend(crowd.tail, crowd.listed)
  claim every hop in result.0 {
    @has(hop) and hop.to == crowd.tail.tip() and not crowd.tail.visits(hop.from)
  }

  claim every path: Path {
    if @goes_on_from(crowd.tail, path) and is_sought(path, crowd.tail, lacks_new, new) {
      hop = path[crowd.tail.hops.size]
      crowd.listed.has(hop) or result.0.has(hop) or result.1 < path.size - crowd.tail.hops.size
    }
  }

  tail = crowd.tail
  tip = tail.hops.last()?.from else tail.goal
  ranking = survey.rankings[Spot { node: tip, lacks_new }]
  prove survey.lengths.rank(ranking, @incoming[tip], lacks_new, new)
  prove every path: Path {
    if @goes_on_from(tail, path) and is_sought(path, tail, lacks_new, new) {
      hop = path[tail.hops.size]
      ranking.has(hop)
        and not tail.visits(hop.from)
        and survey.lengths.left_by(hop, lacks_new, new) < path.size - tail.hops.size
    }
  } by {
    is_allowed_for(self, survey, new, tail, lacks_new, path)
  }

  // Those that were listed have to be passed over, so the more there are, the more it takes at
  // once.
  listed = Set.of(crowd.listed)
  var options = List<Hop>()
  for at, hop in ranking {
    invariant every done in ranking[..at] {
      listed.has(done) or options.has(done) or tail.visits(done.from)
    }

    if listed.has(hop) or tail.visits(hop.from) { continue }
    if options.size == count + listed.size / 4 {
      return (options, survey.lengths.left_after(hop, lacks_new, new))
    }

    options.push(hop)
  }

  (options, unreached)
}
