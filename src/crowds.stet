// Lists the hops to a busy node a few at a time, with the nearest first.
//
// Each excused chain through a dispatcher leaves a branch for the dispatcher's other callers. As a
// crowd, that takes room for just the callers that have been tried.
part of paths

// A crowd, if there are surveys to rank the tip's hops, and it has many.
fn Graph.branch_or_crowd(self, take tail: Tail, tip: Node, least: Int, memo: Memo) -> Branch {
  proved require memo.suits(self)
  claim every path: Path {
    if @goes_on_from(old tail, path)
        and path[(old tail).hops.size].to == tip
        and least <= path.size {
      @stands_for(result, path)
    }
  }

  claim result.tail == old tail
  claim if @is_tail(old tail) and tip == (old tail).tip() { @is_sound(result) }

  if not memo.effort.calls_for_crowd(@incoming[tip].size) {
    return @branch_from(tail, tip, least, memo.gates)
  }

  Branch { tail, options: [], least, is_crowd: true }
}

// Replaces a crowd by a branch that has its nearest hops, and a crowd that has any others.
fn Graph.split(
  self,
  crowd: Branch,
  only_new: Bool,
  edit searcher: Searcher,
  edit branches: Heap<Branch>,
) {
  proved require searcher.suits(self) and @is_sound(crowd) and crowd.is_crowd
  claim searcher.suits(self) and identical(searcher.arrivals, old searcher.arrivals)
  claim if is_heap((old branches).items(), comes_first) { is_heap(branches.items(), comes_first) }
  claim every path: Path {
    if (@stands_for(crowd, path) and is_wanted(path, only_new, searcher.arrivals))
        or @any_covers((old branches).items(), path) {
      @any_covers(branches.items(), path)
    }
  }

  claim @are_sound_since(branches.items(), (old branches).items(), crowd.tail.goal)

  tail = crowd.tail
  new = new_hops_of(searcher.arrivals)
  lacks_new = tail.needs_new(only_new, searcher.arrivals)
  at = searcher.surveys.best_for(tail, self, new, edit searcher.memo.effort)
  count = searcher.memo.effort.schedule.crowd_size
  (options, left) = @nearest_of(crowd, searcher.surveys.kept[at], lacks_new, new, count)
  searcher.memo.effort.count_lookups(crowd.options.size + options.size)
  least = max(crowd.least, tail.hops.size + 1 + left)
  rest = Branch { tail, options: crowd.options + options, least, is_crowd: true }
  way = if crowd.way.last() is some(next) and options.has(next) { crowd.way } else { [] }
  nearest = Branch { tail, options, least: crowd.least, way }
  prove every path: Path {
    if @stands_for(crowd, path) and is_sought(path, tail, lacks_new, new) {
      @stands_for(nearest, path) or (left < unreached and @stands_for(rest, path))
    }
  }

  if left < unreached { branches.push(rest, comes_first) }
  branches.push(nearest, comes_first)
}

// Returns `count` or more of the hops that a crowd has yet to list, if it has so many, and the
// fewest hops that are left after any other.
fn Graph.nearest_of(
  self,
  crowd: Branch,
  survey: Survey,
  lacks_new: Bool,
  new: Set<Hop>,
  count: Int,
) -> (List<Hop>, Int) {
  proved require survey.suits(self, new) and survey.serves(crowd.tail) and @is_sound(crowd)
  claim every hop in result.0 {
    @has(hop) and hop.to == crowd.tail.tip() and not crowd.tail.visits(hop.from)
  }

  claim every path: Path {
    if @goes_on_from(crowd.tail, path) and is_sought(path, crowd.tail, lacks_new, new) {
      hop = path[crowd.tail.hops.size]
      crowd.options.has(hop) or result.0.has(hop) or result.1 < path.size - crowd.tail.hops.size
    }
  }

  tail = crowd.tail
  tip = tail.hops.last()?.from else tail.goal
  ranking = survey.rankings[Spot { node: tip, lacks_new }]
  prove survey.lengths.rank(ranking, @incoming[tip], lacks_new, new)
  prove every path: Path {
    if @goes_on_from(tail, path) and is_sought(path, tail, lacks_new, new) {
      hop = path[tail.hops.size]
      ranking.has(hop)
        and not tail.visits(hop.from)
        and survey.lengths.left_by(hop, lacks_new, new) < path.size - tail.hops.size
    }
  } by {
    is_allowed_for(self, survey, new, tail, lacks_new, path)
  }

  // Those that were listed have to be passed over, so the more there are, the more it takes at
  // once.
  listed = Set.of(crowd.options)
  var options = List<Hop>()
  for at, hop in ranking {
    invariant every done in ranking[..at] {
      listed.has(done) or options.has(done) or tail.visits(done.from)
    }

    if listed.has(hop) or tail.visits(hop.from) { continue }
    if options.size == count + listed.size / 4 {
      return (options, survey.lengths.left_after(hop, lacks_new, new))
    }

    options.push(hop)
  }

  (options, unreached)
}
