// Lists every path to each goal, for a graph that's tangled but has few of them.
//
// This is Johnson's method. It goes back from a goal depth first, and marks a dead end so that it
// isn't tried again until a node that stood in its way is free. So however the graph recurses, each
// path only takes a few looks at each hop.
part of paths

// By goal, with the shortest first.
type Listing = Map<Node, List<Path>>

// A graph with so few hops, apart from the start's, and so few paths is always listed. A call makes
// two hops. Any other graph is given up after `most_steps`.
const few_hops = 2000
const few_paths = 10_000
const most_steps = 20_000_000

// A node is `taken` while it's on the tail, and `dead` while the tail cuts it off from the start.
type Mark = free | taken | dead

data Lister { marks: List<Mark>, has_few_hops: Bool, path_count: Int = 0, steps: Int = 0 }

fn Lister.has_done_enough(self) -> Bool {
  @steps > most_steps and not (@has_few_hops and @path_count <= few_paths)
}

// Returns none if that would take too long.
fn Graph.listing(self, goals: [Node]) -> Listing? {
  claim if result is some(listing) { @is_listed_in(listing) }

  var listing: Listing = Map()
  var lister = Lister {
    marks: List.filled(@incoming.size, :free),
    has_few_hops: @hop_count - @targets[start].size <= few_hops,
  }

  for goal in goals {
    invariant @is_listed_in(listing)

    if goal == start { panic("a goal is a function's node") }
    var tail = Tail { goal, hops: [], nearest: 0 }, paths = List<Path>()
    if @reaches(goal) { _ = try @list_from(edit tail, goal, edit lister, edit paths) }

    paths.sort_by(path => path.size)
    listing[goal] = paths
  }

  listing
}

// Adds each path that begins with a tail, and returns whether there was one.
fn Graph.list_from(
  self,
  edit tail: Tail,
  tip: Node,
  edit lister: Lister,
  edit paths: List<Path>,
) -> Bool? {
  proved require @is_tail(tail) and tail.nearest == 0 and tip == tail.tip() and tip != start
  proved require @is_closed(lister.marks)
  proved require has_taken(lister.marks, tail, tip)
  claim if result is some(has_found) {
    tail == old tail
      and @is_closed(lister.marks)
      and has_taken(lister.marks, tail, tip)
      and (has_found or (lister.marks[tip] == :dead and frees_none(lister.marks, old lister.marks)))
  }

  claim if result is not none { @adds_paths(paths, old paths, old tail.goal) }
  claim every path: Path {
    if result is not none and @goes_on_from(old tail, path) { paths.has(path) }
  }

  if tail.hops.size > few_hops or lister.has_done_enough() { return none }

  var has_found = false
  lister.marks[tip] = :taken
  lister.steps += @incoming[tip].size + @targets[tip].size
  for count, hop in @incoming[tip] {
    invariant tail == old tail and @is_closed(lister.marks) and has_taken(lister.marks, tail, none)
    invariant @adds_paths(paths, old paths, tail.goal)
    invariant has_found
      or every done in @incoming[tip][..count] { lister.marks[done.from] != :free }
    invariant every path: Path {
      if @goes_on_from(tail, path) and @incoming[tip][..count].has(path[tail.hops.size]) {
        paths.has(path)
      }
    }

    prove every path: Path {
      if @goes_on_from(tail, path) { lister.marks[path[tail.hops.size].from] == :free }
    } by {
      goes_by_free_nodes(self, lister.marks, tail, path, tail.hops.size)
    }

    if lister.marks[hop.from] != :free { continue }

    tail.hops.push(hop)
    if hop.from == start {
      paths.push(copy tail.hops)
      lister.path_count += 1
      lister.steps += 4 * tail.hops.size  // This keeps them within 60 MB.
      has_found = true
    } else {
      // allow(may-not-terminate): each call has a longer tail, up to `few_hops`.
      if try @list_from(edit tail, hop.from, edit lister, edit paths) { has_found = true }
    }

    _ = tail.hops.pop()
  }

  if has_found { @release(tip, edit lister.marks) } else { lister.marks[tip] = :dead }
  has_found
}

// Frees a node, and the dead ones that it leads to.
fn Graph.release(self, node: Node, edit marks: List<Mark>) {
  proved require @is_closed(marks)
  claim @is_closed(marks) and has_released(marks, old marks, node)

  var freed: List<Node> = [node]
  marks[node] = :free
  while not freed.is_empty() {
    invariant has_released(marks, old marks, node)

    // A free node only leads to a dead one while it's waiting its turn here.
    invariant every hop: Hop {
      if @has(hop) and leaks(hop, marks) { freed.has(hop.from) }
    }

    next = freed.pop() else break
    for count, target in @targets[next] {
      invariant every hop: Hop {
        if @has(hop) and leaks(hop, marks) {
          freed.has(hop.from) or (hop.from == next and @targets[next][count..].has(hop.to))
        }
      }

      if marks[target] == :dead {
        marks[target] = :free
        freed.push(target)
      }
    }
  }
}

// The first `limit` of these that are wanted and aren't skipped.
fn first_wanted(
  paths: [Path],
  limit: Size,
  only_new: Bool,
  arrivals: Arrivals?,
  is_skipped: fn(Path) -> Bool,
) -> List<Path> {
  proved require are_shortest_first(paths)
  claim result.size <= limit and result.all_distinct(path => path)
  claim every path in result { paths.has(path) and not is_skipped(path) }
  claim every path in paths {
    if is_wanted(path, only_new, arrivals) and not is_skipped(path) and not result.has(path) {
      result.size == limit and result.all(returned => returned.size <= path.size)
    }
  }

  var found = List<Path>()
  for at, path in paths {
    invariant found.size <= limit and found.all_distinct(kept => kept)
    invariant every kept in found { paths[..at].has(kept) and not is_skipped(kept) }
    invariant every done in paths[..at] {
      if is_wanted(done, only_new, arrivals) and not is_skipped(done) { found.has(done) }
    }

    if found.size == limit { break }
    if only_new and arrivals is some(known) and not path.any(hop => known.bounds.new.has(hop)) {
      continue
    }

    if not is_skipped(path) { found.push_unique(path) }
  }

  found
}
