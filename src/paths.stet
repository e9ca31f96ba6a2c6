// Finds the loop-free paths from a graph's start to a goal, shortest first.
//
// One search from the start gives each node's distance. The paths to a goal are then grown backward
// from it, always taking the branch that can end soonest. A branch is only followed once it's known
// to reach the start without a loop, so recursion can't lead the search into dead ends, and the
// work depends on how many paths are wanted or skipped, and not on how many there are. Knowing that
// can take a search of its own. effort.stet counts what those cost, and says when to turn to a
// method that shares the work.
import graph as graphs
import ./effort { Effort }
import ./gates { Gates }
import ./threads { Handoff }

part arrivals, crowds, listings, memos, new_ways, surveys, trails
part proofs/arrivals, proofs/listings, proofs/paths, proofs/surveys

pub type Node = u32
pub const start: Node = 0

// Two hops between the same nodes are different if their `via` is.
pub data Hop { from: Node, to: Node, via: Handoff }

// A path lists its hops backward: the first arrives at the goal, and the last leaves the start.
pub type Path = List<Hop>

pub type Graph {
  incoming: List<List<Hop>>,
  targets: List<List<Node>>,  // Where each node's hops lead.
  hop_count: Size,
  distances: List<Int>,  // The fewest hops from the start, or `unreached`.
  parents: List<Node>,   // The node before each, on one of its shortest paths.
}
  claim @distances.size == @incoming.size and @distances.size > 0 and @distances[start] == 0
  claim every distance in @distances { distance >= 0 }
  claim every node, hops in @incoming {
    every hop in hops {
      hop.from < @distances.size and @distances[node] <= @distances[hop.from] + 1
    }
  }
  claim every node, hops in @incoming {
    every hop in hops { hop.to == node }
  }
  claim are_targets(@targets, @incoming)
  // Each node that's reached can be traced back to the start, by a path that fits in a list.
  claim every node in 1..@distances.size {
    @distances[node] == unreached
      or (@distances[node] < 1 << 48
        and any hop in @incoming[node] { @distances[hop.from] < @distances[node] })
  }

const unreached = 1 << 60

pub spec fn Graph.has(self, hop: Hop) -> Bool {
  hop.to < @incoming.size and @incoming[hop.to].has(hop)
}

// The path leads from the start to `goal` by the graph's hops, and comes to no node twice.
pub spec fn Graph.is_path(self, path: [Hop], goal: Node) -> Bool {
  path.size > 0
    and path[0].to == goal
    and path[path.size - 1].from == start
    and (every at in 0..path.size { @has(path[at]) and path[at].from != goal })
    and (every at in 1..path.size { path[at].to == path[at - 1].from })
    and every at in 0..path.size {
      every before in 0..at { path[before].from != path[at].from }
    }
}

pub fn Graph.new(node_count: Size, hops: [Hop]) -> Graph {
  require node_count > 0 and hops.all(hop => hop.from < node_count and hop.to < node_count)
  claim every hop in hops { result.has(hop) }
  claim every hop: Hop {
    if result.has(hop) { hops.has(hop) }
  }

  var incoming = List.filled(node_count, List<Hop>())
  var targets = List.filled(node_count, List<Node>())
  for hop in hops {
    invariant every node, arrivals in incoming {
      every done in arrivals {
        done.to == node and done.from < node_count and targets[done.from].has(done.to)
      }
    }

    invariant every node, onward in targets {
      every target in onward {
        target < node_count and any done in incoming[target] { done.from == node }
      }
    }

    incoming[hop.to].push(hop)
    targets[hop.from].push(hop.to)
  }

  (distances, parents) = spread_from_start(targets)
  Graph { incoming, targets, hop_count: hops.size, distances, parents }
}

// A breadth-first search. Returns each node's distance and parent.
fn spread_from_start(targets: [List<Node>]) -> (List<Int>, List<Node>) {
  claim result.0.size == targets.size and result.0.size > 0 and result.0[start] == 0
  claim every distance in result.0 { distance >= 0 }
  claim every node in 0..targets.size { is_settled(targets[node], result.0, node) }
  claim is_traced(targets, result.0, result.1)
    and every distance in result.0 { distance == unreached or distance < 1 << 48 }

  var distances = List.filled(targets.size, unreached), parents = List.filled(targets.size, start)
  var queue: List<Node> = [start], done = 0
  distances[start] = 0
  while done < queue.size {
    // A node whose distance has fallen is always waiting to pass that on to its targets.
    invariant every other in 0..targets.size {
      is_settled(targets[other], distances, other)
        or any later in done..queue.size { queue[later] == other }
    }

    node = queue[done]
    distance = distances[node] + 1
    for at, target in targets[node] {
      invariant done < queue.size and queue[done] == node and distance == distances[node] + 1

      invariant is_settled(targets[node][..at], distances, node)
      invariant every known in distances { known == unreached or known < queue.size }

      if distance < distances[target] {
        distances[target] = distance
        parents[target] = node
        queue.push(target)
      }
    }

    done += 1
  }

  (distances, parents)
}

pub fn Graph.reaches(self, node: Node) -> Bool {
  claim every path: Path {
    if @is_path(path, node) { result }
  } by {
    nears_start(self, path, node)
  }

  claim if result and node != start {
    any path: Path { @is_path(path, node) }
  } by {
    way_back_is_a_path(self, node)
  }

  @distances[node] < unreached
}

// The part of a path that's been chosen so far.
data Tail {
  goal: Node,
  hops: Path,
  nearest: Int,  // The least distance of any of its nodes. A node that's nearer can't be on it.
}

fn Tail.visits(self, node: Node) -> Bool { node == @goal or @hops.any(hop => hop.from == node) }

fn Tail.nodes(self) -> Set<Node> {
  claim every node: Node { result.has(node) == @visits(node) }

  var nodes = Set.of(@hops.map(hop => hop.from))
  nodes.add(@goal)
  nodes
}

// Whether a node is known to have no way to the start that keeps off this tail.
fn Tail.cuts_off(self, node: Node, gates: Gates?) -> Bool {
  known = gates else return false
  @hops.any(hop => known.is_behind(node, hop.from)) or known.is_behind(node, @goal)
}

// Stands for all the paths that begin with `tail` and go on with one of `options`. None of them has
// fewer than `least` hops.
data Branch {
  tail: Tail,
  options: List<Hop>,
  least: Int,
  // If it's known how the shortest goes on, that's here, with the next hop last.
  way: List<Hop> = [],
  spent: Int = 0,  // How many hops `new_way` has searched, to look for that.
}

// What's been found out about a branch. None of the paths that were looked for has fewer than
// `least` hops. If `way` isn't empty, it's how the shortest goes on, with the next hop last.
data Lead { least: Int, way: List<Hop> = [] }

// Takes the fewest hops that can be left after each option. Returns the option that's nearest the
// start, and the fewest hops that a path can then have in all, or none if no option leads there.
fn Branch.nearest_by(self, hops_left: fn(Hop) -> Int) -> (Hop, Int)? {
  nearest = try @options.min_by(hops_left)
  left = hops_left(nearest)
  if left < unreached { (nearest, @tail.hops.size + 1 + left) } else { none }
}

// What a search has yet to go on with.
type Pending = branch(Branch) | crowd(Crowd)

fn Pending.tail(self) -> read Tail {
  match self {
    :branch(branch) => branch.tail
    :crowd(crowd) => crowd.tail
  }
}

fn Pending.least(self) -> Int {
  match self {
    :branch(branch) => branch.least
    :crowd(crowd) => crowd.least
  }
}

// Of equal branches the deepest comes first, so that one path is finished before another is begun.
// A crowd waits for the hops that it has listed already.
fn comes_first(a: Pending, b: Pending) -> Bool {
  if a.least() != b.least() { return a.least() < b.least() }
  if a.tail().hops.size != b.tail().hops.size { return a.tail().hops.size > b.tail().hops.size }
  a is :branch(_) and b is :crowd(_)
}

// Returns the `limit` shortest paths to `goal` that aren't skipped, or all if there are fewer.
// With `only_new`, paths that lack a new hop are passed over, without being listed.
pub fn Graph.shortest_paths(
  self,
  goal: Node,
  limit: Size,
  only_new: Bool,
  edit searcher: Searcher,
  is_skipped: fn(Path) -> Bool,
) -> List<Path> {
  proved require searcher.suits(self)
  claim searcher.suits(self) and identical(searcher.arrivals, old searcher.arrivals)

  // Any other path is only left out for lack of room, and then none that's returned is longer.
  claim every path: Path {
    if @is_path(path, goal)
        and is_wanted(path, only_new, searcher.arrivals)
        and not is_skipped(path)
        and not result.has(path) {
      result.size == limit and result.all(returned => returned.size <= path.size)
    }
  }

  // What's returned are paths of the graph, each one different.
  claim result.size <= limit
  claim every path in result { @is_path(path, goal) and not is_skipped(path) }
  claim every at in 0..result.size {
    every before in 0..at { result[before] != result[at] }
  }

  @grow_paths(goal, limit, only_new, edit searcher, is_skipped) catch Listed {
    listing = searcher.memo.listing else panic("a search only stops for a listing")
    first_wanted(listing[goal], limit, only_new, searcher.arrivals, is_skipped)
  }
}

// Does the job of `shortest_paths` by following branches, unless a listing stops it.
fn Graph.grow_paths(
  self,
  goal: Node,
  limit: Size,
  only_new: Bool,
  edit searcher: Searcher,
  is_skipped: fn(Path) -> Bool,
) -> List<Path> {
  proved require searcher.suits(self)
  claim searcher.suits(self) and identical(searcher.arrivals, old searcher.arrivals)
  claim every path: Path {
    if succeeds
        and @is_path(path, goal)
        and is_wanted(path, only_new, searcher.arrivals)
        and not is_skipped(path)
        and not result.has(path) {
      result.size == limit and result.all(returned => returned.size <= path.size)
    }
  }

  claim if succeeds {
    result.size <= limit
      and result.all_distinct(path => path)
      and every path in result { @is_path(path, goal) and not is_skipped(path) }
  }

  var found = List<Path>(), queue = Heap<Pending>()
  var has_surveys = searcher.memo.effort.calls_for_surveys()
  queue.push(@first_branch(goal, searcher.memo), comes_first)
  while found.size < limit {
    invariant searcher.suits(self) and identical(searcher.arrivals, old searcher.arrivals)
    invariant found.size <= limit and found.all(path => not is_skipped(path))
    invariant every path in found { @is_path(path, goal) }
    invariant every at in 0..found.size {
      every before in 0..at { found[before] != found[at] }
    }

    invariant is_heap(queue.items(), comes_first)
    invariant every pending in queue.items() { @is_sound_for(pending, goal) }
    invariant every path: Path {
      if @is_path(path, goal)
          and is_wanted(path, only_new, searcher.arrivals)
          and not is_skipped(path)
          and not found.has(path) {
        @any_stands_for(queue.items(), path) and found.all(returned => returned.size <= path.size)
      }
    }

    @stop_if_listed(edit searcher.memo)

    // The branches so far may each have a long list of options, so it's quicker to begin again
    // with crowds.
    if not has_surveys and searcher.memo.effort.calls_for_surveys() {
      has_surveys = true
      found.clear()
      queue.clear()
      queue.push(@first_branch(goal, searcher.memo), comes_first)
    }

    next = queue.pop(comes_first) else break
    path = @advance(next, only_new, edit searcher, edit queue) else continue
    if not is_skipped(path) { found.push_unique(path) }
  }

  found
}

// Takes one step with what's next, and puts back what's left of it. Returns any path that's done.
fn Graph.advance(
  self,
  take next: Pending,
  only_new: Bool,
  edit searcher: Searcher,
  edit queue: Heap<Pending>,
) -> Path? {
  proved require searcher.suits(self)
  proved require searcher.memo.listing is none and @is_sound_for(next, next.tail().goal)
  claim searcher.suits(self) and identical(searcher.arrivals, old searcher.arrivals)
  claim if is_heap((old queue).items(), comes_first) { is_heap(queue.items(), comes_first) }
  claim if succeeds and result is some(path) {
    @is_path(path, (old next).tail().goal) and path.size <= (old next).least()
  }

  claim every path: Path {
    if succeeds
        and ((@stands_for(old next, path) and is_wanted(path, only_new, searcher.arrivals))
          or @any_stands_for((old queue).items(), path)) {
      result == path or @any_stands_for(queue.items(), path)
    }
  }

  claim @are_sound_since(queue.items(), (old queue).items(), (old next).tail().goal)

  var branch = match take next {
    :branch(taken) => taken
    :crowd(crowd) => {
      @split(crowd, only_new, edit searcher, edit queue)
      return none
    }
  }

  searcher.memo.effort.count_copies(branch.tail.hops.size + branch.options.size)
  if branch.way.is_empty() and searcher.memo.effort.calls_for_surveys() {
    lead = try @lead_from_survey(branch, only_new, edit searcher)
    if lead.least > branch.least {
      queue.push(:branch(Branch { ..branch, least: lead.least }), comes_first)
      return none
    }

    branch.way = take lead.way
  }

  if branch.way.is_empty() and only_new and searcher.arrivals is some(arrivals) {
    var spent = branch.spent
    lead = try @lead_from_arrivals(branch, arrivals, edit spent, edit searcher.memo)
    least = max(branch.least, lead.least)
    queue.push(:branch(Branch { ..branch, least, way: take lead.way, spent }), comes_first)
    return none
  }

  @find_gates_if_due(edit searcher.memo)
  match @next_move(branch, searcher.memo.gates, edit searcher.memo.effort) {
    :give_up => {}
    :put_off(longer) => queue.push(:branch(Branch { ..branch, least: longer }), comes_first)
    :follow(option) => return @follow(branch, option, searcher.memo, edit queue)
  }

  none
}

fn Graph.first_branch(self, goal: Node, memo: Memo) -> Pending {
  proved require memo.suits(self)
  claim @is_sound_for(result, goal)
  claim every path: Path {
    if @is_path(path, goal) { @stands_for(result, path) }
  }

  @branch_or_crowd(Tail { goal, hops: [], nearest: @distances[goal] }, goal, 0, [], memo)
}

// The branch that stands for every path to a goal.
fn Graph.branch_to(self, goal: Node, gates: Gates?) -> Branch {
  proved require @has_gates(gates)
  claim result.tail.goal == goal and result.tail.hops.is_empty() and @is_sound(result)
  claim every path: Path {
    if @is_path(path, goal) { @covers(result, path) }
  }

  @branch_from(Tail { goal, hops: [], nearest: @distances[goal] }, goal, 0, gates)
}

// `tip` is the node that `tail` has got back to.
fn Graph.branch_from(self, take tail: Tail, tip: Node, least: Int, gates: Gates?) -> Branch {
  proved require @has_gates(gates)
  claim every path: Path {
    if @goes_on_from(old tail, path)
        and path[(old tail).hops.size].to == tip
        and least <= path.size {
      @covers(result, path)
    }
  }

  claim result.tail == old tail
  claim if @is_tail(old tail) and tip == (old tail).tip() { @is_sound(result) }

  prove every path: Path {
    if @goes_on_from(tail, path) {
      hop = path[tail.hops.size]
      @has(hop)
        and @reaches(hop.from)
        and not tail.visits(hop.from)
        and not tail.cuts_off(hop.from, gates)
    }
  } by {
    keeps_clear(self, tail, path, tail.hops.size)
    is_not_cut_off(self, gates, tail, path, tail.hops.size)
  }

  options = @incoming[tip].filter(hop => {
    @reaches(hop.from)
      and (@distances[hop.from] < tail.nearest
        or not (tail.cuts_off(hop.from, gates) or tail.visits(hop.from)))
  })

  Branch { tail, options, least }
}

// Replaces a branch by one that takes an option and one that has the others. Returns the path
// instead, if that option completes it.
fn Graph.follow(
  self,
  take branch: Branch,
  option: Size,
  memo: Memo,
  edit queue: Heap<Pending>,
) -> Path? {
  proved require memo.suits(self)
  claim if is_heap((old queue).items(), comes_first) { is_heap(queue.items(), comes_first) }
  claim if result is some(path) { path.size == (old branch).tail.hops.size + 1 }
  claim every path: Path {
    if @covers(old branch, path) or @any_stands_for((old queue).items(), path) {
      result == path or @any_stands_for(queue.items(), path)
    }
  }

  claim if @is_sound(old branch) and result is some(path) { @is_path(path, (old branch).tail.goal) }
  claim if @is_sound(old branch) {
    @are_sound_since(queue.items(), (old queue).items(), (old branch).tail.goal)
  }

  var tail = take branch.tail, others = take branch.options, way = take branch.way
  hop = others.swap_remove(option)
  if not others.is_empty() {
    queue.push(
      :branch(Branch { tail: copy tail, options: others, least: branch.least }),
      comes_first,
    )
  }

  tail.hops.push(hop)
  if hop.from == start { return take tail.hops }
  tail.nearest = min(tail.nearest, @distances[hop.from])
  _ = way.pop()
  queue.push(@branch_or_crowd(tail, hop.from, branch.least, way, memo), comes_first)
  none
}

// A branch is followed if it has a path of just `least` hops, and put off if they're all longer.
type Move = follow(Size) | put_off(Int) | give_up

fn Graph.next_move(self, branch: Branch, gates: Gates?, edit effort: Effort) -> Move {
  proved require @has_gates(gates)
  claim if result is :follow(_) { branch.tail.hops.size < branch.least }
  claim every path: Path {
    if @covers(branch, path) {
      result is :follow(_) or result is :put_off(least) and least <= path.size
    }
  }

  if branch.way.last() is some(hop) {
    if branch.tail.hops.size + branch.way.size > branch.least { panic("a way is the shortest") }
    return :follow(branch.options.find(hop) else panic("a way goes on from its branch"))
  }

  nearest = branch.options.find_min_by(hop => @distances[hop.from]) else return :give_up
  node = branch.options[nearest].from
  size_so_far = branch.tail.hops.size + 1
  least = size_so_far + @distances[node]
  prove every path: Path {
    if @covers(branch, path) { least <= path.size }
  } by {
    keeps_clear(self, branch.tail, path, branch.tail.hops.size)
  }

  if least > branch.least { return :put_off(least) }
  if @has_clear_way(node, branch.tail) { return :follow(nearest) }

  (option, distance) = @detour(branch, gates, edit effort) else return :give_up
  if size_so_far + distance > branch.least {
    :put_off(size_so_far + distance)
  } else {
    :follow(option)
  }
}

// Whether a node's parents lead to the start without crossing `tail`. They do unless there's
// recursion.
fn Graph.has_clear_way(self, node: Node, tail: Tail) -> Bool {
  var way = List<Node>(), at = node
  while at != start and @distances[at] >= tail.nearest {
    way.push(at)
    at = @parents[at]
  }

  way.is_empty() or not (@is_on(way, tail.goal) or tail.hops.any(hop => @is_on(way, hop.from)))
}

// Each node of `way` is a hop nearer the start than the last, so there's just one place to look.
fn Graph.is_on(self, way: [Node], node: Node) -> Bool {
  way.get(@distances[way[0]] - @distances[node]) == node
}

// Searches back from all of a branch's options at once, without crossing its tail. Returns the
// option that gets to the start first, and how many more hops that takes.
fn Graph.detour(self, branch: Branch, gates: Gates?, edit effort: Effort) -> (Size, Int)? {
  proved require @has_gates(gates)
  claim if result is some((_, distance)) { distance >= 0 }
  claim every path: Path {
    if @covers(branch, path) {
      result is some((_, distance)) and branch.tail.hops.size + distance < path.size
    }
  }

  var seen = branch.tail.nodes(), layer = List<Reached>()
  for option, hop in branch.options {
    if seen.add(hop.from) { layer.push(Reached { node: hop.from, option }) }
  }

  var distance = 0
  while not layer.is_empty() {
    invariant distance >= 0 and @is_searched_up_to(layer, seen, branch.tail, gates)
    invariant every path: Path {
      if @covers(branch, path) { has_seen(seen, path, branch.tail.hops.size + distance) }
    }

    if layer.first_where(reached => reached.node == start) is some(reached) {
      return (reached.option, distance)
    }

    spec depth = branch.tail.hops.size + distance
    spec seen_before = seen
    layer.retain(reached => not branch.tail.cuts_off(reached.node, gates))
    effort.count_search(layer.sum(reached => @incoming[reached.node].size))
    layer = @next_layer(layer, edit seen)
    prove every node in seen_before {
      branch.tail.blocks(node, gates) or @has_looked_beyond(seen, node)
    }

    prove every path: Path {
      if @covers(branch, path) { has_seen(seen, path, depth + 1) }
    } by {
      keeps_clear(self, branch.tail, path, depth)
      is_not_cut_off(self, gates, branch.tail, path, depth)
      sees_next(self, seen, branch.tail, path, depth)
    }

    distance += 1
  }

  prove every path: Path {
    if @covers(branch, path) { false }
  } by {
    saw_no_path(self, gates, layer, seen, branch.tail, path, branch.tail.hops.size + distance)
  }

  none
}

// A node that `detour` has come to, and the option that it came by.
data Reached { node: Node, option: Size }

fn Graph.next_layer(self, layer: [Reached], edit seen: Set<Node>) -> List<Reached> {
  claim every node in old seen { seen.has(node) }
  claim every node in seen {
    (old seen).has(node) or result.any(each => each.node == node)
  }

  claim every reached in layer {
    reached.node < @incoming.size and @has_seen_sources(seen, @incoming[reached.node])
  }

  var next = List<Reached>()
  for at, reached in layer {
    for count, hop in @incoming[reached.node] {
      invariant every done in layer[..at] {
        done.node < @incoming.size and @has_seen_sources(seen, @incoming[done.node])
      }

      invariant @has_seen_sources(seen, @incoming[reached.node][..count])

      if @reaches(hop.from) and seen.add(hop.from) {
        next.push(Reached { node: hop.from, option: reached.option })
      }
    }
  }

  next
}
