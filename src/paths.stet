// Finds the loop-free paths from a graph's start to a goal, shortest first.
//
// One search from the start gives each node's distance. The paths to a goal are then grown backward
// from it, always taking the branch that can end soonest. A branch is only followed once it's known
// to reach the start without a loop, so recursion can't lead the search into dead ends, and the
// work depends on how many paths are wanted or skipped, and not on how many there are.
import ./threads { Handoff }

pub type Node = u32
pub const start: Node = 0

// Two hops between the same nodes are different if their `via` is.
pub data Hop { from: Node, to: Node, via: Handoff }

// A path lists its hops backward: the first arrives at the goal, and the last leaves the start.
pub type Path = List<Hop>

pub type Graph {
  incoming: List<List<Hop>>,
  distances: List<Int>,  // The fewest hops from the start, or `unreached`.
  parents: List<Node>,   // The node before each, on one of its shortest paths.
}

const unreached = 1 << 40

pub fn Graph.new(node_count: Size, hops: [Hop]) -> Graph {
  require node_count > 0 and hops.all(hop => hop.from < node_count and hop.to < node_count)

  var incoming = List.filled(node_count, List<Hop>())
  var targets = List.filled(node_count, List<Node>())
  for hop in hops {
    incoming[hop.to].push(hop)
    targets[hop.from].push(hop.to)
  }

  (distances, parents) = spread_from_start(targets)
  Graph { incoming, distances, parents }
}

// A breadth-first search. Returns each node's distance and parent.
fn spread_from_start(targets: [List<Node>]) -> (List<Int>, List<Node>) {
  var distances = List.filled(targets.size, unreached), parents = List.filled(targets.size, start)
  var queue: List<Node> = [start], done = 0
  distances[start] = 0
  while done < queue.size {
    node = queue[done]
    distance = distances[node] + 1
    for target in targets[node] {
      if distance < distances[target] {
        distances[target] = distance
        parents[target] = node
        queue.push(target)
      }
    }

    done += 1
  }

  (distances, parents)
}

pub fn Graph.reaches(self, node: Node) -> Bool { @distances[node] < unreached }

// The part of a path that's been chosen so far.
data Tail {
  goal: Node,
  hops: Path,
  nearest: Int,  // The least distance of any of its nodes. A node that's nearer can't be on it.
}

fn Tail.visits(self, node: Node) -> Bool { node == @goal or @hops.any(hop => hop.from == node) }

// Stands for all the paths that begin with `tail` and go on with one of `options`. None of them has
// fewer than `least` hops.
data Branch { tail: Tail, options: List<Hop>, least: Int }

// Of equal branches the deepest comes first, so that one path is finished before another is begun.
fn comes_first(a: Branch, b: Branch) -> Bool {
  a.least < b.least or (a.least == b.least and a.tail.hops.size > b.tail.hops.size)
}

// Returns the `limit` shortest paths to `goal` that aren't skipped, or all if there are fewer.
pub fn Graph.shortest_paths(
  self,
  goal: Node,
  limit: Size,
  is_skipped: fn(Path) -> Bool,
) -> List<Path> {
  var found = List<Path>(), branches = Heap<Branch>()
  branches.push(
    @branch_from(Tail { goal, hops: [], nearest: @distances[goal] }, goal, 0),
    comes_first,
  )
  while found.size < limit {
    branch = branches.pop(comes_first) else break
    match @next_move(branch) {
      :give_up => {}
      :put_off(least) => branches.push(Branch { ..branch, least }, comes_first)
      :follow(option) => {
        path = @follow(branch, option, edit branches) else continue
        if not is_skipped(path) { found.push(path) }
      }
    }
  }

  found
}

// `tip` is the node that `tail` has got back to.
fn Graph.branch_from(self, take tail: Tail, tip: Node, least: Int) -> Branch {
  options = @incoming[tip].filter(hop => {
    @reaches(hop.from) and (@distances[hop.from] < tail.nearest or not tail.visits(hop.from))
  })

  Branch { tail, options, least }
}

// Replaces a branch by one that takes an option and one that has the others. Returns the path
// instead, if that option completes it.
fn Graph.follow(self, take branch: Branch, option: Size, edit branches: Heap<Branch>) -> Path? {
  var tail = take branch.tail, others = take branch.options
  hop = others.swap_remove(option)
  if not others.is_empty() {
    branches.push(Branch { tail: copy tail, options: others, least: branch.least }, comes_first)
  }

  tail.hops.push(hop)
  if hop.from == start { return take tail.hops }
  tail.nearest = min(tail.nearest, @distances[hop.from])
  branches.push(@branch_from(tail, hop.from, branch.least), comes_first)
  none
}

// A branch is followed if it has a path of just `least` hops, and put off if they're all longer.
type Move = follow(Size) | put_off(Int) | give_up

fn Graph.next_move(self, branch: Branch) -> Move {
  nearest = branch.options.find_min_by(hop => @distances[hop.from]) else return :give_up
  node = branch.options[nearest].from
  size_so_far = branch.tail.hops.size + 1
  least = size_so_far + @distances[node]
  if least > branch.least { return :put_off(least) }
  if @has_clear_way(node, branch.tail) { return :follow(nearest) }

  (option, distance) = @detour(branch) else return :give_up
  if size_so_far + distance > branch.least {
    :put_off(size_so_far + distance)
  } else {
    :follow(option)
  }
}

// Whether a node's parents lead to the start without crossing `tail`. They do unless there's
// recursion.
fn Graph.has_clear_way(self, node: Node, tail: Tail) -> Bool {
  var at = node
  while at != start and @distances[at] >= tail.nearest {
    if tail.visits(at) { return false }
    at = @parents[at]
  }

  true
}

// Searches back from all of a branch's options at once, without crossing its tail. Returns the
// option that gets to the start first, and how many more hops that takes.
fn Graph.detour(self, branch: Branch) -> (Size, Int)? {
  var seen = Set.of(branch.tail.hops.map(hop => hop.from)), layer = List<(Node, Size)>()
  seen.add(branch.tail.goal)
  for option, hop in branch.options {
    if seen.add(hop.from) { layer.push((hop.from, option)) }
  }

  var distance = 0
  while not layer.is_empty() {
    var next = List<(Node, Size)>()
    for (node, option) in layer {
      if node == start { return (option, distance) }
      for hop in @incoming[node] {
        if @reaches(hop.from) and seen.add(hop.from) { next.push((hop.from, option)) }
      }
    }

    layer = next
    distance += 1
  }

  none
}
