import random
import ./effort { Schedule }

fn hop(from: Int, to: Int) -> Hop { Hop { from: Node(from), to: Node(to), via: :direct } }

// The path through these nodes, which are given from the start on.
fn path_through(nodes: [Int]) -> Path {
  List.filled_by(nodes.size - 1, at => hop(nodes[at], nodes[at + 1])).reversed()
}

// The soonest and the latest that a schedule can have a method begin.
const at_once = -1
const not_at_all = Int.max_value()

// A memo whose searches never turn to a listing, which would leave the other methods untried.
fn Graph.unlisted_memo(self) -> Memo {
  var memo = Memo(self, [])
  memo.effort.schedule.listing_after = not_at_all
  memo
}

// A search that no other came before.
fn Graph.search(self, goal: Node, limit: Size, is_skipped: fn(Path) -> Bool) -> List<Path> {
  var searcher = Searcher(@unlisted_memo())
  @shortest_paths(goal, limit, only_new: false, edit searcher, is_skipped)
}

// What a search uses from its first step. The rest begin when they usually would. With a crowd
// size, it goes by surveys, which rank the hops of every node or of some.
table Method        | has_gates: Bool | crowd_size: Int? {
  plain             | false           | none
  gates             | true            | none
  surveys           | false           | 1
  gates_and_surveys | true            | 2
}

fn Graph.memo_for(self, method: Method) -> Memo {
  var memo = @unlisted_memo()
  edit schedule = memo.effort.schedule
  if method.has_gates { schedule.gates_after = at_once }
  if method.crowd_size is some(crowd_size) {
    schedule = Schedule { ..schedule, surveys_after: at_once, crowd_size }
  }

  memo
}

// The slow model: it tries every way on from `so_far`, which is in forward order.
fn every_path(hops: [Hop], so_far: [Hop], goal: Node) -> List<Path> {
  at = so_far.last()?.to else start
  if at == goal { return [so_far.reversed()] }

  var found = List<Path>()
  for next in hops {
    if next.from == at and next.to != start and so_far.all(before => before.to != next.to) {
      found.append(every_path(hops, so_far + [next], goal))
    }
  }

  found
}

// What was found is the first `limit` of the wanted paths, but for ties, and has none twice.
// `wanted` has the shortest first.
fn expect_shortest(found: [Path], wanted: [Path], limit: Size) {
  expect Set.of(found).size == found.size and Set.of(wanted).has_all(Set.of(found))
  expect sizes_of(found) == sizes_of(wanted).first_items(limit)
}

fn sizes_of(paths: [Path]) -> List<Int> { paths.map(path => path.size) }

data Sample { hops: List<Hop>, new: Set<Hop>, graph: Graph }

fn sample_of(node_count: Size, take hops: List<Hop>, take new: Set<Hop>) -> Sample {
  Sample { graph: Graph.new(node_count, hops), hops, new }
}

// A small graph with loops, and a few new hops. `extra_hops` lets it be denser.
fn random_sample(edit rng: random.Rng, most_nodes: Int = 10, extra_hops: Int = 0) -> Sample {
  var distinct = Set<Hop>()
  node_count = 2 + rng.below(most_nodes - 1)
  for _ in 0..rng.below(3 * node_count + extra_hops) {
    via: Handoff = if rng.below(8) == 0 { :background_wait } else { :direct }
    distinct.add(Hop { ..hop(rng.below(node_count), rng.below(node_count)), via })
  }

  (hops, share) = (distinct.keys(), 2 + rng.below(10))
  sample_of(node_count, hops, Set.of(hops.filter(_ => rng.below(share) == 0)))
}

// All but the start.
fn Sample.nodes(self) -> List<Node> { List.filled_by(@last_node(), at => Node(at + 1)) }

fn Sample.last_node(self) -> Node { Node(@graph.incoming.size - 1) }

fn Sample.is_new(self, path: Path) -> Bool { path.any(step => @new.has(step)) }

// The model's paths to a goal, with the shortest first.
fn Sample.paths_to(self, goal: Node, only_new: Bool = false) -> List<Path> {
  paths = every_path(@hops, [], goal).filter(path => not only_new or @is_new(path))
  paths.sorted_by(path => path.size)
}

// ## Any paths

test "agrees with trying every path, on small graphs with loops" {
  for seed in 0..1500 {
    var rng = random.new(u64(seed))
    sample = random_sample(edit rng, most_nodes: 8, extra_hops: 16)
    (graph, goal) = (sample.graph, sample.last_node())
    every_one = sample.paths_to(goal)
    skipped = Set.of(every_one.filter(_ => rng.below(3) == 0))
    wanted = every_one.filter(path => not skipped.has(path))
    expect graph.reaches(goal) == not every_one.is_empty()

    for method in Method.all {
      for limit in [1, 3, 100_000] {
        var searcher = Searcher(graph.memo_for(method))
        found = graph.shortest_paths(goal, limit, false, edit searcher, path => skipped.has(path))
        expect_shortest(found, wanted, limit)
      }
    }
  }
}

test "a node is behind just the nodes that every path to it has" {
  for seed in 0..500 {
    var rng = random.new(u64(seed))
    node_count = 2 + rng.below(8)
    hops = List.filled_by(rng.below(18), _ => hop(rng.below(node_count), rng.below(node_count)))
    found = Gates(Graph.new(node_count, hops).incoming)
    for node in 1..node_count {
      ways = every_path(hops, [], Node(node))
      for gate in 1..node_count {
        expect found.is_behind(Node(node), Node(gate))
          == (ways.size > 0 and ways.all(way => way.any(step => step.to == gate)))
      }
    }
  }
}

test "skipping a path leaves another that shares both of its ends" {
  graph = Graph.new(5, [hop(0, 1), hop(1, 2), hop(1, 3), hop(3, 2), hop(2, 4)])
  expect graph.search(4, 5, path => path == path_through([0, 1, 2, 4]))
    == [path_through([0, 1, 3, 2, 4])]
}

test "a tangle of recursion with no way out isn't explored path by path" {
  var hops: List<Hop> = [hop(0, 1), hop(1, 2)]
  for a in 3..60 {
    hops.extend([hop(1, a), hop(a, 1)])
    for b in 3..60 { hops.push(hop(a, b)) }
  }

  expect Graph.new(60, hops).search(2, 5, _ => false) == [path_through([0, 1, 2])]
}

// All that lies behind a gate may lead back to any node before it, but to get to a goal from there,
// a path would have to pass the gate again. Searching it anew for each goal would take minutes.
test "a large recursion that adds no path isn't searched again for each goal" {
  (first_behind, first_goal, node_count) = (6, 10_000, 12_000)
  for seed in 0..20 {
    var rng = random.new(u64(seed)), before = Set<Hop>()
    gate = first_behind - 1
    for node in 1..first_behind { before.add(hop(rng.below(node), node)) }
    for _ in 0..rng.below(8) {
      before.add(hop(rng.below(first_behind), rng.below(first_behind)))
    }

    var hops = before.keys()
    behind = first_goal - first_behind
    for at in 0..behind {
      hops.push(hop(gate + rng.below(at + 1), first_behind + at))
      hops.push(hop(first_behind + at, first_behind + rng.below(behind)))
    }

    for _ in 0..=rng.below(20) {
      hops.push(hop(first_behind + rng.below(behind), 1 + rng.below(gate)))
    }

    for node in first_behind..first_goal by 2 { hops.push(hop(node, first_goal - 1)) }
    hops.push(hop(first_goal - 1, 1 + rng.below(gate)))
    for goal in first_goal..node_count { hops.push(hop(gate, goal)) }

    (graph, to_gate) = (Graph.new(node_count, hops), every_path(before.keys(), [], Node(gate)))
    var searcher = Searcher(graph.unlisted_memo())
    for goal in first_goal..node_count {
      expect Set.of(
        graph.shortest_paths(Node(goal), 100, only_new: false, edit searcher, _ => false)
      ) == Set.of(to_gate.map(path => [hop(gate, goal)] + path))
    }
  }
}

// There are 2^60 paths to node 180.
fn diamonds() -> List<Hop> {
  var hops = List<Hop>()
  for at in 0..180 by 3 {
    hops.extend([hop(at, at + 1), hop(at, at + 2), hop(at + 1, at + 3), hop(at + 2, at + 3)])
  }

  hops
}

test "a few of 2^60 paths of one length are found without the rest" {
  expect Graph.new(181, diamonds()).search(180, 5, _ => false).map(path => path.size) == [120; 5]
}

test "a very long path is found" {
  nodes = List.filled_by(100_000, n => n)
  graph = Graph.new(nodes.size, path_through(nodes))
  expect graph.search(99_999, 2, _ => false) == [path_through(nodes)]
}

test "long paths are found in time, whatever short ones and loops lie beside them" {
  for seed in 0..30 {
    var rng = random.new(u64(seed)), distinct = Set<Hop>()
    for node in 1..5 { distinct.add(hop(rng.below(node), node)) }
    for _ in 0..6 { distinct.add(hop(rng.below(4), 1 + rng.below(4))) }

    // Each hop of that small graph is either left as it is, or drawn out into a long line.
    lengths = Map.of(distinct.keys(), small => (small, [1, 1200][rng.below(2)]))
    var hops = List<Hop>(), node_count = 5
    for small, length in lengths {
      between = List.filled_by(length - 1, at => node_count + at)
      hops.extend(path_through([Int(small.from)] + between + [Int(small.to)]))
      node_count += between.size
    }

    wanted = every_path(distinct.keys(), [], 4).map(path => path.sum(small => lengths[small]))
    expect Graph.new(node_count, hops).search(4, 100, _ => false).map(path => path.size)
      == wanted.sorted()
  }
}

// ## New hops

test "the shortest way by a new hop is found, or ruled out, as by trying every path" {
  for seed in 0..4000 {
    var rng = random.new(u64(seed))
    sample = random_sample(edit rng)
    var memo = sample.graph.memo_for(if seed % 2 == 0 { :plain } else { :gates })
    bounds = sample.graph.bounds_of(sample.new, sample.graph.distances)
    for goal in sample.nodes() {
      wanted = sample.paths_to(goal, only_new: true)
      branch = sample.graph.branch_to(goal, none)
      expect wanted.is_empty() or sample.graph.may_have_new_way(branch, bounds)

      var budget = 0, spent = 0, way = List<Hop>()
      while way.is_empty()
          and sample.graph.new_way(branch, bounds, budget, edit spent, edit memo) is some(lead) {
        expect wanted.all(path => lead.least <= path.size)
        expect lead.least > budget or not lead.way.is_empty()
        (budget, way) = (max(budget, lead.least), lead.way)
      }

      expect if wanted.is_empty() { way.is_empty() } else { wanted.has(way.reversed()) }
      expect way.size == (wanted.first()?.size else 0) and way.size <= budget
    }
  }
}

test "each goal's arrival is its shortest path with a new hop, as found by trying every path" {
  for seed in 0..6000 {
    var rng = random.new(u64(seed))
    sample = random_sample(edit rng)
    var memo = sample.graph.memo_for(if seed % 2 == 0 { :plain } else { :gates })
    goals = sample.nodes().filter(_ => rng.below(3) > 0)
    arrivals = Arrivals(sample.graph, sample.new, goals, edit memo)
    for goal in goals {
      wanted = sample.paths_to(goal, only_new: true)
      expect arrivals.include(goal, proof_only(sample.graph)) == not wanted.is_empty()
      expect arrivals.bounds.least[goal] == (wanted.first()?.size else unreached)
      if arrivals.new_trails[goal] is some(trail) {
        way = arrivals.trails.way(trail)
        expect wanted.has(way.reversed()) and way.size == arrivals.bounds.least[goal]
      }
    }
  }
}

// These are too large for the model, so the plain search is given each old path to skip.
test "passing over the paths that have no new hop is the same as skipping them" {
  for seed in 0..4000 {
    var rng = random.new(u64(seed))
    sample = random_sample(edit rng, 18)
    memo = sample.graph.memo_for(Method.all[seed % Method.all.size])
    goal = sample.last_node()
    goals = [goal].filter(_ => seed % 3 > 0)
    var searcher = Searcher.with_arrivals(sample.graph, sample.new, goals, memo)
    wanted = sample.graph.search(goal, 100_000, path => not sample.is_new(path))
    for limit in [1, 3, 100_000] {
      found = sample.graph.shortest_paths(goal, limit, only_new: true, edit searcher, _ => false)
      expect_shortest(found, wanted, limit)
    }
  }
}

test "a search may turn to a listing or to surveys at any moment" {
  for seed in 0..4000 {
    var rng = random.new(u64(seed))
    sample = random_sample(edit rng)
    goals = sample.nodes()
    var memo = Memo(sample.graph, goals)
    moment = rng.below(750) - 150  // One in five has come already.
    memo.effort.schedule = Schedule {
      ..memo.effort.schedule,
      listing_after: if seed % 2 == 0 { moment } else { not_at_all },
      surveys_after: moment,
      crowd_size: 1 + rng.below(2),
    }

    var searcher = Searcher.with_arrivals(sample.graph, sample.new, goals, memo)
    for goal in goals {
      (limit, only_new) = (1 + rng.below(20), rng.below(3) > 0)
      ways = sample.paths_to(goal, only_new)
      skipped = Set.of(ways.filter(_ => rng.below(3) == 0))
      wanted = ways.filter(path => not skipped.has(path))
      found =
        sample.graph.shortest_paths(goal, limit, only_new, edit searcher, path => skipped.has(path))
      expect_shortest(found, wanted, limit)
    }
  }
}

test "a recursion's new hop is seen to be no way to its own gate" {
  graph = Graph.new(4, [hop(0, 1), hop(1, 2), hop(2, 3), hop(3, 1)])
  bounds = graph.bounds_of(Set.of([hop(1, 2)]), graph.distances)
  expect not graph.may_have_new_way(graph.branch_to(1, none), bounds)
}

// ## Graphs that have few paths

test "a listing has each goal's paths, shortest first, as found by trying every path" {
  for seed in 0..3000 {
    var rng = random.new(u64(seed))
    sample = random_sample(edit rng)
    goals = sample.nodes()
    listing = sample.graph.listing(goals) else panic("a small graph is listed")
    for goal in goals {
      wanted = sample.paths_to(goal)
      expect Set.of(listing[goal]) == Set.of(wanted)
      expect sizes_of(listing[goal]) == sizes_of(wanted)
    }
  }
}

test "the longest path of a small graph is listed, and 2^60 paths aren't" {
  nodes = List.filled_by(few_hops + 2, n => n)
  expect Graph.new(nodes.size, path_through(nodes)).listing([Node(few_hops + 1)]) is not none
  expect Graph.new(181, diamonds()).listing([180]) is none
}

// A few shared nodes, and many copies of one small tangle, as an app has many like commands. Node 1
// is its entry, and 2 is its goal.
fn repeated_tangle(seed: Int, copies: Int) -> Sample {
  var rng = random.new(u64(seed)), hops = Set.of([hop(0, 1), hop(1, 3)]), new = Set<Hop>()
  (common, own) = (4 + rng.below(2), 2 + rng.below(2))
  for _ in 0..6 + rng.below(4) {
    (from, to) = ([1, 3, common - 1][rng.below(3)], 2 + rng.below(common - 2))
    (one, other, kind, is_new) = (rng.below(own), rng.below(own), rng.below(3), rng.below(5) == 0)
    for first in common..common + 3 * copies by 3 {
      added = [hop(from, first + one), hop(first + one, to), hop(first + one, first + other)][kind]
      hops.add(added)
      if is_new { new.add(added) }
    }
  }

  sample_of(common + 3 * copies, hops.keys(), new)
}

// These are too large for the model, so the plain search lists their paths.
test "the new paths of any graph with at most 1,000 hops and 10,000 paths are found in time" {
  var tried = 0
  for seed in 0..1500 {
    sample = repeated_tangle(seed, 30)
    if not sample.graph.reaches(2) or sample.new.is_empty() { continue }
    every_one = sample.graph.search(2, 10_001, _ => false)
    if every_one.size > 10_000 { continue }

    var searcher = Searcher.with_arrivals(sample.graph, sample.new, [2], Memo(sample.graph, [2]))
    found = sample.graph.shortest_paths(2, 101, only_new: true, edit searcher, _ => false)
    wanted = every_one.filter(path => sample.is_new(path))
    expect_shortest(found, wanted, 101)
    tried += 1
  }

  expect tried > 300
}

// ## Crowded graphs

test "a survey's lengths are those of the shortest paths that keep off its nodes" {
  for seed in 0..2000 {
    var rng = random.new(u64(seed))
    sample = random_sample(edit rng)
    nodes = sample.nodes()
    barred = nodes.filter(_ => rng.below(5) == 0)
    lengths = sample.graph.lengths_without(barred, sample.new)
    for node in nodes {
      ways = every_path(sample.hops.filter(step => not barred.has(step.to)), [], node)
      expect lengths.plain[node] == (ways.map(way => way.size).min() else unreached)
      expect ways.all(way => lengths.with_new[node] <= way.size or not sample.is_new(way))
    }
  }
}

// A small random graph with loops, whose hops are drawn out. Each passes through one of a crowd of
// nodes of its own, as a dispatcher does through its handlers, or else through a short line of
// them. The goal is reached by the first hop, which has a crowd.
data Crowded { small: Sample, lengths: Map<Hop, Int>, crowds: Set<Hop>, large: Sample, goal: Node }

fn crowded_sample(edit rng: random.Rng, handlers: Int, crowd_size: Int) -> Crowded {
  var distinct = Set.of([hop(5, 6)])
  for node in 1..6 { distinct.add(hop(max(node - 1 - rng.below(2), 0), node)) }
  for _ in 0..2 + rng.below(4) { distinct.add(hop(rng.below(6), 1 + rng.below(5))) }

  var lengths = Map<Hop, Int>(), crowds = Set<Hop>(), node_count = 7
  var hops = List<Hop>(), new = Set<Hop>(), small_new = Set<Hop>()
  for at, small in distinct.keys() {
    if at == 0 or (small.from > small.to and rng.below(3) > 0) or rng.below(8) == 0 {
      crowds.add(small)
    }

    lengths[small] = if crowds.has(small) { 2 } else { 1 + rng.below(4) }
    if rng.below(4) == 0 { small_new.add(small) }
    for _ in 0..if at == 0 { handlers } else if crowds.has(small) { crowd_size } else { 1 } {
      between = List.filled_by(lengths[small] - 1, n => node_count + n)
      way = path_through([Int(small.from)] + between + [Int(small.to)])
      if small_new.has(small) { new.add(way[0]) }
      hops.extend(way)
      node_count += between.size
    }
  }

  Crowded {
    small: sample_of(7, distinct.keys(), small_new),
    lengths,
    crowds,
    large: sample_of(node_count, hops, new),
    goal: 6,
  }
}

// The paths that only go through the goal's own crowd are all skipped, as if they were excused.
test "thousands of paths are skipped in time, however crowds of nodes lead to them" {
  for seed in 0..40 {
    var rng = random.new(u64(seed))
    Crowded { small, lengths, crowds, large, goal } = crowded_sample(edit rng, 2000, 20_000)
    (only_new, memo) = (seed % 2 == 1, large.graph.unlisted_memo())
    var searcher = if only_new {
      Searcher.with_arrivals(large.graph, large.new, [goal], memo)
    } else {
      Searcher(memo)
    }

    is_in_crowd = List.filled_by(large.graph.incoming.size, node => {
      node > 6 + 2000 and large.graph.incoming[node].any(last => {
        large.graph.targets[node].any(next => crowds.has(Hop { ..last, to: next }))
      })
    })

    found = large.graph.shortest_paths(goal, 3, only_new, edit searcher, path => {
      not path.any(step => is_in_crowd[step.to])
    })

    ways = small.paths_to(goal, only_new)
    open = ways.filter(way => way[1..].any(step => crowds.has(step)))
    shortest = open.map(way => way.sum(step => lengths[step])).min()
    expect found.map(path => path.size)
      == if shortest is some(size) { [size, size, size] } else { List<Int>() }
  }
}
