// Turns a build's calls on one platform into a graph whose paths carry the thread with them. Each
// function has two nodes: one for when it holds the window, and one for when it doesn't.
import ./call_graph { Call, CallGraph, FunctionId, PlatformId }
import ./chains { Chain, Step }
import ./paths { Graph, Hop, Node }
import ./threads { Handoff, Thread }

part proofs/hops

pub fn node_of(function: FunctionId, thread: Thread) -> Node {
  1 + 2 * function + if thread.holds_window() { 1 } else { 0 }
}

// The nodes at which a slow function holds the window.
pub fn goals_in(build: CallGraph) -> List<Node> {
  var goals = List<Node>()
  for at in 0..build.functions.size {
    if build.functions.value_at(at).slow is not none {
      goals.push(node_of(FunctionId(at), :interface))
    }
  }

  goals
}

fn function_at(node: Node) -> FunctionId { FunctionId((node - 1) / 2) }

// The hop that a call makes, if its caller is running on `thread`.
fn hop_of(call: Call, thread: Thread) -> Hop {
  caller = call.caller else return Hop {
    from: paths.start,
    to: node_of(call.callee, threads.thread_after(:background, call.via)),
    via: call.via,
  }

  Hop {
    from: node_of(caller, thread),
    to: node_of(call.callee, threads.thread_after(thread, call.via)),
    via: call.via,
  }
}

spec fn is_followed(call: Call, only_entry: FunctionId?) -> Bool {
  call.caller is not none or only_entry is none or only_entry == call.callee
}

// One of the platform's calls makes this hop.
spec fn is_called(
  hop: Hop,
  build: CallGraph,
  platform: PlatformId,
  only_entry: FunctionId?,
) -> Bool {
  any call, platforms in build.calls {
    platforms.has(platform)
      and is_followed(call, only_entry)
      and (hop == hop_of(call, :interface) or hop == hop_of(call, :background))
  }
}

// The graph has the hops of a platform's calls, and no others.
pub spec fn is_graph_on(
  graph: Graph,
  build: CallGraph,
  platform: PlatformId,
  only_entry: FunctionId?,
) -> Bool {
  opaque

  (every call, platforms in build.calls {
    if platforms.has(platform) and is_followed(call, only_entry) {
      graph.has(hop_of(call, :interface)) and graph.has(hop_of(call, :background))
    }
  })
    and every hop: Hop {
      if graph.has(hop) {
        hop.to <= 2 * build.functions.size and is_called(hop, build, platform, only_entry)
      }
    }
}

// With `only_entry`, the other entries are left out.
pub fn graph_on(build: CallGraph, platform: PlatformId, only_entry: FunctionId?) -> Graph {
  claim is_graph_on(result, build, platform, only_entry)

  var hops = List<Hop>()
  for call, platforms in build.calls {
    invariant every done, on in build.calls {
      if not _rest.has(done) and on.has(platform) and is_followed(done, only_entry) {
        hops.has(hop_of(done, :interface)) and hops.has(hop_of(done, :background))
      }
    }

    invariant every hop in hops { is_called(hop, build, platform, only_entry) }

    if not platforms.has(platform) { continue }
    if call.caller is not none {
      hops.push(hop_of(call, :interface))
      hops.push(hop_of(call, :background))
    } else if only_entry is none or only_entry == call.callee {
      hops.push(hop_of(call, :background))
    }
  }

  Graph(1 + 2 * build.functions.size, hops)
}

// The hops of `graph_on` whose calls an earlier build lacks, on its own platform `was_on`.
pub fn new_hops_on(
  build: CallGraph,
  platform: PlatformId,
  only_entry: FunctionId?,
  earlier: CallGraph,
  was_on: PlatformId,
) -> Set<Hop> {
  claim are_new(result, build, platform, only_entry, earlier, was_on)

  ids = build.functions.map((name, _) => earlier.function_named(name))
  var new = Set<Hop>()
  for call, platforms in build.calls {
    invariant every hop in new { not was_made(hop, build, earlier, was_on) }
    invariant every done, on in build.calls {
      if not _rest.has(done) and on.has(platform) and is_followed(done, only_entry) {
        every thread in [Thread.interface, Thread.background] {
          new.has(hop_of(done, thread)) or was_made(hop_of(done, thread), build, earlier, was_on)
        }
      }
    }

    if not platforms.has(platform) { continue }
    if call.caller is none and only_entry is some(entry) and entry != call.callee { continue }
    if renumbered(call, ids) is some(was) and earlier.has_call(was, was_on) { continue }
    new.add(hop_of(call, :interface))
    new.add(hop_of(call, :background))
  }

  new
}

// The same call in a build whose functions have these ids, if it has both of them.
fn renumbered(call: Call, ids: [FunctionId?]) -> Call? {
  callee = try ids[call.callee]
  caller = call.caller else return Call { ..call, callee }
  Call { caller: try ids[caller], callee, via: call.via }
}

pub fn chain_along(build: CallGraph, path: [Hop]) -> Chain {
  require path.size > 0 and path.all(hop => 1 <= hop.to <= 2 * build.functions.size)
  require build.functions.value_at(function_at(path[0].to)).slow is not none
  claim never panics

  Chain {
    steps: path.reversed().map(hop => step_of(build, hop)),
    slow: build.functions.value_at(function_at(path[0].to)).slow
      else panic("a path's goal is slow"),
  }
}

fn step_of(build: CallGraph, hop: Hop) -> Step {
  Step { function: build.functions.key_at(function_at(hop.to)), via: hop.via }
}
