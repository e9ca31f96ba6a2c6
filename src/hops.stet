// Turns a build's calls on one platform into a graph whose paths carry the thread with them. Each
// function has two nodes: one for when it holds the window, and one for when it doesn't.
import ./call_graph { Call, CallGraph, FunctionId, PlatformId }
import ./chains { Chain, Step }
import ./paths { Graph, Hop, Node }
import ./threads { Handoff, Thread }

part proofs/hops

pub fn node_of(function: FunctionId, thread: Thread) -> Node {
  1 + 2 * function + if thread.holds_window() { 1 } else { 0 }
}

fn function_at(node: Node) -> FunctionId { FunctionId((node - 1) / 2) }

// The hop that a call makes, if its caller is running on `thread`.
fn hop_of(call: Call, thread: Thread) -> Hop {
  caller = call.caller else return Hop {
    from: paths.start,
    to: node_of(call.callee, threads.thread_after(:background, call.via)),
    via: call.via,
  }

  Hop {
    from: node_of(caller, thread),
    to: node_of(call.callee, threads.thread_after(thread, call.via)),
    via: call.via,
  }
}

pub spec fn has_every_call(graph: Graph, build: CallGraph, platform: PlatformId) -> Bool {
  every call, platforms in build.calls {
    if platforms.has(platform) {
      graph.has(hop_of(call, :interface)) and graph.has(hop_of(call, :background))
    }
  }
}

// With `only_entry`, the other entries are left out.
pub fn graph_on(build: CallGraph, platform: PlatformId, only_entry: FunctionId?) -> Graph {
  claim if only_entry is none { has_every_call(result, build, platform) }

  var hops = List<Hop>()
  for call, platforms in build.calls {
    invariant every done, on in build.calls {
      if only_entry is none and not _rest.has(done) and on.has(platform) {
        hops.has(hop_of(done, :interface)) and hops.has(hop_of(done, :background))
      }
    }

    if not platforms.has(platform) { continue }
    if call.caller is not none {
      hops.push(hop_of(call, :interface))
      hops.push(hop_of(call, :background))
    } else if only_entry is none or only_entry == call.callee {
      hops.push(hop_of(call, :background))
    }
  }

  Graph(1 + 2 * build.functions.size, hops)
}

pub fn chain_along(build: CallGraph, path: [Hop]) -> Chain {
  require path.size > 0 and path.all(hop => 1 <= hop.to <= 2 * build.functions.size)
  require build.functions.value_at(function_at(path[0].to)).slow is not none
  claim never panics

  Chain {
    steps: path.reversed().map(hop => step_of(build, hop)),
    slow: build.functions.value_at(function_at(path[0].to)).slow
      else panic("a path's goal is slow"),
  }
}

fn step_of(build: CallGraph, hop: Hop) -> Step {
  Step { function: build.functions.key_at(function_at(hop.to)), via: hop.via }
}
