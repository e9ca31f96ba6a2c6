// Turns a build's calls on one platform into a graph whose paths carry the thread with them. Each
// function has two nodes: one for when it holds the window, and one for when it doesn't.
import ./call_graph { Call, CallGraph, FunctionId, PlatformId }
import ./chains { Chain, Step }
import ./paths { Graph, Hop, Node }
import ./threads { Thread }

pub fn node_of(function: FunctionId, thread: Thread) -> Node {
  1 + 2 * function + if thread.holds_window() { 1 } else { 0 }
}

fn function_at(node: Node) -> FunctionId { FunctionId((node - 1) / 2) }

// The hop that a call makes, if its caller is running on `thread`.
fn hop_of(call: Call, thread: Thread) -> Hop {
  caller = call.caller else return Hop {
    from: paths.start,
    to: node_of(call.callee, threads.thread_after(:background, call.via)),
    via: call.via,
  }

  Hop {
    from: node_of(caller, thread),
    to: node_of(call.callee, threads.thread_after(thread, call.via)),
    via: call.via,
  }
}

// With `only_entry`, the other entries are left out.
pub fn graph_on(build: CallGraph, platform: PlatformId, only_entry: FunctionId?) -> Graph {
  var hops = List<Hop>()
  for call, platforms in build.calls {
    if not platforms.has(platform) { continue }
    if call.caller is not none {
      hops.push(hop_of(call, :interface))
      hops.push(hop_of(call, :background))
    } else if only_entry is none or only_entry == call.callee {
      hops.push(hop_of(call, :background))
    }
  }

  Graph(1 + 2 * build.functions.size, hops)
}

// `path` has to end at a slow function.
pub fn chain_along(build: CallGraph, path: [Hop]) -> Chain {
  Chain {
    steps: path.reversed()
      .map(hop => Step { function: build.functions.key_at(function_at(hop.to)), via: hop.via }),
    slow: build.functions.value_at(function_at(path[0].to)).slow
      else panic("a path's goal is slow"),
  }
}
