import ./samples { chain_of, graph_of }

// The platforms on which a chain can freeze the window.
fn frozen(graph: CallGraph, chain: Chain) -> List<Text> {
  var found = List<Text>()
  for platform, name in graph.platforms {
    if chain.can_freeze(graph, PlatformId(platform)) { found.push(name) }
  }

  found
}

test "every call of a chain has to exist on one platform" {
  graph = graph_of(["interface:click", "click save @linux", "save write @windows", "save fetch"])
  expect frozen(graph, chain_of("interface:click save fetch")) == ["linux"]
  expect frozen(graph, chain_of("interface:click save write")) == []
}

test "a chain has to start at an entry, keep the build's handoffs, and end in its slow work" {
  graph = graph_of(["interface:click", "click save", "save write"])
  chain = chain_of("interface:click save write")
  expect frozen(graph, chain) == ["linux", "windows"]
  expect frozen(graph, Chain { ..chain, slow: :network }) == []
  expect frozen(graph, Chain { ..chain, steps: [] }) == []
  expect frozen(
    graph,
    chain_of(
      each(
        "interface:save write",
        "interface:click save",
        "interface:click write",
        "interface:click background_wait:save write",
        "interface:click unknown write",
      )
    ),
  ) == []
}

test "a background thread is safe unless it's waited for" {
  graph = graph_of(["interface:click", "click background:write", "click background_wait:write"])
  expect frozen(graph, chain_of("interface:click background:write")) == []
  expect frozen(graph, chain_of("interface:click background_wait:write")) == ["linux", "windows"]
}

test "coming to a function twice is a loop, unless the window is held on just one visit" {
  expect chain_of(
    each(
      "interface:click save save write",
      "interface:click save menu background_wait:save write",
      "interface:click background:save interface:click write",
      "background:sync sync interface:write",
    )
  ).has_loop()
  expect not chain_of("interface:click save write").has_loop()
  expect not chain_of("interface:click save background:save interface:write").has_loop()
}

test "an excuse covers its own chain on its own platform" {
  var excused = Excused()
  chain = chain_of("interface:click save write")
  excused.add(chain, "linux")
  expect excused.has(chain, "linux") and not excused.has(chain, "windows")
  expect not excused.has(Chain { ..chain, slow: :network }, "linux")
  expect not excused.has(chain_of("interface:click background_wait:save write"), "linux")
}
