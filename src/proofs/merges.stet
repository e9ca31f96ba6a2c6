// The lemma behind the claim that merging keeps each platform's routes.
part of merges

spec fn call_at(steps: [Step], at: Int, platform: Name) -> NamedCall? {
  step = try steps.get(at)
  NamedCall { caller: steps.get(at - 1)?.function, callee: step.function, via: step.via, platform }
}

// A route doesn't depend on how its graph numbers things.
proof fn routes_by_name(chain: Chain, platform: Name, graph: CallGraph) {
  claim chain.is_route_on(platform, graph)
    == ((every at in 0..chain.steps.size {
      call_at(chain.steps, at, platform) is some(call) and lists(graph, call)
    })
      and threads.ends_holding_window(chain.handoffs())
      and chain.is_loop_free()
      and chain.steps.last() is some(last)
      and graph.slow_work_of(last.function) == chain.slow)
}
