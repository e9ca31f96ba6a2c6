// What makes a chain of calls one that can freeze the window, and which chains are excused
// or covered by a baseline.
import json { Json }
import ./call_graph { Call, CallGraph, FunctionId, PlatformId, SlowWork }
import ./names { Name, Symbol }
import ./threads { Handoff }

// A function, and how it's reached. The first step's `via` is the thread that its entry starts on.
pub data Step is Json { function: Symbol, via: Handoff }

// A chain goes by names and not by positions or lines, so that it's the same in every build. If its
// last function turns from one kind of slow work to another, that's a new chain.
pub data Chain { steps: List<Step>, slow: SlowWork }

pub fn Chain.handoffs(self) -> List<Handoff> { @steps.map(step => step.via) }

// The chain starts at an entry, and each step is called by the one before, all on one platform.
pub spec fn exists_on(steps: [Step], graph: CallGraph, platform: PlatformId) -> Bool {
  every at in 0..steps.size {
    graph.function_named(steps[at].function) is some(callee)
      and if at == 0 {
        graph.has_call(Call { caller: none, callee, via: steps[at].via }, platform)
      } else {
        graph.function_named(steps[at - 1].function) is some(caller)
          and graph.has_call(Call { caller, callee, via: steps[at].via }, platform)
      }
  }
}

pub fn Chain.can_freeze(self, graph: CallGraph, platform: PlatformId) -> Bool {
  claim result
    == (exists_on(@steps, graph, platform)
      and threads.ends_holding_window(@handoffs())
      and @steps.last() is some(last)
      and graph.slow_work_of(last.function) == @slow)

  var caller: FunctionId? = none
  for at, step in @steps {
    invariant exists_on(@steps[..at], graph, platform)
    invariant if at == 0 {
      caller is none
    } else {
      caller is not none and caller == graph.function_named(@steps[at - 1].function)
    }

    callee = graph.function_named(step.function) else return false
    if not graph.has_call(Call { caller, callee, via: step.via }, platform) { return false }
    caller = callee
  }

  last = @steps.last() else return false
  graph.slow_work_of(last.function) == @slow
    and threads.threads_along(@handoffs()).last() is some(thread)
    and thread.holds_window()
}

// The chain doesn't come to a function twice, unless it holds the window only one of those times.
pub spec fn Chain.is_loop_free(self) -> Bool {
  every later in 0..@steps.size {
    every earlier in 0..later {
      @steps[earlier].function != @steps[later].function
        or threads.ends_holding_window(@handoffs()[..earlier + 1])
          != threads.ends_holding_window(@handoffs()[..later + 1])
    }
  }
}

pub fn Chain.has_loop(self) -> Bool {
  claim result == not @is_loop_free()

  along = threads.threads_along(@handoffs())
  var visited = Set<(Symbol, Bool)>()
  for at, step in @steps {
    if not visited.add((step.function, along[at].holds_window())) { return true }
  }

  false
}

// The chain is one of the routes by which `function` can freeze the window on a platform.
pub spec fn Chain.is_route_to(
  self,
  function: FunctionId,
  graph: CallGraph,
  platform: PlatformId,
) -> Bool {
  exists_on(@steps, graph, platform)
    and threads.ends_holding_window(@handoffs())
    and @is_loop_free()
    and @steps.last() is some(last)
    and graph.function_named(last.function) == function
    and graph.slow_work_of(last.function) == @slow
}

// The build has a platform of that name, and the chain is a route there to the function it ends in.
pub spec fn Chain.is_route_on(self, name: Str, graph: CallGraph) -> Bool {
  graph.platform_named(name) is some(platform)
    and @steps.last() is some(last)
    and graph.function_named(last.function) is some(function)
    and @is_route_to(function, graph, platform)
}

pub fn Chain.is_found_on(self, name: Str, graph: CallGraph) -> Bool {
  claim result == @is_route_on(name, graph)

  graph.platform_named(name) is some(platform) and @can_freeze(graph, platform) and not @has_loop()
}

// Any chain passes if `entry` is none.
pub spec fn Chain.starts_at(self, entry: FunctionId?, graph: CallGraph) -> Bool {
  entry is none or (@steps.first() is some(first) and graph.function_named(first.function) == entry)
}

// A build whose routes have all been accepted.
pub data Baseline { name: Name, graph: CallGraph }

// On the platform of that name, the baseline has the call or entry by which a chain takes a step.
pub fn Baseline.has_step(self, chain: Chain, at: Size, name: Str) -> Bool {
  require at < chain.steps.size

  platform = @graph.platform_named(name) else return false
  callee = @graph.function_named(chain.steps[at].function) else return false
  caller: FunctionId? = if at == 0 {
    none
  } else {
    @graph.function_named(chain.steps[at - 1].function) else return false
  }

  @graph.has_call(Call { caller, callee, via: chain.steps[at].via }, platform)
}

// Those of the platforms on which a chain's step is new. The last is also new if its slow work is.
pub fn Baseline.new_on(self, chain: Chain, at: Size, platforms: List<Name>) -> List<Name> {
  require at < chain.steps.size

  is_last = at == chain.steps.size - 1
  if is_last and @graph.slow_work_of(chain.steps[at].function) != chain.slow { return platforms }
  platforms.filter(name => not @has_step(chain, at, name))
}

// The platforms on which each chain is excused, by an excuse of its own or by the baseline.
pub type Excused { platforms_of: Map<Chain, Set<Text>> = Map(), pub baseline: Baseline? = none }

pub fn Excused.new() -> Excused {
  claim every chain: Chain, platform: Text { not result.covers(chain, platform) }
  claim result.baseline is none

  Excused {}
}

// A baseline covers just the routes that its build has on the platform of that name.
pub spec fn Excused.covers(self, chain: Chain, platform: Str) -> Bool {
  opaque

  @lists(chain, platform)
    or (@baseline is some(baseline) and chain.is_route_on(platform, baseline.graph))
}

pub fn Excused.has(self, chain: Chain, platform: Str) -> Bool {
  claim result == @covers(chain, platform)

  @lists(chain, platform)
    or (@baseline is some(baseline) and chain.is_found_on(platform, baseline.graph))
}

// The chain has an excuse of its own.
pub fn Excused.lists(self, chain: Chain, platform: Str) -> Bool {
  @platforms_of.get(chain) is some(platforms) and platforms.has(platform)
}

pub fn Excused.add(edit self, chain: Chain, platform: Str) {
  // An excuse is for one chain on one platform, and changes nothing about any other.
  claim every other: Chain, other_platform: Text {
    @lists(other, other_platform)
      == ((old self).lists(other, other_platform)
        or (other == chain and other_platform == platform))
  }

  claim identical(@baseline, old @baseline)

  @platforms_of.get_or_insert(chain, Set()).add(platform)
}

pub spec fn Excused.all_end_in(self, functions: Set<Symbol>) -> Bool {
  every chain: Chain, platform: Text {
    if @lists(chain, platform) and chain.steps.last() is some(last) { functions.has(last.function) }
  }
}

// The functions that the listed chains end in.
pub fn Excused.slow_functions(self) -> Set<Symbol> {
  claim @all_end_in(result)

  Set.of(@platforms_of.filter_map((chain, _) => copy chain.steps.last()?.function))
}
