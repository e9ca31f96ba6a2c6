// The terms and lemmas behind the claims about reports and verdicts.
part of findings

// ## Reports

// The path is that of an open route that the caller asked about.
spec fn is_wanted_path(
  path: Path,
  function: FunctionId,
  build: CallGraph,
  excused: Excused,
  wanted: Wanted,
) -> Bool {
  opaque

  any chain: Chain, platform: PlatformId {
    wanted.asks_for(chain, function, build, excused, platform)
      and hops.path_along(build, chain.steps) == path
  }
}

spec fn Find.is_sound(self, build: CallGraph, excused: Excused, wanted: Wanted) -> Bool {
  @function < build.functions.size
    and build.functions.value_at(@function).slow == @slow
    and @paths.size > 0
    and every path in @paths { is_wanted_path(path, @function, build, excused, wanted) }
}

spec fn Found.is_sound(
  self,
  function: FunctionId,
  build: CallGraph,
  excused: Excused,
  wanted: Wanted,
) -> Bool {
  function < build.functions.size
    and build.functions.value_at(function).slow == @slow
    and @paths.size > 0
    and every path in @paths { is_wanted_path(path, function, build, excused, wanted) }
}

spec fn are_sound(
  found: Map<FunctionId, Found>,
  build: CallGraph,
  excused: Excused,
  wanted: Wanted,
) -> Bool {
  every function, so_far in found { so_far.is_sound(function, build, excused, wanted) }
}

// ## Verdicts

proof fn counts_open_route(
  chain: Chain,
  function: FunctionId,
  build: CallGraph,
  excused: Excused,
  platform: PlatformId,
) {
  require is_open(chain, function, build, excused, platform)
  claim cause_count(build, excused, platform) > 0

  prove is_cause(range_list(0, build.functions.size)[function], build, excused, platform)
}
