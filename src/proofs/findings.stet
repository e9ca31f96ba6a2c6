// The terms and lemmas behind the claims about reports and verdicts.
part of findings

// ## Verdicts

proof fn counts_open_route(
  chain: Chain,
  function: FunctionId,
  build: CallGraph,
  excused: Excused,
  platform: PlatformId,
) {
  require is_open(chain, function, build, excused, platform)
  claim cause_count(build, excused, platform) > 0

  prove is_cause(range_list(0, build.functions.size)[function], build, excused, platform)
}
