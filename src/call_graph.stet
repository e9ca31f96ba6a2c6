// The functions and calls of one build, in the form that's saved.
import bytes { Bytes }
import json { Json }
import sql { Row }
import ./names { Name, Symbol }
import ./threads { Handoff }

pub const max_platforms = 16
pub const max_functions = 500_000
pub const max_calls = 2_000_000

// Positions in a CallGraph's `platforms` and `functions`.
pub type PlatformId = Int where 0 <= it < max_platforms
pub type FunctionId = u32 where it < max_functions

pub data PlatformSet { bits: u16 = 0 }

pub fn PlatformSet.has(self, platform: PlatformId) -> Bool { (@bits >> platform) & 1 == 1 }

pub fn PlatformSet.add(edit self, platform: PlatformId) {
  claim every asked: PlatformId { @has(asked) == ((old self).has(asked) or asked == platform) }

  @bits |= u16(1) << platform
}

pub fn PlatformSet.add_all(edit self, other: PlatformSet) {
  claim every asked: PlatformId { @has(asked) == ((old self).has(asked) or other.has(asked)) }

  @bits |= other.bits
}

pub fn PlatformSet.intersection(self, other: PlatformSet) -> PlatformSet {
  claim every asked: PlatformId { result.has(asked) == (@has(asked) and other.has(asked)) }

  PlatformSet { bits: @bits & other.bits }
}

pub spec fn PlatformSet.is_below(self, count: Int) -> Bool {
  every platform in 0..max_platforms { platform < count or not @has(platform) }
}

// What a slow function waits on.
pub type SlowWork = disk | network
pub SlowWork is Json
pub SlowWork is Row

// `location` is the first that it was given. A build's Locations have any others.
pub data Function { slow: SlowWork?, location: Symbol? }

// An entry is a call that has no caller.
pub data Call { caller: FunctionId?, callee: FunctionId, via: Handoff }

// Everything is sorted, so two uploads that say the same in another order are saved as the same
// bytes, and get the same reports.
pub data CallGraph {
  platforms: List<Name>,
  functions: Map<Symbol, Function>,
  calls: Map<Call, PlatformSet>,
} where platforms.size <= max_platforms and functions.size <= max_functions

pub CallGraph is Bytes

pub fn CallGraph.platform_ids(self) -> List<PlatformId> {
  List.filled_by(@platforms.size, at => PlatformId(at))
}

pub fn CallGraph.platform_named(self, name: Str) -> PlatformId? {
  claim if result is some(platform) {
    platform < @platforms.size and @platforms[platform] == name
  } else {
    not @platforms.any(platform => platform == name)
  }

  PlatformId(try @platforms.find_where(platform => platform == name))
}

pub fn CallGraph.function_named(self, name: Str) -> FunctionId? {
  FunctionId(try @functions.position(name))
}

pub fn CallGraph.entry_named(self, name: Str) -> FunctionId? {
  callee = try @function_named(name)
  if Handoff.all.any(via => @calls.has(Call { caller: none, callee, via })) { callee } else { none }
}

pub fn CallGraph.slow_function_named(self, name: Str) -> FunctionId? {
  if @slow_work_of(name) is none { none } else { @function_named(name) }
}

pub fn CallGraph.slow_work_of(self, function: Str) -> SlowWork? { @functions.get(function)?.slow }

pub spec fn CallGraph.is_slow(self, function: Int) -> Bool {
  0 <= function < @functions.size and @functions.value_at(function).slow is not none
}

pub fn CallGraph.has_call(self, call: Call, platform: PlatformId) -> Bool {
  @calls.get(call) is some(platforms) and platforms.has(platform)
}

test "a set of platforms has just those that were added" (
  added: List<PlatformId>,
  asked: PlatformId,
) {
  var platforms = PlatformSet {}
  for platform in added { platforms.add(platform) }
  expect platforms.has(asked) == added.has(asked)
}
