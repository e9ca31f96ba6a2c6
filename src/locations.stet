// Where each function is in the source, on each platform of a build that was sent in parts.
//
// These are saved beside the build's graph, which has just each function's first location. So a
// graph stays the same as that of one upload, which is what a PUT is compared with.
import bytes { Bytes }
import ./call_graph { CallGraph, PlatformId, PlatformSet }
import ./names { Name, Symbol }

// A location, and the platforms that it was given for.
data Place { location: Symbol, platforms: PlatformSet }

// It only lists the platforms that a build had when it last gained a part. Any other was given the
// graph's own locations, as are all those of one upload.
pub type Locations {
  platforms: List<Name> = [],                // In the order that they came, so ids never change.
  places: Map<Symbol, List<Place>> = Map(),  // By function. Each has a different location.
}
  claim @platforms.size <= call_graph.max_platforms
  claim every _, places in @places {
    every place in places { place.platforms.is_below(@platforms.size) }
  }

pub Locations is Bytes

pub fn Locations.new() -> Locations {
  claim every platform: Name { not result.lists(platform) }

  Locations {}
}

pub spec fn Locations.lists(self, platform: Name) -> Bool { @platforms.has(platform) }

// The location that a function was given for one of the build's platforms.
pub fn Locations.given(self, build: CallGraph, function: Symbol, platform: Name) -> Symbol? {
  id = @platforms.find(platform) else return build.functions.get(function)?.location
  @location_on(function, PlatformId(id))
}

fn Locations.location_on(self, function: Symbol, platform: PlatformId) -> Symbol? {
  location_in(try @places.get(function), platform)
}

fn location_in(places: [Place], platform: PlatformId) -> Symbol? {
  places.first_where(place => place.platforms.has(platform))?.location
}

// Gives a graph's locations for those of its platforms that aren't listed yet.
pub fn Locations.add(edit self, graph: CallGraph) {
  claim every platform: Name {
    @lists(platform) == ((old self).lists(platform) or graph.platforms.has(platform))
  }

  // Each new platform has just the graph's locations, and the others keep theirs.
  claim every function: Symbol, platform: Name, build: CallGraph {
    if @lists(platform) {
      @given(build, function, platform)
        == if (old self).lists(platform) {
          (old self).given(build, function, platform)
        } else {
          graph.functions.get(function)?.location
        }
    }
  }

  spec count = @platforms.size
  var added = PlatformSet {}
  for at, name in graph.platforms {
    invariant count <= @platforms.size <= call_graph.max_platforms
      and @platforms[..count] == (old self).platforms
    invariant every id: PlatformId { added.has(id) == (count <= id < @platforms.size) }
    invariant every platform: Name {
      @lists(platform) == ((old self).lists(platform) or graph.platforms[..at].has(platform))
    }

    if @platforms.has(name) { continue }
    added.add(PlatformId(@platforms.size))
    @platforms.push(name)
  }

  if added == PlatformSet {} { return }
  for name, function in graph.functions {
    invariant every _, places in @places {
      every place in places { place.platforms.is_below(@platforms.size) }
    }

    invariant every other: Symbol, id: PlatformId {
      @location_on(other, id)
        == if added.has(id) and not _rest.has(other) {
          graph.functions.get(other)?.location
        } else {
          (old self).location_on(other, id)
        }
    }

    location = function.location else continue
    add_place(edit @places.get_or_insert(name, []), location, added)
  }
}

fn add_place(edit places: List<Place>, location: Symbol, platforms: PlatformSet) {
  claim every id: PlatformId {
    if not platforms.has(id) {
      location_in(places, id) == location_in(old places, id)
    } else if location_in(old places, id) is none {
      location_in(places, id) == location
    }
  }

  if places.find_where(place => place.location == location) is some(at) {
    places[at].platforms.add_all(platforms)
  } else {
    places.push(Place { location, platforms })
  }
}

// Adds up something of each function's different locations.
pub fn Locations.sum(self, f: fn(Symbol) -> Int) -> Int {
  var total = 0
  for _, places in @places { total += places.sum(place => f(place.location)) }
  total
}

// It's the location of the first of the platforms that was given one, or else the function's first.
pub spec fn Locations.call_for(
  self,
  location: Symbol?,
  build: CallGraph,
  function: Symbol,
  platforms: [Name],
) -> Bool {
  opaque

  (every at, platform in platforms {
    if @given(build, function, platform) is some(own)
        and every earlier in platforms[..at] { @given(build, function, earlier) is none } {
      location == own
    }
  })
    and if (every platform in platforms { @given(build, function, platform) is none }) {
      location == build.functions.get(function)?.location
    }
}

// What a step shows, in a chain that's on these platforms.
pub fn Locations.shown(self, build: CallGraph, function: Symbol, platforms: [Name]) -> Symbol? {
  claim @call_for(result, build, function, platforms)

  // It's never another platform's, if one of these was given its own.
  claim if (any platform in platforms { @given(build, function, platform) is not none }) {
    result is not none and any platform in platforms { @given(build, function, platform) == result }
  }

  for platform in platforms {
    if @given(build, function, platform) is some(location) { return location }
  }

  build.functions[function].location
}
