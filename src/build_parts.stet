// Each platform's job can send its own part of a build.
part of builds

fn add_part(
  builder: Builder,
  request: http.Request,
  app: Name,
  build: Name,
  body: http.Body,
) -> http.Response {
  sent = request.compute(() => Frozen.of(uploads.parse(body.bytes)))

  // A build's parts take turns, or each one that's saved would waste all the others' merges. This
  // only saves work, since another copy of the server may be adding one too.
  slots.run_when_free("parts of {app}/{build}", () => 1, forever, () => {
    loop {
      if try_part(builder, request, app, build, sent) is some(reply) { return reply }
    }
  }) else fail error.unavailable("the build's other parts took too long")
}

// Merging takes too long to do in a transaction. So this returns none, and saves nothing, if the
// build was started, changed, deleted or made the baseline meanwhile.
fn try_part(
  builder: Builder,
  request: http.Request,
  app: Name,
  build: Name,
  sent: CallGraph,
) -> http.Response? {
  target = db.snapshot(tx => load_target(edit tx, apps.find(edit tx, app), build))
  stored = target.stored else return start_build(builder, request, target, sent)
  outcome = request.compute(() => {
    Frozen.of(merges.add_part(stored.graph.graph(), stored.locations.locations(), sent))
  })

  match outcome {
    :grown(whole, locations) => {
      if target.is_baseline { request.compute(() => check_has_no_route(sent)) }
      grow(builder, request, target, stored.row, whole, locations)
    }
    :retry => http.json(200, json.encode(stored.row))
    :slow_differs(function) => slow_differs(function)
    :has_platform => fail has_platform()
    :over(limit) => fail over(limit)
  }
}

// The build that a part is for, as it was before the merge. `stored` is none if there was none yet.
data Target { app_id: Int, name: Name, is_baseline: Bool, stored: StoredBuild? }

data StoredBuild { row: Build, graph: SavedGraph, locations: SavedLocations }

fn load_target(edit tx: Tx, app_id: Int, name: Name) -> Target {
  found = tx.one<Build>("select {build_columns} from {access.builds(app_id)} where name = {name}")
  stored = found.map(row => StoredBuild {
    row,
    graph: load(edit tx, app_id, name),
    locations: load_locations(edit tx, app_id, name),
  })

  Target { app_id, name, is_baseline: is_baseline(edit tx, app_id, name), stored }
}

// ## Saving

// Returns none if the build has been started meanwhile.
fn start_build(
  builder: Builder,
  request: http.Request,
  target: Target,
  sent: CallGraph,
) -> http.Response? {
  graph = request.compute(() => Frozen.of(encode(sent)))
  started = try db.transaction(tx => insert(edit tx, builder, target.app_id, target.name, graph))
  http.json(201, json.encode(started))
}

// Returns none if the build is no longer `before`, or has been made the baseline meanwhile.
fn grow(
  builder: Builder,
  request: http.Request,
  target: Target,
  before: Build,
  whole: CallGraph,
  locations: Locations,
) -> http.Response? {
  graph = request.compute(() => Frozen.of(encode(whole)))
  places = request.compute(() => Frozen.of(bytes.encode(locations)))
  grown = try db.transaction(tx => {
    if is_baseline(edit tx, target.app_id, target.name) and not target.is_baseline { return none }
    replace_graph(edit tx, builder, target.app_id, before, graph, places)
  })

  http.json(201, json.encode(grown))
}

// Returns none unless the build is still as it was. Each part that's added changes its platforms.
fn replace_graph(
  edit tx: Tx,
  builder: Builder,
  app_id: Int,
  before: Build,
  graph: EncodedGraph,
  locations: List<u8>,
) -> Build? {
  tx.execute_one<Build>("""
    update {access.builds_for_builder(builder, app_id)} set
      platforms = {graph.platforms}::text[], function_count = {graph.function_count},
      call_count = {graph.call_count}, graph = {graph.content}, locations = {locations}
    where id = {before.id} and platforms = {before.platforms}::text[]
    returning {build_columns}
    """)
}

// ## Refusing

// Only a lead can change what the baseline covers, and it would cover any route that's added to its
// build.
fn check_has_no_route(sent: CallGraph) {
  if not findings.verdict(sent, Excused()).is_clean {
    fail error.conflict(
      "That build is the app's baseline, so a part can't add chains to it.",
      code: "is_baseline",
    )
  }
}

fn slow_differs(function: Symbol) -> http.Response {
  refusals.conflict(
    "The part and the build disagree on `slow` for the function {function}",
    "slow_differs",
  )
}

fn has_platform() -> error.Error {
  error.conflict(
    "The build already has one of those platforms, and this part isn't what it has there.",
    code: "has_platform",
  )
}

fn over(limit: merges.Limit) -> error.Error {
  error.bad_request(
    "With that part, the build would have more than {limit.most} {limit.unit}.",
    code: "invalid_build",
  )
}
