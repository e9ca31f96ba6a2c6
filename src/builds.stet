// Builds upload their call graphs, whole or in parts. A build only changes by gaining platforms.
part build_parts

import bytes
import error
import json { Json }
import sql { Row }
import server/db { Page, Tx }
import server/http { SignedIn }
import server/owned
import server/slots
import server/verbs { Verbs }
import ./access { Builder }
import ./apps
import ./call_graph { CallGraph }
import ./chains { Excused }
import ./findings
import ./locations { Locations }
import ./merges
import ./names { Name, Symbol }
import ./refusals
import ./uploads

// For a route that works on a whole graph. The long work is in `compute`, but just sending the
// largest graph to the database, or reading it back, takes more CPU time than the default allows.
pub const graph_limits = http.Options { cpu: 5s, memory: 2 << 30, time_limit: 2m }

pub fn add_routes(edit router: http.Router<Text>) {
  router.with(http.Options { ..graph_limits, max_body: uploads.max_bytes }, large => {
    large.write("PUT /apps/:app/builds/:build", upload)
    large.write("POST /apps/:app/builds/:build/parts", add_part)
  })

  router.query("GET /apps/:app/builds", list_builds)
  router.change("DELETE /apps/:app/builds/:build", remove)
}

data Build is Json, Row {
  id: Int,
  name: Text,
  platforms: List<Text>,
  function_count: Int,
  call_count: Int,
  uploaded_by: Text,
  uploaded_at: Moment,
}

const build_columns: Sql =
  "id, name, platforms, function_count, call_count, uploaded_by, uploaded_at"

// A graph is only ever read whole, so it's saved as one value and not as a row for each call.
data EncodedGraph { platforms: List<Text>, function_count: Int, call_count: Int, content: List<u8> }

fn encode(graph: CallGraph) -> EncodedGraph {
  EncodedGraph {
    platforms: graph.platforms.map(name => Text(name)),
    function_count: graph.functions.size,
    call_count: graph.calls.count((call, _) => call.caller is not none),
    content: bytes.encode(graph),
  }
}

// Sending the same graph again is harmless, so a build can retry.
fn upload(
  builder: Builder,
  request: http.Request,
  app: Name,
  build: Name,
  body: http.Body,
) -> http.Response {
  graph = request.compute(() => Frozen.of(encode(uploads.parse(body.bytes))))
  db.transaction(tx => {
    app_id = apps.find(edit tx, app)
    added = insert(edit tx, builder, app_id, build, graph)
    if added is some(new) { return http.json(201, json.encode(new)) }

    builds = access.builds(app_id)
    same = tx.one<Build>(
      "select {build_columns} from {builds} where name = {build} and graph = {graph.content}"
    ) else fail error.conflict("That build was uploaded with other calls.", code: "name_taken")
    http.json(200, json.encode(same))
  })
}

// Returns none if there's already a build of that name.
fn insert(edit tx: Tx, builder: Builder, app_id: Int, build: Name, graph: EncodedGraph) -> Build? {
  builds = access.builds_for_builder(builder, app_id)
  tx.execute_one<Build>("""
    insert into {builds} (app_id, name, platforms, function_count, call_count, uploaded_by, graph)
    values ({app_id}, {build}, {graph.platforms}::text[], {graph.function_count},
      {graph.call_count}, {builder.name}, {graph.content})
    on conflict (app_id, name) do nothing returning {build_columns}
    """)
}

// The newest come first.
fn list_builds(
  _: SignedIn<Text>,
  edit tx: Tx,
  app: Name,
  paging: owned.Wanted<100>,
) -> Page<Build> {
  builds = access.builds(apps.find(edit tx, app))
  rows: sql.Rows<Build> = "select {build_columns} from {builds}"
  tx.page<Build>(rows, "id desc", paging.page())
}

fn remove(builder: Builder, edit tx: Tx, app: Name, build: Name) {
  app_id = apps.find(edit tx, app)
  if is_baseline(edit tx, app_id, build) {
    fail error.conflict("That build is the app's baseline.", code: "is_baseline")
  }

  tx.must_change("delete from {access.builds_for_builder(builder, app_id)} where name = {build}")
}

fn is_baseline(edit tx: Tx, app_id: Int, build: Name) -> Bool {
  tx.one<Text>("select build from {access.baseline(app_id)}") == build
}

// Two builds with the same revision have the same graph. A name can be used again once it's free,
// but not an id, and each part that's added brings a platform.
pub data Revision is Row { id: Int, platforms: List<Text> }

// Fails with 404 if there's no such build.
pub fn find(edit tx: Tx, app_id: Int, build: Str) -> Revision {
  tx.one<Revision>("select id, platforms from {access.builds(app_id)} where name = {build}")
    else fail error.not_found("There's no such build.")
}

// A graph as it's saved. Decoding a large one takes a while, so that's done after its transaction.
pub type SavedGraph { content: List<u8> }

pub fn SavedGraph.graph(self) -> CallGraph {
  bytes.try_decode<CallGraph>(@content) else panic("a saved graph was made by `encode`")
}

// Fails with 404 if there's no such build.
pub fn load(edit tx: Tx, app_id: Int, build: Str) -> SavedGraph {
  content = tx.one<List<u8>>("select graph from {access.builds(app_id)} where name = {build}")
    else fail error.not_found("There's no such build.")
  SavedGraph { content }
}

// Only a build that has gained a part has any.
pub type SavedLocations { content: List<u8>? }

pub fn SavedLocations.locations(self) -> Locations {
  bytes.try_decode<Locations>(@content else return Locations())
    else panic("saved locations were encoded by `grow`")
}

pub fn load_locations(edit tx: Tx, app_id: Int, build: Str) -> SavedLocations {
  SavedLocations {
    content: tx.one<List<u8>>(
      "select locations from {access.builds(app_id)} where name = {build} and locations is not null"
    ),
  }
}
