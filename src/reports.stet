// Reports are worked out when they're asked for, so they're never behind the excuses or the
// baseline.
import error
import json { Json }
import url
import server/db
import server/http { SignedIn }
import server/verbs { Verbs }
import ./apps
import ./builds
import ./call_graph { CallGraph, FunctionId, PlatformId }
import ./findings { CauseCount, ChainCount, PlatformVerdict, Wanted }
import ./inputs { SavedInputs }
import ./names { Name, Names, Symbol }
import ./refusals

pub fn add_routes(edit router: http.Router<Text>) {
  router.with(builds.graph_limits, large => {
    large.read("GET /apps/:app/builds/:build/report", show_report)
    large.read("GET /apps/:app/builds/:build/verdict", show_verdict)
  })
}

// This is apart from ReportQuery, where an empty value is the same as none.
data BaselineQuery { baseline: BaselineUse? = none }
BaselineQuery is http.Query { null_is_none = false }

type BaselineUse = ignore

fn BaselineQuery.ignores_baseline(self) -> Bool { @baseline == :ignore }

data ReportQuery is http.Query {
  platform: Name? = none,
  entry: Symbol? = none,
  function: Symbol? = none,
  after: Int? = none,
  limit: CauseCount = 20,
  chains: ChainCount = 3,
}

fn show_report(
  _: SignedIn<Text>,
  request: http.Request,
  app: Name,
  build: Name,
  query: ReportQuery,
  asked: BaselineQuery,
) -> http.Response {
  (saved, saved_locations) = db.snapshot(tx => {
    app_id = apps.find(edit tx, app)
    (
      inputs.load(edit tx, app_id, build, asked.ignores_baseline()),
      builds.load_locations(edit tx, app_id, build),
    )
  })

  http.json(200, request.compute(() => {
    (graph, excused) = (saved.graph(), saved.excused())
    json.encode(
      findings.report(graph, saved_locations.locations(), excused, query.wanted_of(graph))
    )
  }))
}

// A filter that names nothing is refused, since an empty report would pass for good news.
fn ReportQuery.wanted_of(self, graph: CallGraph) -> Wanted {
  // A report is narrowed only as the query says. With no filter, it covers every platform.
  claim if succeeds {
    (if @platform is some(name) {
      result.platforms is [only] and graph.platform_named(name) == only
    } else {
      every platform: PlatformId {
        result.platforms.has(platform) == (platform < graph.platforms.size)
      }
    })
      and result.entry == (if @entry is some(name) { graph.function_named(name) } else { none })
      and result.function
        == (if @function is some(name) { graph.function_named(name) } else { none })
      and result.after == @after
      and result.causes == @limit
      and result.chains == @chains
  }

  var wanted = Wanted {
    platforms: graph.platform_ids(),
    after: @after,
    causes: @limit,
    chains: @chains,
  }

  if @platform is some(name) {
    wanted.platforms = [
      error.check_field("platform", graph.platform_named(name), "isn't one of the build's"),
    ]
  }

  if @entry is some(name) {
    wanted.entry = error.check_field("entry", graph.entry_named(name), "isn't one of the build's")
  }

  if @function is some(name) {
    wanted.function = error.check_field(
      "function",
      graph.slow_function_named(name),
      "isn't a slow function of the build",
    )
  }

  wanted
}

// What a build's pipeline asks, to know whether to fail.
data ShownVerdict {
  is_clean: Bool,
  platforms: List<PlatformVerdict>,
  unused_excuses: List<Int>,
  baseline: Name?,
}

ShownVerdict is Json { writes_null = true }

data VerdictQuery { needs: Names? = none }
VerdictQuery is http.Query { null_is_none = false }

fn show_verdict(
  _: SignedIn<Text>,
  request: http.Request,
  app: Name,
  build: Name,
  query: VerdictQuery,
  asked: BaselineQuery,
) -> http.Response {
  check_verdict_query(request)
  needs = if query.needs is some(listed) { listed.split(',').map(name => Name(name)) } else { [] }
  saved = db.snapshot(
    tx => inputs.load(edit tx, apps.find(edit tx, app), build, asked.ignores_baseline())
  )
  match request.compute(() => judge(saved.graph(), needs, saved)) {
    :verdict(shown) => http.json(200, json.encode(shown))
    :lacks(missing) => refusals.conflict(
      "The build doesn't have these platforms: {missing.join(", ")}",
      "missing_platform",
    )
  }
}

// The server refuses a name that's read and comes twice, but ignores one that isn't read. Then a
// misspelled `needs` would pass a build.
fn check_verdict_query(request: http.Request) {
  (_, query) = request.target().cut('?')
  if url.parse_query(query else "").any(param => param.name[..] is not "needs" | "baseline") {
    fail error.bad_request("A verdict's query can only have needs and baseline.")
  }
}

type Judgment = verdict(ShownVerdict) | lacks(List<Name>)

fn judge(graph: CallGraph, needs: [Name], saved: SavedInputs) -> Judgment {
  // A build gets a verdict just if it has every platform that's needed.
  claim (result is :verdict(_)) == every name in needs { graph.platforms.has(name) }

  // Otherwise, just those that it lacks are named.
  claim every name: Name {
    if result is :lacks(missing) {
      missing.has(name) == (needs.has(name) and not graph.platforms.has(name))
    }
  }

  missing = Set.of(needs.filter(name => not graph.platforms.has(name))).keys()
  if not missing.is_empty() { return :lacks(missing) }

  excused = saved.excused()
  verdict = findings.verdict(graph, excused)
  :verdict(ShownVerdict {
    is_clean: verdict.is_clean,
    platforms: verdict.platforms,
    unused_excuses: saved.excuses_unused_in(graph),
    baseline: excused.baseline?.name,
  })
}
