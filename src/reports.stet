// Reports are worked out when they're asked for, so they're never behind the excuses.
import error
import json { Json }
import server/db
import server/http { SignedIn }
import server/verbs { Verbs }
import ./apps
import ./builds { SavedGraph }
import ./call_graph { CallGraph, FunctionId, PlatformId }
import ./excuses { SavedExcuses }
import ./findings { CauseCount, ChainCount, PlatformVerdict, Wanted }
import ./names { Name, Symbol }

pub fn add_routes(edit router: http.Router<Text>) {
  router.with(builds.graph_limits, large => {
    large.read("GET /apps/:app/builds/:build/report", show_report)
    large.read("GET /apps/:app/builds/:build/verdict", show_verdict)
  })
}

fn load(app: Name, build: Name) -> (SavedGraph, SavedExcuses) {
  db.snapshot(tx => {
    app_id = apps.find(edit tx, app)
    (builds.load(edit tx, app_id, build), excuses.load(edit tx, app_id))
  })
}

data ReportQuery is http.Query {
  platform: Name? = none,
  entry: Symbol? = none,
  function: Symbol? = none,
  after: Int? = none,
  limit: CauseCount = 20,
  chains: ChainCount = 3,
}

fn show_report(
  _: SignedIn<Text>,
  request: http.Request,
  app: Name,
  build: Name,
  query: ReportQuery,
) -> http.Response {
  (saved_graph, saved_excuses) = load(app, build)
  http.json(200, request.compute(() => {
    graph = saved_graph.graph()
    json.encode(findings.report(graph, saved_excuses.excused(), query.wanted_of(graph)))
  }))
}

// A filter that names nothing is refused, since an empty report would pass for good news.
fn ReportQuery.wanted_of(self, graph: CallGraph) -> Wanted {
  // A report is narrowed only as the query says. With no filter, it covers every platform.
  claim if succeeds {
    (if @platform is some(name) {
      result.platforms is [only] and graph.platform_named(name) == only
    } else {
      every platform: PlatformId {
        result.platforms.has(platform) == (platform < graph.platforms.size)
      }
    })
      and result.entry == (if @entry is some(name) { graph.function_named(name) } else { none })
      and result.function
        == (if @function is some(name) { graph.function_named(name) } else { none })
      and result.after == @after
      and result.causes == @limit
      and result.chains == @chains
  }

  var wanted = Wanted {
    platforms: graph.platform_ids(),
    after: @after,
    causes: @limit,
    chains: @chains,
  }

  if @platform is some(name) {
    wanted.platforms = [
      error.check_field("platform", graph.platform_named(name), "isn't one of the build's"),
    ]
  }

  if @entry is some(name) {
    wanted.entry = error.check_field("entry", graph.entry_named(name), "isn't one of the build's")
  }

  if @function is some(name) {
    wanted.function = error.check_field(
      "function",
      graph.slow_function_named(name),
      "isn't a slow function of the build",
    )
  }

  wanted
}

// What a build's pipeline asks, to know whether to fail.
data ShownVerdict is Json {
  is_clean: Bool,
  platforms: List<PlatformVerdict>,
  unused_excuses: List<Int>,
}

fn show_verdict(_: SignedIn<Text>, request: http.Request, app: Name, build: Name) -> ShownVerdict {
  (saved_graph, saved_excuses) = load(app, build)
  request.compute(() => {
    graph = saved_graph.graph()
    verdict = findings.verdict(graph, saved_excuses.excused())
    ShownVerdict {
      is_clean: verdict.is_clean,
      platforms: verdict.platforms,
      unused_excuses: saved_excuses.unused_in(graph),
    }
  })
}
