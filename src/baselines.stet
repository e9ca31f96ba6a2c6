// A lead can accept all the routes that one build has, so that only new arrivals fail.
import error
import json { Json }
import sql { Row }
import server/db { Tx }
import server/http { SignedIn }
import server/row
import server/verbs { Verbs }
import ./access { Lead }
import ./apps
import ./builds { Revision, SavedGraph }
import ./chains { Baseline }
import ./excuses
import ./findings
import ./inputs
import ./names { Name, Reason }

pub fn add_routes(edit router: http.Router<Text>) {
  router.with(builds.graph_limits, large => large.write("PUT /apps/:app/baseline", set_baseline))
  router.query("GET /apps/:app/baseline", show_baseline)
  router.change("DELETE /apps/:app/baseline", remove)
}

data NewBaseline is Json { build: Name, reason: Reason, accept_new: Bool = false }

data ShownBaseline is Json, Row { build: Text, reason: Text, set_by: Text, set_at: Moment }

const shown_columns: Sql = "build, reason, set_by, set_at"

// Checking a move takes too long to do in a transaction. So it's only saved if what the check went
// by still stands, and is otherwise checked again.
fn set_baseline(lead: Lead, request: http.Request, app: Name, new: NewBaseline) -> ShownBaseline {
  loop {
    checked = check_move(request, app, new)
    saved = db.transaction(tx => {
      app_id = apps.find(edit tx, app)
      if new.grounds(edit tx, app_id) is some(now) and not now.follow_from(checked) { return none }
      some(save(edit tx, lead, app_id, new))
    })

    if saved is some(shown) { return shown }
  }
}

// All that decides whether a build is clean. An excuse never changes, so its id is enough.
data Grounds { build: Revision, baseline: Revision, excuses: Set<Int> }

// Returns none if there's nothing to check. Fails with 404 if there's no such build.
fn NewBaseline.grounds(self, edit tx: Tx, app_id: Int) -> Grounds? {
  build = builds.find(edit tx, app_id, @build)
  if @accept_new { return none }

  baseline = builds.find(edit tx, app_id, try build_name(edit tx, app_id))
  Grounds { build, baseline, excuses: excuses.ids(edit tx, app_id) }
}

// More excuses can't make a clean build unclean.
fn Grounds.follow_from(self, checked: Grounds?) -> Bool {
  checked is some(then)
    and @build == then.build
    and @baseline == then.baseline
    and @excuses.has_all(then.excuses)
}

// Returns the grounds on which the build is clean, if it has to be, or fails with 409.
fn check_move(request: http.Request, app: Name, new: NewBaseline) -> Grounds? {
  (grounds, saved) = try db.snapshot(tx => {
    app_id = apps.find(edit tx, app)
    some((try new.grounds(edit tx, app_id), inputs.load(edit tx, app_id, new.build)))
  })

  is_clean = request.compute(() => findings.verdict(saved.graph(), saved.excused()).is_clean)
  if not is_clean {
    fail error.conflict(
      "That build has chains that the baseline doesn't cover. Fix or excuse them, or say accept_new.",
      code: "has_new_chains",
    )
  }

  grounds
}

fn save(edit tx: Tx, lead: Lead, app_id: Int, new: NewBaseline) -> ShownBaseline {
  row.required(tx.execute_one<ShownBaseline>("""
    insert into {access.baseline_for_lead(lead, app_id)} (app_id, build, reason, set_by)
    values ({app_id}, {new.build}, {new.reason}, {lead.name})
    on conflict (app_id) do update set
      build = excluded.build, reason = excluded.reason, set_by = excluded.set_by, set_at = now()
    returning {shown_columns}
    """))
}

fn show_baseline(_: SignedIn<Text>, edit tx: Tx, app: Name) -> ShownBaseline {
  baseline = access.baseline(apps.find(edit tx, app))
  tx.one<ShownBaseline>("select {shown_columns} from {baseline}")
    else fail error.not_found("This app has no baseline.")
}

fn remove(lead: Lead, edit tx: Tx, app: Name) {
  app_id = apps.find(edit tx, app)
  tx.must_change("delete from {access.baseline_for_lead(lead, app_id)} where app_id = {app_id}")
}

// Like any graph, a baseline's is decoded after its transaction.
pub type SavedBaseline { name: Name, saved: SavedGraph }

pub fn SavedBaseline.baseline(self) -> Baseline { Baseline { name: @name, graph: @saved.graph() } }

pub fn load(edit tx: Tx, app_id: Int) -> SavedBaseline? {
  name = try build_name(edit tx, app_id)
  SavedBaseline { name, saved: builds.load(edit tx, app_id, name) }
}

fn build_name(edit tx: Tx, app_id: Int) -> Name? {
  tx.one<Name>("select build from {access.baseline(app_id)}")
}
