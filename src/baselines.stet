// A lead can accept all the routes that one build has, so that only new arrivals fail.
import error
import json { Json }
import sql { Row }
import server/db { Tx }
import server/http { SignedIn }
import server/row
import server/verbs { Verbs }
import ./access { Lead }
import ./apps
import ./builds { SavedGraph }
import ./chains { Baseline }
import ./names { Name, Reason }

pub fn add_routes(edit router: http.Router<Text>) {
  router.change("PUT /apps/:app/baseline", set_baseline)
  router.query("GET /apps/:app/baseline", show_baseline)
  router.change("DELETE /apps/:app/baseline", remove)
}

data NewBaseline is Json { build: Name, reason: Reason }

data ShownBaseline is Json, Row { build: Text, reason: Text, set_by: Text, set_at: Moment }

const shown_columns: Sql = "build, reason, set_by, set_at"

fn set_baseline(lead: Lead, edit tx: Tx, app: Name, new: NewBaseline) -> ShownBaseline {
  app_id = apps.find(edit tx, app)
  _ = builds.find(edit tx, app_id, new.build)
  row.required(tx.execute_one<ShownBaseline>("""
    insert into {access.baseline_for_lead(lead, app_id)} (app_id, build, reason, set_by)
    values ({app_id}, {new.build}, {new.reason}, {lead.name})
    on conflict (app_id) do update set
      build = excluded.build, reason = excluded.reason, set_by = excluded.set_by, set_at = now()
    returning {shown_columns}
    """))
}

fn show_baseline(_: SignedIn<Text>, edit tx: Tx, app: Name) -> ShownBaseline {
  baseline = access.baseline(apps.find(edit tx, app))
  tx.one<ShownBaseline>("select {shown_columns} from {baseline}")
    else fail error.not_found("This app has no baseline.")
}

fn remove(lead: Lead, edit tx: Tx, app: Name) {
  app_id = apps.find(edit tx, app)
  tx.must_change("delete from {access.baseline_for_lead(lead, app_id)} where app_id = {app_id}")
}

// Like any graph, a baseline's is decoded after its transaction.
pub type SavedBaseline { name: Name, saved: SavedGraph }

pub fn SavedBaseline.baseline(self) -> Baseline { Baseline { name: @name, graph: @saved.graph() } }

pub fn load(edit tx: Tx, app_id: Int) -> SavedBaseline? {
  name = try tx.one<Name>("select build from {access.baseline(app_id)}")
  SavedBaseline { name, saved: builds.load(edit tx, app_id, name) }
}
