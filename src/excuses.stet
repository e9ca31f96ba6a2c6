// Leads excuse chains that they know of. An excuse holds for all of its app's builds.
import error
import json { Json }
import sql { Row }
import server/db { Page, Tx }
import server/http { Created, SignedIn }
import server/owned
import server/row
import server/verbs { Verbs }
import ./access { Lead }
import ./apps
import ./builds
import ./call_graph { CallGraph, SlowWork }
import ./chains { Baseline, Chain, Excused, Step }
import ./names { Name, Reason }
import ./uploads

pub fn add_routes(edit router: http.Router<Text>) {
  // A chain can be sent just as a report shows it, with its threads and locations, so it may be as
  // large as its build. Every field that matters is required, so a misspelled one is still refused.
  router.with(
    http.Options {
      ..builds.graph_limits,
      max_body: uploads.max_bytes,
      ignores_unknown_names: true,
    },
    large => { large.write("POST /apps/:app/excuses", add_excuse) },
  )

  // One page may have all of an app's steps, which takes about the default's whole CPU time.
  router.with(builds.graph_limits, large => large.query("GET /apps/:app/excuses", list_excuses))
  router.change("DELETE /apps/:app/excuses/:id", withdraw)
}

// Each report reads all of an app's excuses.
const max_excuses = 20_000
const max_step_bytes = 32 << 20

data NewExcuse is Json { build: Name, platforms: List<Name>, steps: List<Step>, reason: Reason }

type SavedSteps = distinct List<Step>
SavedSteps is Json { is_saved = true }

data Excuse is Json, Row {
  id: Int,
  steps: json.AsText<SavedSteps>,
  slow: SlowWork,
  platforms: List<Text>,
  reason: Text,
  build: Text,
  excused_by: Text,
  excused_at: Moment,
}

fn add_excuse(lead: Lead, request: http.Request, app: Name, new: NewExcuse) -> Created<Excuse> {
  saved = db.snapshot(tx => builds.load(edit tx, apps.find(edit tx, app), new.build))
  slow = request.compute(() => new.slow_work_in(saved.graph()))
  steps = json.AsText(SavedSteps(new.steps))
  platforms = Set.of(new.platforms).keys().sorted()

  db.transaction(tx => {
    app_id = apps.find(edit tx, app)
    excuses = access.excuses_for_lead(lead, app_id)

    // With two excuses for one chain, withdrawing either would seem to do nothing.
    earlier = tx.one<Int>("""
      select id from {excuses}
      where steps = {steps} and slow = {slow} and platforms && {platforms}::text[]
      order by id limit 1
      """)
    if earlier is some(id) {
      fail error.conflict(
        "Excuse {id} already covers that chain on one of those platforms.",
        code: "already_excused",
      )
    }

    added = row.required(tx.execute_one<Excuse>("""
      insert into {excuses} (app_id, steps, slow, platforms, reason, build, excused_by)
      values ({app_id}, {steps}, {slow}, {platforms}::text[], {new.reason}, {new.build}, {lead.name})
      returning *
      """))
    check_quota(edit tx, app_id)
    Created(added)
  })
}

spec fn NewExcuse.is_real(self, slow: SlowWork, graph: CallGraph) -> Bool {
  @platforms.size > 0
    and every name in @platforms { Chain { steps: @steps, slow }.is_route_on(name, graph) }
}

// Only a chain that's really there can be excused, so that a slip in an excuse is noticed, and none
// lies in wait for a chain that has yet to arrive.
fn NewExcuse.slow_work_in(self, graph: CallGraph) -> SlowWork {
  // What's accepted is a route on each of the platforms.
  claim if succeeds { @is_real(result, graph) }

  // No such route is refused.
  claim every slow: SlowWork {
    if @is_real(slow, graph) { succeeds and result == slow }
  }

  if @platforms.is_empty() {
    fail error.with_field(error.bad_request("can't be empty"), "platforms")
  }

  last = @steps.last() else fail not_offending()
  chain = Chain { steps: @steps, slow: graph.slow_work_of(last.function) else fail not_offending() }
  for name in Set.of(@platforms) {
    platform = graph.platform_named(name) else fail not_offending()
    if not chain.can_freeze(graph, platform) { fail not_offending() }
  }

  if chain.has_loop() {
    fail error.new(
      422,
      "That chain goes round a recursion. Excuse it without the loop, as a report shows it.",
      code: "has_loop",
    )
  }

  chain.slow
}

fn not_offending() -> error.Error {
  error.new(
    422,
    "That isn't a chain that can freeze the build's window on each of those platforms.",
    code: "not_offending",
  )
}

data Usage is Row { excuses: Int, step_bytes: Int }

fn check_quota(edit tx: Tx, app_id: Int) {
  used = row.required(tx.one<Usage>("""
    select count(*) as excuses, coalesce(sum(octet_length(steps)), 0) as step_bytes
    from {access.excuses(app_id)}
    """))
  if used.excuses > max_excuses or used.step_bytes > max_step_bytes {
    fail error.conflict(
      "This app has no room for more excuses. Withdraw some first.",
      code: "too_many_excuses",
    )
  }
}

fn list_excuses(
  _: SignedIn<Text>,
  edit tx: Tx,
  app: Name,
  paging: owned.Wanted<100>,
) -> Page<Excuse> {
  excuses = access.excuses(apps.find(edit tx, app))
  tx.page<Excuse>(excuses, "id", paging.page())
}

fn withdraw(lead: Lead, edit tx: Tx, app: Name, id: Int) {
  excuses = access.excuses_for_lead(lead, apps.find(edit tx, app))
  tx.must_change("delete from {excuses} where id = {id}")
}

data SavedExcuse is Row { id: Int, steps: Text, slow: SlowWork, platforms: List<Text> }

// An app's excuses as they're saved. Like a graph, they're decoded after their transaction.
pub type SavedExcuses { rows: List<SavedExcuse> }

pub fn load(edit tx: Tx, app_id: Int) -> SavedExcuses {
  SavedExcuses {
    rows: tx.all<SavedExcuse>(
      "select id, steps, slow, platforms from {access.excuses(app_id)} order by id"
    ),
  }
}

pub fn ids(edit tx: Tx, app_id: Int) -> Set<Int> {
  Set.of(tx.all<Int>("select id from {access.excuses(app_id)}"))
}

fn SavedExcuse.chain(self) -> Chain {
  steps = json.decode_saved<SavedSteps>(@steps) catch _ {
    panic("saved steps were encoded by `add_excuse`")
  }

  Chain { steps: steps.value, slow: @slow }
}

pub fn SavedExcuses.excused(self, take baseline: Baseline?) -> Excused {
  // A chain is excused on a platform if one of the rows says so, or if it's a route there in the
  // baseline, and not otherwise.
  claim every chain: Chain, platform: Text {
    result.covers(chain, platform)
      == ((any saved in @rows { saved.chain() == chain and saved.platforms.has(platform) })
        or (old baseline is some(accepted) and chain.is_route_on(platform, accepted.graph)))
  }

  claim identical(result.baseline, old baseline)

  var excused = Excused()
  for saved in @rows {
    chain = saved.chain()
    spec before = excused
    for count, platform in saved.platforms {
      invariant every other: Chain, name: Text {
        excused.lists(other, name)
          == (before.lists(other, name) or (other == chain and saved.platforms[..count].has(name)))
      }

      excused.add(chain, platform)
    }
  }

  excused.baseline = baseline
  excused
}

// The excuses that cover nothing in a build. They'd hide their chain if it came back, so a lead may
// want to withdraw them.
pub fn SavedExcuses.unused_in(self, graph: CallGraph) -> List<Int> {
  claim every id: Int {
    result.has(id) == any saved in @rows { saved.id == id and not saved.is_used_in(graph) }
  }

  @rows.filter_map(saved => if saved.is_used_in(graph) { none } else { saved.id })
}

fn SavedExcuse.is_used_in(self, graph: CallGraph) -> Bool {
  // It's used if its chain is a route on at least one of its platforms.
  claim result == any name in @platforms { @chain().is_route_on(name, graph) }

  chain = @chain()
  @platforms.any(name => chain.is_found_on(name, graph))
}
