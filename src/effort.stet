// Counts the work that one graph's searches have done, and says when they turn to another method.
//
// A search begins in the plainest way, since most are over before anything cleverer would pay for
// itself. As the work mounts up:
// 1. The graph's gates are found, to rule out dead ends at a glance (gates.stet).
// 2. All of its paths are listed, if they're few, and then no more is searched (listings.stet).
// 3. If they're many, the branches share surveys (surveys.stet), and a busy node's hops are tried a
//    few at a time (crowds.stet).
// Apart from those, a branch that's slow to find a new hop gets a flood (new_ways.stet).
//
// Every method is exact, so a number here can't make an answer wrong. It can change how long that
// takes, and which of two equally short paths is found first.

// ## When each method begins

// Work is measured in the time that it takes to copy a hop, or to pass it in a scan.
pub data Schedule {
  gates_after: Int,    // In hops searched.
  listing_after: Int,  // In work.
  surveys_after: Int,  // In work.
  work_between_surveys: Int,
  crowd_size: Int,  // A node with so many hops is busy.
}

// To look a hop up in a set or a map takes this much work.
const lookup_work = 16

// Most searches are over before they've done this much, which takes a few hundredths of a second.
const cheap_work = 4_000_000

// A larger graph is allowed this many scans more, since any search of it takes a few.
const cheap_scans = 4

// The gates and each survey wait until the searches have cost about as much as they would.
const gate_lookups_per_node = 8
const survey_scans = 32

// With fewer hops than this, it's as quick to give each branch a list of them all.
const busy_hop_count = 16

fn usual_schedule(node_count: Size, hop_count: Size) -> Schedule {
  scan_work = node_count + hop_count
  costly_work = cheap_work + cheap_scans * scan_work
  Schedule {
    gates_after: gate_lookups_per_node * node_count,
    listing_after: costly_work,
    surveys_after: costly_work,
    work_between_surveys: survey_scans * scan_work,
    crowd_size: busy_hop_count,
  }
}

pub type Effort {
  pub schedule: Schedule,  // A test changes this to choose its methods.
  node_count: Size,
  hop_count: Size,
  pub readonly searched_hops: Int = 0,  // By searches for a way round a tail, or by a new hop.
  other_work: Int = 0,
  surveyed_at: Int = 0,  // The work that had been done when the last survey was made.
}

pub fn Effort.new(node_count: Size, hop_count: Size) -> Effort {
  Effort { schedule: usual_schedule(node_count, hop_count), node_count, hop_count }
}

fn Effort.work(self) -> Int { lookup_work * @searched_hops + @other_work }

// Gates only shorten searches, so other work doesn't count toward them.
pub fn Effort.calls_for_gates(self) -> Bool { @searched_hops > @schedule.gates_after }

pub fn Effort.calls_for_listing(self) -> Bool { @work() > @schedule.listing_after }

pub fn Effort.calls_for_surveys(self) -> Bool { @work() > @schedule.surveys_after }

pub fn Effort.calls_for_another_survey(self) -> Bool {
  @work() - @surveyed_at > @schedule.work_between_surveys
}

// A crowd needs a survey to rank its hops.
pub fn Effort.calls_for_crowd(self, hop_count: Size) -> Bool {
  hop_count >= @schedule.crowd_size and @calls_for_surveys()
}

// ## One branch's search for a new hop
// `spent` is how many hops have been searched for that branch so far.

// A branch gets a flood once it has searched one in this many of the graph's hops.
const flood_after_one_in = 16

// A flood passes this many hops in the time that a search takes for one.
const flood_speedup = 4

pub fn Effort.calls_for_flood(self, spent: Int) -> Bool { spent > @hop_count / flood_after_one_in }

// Each try may search a few times as many hops as all those before it, so that a branch is only put
// off a few times.
const first_try_hops = 100
const retry_growth = 3

// The count of `searched_hops` past which the branch's next try may stop.
pub fn Effort.end_of_next_try(self, spent: Int) -> Int {
  @searched_hops + retry_growth * spent + first_try_hops
}

// ## Counting

pub fn Effort.count_search(edit self, hop_count: Int) { @searched_hops += hop_count }

pub fn Effort.count_copies(edit self, hop_count: Int) { @other_work += hop_count }

pub fn Effort.count_lookups(edit self, hop_count: Int) { @other_work += lookup_work * hop_count }

// A scan passes each of the graph's nodes and hops.
pub fn Effort.count_scan(edit self) { @other_work += @node_count + @hop_count }

// A flood does a search's job, so it brings the gates nearer too.
pub fn Effort.count_flood(edit self) {
  @searched_hops += @hop_count / flood_speedup
  @other_work += @node_count
}

pub fn Effort.note_survey(edit self) { @surveyed_at = @work() }
