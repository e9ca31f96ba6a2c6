// What a report or a verdict is worked out from. It's all loaded in one transaction, so that it
// fits together, and decoded afterward, since that takes a while for a large build.
import server/db { Tx }
import ./baselines { SavedBaseline }
import ./builds { SavedGraph }
import ./call_graph { CallGraph }
import ./chains { Excused }
import ./excuses { SavedExcuses }

pub type SavedInputs { build: SavedGraph, excuses: SavedExcuses, baseline: SavedBaseline? }

// Fails with 404 if there's no such build.
pub fn load(edit tx: Tx, app_id: Int, build: Str, ignores_baseline: Bool = false) -> SavedInputs {
  SavedInputs {
    build: builds.load(edit tx, app_id, build),
    excuses: excuses.load(edit tx, app_id),
    baseline: if ignores_baseline { none } else { baselines.load(edit tx, app_id) },
  }
}

pub fn SavedInputs.graph(self) -> CallGraph { @build.graph() }

pub fn SavedInputs.excused(self) -> Excused {
  @excuses.excused(@baseline.map(saved => saved.baseline()))
}

pub fn SavedInputs.excuses_unused_in(self, graph: CallGraph) -> List<Int> {
  @excuses.unused_in(graph)
}
