// What the browser remembers: the machine in each cave, and how soon each bucket has come out.
import json { Json }
import storage
import ../rules/calendar { Minute }
import ../rules/caves { CaveId }
import ../rules/design { Design }

// Both are keyed by the cave's name.
data Progress { designs: Map<Text, Design> = Map(), best_times: Map<Text, Minute> = Map() }
Progress is Json

live saved = storage.slot("sinkhole.progress", Progress {})
live visited = storage.slot("sinkhole.cave", Text(CaveId.first_light.name))

pub fn last_cave() -> CaveId { CaveId.from_name(@visited.value) else :first_light }

pub fn visit(id: CaveId) { @visited.set(id.name) }

pub fn design_for(id: CaveId) -> Design {
  if @saved.value.designs.get(id.name) is some(kept) and kept.fits(id.cave.kit) { return kept }
  id.cave.starting_design()
}

pub fn keep_design(id: CaveId, built: Design) {
  @saved.change(it => it.designs[id.name] = copy built)
}

pub fn best_time(id: CaveId) -> Minute? { @saved.value.best_times.get(id.name) }

pub fn keep_time(id: CaveId, out_at: Minute) {
  @saved.change(it => it.best_times[id.name] = min(out_at, it.best_times.get(id.name) else out_at))
}
