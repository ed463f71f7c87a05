// What the browser remembers: the machine in each cave, and each cave's best time and machine.
import json { Json }
import storage
import ../rules/best { Best, after_win }
import ../rules/calendar { Minute }
import ../rules/caves { CaveId }
import ../rules/design { Design }

// All are keyed by the cave's name. They share a slot, so a time and its machine are saved
// together.
data Progress {
  designs: Map<Text, Design> = Map(),
  best_times: Map<Text, Minute> = Map(),
  best_designs: Map<Text, Design> = Map(),
}

Progress is Json

fn Progress.best_in(self, id: CaveId) -> Best? {
  Best { time: try @best_times.get(id.name), machine: @best_designs.get(id.name) }
}

// A machine or a time that can't be read is left out, and doesn't take the rest with it.
fn read_progress(text: Str) -> Progress? {
  if json.try_decode<Progress>(text) is some(whole) { return whole }
  parsed = json.parse(text) catch _ { return none }
  Progress {
    designs: readable_entries<Design>(parsed.at("designs")),
    best_times: readable_entries<Minute>(parsed.at("best_times")),
    best_designs: readable_entries<Design>(parsed.at("best_designs")),
  }
}

fn readable_entries<T: Json + Owned>(object: json.Node) -> Map<Text, T> {
  var entries = Map<Text, T>()
  for member in object.as_object() else json.no_members {
    entries[member.name] = member.value.decode<T>() catch _ { continue }
  }

  entries
}

live saved = storage.slot("sinkhole.progress", Progress {}, from_text: read_progress)
live visited = storage.slot("sinkhole.cave", Text(CaveId.first_light.name))

pub fn last_cave() -> CaveId { CaveId.from_name(@visited.value) else :first_light }

pub fn visit(id: CaveId) { @visited.set(id.name) }

pub fn design_for(id: CaveId) -> Design {
  if @saved.value.designs.get(id.name) is some(kept) and kept.fits(id.cave.kit) { return kept }
  id.cave.starting_design()
}

pub fn keep_design(id: CaveId, built: Design) {
  @saved.change(it => it.designs[id.name] = copy built)
}

pub fn best_time(id: CaveId) -> Minute? { @saved.value.best_times.get(id.name) }

pub fn best_in(id: CaveId) -> Best? { @saved.value.best_in(id) }

pub fn keep_win(id: CaveId, built: Design, out_at: Minute) {
  @saved.change(it => {
    best = after_win(it.best_in(id), built, out_at, id.cave)
    it.best_times[id.name] = best.time
    if best.machine is some(machine) { it.best_designs[id.name] = machine }
  })
}
