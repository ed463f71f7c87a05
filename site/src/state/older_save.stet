// The one value in which an older page saved every cave. It's still read, but never written.
import json { Json }
import storage
import ../rules/best { Best }
import ../rules/calendar { Minute }
import ../rules/caves { CaveId }
import ../rules/design { Design }

// Each of these is keyed by the cave's name.
data OlderSave {
  designs: Map<Text, Design> = Map(),
  best_times: Map<Text, Minute> = Map(),
  best_designs: Map<Text, Design> = Map(),
}

OlderSave is Json

live slot = storage.slot("sinkhole.progress", OlderSave {}, from_text: read_save)

pub fn machine_in(id: CaveId) -> Design? { @slot.value.designs.get(id.name) }

pub fn best_in(id: CaveId) -> Best? {
  time = try @slot.value.best_times.get(id.name)
  Best { time, machine: @slot.value.best_designs.get(id.name) }
}

pub fn read_again() { @slot.read_again() }

// A machine or a time that can't be read is left out, and doesn't take the rest with it.
fn read_save(text: Str) -> OlderSave? {
  if json.try_decode<OlderSave>(text) is some(whole) { return whole }
  parsed = json.parse(text) catch _ { return none }
  OlderSave {
    designs: readable_entries<Design>(parsed.at("designs")),
    best_times: readable_entries<Minute>(parsed.at("best_times")),
    best_designs: readable_entries<Design>(parsed.at("best_designs")),
  }
}

fn readable_entries<T: Json + Owned>(object: json.Node) -> Map<Text, T> {
  var entries = Map<Text, T>()
  for member in object.as_object() else json.no_members {
    entries[member.name] = member.value.decode<T>() catch _ { continue }
  }

  entries
}
