// What the browser remembers: the cave that was last visited, and each cave's machine and best. For
// those two, today's saves come first, and an older page's save fills in.
import storage
import ../rules/best { Best, sooner }
import ../rules/calendar { Minute }
import ../rules/caves { CaveId }
import ../rules/design { Design }
import ./cave_saves
import ./older_save

live visited = storage.slot("sinkhole.cave", Text(CaveId.first_light.name))

pub fn last_cave() -> CaveId { CaveId.from_name(@visited.value) else :first_light }

pub fn visit(id: CaveId) { @visited.set(id.name) }

// Once a machine has been saved here, the older save's is out of date, even if this one is damaged.
fn saved_machine(id: CaveId) -> Design? {
  match cave_saves.saved_in(id).machine {
    :found(built) => built
    :unreadable => none
    :unsaved => older_save.machine_in(id)
  }
}

pub fn design_for(id: CaveId) -> Design {
  if saved_machine(id) is some(kept) and kept.fits(id.cave.kit) { return kept }
  id.cave.starting_design()
}

pub fn keep_design(id: CaveId, built: Design) { cave_saves.write(id, :machine(built)) }

pub fn best_in(id: CaveId) -> Best? { sooner(cave_saves.saved_in(id).best, older_save.best_in(id)) }

pub fn best_time(id: CaveId) -> Minute? { best_in(id)?.time }

pub fn keep_win(id: CaveId, built: Design, out_at: Minute) {
  // An older page may still be open, and have set a time that this one hasn't heard of.
  older_save.read_again()
  cave_saves.write(id, :win(built, out_at, rival: older_save.best_in(id)))
}
