// A cave's machine, with its own Undo and Redo. No other code can reach the history, so it only
// ever holds what has been this draft's design.
import extra/undo { History }
import ../rules/design { Design }

// `settled` is the design as the last step left it. The two differ only during a drag.
pub type Draft { pub readonly design: Design, settled: Design, history: History<Design> }

pub fn Draft.new(design: Design) -> Draft {
  Draft { design, settled: design, history: History<Design>.new() }
}

pub fn Draft.can_undo(self) -> Bool { @design != @settled or @history.can_undo() }

pub fn Draft.can_redo(self) -> Bool { @design == @settled and @history.can_redo() }

// Changes the design, as part of a step that lasts until `end_step`.
pub fn Draft.extend_step(edit self, take changed: Design) { @design = changed }

// A step that ends where it began is no step, so it leaves Redo as it was.
pub fn Draft.end_step(edit self) {
  if @design != @settled { @history.record(replace(edit @settled, @design)) }
}

pub fn Draft.undo(edit self) -> Bool {
  @end_step()
  is_undone = @history.undo(edit @settled)
  @design = @settled
  is_undone
}

pub fn Draft.redo(edit self) -> Bool {
  @end_step()
  is_redone = @history.redo(edit @settled)
  @design = @settled
  is_redone
}
