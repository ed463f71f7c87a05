// A cave's machine, with its own Undo and Redo. No other code can reach the history, so it only
// ever holds what has been this draft's design.
import extra/undo { History }
import ../rules/design { Design }

pub type Draft { pub readonly design: Design, history: History<Design> }

pub fn Draft.new(design: Design) -> Draft { Draft { design, history: History<Design>.new() } }

pub fn Draft.can_undo(self) -> Bool { @history.can_undo() }

pub fn Draft.can_redo(self) -> Bool { @history.can_redo() }

pub fn Draft.change(edit self, take changed: Design) {
  @history.record(replace(edit @design, changed))
}

pub fn Draft.undo(edit self) -> Bool { @history.undo(edit @design) }

pub fn Draft.redo(edit self) -> Bool { @history.redo(edit @design) }
