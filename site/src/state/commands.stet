// The keyboard's shortcuts.
import widgets/shortcuts { Command }
import ./hand { Tool }
import ./workshop

pub type Action = run_or_pause | choose(Tool) | remove | let_go | undo | redo

// As a constant, this would stop the claim in app.stet from being proved.
pub fn commands() -> List<Command<Action>> {
  [
    Command { id: :run_or_pause, label: "Run or pause the week", keys: "r" },
    Command { id: :choose(:move), label: "Move parts", keys: "m" },
    Command { id: :choose(:link), label: "Link parts", keys: "l" },
    Command { id: :choose(:place(:piston)), label: "Place a piston", keys: "1" },
    Command { id: :choose(:place(:ratchet)), label: "Place a ratchet", keys: "2" },
    Command { id: :choose(:place(:shade)), label: "Place a shade", keys: "3" },
    Command { id: :choose(:place(:latch)), label: "Place a latch", keys: "4" },
    Command { id: :remove, label: "Remove the selected part", keys: "delete" },
    Command { id: :let_go, label: "Let go of a part", keys: "escape" },
    Command { id: :undo, label: "Undo a change", keys: "mod+z" },
    Command { id: :redo, label: "Redo a change", keys: "mod+shift+z" },
  ]
}

pub fn perform(chosen: Action, is_repeat: Bool) {
  // A key that's held down acts once, unless it's stepping through the changes.
  if is_repeat and chosen is not (:undo | :redo) { return }
  match chosen {
    :run_or_pause => workshop.run_or_pause()
    :choose(tool) => hand.choose(tool)
    :remove => hand.remove_selected()
    :let_go => hand.select(none)
    :undo => workshop.undo()
    :redo => workshop.redo()
  }
}
