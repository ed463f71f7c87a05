// The inventor's hand: the tool that's in it, where it's pointing, and what it has picked up.
import widgets/toasts
import ../rules/design { Refusal }
import ../rules/part { Kind, Part, PartId }
import ../rules/peg { Peg, all_pegs }
import ./playback
import ./workshop

pub type Tool = move | link | place(Kind)

pub var tool = Tool.move
pub var cursor: Peg? = none
var selected_id: PartId? = none

// Whether the selected part is being carried, or with the link tool, has a cable drawn out of it.
var is_holding = false

pub live selected: Part? = if @selected_id is some(id) { workshop.design.part(id) } else { none }
pub live held: Part? = if @is_holding { @selected } else { none }

// A tool is never in the hand without a part to place, whatever has changed the machine.
tested claim @tool is not :place(kind) or workshop.spares(kind) > 0

// The pegs on which the hand could now put down a part, or fasten a cable.
pub live targets = all_pegs(workshop.cave.kit.top_tier).filter(peg => is_target(peg))

fn is_target(peg: Peg) -> Bool {
  there = workshop.design.part_at(peg)
  match (@tool, @held) {
    (:link, none) => there is not none
    (:link, some(part)) => there is some(other) and part.id().kind.can_link_to(other.id().kind)
    (_, some(part)) => there is none and workshop.cave.kit.has_place(part.id().kind, peg)
    (:place(kind), none) => there is none and workshop.cave.kit.has_place(kind, peg)
    (:move, none) => false
  }
}

pub fn choose(chosen: Tool) {
  if chosen is :place(kind) and workshop.spares(kind) == 0 {
    toasts.show(Refusal.none_left.message, kind: :warning)
    return
  }

  @tool = chosen
  stop_holding()
  if chosen != :move { playback.stop() }
}

// Selecting a part puts away the week's card, which may lie over the part's panel.
pub fn select(id: PartId?) {
  @selected_id = id
  stop_holding()
  if id is not none { playback.put_card_away() }
}

pub fn remove_selected() {
  part = @selected else return
  select(none)
  workshop.remove(part.id())
}

// The part stays where it was, and stays selected.
pub fn stop_holding() { @is_holding = false }

pub fn drop_spent_tool() {
  if @tool is :place(kind) and workshop.spares(kind) == 0 { @tool = :move }
}

pub fn point_at(peg: Peg?) { @cursor = peg }

// Moves the cursor by a peg. If there's no cursor yet, it appears at the selected part.
pub fn step(right: Int, up: Int) {
  @cursor = match @cursor {
    some(peg) => peg.neighbor(right, up, workshop.cave.kit.top_tier) else peg
    none => @selected?.peg else Peg { column: -1, tier: 1 }
  }
}

// Puts down whatever is held, or else picks up or places a part.
pub fn press() {
  there = if @cursor is some(peg) { workshop.design.part_at(peg) } else { none }
  if @held is some(part) {
    // A press on any part puts the card away, so the held one is selected afresh.
    if there is not none { select(part.id()) }
    return put_down(part)
  }

  peg = @cursor else return select(none)
  if there is some(part) {
    select(part.id())
    @is_holding = true
  } else if @tool is :place(kind) {
    workshop.place(kind, peg)
    select(workshop.design.part_at(peg)?.id())
  } else {
    select(none)
  }
}

// Ends a drag. After a mere click, a cable stays in the hand for a second click to fasten.
pub fn release() {
  part = @held else return
  if @tool != :link or @cursor != part.peg { put_down(part) }
}

fn put_down(part: Part) {
  stop_holding()
  peg = @cursor else return
  if peg == part.peg { return }
  if @tool != :link { return workshop.move(part.id(), peg) }
  if workshop.design.part_at(peg) is some(other) { workshop.toggle_link(part.id(), other.id()) }
}
