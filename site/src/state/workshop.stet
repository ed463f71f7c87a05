// The cave that's open, and the machine that's being built in it.
import widgets/dialog
import widgets/toasts
import ../rules/caves { CaveId }
import ../rules/design { Design, Refusal }
import ../rules/part { Device, Kind, PartId }
import ../rules/peg { Peg }
import ../rules/week
import ./draft { Draft }
import ./hand
import ./playback
import ./progress

pub var cave_id = progress.last_cave()

// There's one for each cave, in the caves' order.
var drafts = CaveId.all.map(id => Draft(progress.design_for(id)))

// This isn't saved, so it's this tab's alone.
pub var has_clear_skies = false

pub live cave = @cave_id.cave
pub live site = @cave.site_with(@has_clear_skies)
pub live design = @drafts[Int(@cave_id)].design
pub live can_undo = @drafts[Int(@cave_id)].can_undo()
pub live can_redo = @drafts[Int(@cave_id)].can_redo()

// Trying the best machine takes a week's run, so it's only done again when `best` changes.
live best = progress.best_in(@cave_id)
pub live best_machine: Design? = if @best is some(best) { best.usable_machine(@cave) } else { none }

// The machine as it's shown now: cold while it's being built, and otherwise as the week has it.
pub live frame = match playback.run {
  some(run) if playback.phase != :building => run.frames[playback.minute]
  else => week.at_rest(@design, @site)
}

// The frame's readings are drawn on this design's parts, so it has to be from a week of this
// design, in the weather that's drawn.
tested claim playback.phase == :building
  or (playback.run is some(run) and run.design == @design and run.site == @site)

pub fn open(id: CaveId) {
  if id == @cave_id { return }
  @cave_id = id
  @has_clear_skies = false
  progress.visit(id)
  clear_bench()
}

// A week has the same weather throughout, so a change ends it.
pub fn set_clear_skies(is_on: Bool) {
  @has_clear_skies = is_on
  playback.stop()
}

live saved_designs = CaveId.all.map(id => progress.design_for(id))

task follow_other_tabs {
  restart on @saved_designs

  for i, saved in @saved_designs {
    if saved == @drafts[i].design { continue }
    @drafts[i] = Draft(saved)
    if i == Int(@cave_id) { clear_bench() }
  }
}

// Puts away the week and the tools, when another machine takes the place of the one on show.
fn clear_bench() {
  playback.forget()
  hand.choose(:move)
  hand.select(none)
  hand.point_at(none)
}

pub fn run_or_pause() {
  match playback.phase {
    :building | :over => {
      hand.choose(:move)
      playback.start(@design, @cave_id, @site)
    }
    :playing => playback.pause()
    :paused => playback.resume()
  }
}

pub fn spares(kind: Kind) -> Int { @design.spares(kind, @cave.kit) }

pub fn place(kind: Kind, peg: Peg) {
  kit = @cave.kit
  change(it => _ = it.place(kind.usual, peg, kit))
}

pub fn move(id: PartId, peg: Peg) {
  kit = @cave.kit
  change(it => it.move(id, peg, kit))
}

pub fn adjust(number: Int, device: Device) {
  kit = @cave.kit
  change(it => it.adjust(number, device, kit))
}

// A slider goes through many settings, which are all one step until `end_step`.
pub fn slide(number: Int, device: Device) {
  kit = @cave.kit
  extend_step(it => it.adjust(number, device, kit))
}

pub fn end_step() { @drafts[Int(@cave_id)].end_step() }

pub fn remove(id: PartId) { change(it => it.remove(id)) }

pub fn toggle_link(a: PartId, b: PartId) { change(it => it.toggle_link(a, b)) }

pub action ask_to_start_over() {
  skip if running

  if @design.is_same_as(@cave.starting_design()) { return }
  is_agreed = await dialog.confirm(
    "Start over?",
    detail: "Your machine will give way to the one that this cave began with. Undo can bring it back until the page is reloaded.",
    accept: "Yes, start over",
    is_destructive: true,
  )

  if is_agreed { start_over() }
}

pub fn start_over() {
  starter = @cave.starting_design()
  change(it => it = copy starter)
}

pub fn bring_back_best() {
  machine = @best_machine else return
  change(it => it = copy machine)
}

pub fn undo() {
  if @drafts[Int(@cave_id)].undo() { after_change() }
}

pub fn redo() {
  if @drafts[Int(@cave_id)].redo() { after_change() }
}

fn change(make_change: fn(edit Design) fails Refusal) {
  end_step()
  extend_step(make_change)
  end_step()
}

fn extend_step(make_change: fn(edit Design) fails Refusal) {
  var changed = @design
  make_change(edit changed) catch refusal {
    toasts.show(refusal.message, kind: :warning)
    return
  }

  if changed == @design { return }
  @drafts[Int(@cave_id)].extend_step(changed)
  after_change()
}

// A week belongs to one machine, so any change ends it.
fn after_change() {
  playback.stop()
  hand.stop_holding()
  hand.drop_spent_tool()
  progress.keep_design(@cave_id, @design)
}
