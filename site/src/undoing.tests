import random
import test_tabs { BrowserTab, css, role }
import ./app
import ./driver {
  bring_back, click_peg, clock, hold_slider, nudge_and_undo, open_page, place, run_to_end, slider,
  start_over, text_of,
}

with test_tabs

fn pistons(tab: BrowserTab) -> Int { tab.count(css(".overview button", showing: "Piston")) }

test "Start over asks first, and can be undone after a visit to another cave" {
  tab = open_page()
  tab.click("Ore Pit")
  tab.click("Start over")
  expect not tab.is_visible(role(:dialog)) and tab.is_disabled("Undo")

  for column in [-3, -1] { place(tab, "Piston", column, 1) }
  tab.press("escape")
  tab.click("Start over")
  expect tab.is_visible(role(:dialog))
  tab.click("Cancel")
  expect pistons(tab) == 3
  start_over(tab)
  expect pistons(tab) == 1

  tab.click("First Light")
  expect tab.is_disabled("Undo")
  tab.click("Ore Pit")
  tab.click("Undo")
  expect pistons(tab) == 3
  tab.click("Redo")
  expect pistons(tab) == 1
}

test "cancelling Start over leaves the machine, Undo, Redo and the week alone" {
  tab = open_page()
  for (kind, tier) in [("Piston", 1), ("Ratchet", 0)] { place(tab, kind, 3, tier) }
  tab.click("Undo")
  tab.click("Run the week")
  tab.type("Time", "9000")
  before = tab.screen()
  tab.click("Start over")
  if each(true, false) { tab.click("Cancel") } else { tab.press("escape") }
  expect tab.screen() == before and clock(tab).starts_with("Wednesday")
}

test "Start over asks nothing when the first machine has been put together again" {
  tab = open_page()
  click_peg(tab, -2, 1)
  tab.click("Remove")
  place(tab, "Piston", -2, 1)
  tab.click("Start over")
  tab.click("Cancel")
  tab.click("Ratchet 1")
  tab.click("Run the week")
  tab.click("Start over")
  expect not tab.is_visible(role(:dialog)) and tab.is_visible("Pause")
}

fn drag_slider(tab: BrowserTab, settings: [Int]) {
  hold_slider(tab, settings)
  tab.pointer_up()
}

test "a drag of the teeth slider is one step, or none if it ends where it began" {
  tab = open_page()
  tab.click("Ratchet 1")
  drag_slider(tab, [3, 4, 5, 6, 7, 8])
  tab.click("Undo")
  expect tab.value(slider) == "3" and tab.is_disabled("Undo")
  tab.click("Redo")
  expect tab.value(slider) == "8"
  drag_slider(tab, [8, 7, 6, 5, 6, 7, 8])
  tab.click("Undo")
  expect tab.value(slider) == "3"
}

test "a drag that ends where it began leaves Redo as it was" {
  tab = open_page()
  tab.click("Ratchet 1")
  drag_slider(tab, [3, 6])
  tab.click("Undo")
  drag_slider(tab, [3, 1, 3])
  expect tab.is_disabled("Undo")
  tab.click("Redo")
  expect tab.value(slider) == "6"
}

test "however the mouse's drag ends, it's one step, and each arrow key after it is another" {
  set_time_limit(120s)
  is_let_go = each(false, true)
  tab = open_page()
  click_peg(tab, -3, 0)
  hold_slider(tab, [3, 4, 5, 6])
  if is_let_go { tab.press("escape") }
  tab.pointer_up()
  if is_let_go { click_peg(tab, -3, 0) }
  expect nudge_and_undo(tab) == ["7", "6", "3"]
}

// Each of these starts with one group, whose push and load tell both its cave and its teeth.
table Sample | title: Str    | column: Int | teeth: Int | push: Int | kg: Int | parts: Int {
  light      | "First Light" | -3          | 3          | 60        | 14      | 2
  ore        | "Ore Pit"     | -1          | 5          | 120       | 50      | 2
  blinker    | "The Blinker" | -3          | 4          | 60        | 11      | 3
}

// A plain model of a cave's Undo and Redo, in which a machine is just its ratchet's teeth.
data Model { teeth: Int, past: List<Int> = [], future: List<Int> = [] }

fn Model.change(edit self, teeth: Int) {
  if teeth == @teeth { return }
  self = Model { teeth, past: @past + [@teeth] }
}

// Presses an arrow key on the ratchet's slider, and gives the teeth that it should then have.
fn nudge(tab: BrowserTab, cave: Sample, teeth: Int) -> Int {
  click_peg(tab, cave.column, 0)
  tab.press_in(slider, if teeth < 8 { "right" } else { "left" })
  if teeth < 8 { teeth + 1 } else { 7 }
}

type Step =
  | visit
  | tune
  | drag
  | undo
  | redo
  | start_over
  | tune_elsewhere
  | tune_and_undo_elsewhere

const steps: List<Step> = Step.all + [:visit, :visit, :tune, :drag, :undo, :undo, :redo]

test "Undo and Redo go through just the changes of the cave on show, whatever two tabs do" {
  set_time_limit(300s)
  var rng = random.new(each(0..3))
  (tab, other) = (open_page(), open_page())
  var models: List<Model> = Sample.all.map(it => Model { teeth: it.teeth })
  var shown = Sample.light
  for _ in 0..45 {
    (step, cave) = (steps[rng.below(steps.size)], Sample.all[rng.below(Sample.all.size)])
    if step == :visit { shown = cave }
    is_elsewhere = step is :tune_elsewhere | :tune_and_undo_elsewhere
    edit model = models[Int(if is_elsewhere { cave } else { shown })]
    match step {
      :visit => tab.click(cave.title)
      :tune => model.change(nudge(tab, shown, model.teeth))
      :drag => {
        path = [
          model.teeth,
          1 + rng.below(8),
          if rng.chance(0.3) { model.teeth } else { 1 + rng.below(8) },
        ]
        click_peg(tab, shown.column, 0)
        drag_slider(tab, path)
        model.change(path[2])
      }
      :undo => {
        tab.press("ctrl+z")
        if model.past.pop() is some(teeth) { model.future.push(replace(edit model.teeth, teeth)) }
      }
      :redo => {
        tab.press("ctrl+shift+z")
        if model.future.pop() is some(teeth) { model.past.push(replace(edit model.teeth, teeth)) }
      }
      :start_over => {
        if model.teeth == shown.teeth { tab.click("Start over") } else { start_over(tab) }
        model.change(shown.teeth)
      }
      :tune_elsewhere => {
        other.click(cave.title)
        model = Model { teeth: nudge(other, cave, model.teeth) }
      }
      :tune_and_undo_elsewhere => {
        other.click(cave.title)
        _ = nudge(other, cave, model.teeth)
        other.click("Undo")
        model = Model { teeth: model.teeth }
      }
    }

    expected = models[Int(shown)]
    load = shown.kg * expected.teeth + shown.parts
    expect text_of(tab, ".forces strong") == "Push {shown.push} N, load {load} N."
    expect tab.is_disabled("Undo") == expected.past.is_empty()
    expect tab.is_disabled("Redo") == expected.future.is_empty()
  }
}

fn chosen_tool(tab: BrowserTab) -> Text? {
  tab.attribute(css(".tool[aria-pressed=true]"), "aria-label")
}

test "the tool becomes Move when Undo takes its last spare" {
  tab = open_page()
  tab.click("Ore Pit")
  click_peg(tab, -1, 0)
  tab.click("Remove")
  tab.click("Ratchet")
  expect chosen_tool(tab) == "Ratchet"
  tab.click("Undo")
  expect tab.is_visible("Ratchet 1") and chosen_tool(tab) == "Move"
}

test "whatever brings a part back, its tool becomes Move, and a tool that has spares stays" {
  set_time_limit(300s)
  (button, tool) = (each("Undo", "Redo", "Start over", bring_back), each("Ratchet", "Piston"))
  tab = open_page()
  tab.click("Ore Pit")
  for column in [-3, -1] {
    place(tab, "Piston", column, 1)
    tab.click("Stout")
    tab.click("Ratchet 1")
  }

  if button == bring_back { run_to_end(tab) }
  for (column, tier) in [(-3, 1), (-1, 0)] {
    click_peg(tab, column, tier)
    tab.click("Remove")
  }

  if button == "Redo" {
    place(tab, "Ratchet", 2, 0)
    tab.click("Undo")
  }

  tab.click(tool)
  if button == "Start over" { start_over(tab) } else { tab.click(button) }
  has_spares = tool == "Piston" and button != bring_back
  expect chosen_tool(tab) == if has_spares { tool } else { "Move" }
}
