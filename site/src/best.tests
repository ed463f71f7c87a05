import random
import test_tabs { BrowserTab, css }
import ./app
import ./rules/calendar { week_minutes }
import ./driver {
  bring_back, click_peg, drag_peg, go_to, open_page, place, run_time, run_to_end, selected, slider,
  teeth_at, text_of,
}
import ./machines { build_beeswax_pair, pair_teeth, set_pair_teeth }

with test_tabs

test "the machine that set the best time can be brought back after a reload, and that undone" {
  set_time_limit(120s)
  tab = open_page()
  build_beeswax_pair(tab)
  expect run_time(tab) == "Thursday 10:50" and tab.is_disabled(bring_back)
  set_pair_teeth(tab, 4)
  expect run_time(tab) == "Thursday 12:05" and text_of(tab, ".best") == "Best: Thursday 10:50"

  tab.reload()
  tab.click("Run the week")
  tab.click(bring_back)
  expect tab.is_visible("Run the week") and pair_teeth(tab) == ["5", "5"]
  tab.click("Undo")
  expect pair_teeth(tab) == ["4", "4"]
}

// The beeswax pair, as it was saved before best machines were. Its time is minute 4610.
const beeswax_pair = `{"parts":[`
  + `{"number":1,"peg":{"column":-2,"tier":1},"device":{"piston":{"wax":"beeswax","bore":"slim"}}},`
  + `{"number":1,"peg":{"column":-3,"tier":0},"device":{"ratchet":5}},`
  + `{"number":2,"peg":{"column":-1,"tier":1},"device":{"piston":{"wax":"beeswax","bore":"slim"}}},`
  + `{"number":2,"peg":{"column":-1,"tier":0},"device":{"ratchet":5}}],"links":[`
  + `{"piston":{"kind":"piston","number":1},"driven":{"kind":"ratchet","number":1}},`
  + `{"piston":{"kind":"piston","number":2},"driven":{"kind":"ratchet","number":2}}]}`

const slower = beeswax_pair.replace(`"ratchet":5`, `"ratchet":4`)

fn entry(field: Str, value: Str) -> Text { "\"{field}\":\{\"first_light\":{value}}" }

fn save_of(fields: [Text]) -> Text { "\{{fields.join(",")}}" }

const best_key = "sinkhole.best.first_light"

fn saved_best(time: Str, machine: Str) -> Text { "\{\"time\":{time},\"machine\":{machine}}" }

fn open_save(fields: [Text]) -> BrowserTab {
  open_page(saved: [("sinkhole.progress", save_of(fields))])
}

test "a tie doesn't replace the kept machine, and a better time does" {
  set_time_limit(120s)
  tab = open_save([entry("designs", beeswax_pair)])
  expect run_time(tab) == "Thursday 10:50"
  drag_peg(tab, (-1, 0), (2, 0))
  expect run_time(tab) == "Thursday 10:50"
  tab.click(bring_back)
  expect selected(tab) == "Ratchet 2 Shaft, 1 left"

  drag_peg(tab, (-1, 1), (-3, 1))
  expect run_time(tab) == "Thursday 10:48" and tab.is_disabled(bring_back)
  tab.click("Undo")
  tab.click(bring_back)
  expect selected(tab) == "Piston 2 Floor, 3 left"
}

test "the button is disabled for the same machine, in whatever order it was linked" {
  tab = open_save([entry("designs", beeswax_pair)])
  run_to_end(tab)
  click_peg(tab, -2, 1)
  tab.click("Ratchet 1")
  expect tab.is_enabled(bring_back)
  tab.click("Ratchet 1")
  expect tab.is_disabled(bring_back)
}

test "an older save's time stays, with no button until a run equals it" {
  set_time_limit(120s)
  tab = open_save([entry("designs", beeswax_pair), entry("best_times", "4610")])
  expect text_of(tab, ".best") == "Best: Thursday 10:50" and tab.count(css(".medal-gold")) == 1
  expect not tab.is_visible(bring_back)
  set_pair_teeth(tab, 4)
  expect run_time(tab) == "Thursday 12:05" and not tab.is_visible(bring_back)
  set_pair_teeth(tab, 5)
  expect run_time(tab) == "Thursday 10:50" and tab.is_disabled(bring_back)
}

test "a kept machine that can't be read, be built or make its time is as good as none" {
  set_time_limit(300s)
  spare = `{"number":1,"peg":{"column":6,"tier":1},"device":"latch"},`
  kept = each(
    beeswax_pair.replace("beeswax", "tallow"),
    beeswax_pair.replace(`"parts":[`, `"parts":[` + spare),
    slower,
  )
  tab = open_save([
    entry("designs", beeswax_pair),
    entry("best_times", "4610"),
    entry("best_designs", kept),
  ])
  expect text_of(tab, ".best") == "Best: Thursday 10:50" and not tab.is_visible(bring_back)
  expect run_time(tab) == "Thursday 10:50" and tab.is_disabled(bring_back)
}

test "a cave's saved time outlasts damage to its kept machine" {
  set_time_limit(120s)
  tab = open_save([entry("designs", beeswax_pair)])
  tab.store(
    :local,
    best_key,
    saved_best("4610", each(beeswax_pair.replace("beeswax", "tallow"), slower)),
  )
  expect text_of(tab, ".best") == "Best: Thursday 10:50" and not tab.is_visible(bring_back)
  expect run_time(tab) == "Thursday 10:50" and tab.is_disabled(bring_back)
}

// A piston on the floor, 2 left, that's linked to a ratchet.
fn lone_piston(bore: Str, column: Int, teeth: Int) -> Text {
  `{"parts":[{"number":1,"peg":{"column":-2,"tier":1},"device":{"piston":{"wax":"paraffin",`
    + "\"bore\":\"{bore}\"}}},\{\"number\":1,\"peg\":\{\"column\":{column},\"tier\":0},"
    + "\"device\":\{\"ratchet\":{teeth}}}],\"links\":["
    + `{"piston":{"kind":"piston","number":1},"driven":{"kind":"ratchet","number":1}}]}`
}

test "a save that has all the caves in one value opens with everything, and can be built on" {
  set_time_limit(120s)
  (own, ore) = (lone_piston("slim", -3, 3), lone_piston("stout", -1, 2))
  tab = open_save([
    "\"designs\":\{\"first_light\":{own},\"ore_pit\":{ore}}",
    entry("best_times", "4610"),
    entry("best_designs", beeswax_pair),
  ])

  for teeth in ["2", "3"] {
    go_to(tab, "First Light")
    expect text_of(tab, ".overview strong") == "Push 60 N, load 44 N."
    expect text_of(tab, ".best") == "Best: Thursday 10:50"
    tab.click(bring_back)
    expect pair_teeth(tab) == ["5", "5"]
    if teeth == "3" { expect run_time(tab) == "Thursday 10:50" }
    tab.click("Undo")

    tab.click("Ore Pit")
    expect teeth_at(tab, -1) == teeth
    tab.type(slider, "3")
    tab.reload()
  }
}

test "a sooner time that an older page saves later becomes the best, with its machine" {
  set_time_limit(120s)
  tab = open_save([entry("designs", slower)])
  expect run_time(tab) == "Thursday 12:05"
  older = [
    entry("designs", slower),
    entry("best_times", "4610"),
    entry("best_designs", beeswax_pair),
  ]
  tab.store(:local, "sinkhole.progress", save_of(older))
  expect text_of(tab, ".best") == "Best: Thursday 10:50"
  tab.click(bring_back)
  expect pair_teeth(tab) == ["5", "5"]
}

test "a kept machine outlasts damage to the cave's other one" {
  tab = open_save([
    entry("designs", "7"),
    entry("best_times", "4610"),
    entry("best_designs", beeswax_pair),
  ])
  tab.click(bring_back)
  expect pair_teeth(tab) == ["5", "5"]
}

test "a slower win doesn't replace a best that another tab has set unheard" {
  set_time_limit(120s)
  tab = open_save([entry("designs", slower)])
  tab.click("Run the week")
  older = [
    entry("designs", slower),
    entry("best_times", "4610"),
    entry("best_designs", beeswax_pair),
  ]
  (key, theirs) =
    each((best_key, saved_best("4610", beeswax_pair)), ("sinkhole.progress", save_of(older)))
  tab.store(:local, key, theirs, is_heard: false)
  tab.click("Skip to the end")
  expect text_of(tab, ".best") == "Best: Thursday 10:50"
  tab.click(bring_back)
  expect run_time(tab) == "Thursday 10:50"
}

test "a win under clear skies sets no time and wins no medal, though no cloud was due by then" {
  set_time_limit(120s)
  tab = open_save([entry("designs", beeswax_pair)])
  tab.click("Clear skies")
  expect run_time(tab) == "Thursday 10:50"
  expect text_of(tab, ".verdict p").ends_with("own weather counts for a best time or a medal.")
  expect tab.has_text(css(".verdict"), "Under clear skies")
  expect text_of(tab, ".best") == "" and tab.count(css(".medal")) == 0
  expect tab.stored(:local, "sinkhole.progress") == save_of([entry("designs", beeswax_pair)])
  expect tab.stored_keys(:local) == ["sinkhole.progress"]

  tab.click("Clear skies")
  expect run_time(tab) == "Thursday 10:50" and text_of(tab, ".verdict p").ends_with("wins gold.")
  expect text_of(tab, ".best") == "Best: Thursday 10:50" and tab.count(css(".medal-gold")) == 2
}

test "a sooner time under clear skies leaves the best time, and the machine that makes it" {
  set_time_limit(120s)
  tab = open_page()
  place(tab, "Piston", 4, 1)
  place(tab, "Ratchet", 4, 0)
  tab.click("Piston 2")
  expect run_time(tab) == "Sunday 08:44"
  tab.click("Clear skies")
  expect tab.is_disabled(bring_back)
  drag_peg(tab, (4, 0), (2, 0))
  expect run_time(tab) is some(time) and time.starts_with("Saturday")
  expect text_of(tab, ".best") == "Best: Sunday 08:44"

  tab.click(bring_back)
  expect selected(tab) == "Ratchet 2 Shaft, 4 right" and tab.is_checked("Clear skies")
  tab.click("Clear skies")
  expect run_time(tab) == "Sunday 08:44"
}

fn minute_of(time: Str) -> Int {
  List.filled_by(week_minutes, it => calendar.describe(it)).find(time) else panic("no such time")
}

test "whatever two tabs build and run, either brings back the first machine to make the best time" {
  set_time_limit(300s)
  var rng = random.new(each(0..2))
  tabs = [open_save([entry("designs", beeswax_pair)]), open_page()]
  var column = -1
  var best: (Text, Int, Int)? = none
  for _ in 0..6 {
    (builder, checker) = (tabs[rng.below(2)], tabs[rng.below(2)])
    (teeth, moved_to) = (2 + rng.below(4), 1 + rng.below(6))
    drag_peg(builder, (column, 0), (moved_to, 0))
    column = moved_to
    builder.type(slider, "{teeth}")
    if run_time(builder) is some(time)
        and (best is not some(kept) or minute_of(time) < minute_of(kept.0)) {
      best = (time, teeth, column)
    }

    (best_time, best_teeth, best_column) = best else panic("each of these machines wins")
    expect checker.is_disabled(bring_back) == ((teeth, column) == (best_teeth, best_column))
    if checker.is_enabled(bring_back) { checker.click(bring_back) }
    column = best_column
    expect teeth_at(checker, column) == "{best_teeth}"
    expect run_time(checker) == best_time and text_of(checker, ".best") == "Best: {best_time}"
  }
}
