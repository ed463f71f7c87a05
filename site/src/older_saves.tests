// The one value in which an older page saved every cave, which today's page still reads.
import test_tabs { css }
import ./app
import ./driver { bring_back, go_to, open_page, run_time, shows_piston, slider, teeth_at, text_of }
import ./machines { pair_teeth, set_pair_teeth }
import ./saves {
  CaveSave, Entry, beeswax_pair, lone_piston, one_line, save_in, slower_pair, store, stored,
}

with test_tabs

// Players have text like this in their browsers, so it mustn't change with the code. First Light
// has its own machine, and the beeswax pair as its best. Ore Pit's ratchet has 2 teeth.
const older_save: Entry = (
  "sinkhole.progress",
  one_line(`
    {"designs":{
    "first_light":{"parts":[
    {"number":1,"peg":{"column":-2,"tier":1},"device":{"piston":{"wax":"paraffin","bore":"slim"}}},
    {"number":1,"peg":{"column":-3,"tier":0},"device":{"ratchet":3}}],
    "links":[{"piston":{"kind":"piston","number":1},"driven":{"kind":"ratchet","number":1}}]},
    "ore_pit":{"parts":[
    {"number":1,"peg":{"column":-2,"tier":1},"device":{"piston":{"wax":"paraffin","bore":"stout"}}},
    {"number":1,"peg":{"column":-1,"tier":0},"device":{"ratchet":2}}],
    "links":[{"piston":{"kind":"piston","number":1},"driven":{"kind":"ratchet","number":1}}]}},
    "best_times":{"first_light":4610},
    "best_designs":{
    "first_light":{"parts":[
    {"number":1,"peg":{"column":-2,"tier":1},"device":{"piston":{"wax":"beeswax","bore":"slim"}}},
    {"number":1,"peg":{"column":-3,"tier":0},"device":{"ratchet":5}},
    {"number":2,"peg":{"column":-1,"tier":1},"device":{"piston":{"wax":"beeswax","bore":"slim"}}},
    {"number":2,"peg":{"column":-1,"tier":0},"device":{"ratchet":5}}],
    "links":[
    {"piston":{"kind":"piston","number":1},"driven":{"kind":"ratchet","number":1}},
    {"piston":{"kind":"piston","number":2},"driven":{"kind":"ratchet","number":2}}]}}}
    `),
)

test "an older save opens with everything, can be built on, and is never written" {
  set_time_limit(120s)
  tab = open_page(saved: [older_save])
  for teeth in ["2", "3"] {
    go_to(tab, "First Light")
    expect text_of(tab, ".overview strong") == "Push 60 N, load 44 N."
    expect text_of(tab, ".best") == "Best: Thursday 10:50"
    tab.click(bring_back)
    expect pair_teeth(tab) == ["5", "5"]
    if teeth == "3" { expect run_time(tab) == "Thursday 10:50" }
    tab.click("Undo")

    tab.click("Ore Pit")
    expect teeth_at(tab, -1) == teeth
    tab.type(slider, "3")
    tab.reload()
  }

  expect stored(tab).has(older_save)
}

test "an older save's time stays, with no button until a run equals it" {
  set_time_limit(120s)
  tab = open_page(saved: save_in(:older, [CaveSave { machine: beeswax_pair, best_time: "4610" }]))
  expect text_of(tab, ".best") == "Best: Thursday 10:50" and tab.count(css(".medal-gold")) == 1
  expect not tab.is_visible(bring_back)
  set_pair_teeth(tab, 4)
  expect run_time(tab) == "Thursday 12:05" and not tab.is_visible(bring_back)
  set_pair_teeth(tab, 5)
  expect run_time(tab) == "Thursday 10:50" and tab.is_disabled(bring_back)
}

test "a sooner time that an older page saves later becomes the best, with its machine" {
  set_time_limit(120s)
  cave = CaveSave { machine: slower_pair }
  tab = open_page(saved: save_in(:older, [cave]))
  expect run_time(tab) == "Thursday 12:05"
  store(tab, save_in(:older, [CaveSave { ..cave, best_time: "4610", best_machine: beeswax_pair }]))
  expect text_of(tab, ".best") == "Best: Thursday 10:50"
  tab.click(bring_back)
  expect pair_teeth(tab) == ["5", "5"]
}

test "a cave's saved machine stands in for an older save's, even if it has to give way itself" {
  set_time_limit(120s)
  sound = lone_piston.replace(`"column":3`, `"column":4`)
  machine = each(sound, sound.replace(`"tier":1`, `"tier":2`), sound.first_bytes(20))
  tab = open_page()
  store(tab, save_in(:older, [CaveSave { machine: lone_piston }]))
  store(tab, save_in(:todays, [CaveSave { machine }]))
  tab.reload()
  expect [-2, 3, 4].filter(it => shows_piston(tab, it, 1))
    == [if machine == sound { 4 } else { -2 }]
}
