// Saves that have been cut short, edited by hand or made by a page with other rules.
import test_tabs { css }
import ./app
import ./driver { bring_back, go_to, open_page, place, run_time, shows_piston, teeth_at, text_of }
import ./machines { pair_teeth }
import ./saves {
  CaveSave, Entry, Format, beeswax_pair, lone_piston, save_in, slower_pair, store, stored,
  todays_save,
}

with test_tabs

fn with_part(machine: Str, part: Str) -> Text {
  machine.replace(`"parts":[`, `"parts":[` + part + ",")
}

test "a saved machine that the kit couldn't build gives way to the cave's own" {
  set_time_limit(120s)
  format = each(Format.all)
  tab = open_page()
  store(tab, save_in(format, [CaveSave { machine: lone_piston }]))
  expect shows_piston(tab, 3, 1)
  store(tab, save_in(format, [CaveSave { machine: lone_piston.replace(`"tier":1`, `"tier":2`) }]))
  tab.reload()
  expect shows_piston(tab, -2, 1) and not shows_piston(tab, 3, 2)
}

test "a machine with two parts of one name, or on one peg, gives way too, and the best time is kept" {
  set_time_limit(120s)
  twin = each(
    `{"number":1,"device":{"piston":{}},"peg":{"column":4,"tier":1}}`,
    `{"number":2,"device":{"piston":{}},"peg":{"column":3,"tier":1}}`,
  )

  cave = CaveSave { machine: with_part(lone_piston, twin), best_time: "60" }
  tab = open_page()
  store(tab, save_in(each(Format.all), [cave]))
  tab.reload()
  expect shows_piston(tab, -2, 1) and not shows_piston(tab, 3, 1)
  expect text_of(tab, ".best") == "Best: Monday 07:00"
}

test "whatever is wrong with one saved machine or time, every other one is kept" {
  set_time_limit(300s)
  (machine, time) = each(
    (lone_piston.replace(`"column":3`, `"column":7`), "120"),
    (lone_piston.replace(`{}`, `{"wax":"tallow"}`), "120"),
    (lone_piston.replace(`{"piston":{}}`, `{"mirror":2}`), "120"),
    (lone_piston.replace(`"number":1,`, ""), "120"),
    ("null", "120"),
    (lone_piston, "20000"),
    (lone_piston, `"Friday"`),
  )

  saved = save_in(each(Format.all), [
    CaveSave { name: "first_light", machine: lone_piston, best_time: "60" },
    CaveSave { name: "ore_pit", machine, best_time: time },
    CaveSave { name: "blinker", machine: lone_piston, best_time: "180" },
  ])

  tab = open_page(saved: saved + [("sinkhole.cave", `"great_deep"`)])

  // After another save, the damaged text can still be had.
  place(tab, "Piston", 1, 1)
  tab.reload()
  for entry in saved { expect stored(tab).has(entry) }

  for (cave, has_machine, best) in [
    ("First Light", true, "Best: Monday 07:00"),
    ("Ore Pit", machine == lone_piston, if time == "120" { "Best: Monday 08:00" } else { "" }),
    ("The Blinker", true, "Best: Monday 09:00"),
  ] {
    go_to(tab, cave)
    expect (shows_piston(tab, 3, 1), text_of(tab, ".best")) == (has_machine, best)
  }
}

const unreadable_pair = beeswax_pair.replace("beeswax", "tallow")

test "a kept machine that can't be read, be built or make its time is as good as none" {
  set_time_limit(300s)
  latched = with_part(beeswax_pair, `{"number":1,"peg":{"column":6,"tier":1},"device":"latch"}`)
  best_machine = each(unreadable_pair, latched, slower_pair)
  cave = CaveSave { machine: beeswax_pair, best_time: "4610", best_machine }
  tab = open_page(saved: save_in(each(Format.all), [cave]))
  expect text_of(tab, ".best") == "Best: Thursday 10:50" and not tab.is_visible(bring_back)
  expect run_time(tab) == "Thursday 10:50" and tab.is_disabled(bring_back)
}

test "a time that another tab saves outlasts damage to its kept machine" {
  set_time_limit(120s)
  tab = open_page(saved: save_in(:todays, [CaveSave { machine: beeswax_pair }]))
  best_machine = each(unreadable_pair, slower_pair)
  store(tab, save_in(:todays, [CaveSave { best_time: "4610", best_machine }]))
  expect text_of(tab, ".best") == "Best: Thursday 10:50" and not tab.is_visible(bring_back)
  expect run_time(tab) == "Thursday 10:50" and tab.is_disabled(bring_back)
}

test "a kept machine outlasts damage to the cave's other one" {
  set_time_limit(120s)
  cave = CaveSave { machine: "7", best_time: "4610", best_machine: beeswax_pair }
  tab = open_page(saved: save_in(each(Format.all), [cave]))
  tab.click(bring_back)
  expect pair_teeth(tab) == ["5", "5"]
}

test "an unknown cave opens First Light, and a best that's cut short is lost by itself" {
  damage: List<Entry> = [
    ("sinkhole.cave", `"lost_mine"`),
    ("sinkhole.best.first_light", `{"time":46`),
  ]
  tab = open_page(saved: todays_save + damage)
  expect text_of(tab, ".briefing h2") == "First Light"
  expect text_of(tab, ".best") == "" and tab.count(css(".medal")) == 0
  tab.click("Ore Pit")
  expect teeth_at(tab, -1) == "2"
}
