// What's kept from one visit to the next.
import test_tabs { css, role }
import ./app
import ./driver {
  bring_back, drag_peg, go_to, height, open_page, place, run_time, run_to_end, set_teeth_at,
  shows_piston, start_over, teeth_at, text_of,
}
import ./machines { build_beeswax_pair, build_team }
import ./saves { stored, todays_save }

with test_tabs

test "the page saves just the text that today's format has" {
  set_time_limit(120s)
  tab = open_page()
  build_beeswax_pair(tab)
  run_to_end(tab)
  start_over(tab)
  tab.click("Ore Pit")
  set_teeth_at(tab, -1, 2)
  tab.click("Turn the sound off")
  expect stored(tab) == todays_save
}

test "a save in today's format opens with its cave, its machines, its best and its sound" {
  set_time_limit(120s)
  tab = open_page(saved: todays_save)
  expect text_of(tab, ".briefing h2") == "Ore Pit" and teeth_at(tab, -1) == "2"
  expect tab.is_visible("Turn the sound on")

  // Start over asks nothing of the cave's own machine.
  go_to(tab, "First Light")
  tab.click("Start over")
  expect not tab.is_visible(role(:dialog)) and teeth_at(tab, -3) == "3"
  expect text_of(tab, ".best") == "Best: Thursday 10:50"
  tab.click(bring_back)
  expect run_time(tab) == "Thursday 10:50"
}

test "each cave has its own machine, traces and undo" {
  tab = open_page()
  build_team(tab, 8)
  run_to_end(tab)
  tab.click("Next cave")
  expect height(tab) == "0.0 m of 9.0 m 0 teeth gained"
  expect tab.is_disabled("Undo") and tab.count(css(".plot")) == 0 and not shows_piston(tab, -3, 1)
  tab.reload()
  expect text_of(tab, ".briefing h2") == "Cloudy Hollow"

  tab.click("Run the week")
  tab.click("Great Deep")
  run_to_end(tab)
  expect text_of(tab, ".verdict p") == "The bucket is 22.0 m short, which is 220 teeth."
}

test "building goes on when nothing can be saved" {
  tab = open_page()
  tab.set_storage_full(true)
  drag_peg(tab, (-2, 1), (2, 1))
  place(tab, "Piston", 4, 1)
  expect shows_piston(tab, 2, 1) and shows_piston(tab, 4, 1)
}

test "the sound stays off once it's turned off" {
  tab = open_page()
  tab.click("Turn the sound off")
  tab.reload()
  expect tab.is_visible("Turn the sound on")
}
