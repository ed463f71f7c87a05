// What's kept from one visit to the next.
import test_tabs { css }
import ./app
import ./driver { drag_peg, height, open_page, place, run_to_end, shows_piston, text_of }
import ./machines { build_team }

with test_tabs

test "each cave has its own machine, traces and undo" {
  tab = open_page()
  build_team(tab, 8)
  run_to_end(tab)
  tab.click("Next cave")
  expect height(tab) == "0.0 m of 9.0 m 0 teeth gained"
  expect tab.is_disabled("Undo") and tab.count(css(".plot")) == 0 and not shows_piston(tab, -3, 1)
  tab.reload()
  expect text_of(tab, ".briefing h2") == "Cloudy Hollow"

  tab.click("Run the week")
  tab.click("Great Deep")
  run_to_end(tab)
  expect text_of(tab, ".verdict p") == "The bucket is 22.0 m short, which is 220 teeth."
}

test "building goes on when nothing can be saved" {
  tab = open_page()
  tab.set_storage_full(true)
  drag_peg(tab, (-2, 1), (2, 1))
  place(tab, "Piston", 4, 1)
  expect shows_piston(tab, 2, 1) and shows_piston(tab, 4, 1)
}

test "the sound stays off once it's turned off" {
  tab = open_page()
  tab.click("Turn the sound off")
  tab.reload()
  expect tab.is_visible("Turn the sound on")
}
