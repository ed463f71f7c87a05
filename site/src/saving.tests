import test_tabs { BrowserTab, css }
import ./app
import ./driver {
  drag_peg, height, open_page, place, run_to_end, set_teeth_at, shows_piston, slider, text_of,
}
import ./machines { build_latched_blinker }

with test_tabs

// Two paraffin pistons side by side, on the first cave's one ratchet.
fn build_team(tab: BrowserTab, teeth_a_stroke: Int) {
  place(tab, "Piston", -3, 1)
  tab.click("Ratchet 1")
  set_teeth_at(tab, -3, teeth_a_stroke)
}

test "a week that falls short says by how much, and wins nothing" {
  tab = open_page()
  expect text_of(tab, ".briefing dd") == "36 teeth | 14 kg | 14 °C | Thursday"
  run_to_end(tab)
  expect text_of(tab, ".verdict p") == "The bucket is 1.5 m short, which is 15 teeth."
  expect tab.count(css(".medal")) == 0
  tab.click("Keep tinkering")
  expect text_of(tab, ".verdict") == ""
}

test "a win is remembered, and a slower one doesn't replace it" {
  tab = open_page()
  build_team(tab, 8)
  tab.click("Run the week")
  expect text_of(tab, ".best") == ""
  tab.click("Skip to the end")
  expect tab.has_text(css(".verdict"), "That wins silver. For gold, have it out by Thursday.")
  tab.type(slider, "6")
  run_to_end(tab)
  expect text_of(tab, ".verdict p").starts_with("Your time is Saturday")

  tab.reload()
  expect text_of(tab, ".best").starts_with("Best: Friday")
  expect tab.count(css(".medal-silver")) == 1 and shows_piston(tab, -3, 1)
}

test "a win counts only for the cave that it was won in" {
  tab = open_page()
  build_latched_blinker(tab)
  run_to_end(tab)
  expect text_of(tab, ".best").starts_with("Best: ") and tab.count(css(".caves .medal")) == 1
  tab.click("First Light")
  expect text_of(tab, ".best") == ""
}

test "each cave has its own machine, traces and undo" {
  tab = open_page()
  build_team(tab, 8)
  run_to_end(tab)
  tab.click("Next cave")
  expect height(tab) == "0.0 m of 9.0 m 0 teeth gained"
  expect tab.is_disabled("Undo") and tab.count(css(".plot")) == 0 and not shows_piston(tab, -3, 1)
  tab.reload()
  expect text_of(tab, ".briefing h2") == "Cloudy Hollow"

  tab.click("Run the week")
  tab.click("Great Deep")
  run_to_end(tab)
  expect text_of(tab, ".verdict p") == "The bucket is 22.0 m short, which is 220 teeth."
}

test "a change in another tab ends this tab's week, and can't be undone from here" {
  (first, second) = (open_page(), open_page())
  drag_peg(first, (-2, 1), (2, 1))
  first.click("Run the week")
  place(second, "Piston", 4, 1)
  expect first.is_visible("Run the week") and first.is_disabled("Undo")
  expect shows_piston(first, 2, 1) and shows_piston(first, 4, 1)
}

test "building goes on when nothing can be saved" {
  tab = open_page()
  tab.set_storage_full(true)
  drag_peg(tab, (-2, 1), (2, 1))
  place(tab, "Piston", 4, 1)
  expect shows_piston(tab, 2, 1) and shows_piston(tab, 4, 1)
}

test "the sound stays off once it's turned off" {
  tab = open_page()
  tab.click("Turn the sound off")
  tab.reload()
  expect tab.is_visible("Turn the sound on")
}
