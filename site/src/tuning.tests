import test_tabs { css }
import ./app
import ./driver {
  brightness, click_peg, drag_peg, height, open_page, place, run_to_end, selected, set_teeth_at,
  shows_piston, slider, text_of,
}

with test_tabs

test "five teeth are too many for paraffin, and beeswax manages them" {
  tab = open_page()
  click_peg(tab, -3, 0)
  expect text_of(tab, ".forces") == "Push 60 N, load 44 N. That's enough, once the wax has melted."
  tab.type(slider, "5")
  expect text_of(tab, ".forces.danger strong") == "Push 60 N, load 72 N."

  // It stalls at step 10 of 24, which is two teeth a day.
  run_to_end(tab)
  expect text_of(tab, ".gauges") == "0% out · 14 teeth gained"

  click_peg(tab, -2, 1)
  tab.click("Beeswax")
  expect text_of(tab, ".forces strong") == "Push 78 N, load 72 N."
  tab.click("Run the week")
  tab.type("Time", "1800")
  expect height(tab) == "0.5 m of 3.6 m 5 teeth gained"

  // At noon the edge of the beam leaves it seven of its eight rays.
  expect text_of(tab, ".gauges") == "100% out · 91 °C · 87% sun"
}

test "pistons that are ticked for one ratchet add their push" {
  tab = open_page()
  place(tab, "Piston", -1, 1)
  expect selected(tab) == "Piston 2 Floor, 1 left"
  expect text_of(tab, ".forces") == "It isn't linked to anything yet."
  tab.click("Ratchet 1")
  expect text_of(tab, ".forces")
    == "Push 120 N, load 45 N. That's enough, if the pistons are all hot at once."
}

test "a push that only equals its load isn't called enough" {
  tab = open_page()
  tab.click("The Blinker")
  click_peg(tab, -2, 1)
  tab.click("Soft")
  set_teeth_at(tab, -3, 3)
  expect text_of(tab, ".forces.danger")
    == "Push 36 N, load 36 N. That's too heavy to be sure of a full stroke."
}

test "a shade that's set to fold stands open at first, and keeps that setting when it's moved" {
  tab = open_page()
  tab.click("The Blinker")
  click_peg(tab, -2, 2)

  // The parasol's edge has a red of 125.
  expect brightness(tab, -176, 249) != 125
  tab.click("Folds")
  expect brightness(tab, -176, 249) == 125
  drag_peg(tab, (-2, 2), (-3, 2))
  expect brightness(tab, -176 - 62, 249) == 125
}

test "a part that's removed during a week goes back in the kit" {
  tab = open_page()
  tab.click("Run the week")
  click_peg(tab, -2, 1)
  tab.click("Remove")
  expect text_of(tab, ".spares") == "2 | 1" and text_of(tab, ".inspector") == ""
  expect tab.is_visible("Run the week") and not shows_piston(tab, -2, 1)
}

test "with nothing selected, each linked group is summed up" {
  tab = open_page()
  place(tab, "Piston", 3, 1)
  click_peg(tab, 5, 1)
  expect text_of(tab, ".overview button") == "Piston 1 | Ratchet 1 | Piston 2"
  expect text_of(tab, ".forces strong, .forces.warning")
    == "Push 60 N, load 44 N. | It isn't linked to anything yet."
}

test "a player who does just what the first cave's hint says wins gold" {
  tab = open_page()
  tab.click(css("summary"))
  names_beeswax = tab.has_text(css("details p"), "beeswax")
  place(tab, "Piston", -1, 1)
  place(tab, "Ratchet", -1, 0)
  tab.click("Piston 2")
  for (piston, ratchet) in [(-2, -3), (-1, -1)] {
    click_peg(tab, piston, 1)
    if names_beeswax { tab.click("Beeswax") }
    click_peg(tab, ratchet, 0)
    for teeth in reverse 1..=8 {
      tab.type(slider, "{teeth}")
      if tab.has_text(css(".forces"), "That's enough") { break }
    }
  }

  run_to_end(tab)
  expect tab.has_text(css(".verdict"), "That wins gold.")
}
