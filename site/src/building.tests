import test_tabs { wait }
import ./app
import ./driver {
  click_peg, clock, drag_peg, height, open_page, place, run_to_end, shows_piston, start_over,
  text_of,
}

with test_tabs

test "a second piston and ratchet lift nothing until they're linked" {
  tab = open_page()
  expect text_of(tab, ".spares") == "1 | 1"
  place(tab, "Piston", -4, 1)
  expect text_of(tab, ".spares") == "0 | 1" and tab.is_disabled("Piston")
  place(tab, "Ratchet", -5, 0)
  run_to_end(tab)
  expect height(tab) == "2.1 m of 3.6 m 21 teeth gained"

  tab.click("Link")
  drag_peg(tab, (-4, 1), (-5, 0))
  run_to_end(tab)
  expect height(tab) == "3.6 m of 3.6 m 36 teeth gained"
}

test "two clicks work as a drag does, and linking again unlinks" {
  tab = open_page()
  tab.click("Link")
  click_peg(tab, -3, 0)
  expect text_of(tab, ".advice") == "Now choose a circled part for the cable's other end."
  click_peg(tab, -2, 1)
  run_to_end(tab)
  expect height(tab) == "0.0 m of 3.6 m 0 teeth gained"
}

test "a move can be undone and redone, and so can starting over" {
  tab = open_page()
  drag_peg(tab, (-2, 1), (4, 1))
  expect shows_piston(tab, 4, 1) and not shows_piston(tab, -2, 1)
  tab.click("Undo")
  expect shows_piston(tab, -2, 1) and tab.is_disabled("Undo")
  tab.click("Redo")
  start_over(tab)
  expect shows_piston(tab, -2, 1)
  tab.click("Undo")
  expect shows_piston(tab, 4, 1)
}

test "a mistake is explained, and changes nothing" {
  tab = open_page()
  place(tab, "Ratchet", 3, 1)
  expect tab.is_visible(
    "Ratchets go on the shaft under the floor, and everything else goes above it."
  )
  drag_peg(tab, (-2, 1), (0, 3))
  expect tab.is_disabled("Undo")

  place(tab, "Piston", 3, 1)
  drag_peg(tab, (3, 1), (-2, 1))
  expect tab.is_visible("There's already a part on that peg.")
  tab.click("Link")
  drag_peg(tab, (3, 1), (-2, 1))
  expect tab.is_visible("A link joins a piston to a ratchet, a shade or a latch.")
  tab.click("Undo")
  expect tab.is_disabled("Undo")
}

test "a part can be looked at during a week, but moving it ends the week" {
  tab = open_page()
  tab.click("Run the week")
  wait(5s)
  click_peg(tab, -2, 1)
  expect tab.is_visible("Pause")
  drag_peg(tab, (-2, 1), (1, 1))
  expect clock(tab) == "Building Sun at 10:00"
}

test "undoing a change ends the week, and so do redoing it and starting over" {
  tab = open_page()
  drag_peg(tab, (-2, 1), (4, 1))
  for button in ["Undo", "Redo", "Start over"] {
    tab.click("Run the week")
    expect clock(tab).starts_with("Monday")
    if button == "Start over" { start_over(tab) } else { tab.click(button) }
    expect clock(tab) == "Building Sun at 10:00"
  }
}
