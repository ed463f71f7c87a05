// The mouse on the picture: what makes a click, and what makes a drag.
import test_tabs { css }
import ./app
import ./driver { open_page, peg_on_canvas, point_at_peg, scroll, selected, shows_piston, text_of }
import ./machines { build_four_pistons }

with test_tabs

test "the left button places a part as it comes down, and the right one places nothing" {
  tab = open_page()
  tab.click("Piston")
  point_at_peg(tab, -4, 1)
  tab.right_click(css("canvas"))
  expect text_of(tab, ".cursor-status") == "Floor, 4 left: empty" and tab.is_disabled("Undo")

  point_at_peg(tab, -4, 1)
  tab.pointer_down()
  expect selected(tab) == "Piston 2 Floor, 4 left" and shows_piston(tab, -4, 1)
}

test "a click on a piston only selects it, when the page is scrolled down to the summary" {
  tab = open_page()
  tab.resize(1280, 600)
  build_four_pistons(tab)

  // One part's panel is shorter than the summary, so selecting it leaves less to scroll to.
  scrolled = scroll(tab, "end").y - scroll(tab, "home").y
  (x, y) = peg_on_canvas(tab, 3, 1)
  tab.point_at(css("canvas"), x, y + scrolled)
  _ = scroll(tab, "end")
  tab.pointer_down()
  tab.pointer_up()
  expect selected(tab) == "Piston 3 Floor, 3 right"
}

// What may come between a press and its release, though the player only meant to click.
type Upset = scrolling | resizing | trembling

test "a click selects the part that was pressed and changes nothing, whatever upsets it" {
  set_time_limit(120s)
  (tool, upset) = (each("Move", "Link", "Piston"), each(Upset.all))
  tab = open_page()
  tab.resize(1280, 630)
  tab.click("Warm Grotto")
  tab.click(tool)

  // It's pressed in a corner of its cell, where the least slip reaches another peg's.
  (x, y) = peg_on_canvas(tab, -2, 1)
  (far_x, far_y) = peg_on_canvas(tab, -1, 0)
  corner = ((x + far_x) / 2.0, (y + far_y) / 2.0)
  tab.point_at(css("canvas"), corner.0 - 2.0, corner.1 - 2.0)
  tab.pointer_down()
  match upset {
    :scrolling => _ = scroll(tab, "end")
    :resizing => tab.resize(1000, 630)
    :trembling => tab.point_at(css("canvas"), corner.0 + 2.0, corner.1 + 2.0)
  }

  tab.pointer_up()
  expect selected(tab) == "Piston 2 Floor, 2 left"
  expect tab.is_disabled("Undo") and text_of(tab, "[data-kind]") == ""
  expect text_of(tab, ".advice").starts_with("Now choose") == (tool == "Link")
}
