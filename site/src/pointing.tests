import test_tabs { BrowserTab, css, wait }
import ./app
import ./driver { open_page, peg_on_canvas, place, text_of }

with test_tabs

// Scrolls the page with a key, which leaves the pointer where it is, and gives the canvas's top.
fn scroll_with(tab: BrowserTab, key: Str) -> F64 {
  tab.press(key)
  wait(1s)
  tab.bounding_box(css("canvas")).y
}

test "a click on a piston only selects it, when the page is scrolled down to the summary" {
  tab = open_page()
  tab.resize(1280, 600)
  tab.click("Great Deep")
  for column in 1..=4 { place(tab, "Piston", column, 1) }
  tab.press("escape")

  // One part's panel is shorter than the summary, so selecting it shortens the page.
  scrolled = scroll_with(tab, "end") - scroll_with(tab, "home")
  (x, y) = peg_on_canvas(tab, 3, 1)
  tab.point_at(css("canvas"), x, y + scrolled)
  _ = scroll_with(tab, "end")
  tab.pointer_down()
  tab.pointer_up()
  expect text_of(tab, ".inspector h2") == "Piston 3 Floor, 3 right"
}
