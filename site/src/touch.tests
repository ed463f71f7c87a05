// Fingers on a touch screen, which scroll and zoom the page as well as build.
import test_tabs { BrowserTab, css, open_blank_tab, wait }
import ./app
import ./driver { peg_on_canvas, shows_piston, text_of }

with test_tabs

type Point = (F64, F64)

fn open_phone(width: Int, tall: Int) -> BrowserTab {
  tab = open_blank_tab()
  tab.add_touch_screen()
  tab.resize(width, tall)
  tab.visit("/")
  tab.set_frame_rate(2)
  tab
}

fn tap_peg(tab: BrowserTab, column: Int, tier: Int) {
  (x, y) = peg_on_canvas(tab, column, tier)
  tab.finger_down(css("canvas"), x, y)
  tab.finger_up()
}

type Pair = pinch | scroll

// The second finger comes down 50 px right of the first, and 30 px up.
fn use_two_fingers(tab: BrowserTab, target: Str, at: Point, how: Pair, gap: Duration = 0ms) {
  (x, y) = at
  tab.finger_down(target, x, y)
  wait(gap)
  tab.finger_down(target, x + 50.0, y - 30.0, finger: 2)
  match how {
    :pinch => {
      tab.finger_move(target, x + 90.0, y - 54.0, finger: 2)
      tab.finger_move(target, x - 25.0, y + 15.0)
    }
    :scroll => for up in [20.0, 40.0, 60.0, 80.0, 100.0, 120.0] {
      tab.finger_move(target, x, y - up)
      tab.finger_move(target, x + 50.0, y - 30.0 - up, finger: 2)
    }
  }

  for finger in 1..=2 { tab.finger_up(finger: finger) }
}

test "two fingers place no piston" {
  set_time_limit(120s)
  tab = open_phone(390, 800)
  tab.tap("Piston")
  use_two_fingers(
    tab,
    css("canvas"),
    peg_on_canvas(tab, -4, 1),
    each(Pair.all),
    gap: each(0ms, 15ms),
  )
  expect text_of(tab, ".spares") == "1 | 1" and tab.is_disabled("Undo")

  tap_peg(tab, -4, 1)
  expect text_of(tab, ".spares") == "0 | 1" and shows_piston(tab, -4, 1)
}

test "a pinch with a loose cable in the hand cuts no link" {
  tab = open_phone(390, 800)
  tab.tap("Link")
  tap_peg(tab, -2, 1)
  use_two_fingers(tab, css("canvas"), peg_on_canvas(tab, -3, 0), :pinch)
  expect tab.is_checked("Ratchet 1") and tab.is_disabled("Undo")
  tab.reload()
  tap_peg(tab, -2, 1)
  expect tab.is_checked("Ratchet 1")
}
