// Fingers on a touch screen, which scroll and zoom the page as well as build.
import test_tabs { BrowserTab, css, open_blank_tab, wait }
import ./app
import ./driver { peg_on_canvas, shows_piston, slider, text_of, thumb }

with test_tabs

type Point = (F64, F64)

fn open_phone(width: Int, tall: Int) -> BrowserTab {
  tab = open_blank_tab()
  tab.add_touch_screen()
  tab.resize(width, tall)
  tab.visit("/")
  tab.set_frame_rate(2)
  tab
}

fn tap_peg(tab: BrowserTab, column: Int, tier: Int) {
  (x, y) = peg_on_canvas(tab, column, tier)
  tab.finger_down(css("canvas"), x, y)
  tab.finger_up()
}

type Pair = pinch | scroll

// It comes down 50 px right of the first, and 30 px up, on whatever is there.
fn land_second_finger(tab: BrowserTab, target: Str, first: Point) {
  (inner, page) = (tab.bounding_box(target), tab.bounding_box(css("main")))
  (x, y) = (inner.x - page.x + first.0, inner.y - page.y + first.1)
  tab.finger_down(css("main"), x + 50.0, y - 30.0, finger: 2)
}

fn use_two_fingers(tab: BrowserTab, target: Str, at: Point, how: Pair, gap: Duration = 0ms) {
  (x, y) = at
  tab.finger_down(target, x, y)
  wait(gap)
  land_second_finger(tab, target, at)
  match how {
    :pinch => {
      tab.finger_move(target, x + 90.0, y - 54.0, finger: 2)
      tab.finger_move(target, x - 25.0, y + 15.0)
    }
    :scroll => for up in [20.0, 40.0, 60.0, 80.0, 100.0, 120.0] {
      tab.finger_move(target, x, y - up)
      tab.finger_move(target, x + 50.0, y - 30.0 - up, finger: 2)
    }
  }

  for finger in 1..=2 { tab.finger_up(finger: finger) }
}

test "two fingers place no piston" {
  set_time_limit(120s)
  tab = open_phone(390, 800)
  tab.tap("Piston")
  use_two_fingers(
    tab,
    css("canvas"),
    peg_on_canvas(tab, -4, 1),
    each(Pair.all),
    gap: each(0ms, 15ms),
  )
  expect text_of(tab, ".spares") == "1 | 1" and tab.is_disabled("Undo")

  tap_peg(tab, -4, 1)
  expect text_of(tab, ".spares") == "0 | 1" and shows_piston(tab, -4, 1)
}

test "a pinch with a loose cable in the hand cuts no link" {
  tab = open_phone(390, 800)
  tab.tap("Link")
  tap_peg(tab, -2, 1)
  use_two_fingers(tab, css("canvas"), peg_on_canvas(tab, -3, 0), :pinch)
  expect tab.is_checked("Ratchet 1") and tab.is_disabled("Undo")
  tab.reload()
  tap_peg(tab, -2, 1)
  expect tab.is_checked("Ratchet 1")
}

// The ways to scroll or zoom. In a late pinch, the first finger has set off before the second
// lands.
type Gesture = two_fingers(Pair) | late_pinch | swipe(F64)

const pairs: List<Gesture> = [:two_fingers(:pinch), :two_fingers(:scroll), :late_pinch]
const swipes: List<Gesture> = [:swipe(-60.0), :swipe(60.0)]

fn make_gesture(tab: BrowserTab, target: Str, at: Point, gesture: Gesture) {
  (x, y) = at
  match gesture {
    :two_fingers(how) => use_two_fingers(tab, target, at, how)
    :late_pinch => {
      tab.finger_down(target, x, y)
      tab.finger_move(target, x - 50.0, y)
      land_second_finger(tab, target, at)
      tab.finger_move(target, x + 90.0, y - 54.0, finger: 2)
      for finger in 1..=2 { tab.finger_up(finger: finger) }
    }
    :swipe(down) => {
      tab.finger_down(target, x, y)
      tab.finger_move(target, x + 5.0, y + down)
      tab.finger_up()
    }
  }
}

type Holding = move | link | loose_cable | piston | ratchet | carried_part

fn take_up(tab: BrowserTab, holding: Holding) {
  tab.tap(match holding {
    :move | :carried_part => "Move"
    :link | :loose_cable => "Link"
    :piston => "Piston"
    :ratchet => "Ratchet"
  })

  if holding is :loose_cable | :carried_part { tap_peg(tab, -2, 1) }
  if holding == :carried_part {
    for key in ["up", "enter"] { tab.press_in(css("canvas"), key) }
  }
}

fn workshop_shown(tab: BrowserTab) -> Text { text_of(tab, ".advice, .inspector h2, .forces") }

test "no scroll or zoom from the picture changes the machine or the hand, whatever is in it" {
  set_time_limit(300s)
  holding = each(Holding.all)
  tab = open_phone(390, 800)

  // These are the piston, the ratchet, an empty peg on each of their tiers, and the rock.
  for i, (column, tier) in [(-2, 1), (-3, 0), (-4, 1), (2, 0), (3, 3)] {
    for gesture in if i < 2 { pairs } else { pairs + swipes } {
      take_up(tab, holding)
      before = workshop_shown(tab)
      make_gesture(tab, css("canvas"), peg_on_canvas(tab, column, tier), gesture)
      expect tab.is_disabled("Undo") and tab.stored_keys(:local) == []

      // Until its second finger lands, a late pinch from a part is a drag, which takes that part
      // up.
      if i >= 2 or gesture != :late_pinch { expect workshop_shown(tab) == before }
    }
  }
}

test "no scroll or zoom from the teeth slider changes the machine" {
  set_time_limit(120s)
  gesture = each(pairs + swipes)
  tab = open_phone(390, 800)
  tap_peg(tab, -3, 0)
  tab.scroll_by(css("canvas"), 0.0, 400.0)
  make_gesture(tab, slider, thumb(tab, 6), gesture)
  expect tab.value(slider) == "3" and text_of(tab, ".forces strong") == "Push 60 N, load 44 N."
  expect tab.is_disabled("Undo")
  if gesture != :late_pinch { expect tab.stored_keys(:local) == [] }
}
