// Fingers on a touch screen, which scroll and zoom the page as well as build.
import random
import test_tabs { BrowserTab, css, wait }
import ./app
import ./rules/peg { Peg }
import ./driver {
  Point, click_peg, height, hold_slider, nudge_and_undo, open_page, peg_on_canvas, place,
  run_to_end, selected, shows_piston, slider, text_of, thumb,
}

with test_tabs

const phone = (390, 800)

// A finger's place is kept in the window's pixels, since the page may scroll under it.
fn in_window(tab: BrowserTab, target: Str, at: Point) -> Point {
  box = tab.bounding_box(target)
  (box.x + at.0, box.y + at.1)
}

fn peg_in_window(tab: BrowserTab, column: Int, tier: Int) -> Point {
  in_window(tab, css("canvas"), peg_on_canvas(tab, column, tier))
}

fn land(tab: BrowserTab, at: Point, finger: Int = 1) {
  page = tab.bounding_box(css("main"))
  tab.finger_down(css("main"), at.0 - page.x, at.1 - page.y, finger: finger)
}

fn slide_to(tab: BrowserTab, at: Point, finger: Int = 1) {
  page = tab.bounding_box(css("main"))
  tab.finger_move(css("main"), at.0 - page.x, at.1 - page.y, finger: finger)
}

fn tap_peg(tab: BrowserTab, column: Int, tier: Int) {
  land(tab, peg_in_window(tab, column, tier))
  tab.finger_up()
}

test "a finger that's held on a peg places nothing until it lifts" {
  tab = open_page(touch_screen: phone)
  tab.tap("Piston")
  land(tab, peg_in_window(tab, -4, 1))
  wait(2s)
  expect text_of(tab, ".cursor-status") == "Floor, 4 left: empty" and tab.is_disabled("Undo")
  tab.finger_up()
  expect selected(tab) == "Piston 2 Floor, 4 left"
}

type Pair = pinch | scroll

fn use_two_fingers(tab: BrowserTab, at: Point, how: Pair, gap: Duration = 0ms) {
  (x, y) = at
  land(tab, at)
  wait(gap)
  land(tab, (x + 50.0, y - 30.0), finger: 2)
  match how {
    :pinch => {
      slide_to(tab, (x + 90.0, y - 54.0), finger: 2)
      slide_to(tab, (x - 25.0, y + 15.0))
    }
    :scroll => for up in [40.0, 80.0, 120.0] {
      slide_to(tab, (x, y - up))
      slide_to(tab, (x + 50.0, y - 30.0 - up), finger: 2)
    }
  }

  for finger in 1..=2 { tab.finger_up(finger: finger) }
}

test "two fingers place no piston" {
  set_time_limit(120s)
  tab = open_page(touch_screen: phone)
  tab.tap("Piston")
  use_two_fingers(tab, peg_in_window(tab, -4, 1), each(Pair.all), gap: each(0ms, 15ms))
  expect text_of(tab, ".spares") == "1 | 1" and tab.is_disabled("Undo")

  tap_peg(tab, -4, 1)
  expect selected(tab) == "Piston 2 Floor, 4 left"
}

test "a pinch with a loose cable in the hand cuts no link" {
  tab = open_page(touch_screen: phone)
  tab.tap("Link")
  tap_peg(tab, -2, 1)
  use_two_fingers(tab, peg_in_window(tab, -3, 0), :pinch)
  expect tab.is_checked("Ratchet 1") and tab.is_disabled("Undo")
  tab.reload()
  tap_peg(tab, -2, 1)
  expect tab.is_checked("Ratchet 1")
}

test "a tap that slips a little still places a part, and fastens a loose cable, where it landed" {
  tab = open_page(touch_screen: phone)
  for (tool, column, tier, slip) in [
    ("Piston", -4, 1, 13.0), ("Link", -4, 1, 0.0), ("", -3, 0, 9.0),
  ] {
    if tool != "" { tab.tap(tool) }
    (x, y) = peg_in_window(tab, column, tier)
    land(tab, (x, y))
    slide_to(tab, (x + slip, y))
    tab.finger_up()
  }

  expect selected(tab) == "Piston 2 Floor, 4 left" and tab.is_checked("Ratchet 1")
}

test "a finger that trembles off a part's peg only taps it, unless it has already set off" {
  has_set_off = each(false, true)
  tab = open_page(touch_screen: phone)
  ((x, y), (next_x, _)) = (peg_in_window(tab, -2, 1), peg_in_window(tab, -1, 1))
  edge = (x + next_x) / 2.0
  land(tab, (edge - 2.0, y))
  if has_set_off { slide_to(tab, (edge - 10.0, y)) }
  slide_to(tab, (edge + 2.0, y))
  tab.finger_up()
  expect selected(tab) == "Piston 1 Floor, {if has_set_off { 1 } else { 2 }} left"
}

// The ways to scroll or zoom. In a late pinch, the first finger has set off before the second
// lands.
type Gesture = two_fingers(Pair) | late_pinch | swipe(F64)

const pairs: List<Gesture> = [:two_fingers(:pinch), :two_fingers(:scroll), :late_pinch]
const swipes: List<Gesture> = [:swipe(-60.0), :swipe(60.0)]

fn make_gesture(tab: BrowserTab, at: Point, gesture: Gesture) {
  (x, y) = at
  match gesture {
    :two_fingers(how) => use_two_fingers(tab, at, how)
    :late_pinch => {
      land(tab, at)
      slide_to(tab, (x - 50.0, y))
      land(tab, (x + 50.0, y - 30.0), finger: 2)
      slide_to(tab, (x + 90.0, y - 54.0), finger: 2)
      for finger in 1..=2 { tab.finger_up(finger: finger) }
    }
    :swipe(down) => {
      land(tab, at)
      slide_to(tab, (x + 5.0, y + down))
      tab.finger_up()
    }
  }
}

type Holding = move | link | loose_cable | piston | ratchet | carried_part

fn take_up(tab: BrowserTab, holding: Holding) {
  tab.tap(match holding {
    :move | :carried_part => "Move"
    :link | :loose_cable => "Link"
    :piston => "Piston"
    :ratchet => "Ratchet"
  })

  if holding is :loose_cable | :carried_part { tap_peg(tab, -2, 1) }
  if holding == :carried_part {
    for key in ["up", "enter"] { tab.press_in(css("canvas"), key) }
  }
}

fn workshop_shown(tab: BrowserTab) -> Text { text_of(tab, ".advice, .inspector h2, .forces") }

test "no scroll or zoom from the picture changes the machine or the hand, whatever is in it" {
  set_time_limit(300s)
  holding = each(Holding.all)
  tab = open_page(touch_screen: phone)
  take_up(tab, holding)
  var before = workshop_shown(tab)

  // These are the piston, the ratchet, an empty peg on each of their tiers, and the rock.
  for (column, tier) in [(-2, 1), (-3, 0), (-4, 1), (2, 0), (3, 3)] {
    is_on_part = column is -2 | -3
    for gesture in if is_on_part { pairs } else { pairs + swipes } {
      make_gesture(tab, peg_in_window(tab, column, tier), gesture)
      expect tab.is_disabled("Undo") and tab.stored_keys(:local) == []

      // Until its second finger lands, a late pinch from a part is a drag, which takes it up.
      if is_on_part and gesture == :late_pinch {
        take_up(tab, holding)
        before = workshop_shown(tab)
      }

      expect workshop_shown(tab) == before
      if tab.bounding_box(css("main")).y < 0.0 { tab.scroll_by(css(".transport"), 0.0, -800.0) }
    }
  }
}

test "no scroll or zoom from the teeth slider changes the machine" {
  set_time_limit(120s)
  gesture = each(pairs + swipes)
  tab = open_page(touch_screen: phone)
  tap_peg(tab, -3, 0)
  tab.scroll_by(css("canvas"), 0.0, 400.0)
  make_gesture(tab, in_window(tab, slider, thumb(tab, 6)), gesture)
  expect tab.value(slider) == "3" and text_of(tab, ".forces strong") == "Push 60 N, load 44 N."
  expect tab.is_disabled("Undo")
  if gesture != :late_pinch { expect tab.stored_keys(:local) == [] }
}

test "a finger's tap or drag on the teeth slider sets it, as one step of Undo" {
  set_time_limit(120s)
  tab = open_page(touch_screen: phone)
  tap_peg(tab, -3, 0)
  tab.scroll_by(css("canvas"), 0.0, 400.0)
  path = each(List.filled(1, 6), [3, 8, 6], [1, 6])
  land(tab, in_window(tab, slider, thumb(tab, path[0])))
  for teeth in path[1..] {
    slide_to(tab, in_window(tab, slider, thumb(tab, teeth)))
    expect text_of(tab, ".forces strong") == "Push 60 N, load {14 * teeth + 2} N."
  }

  tab.finger_up()
  expect tab.value(slider) == "6" and text_of(tab, ".forces strong") == "Push 60 N, load 86 N."

  // Neither a tap on the thumb nor a pinch goes back to what the slider first showed.
  land(tab, in_window(tab, slider, thumb(tab, 6)))
  tab.finger_up()
  make_gesture(tab, in_window(tab, slider, thumb(tab, 6)), :late_pinch)
  expect tab.value(slider) == "6"
  tab.tap("Undo")
  expect tab.value(slider) == "3" and tab.is_disabled("Undo")
}

type Ending = lifted | canceled | other_part_tapped

test "however a finger ends the slider's drag, it's one step, and each arrow key is another" {
  set_time_limit(300s)
  ending = each(Ending.all)
  tab = open_page()
  place(tab, "Ratchet", 2, 0)
  click_peg(tab, -3, 0)
  if ending == :other_part_tapped {
    hold_slider(tab, [3, 4, 5, 6])
    tap_peg(tab, 2, 0)
    tab.pointer_up()
    click_peg(tab, -3, 0)
  } else {
    land(tab, in_window(tab, slider, thumb(tab, 3)))
    slide_to(tab, in_window(tab, slider, thumb(tab, 6)))
    if ending == :lifted { tab.finger_up() } else { tab.cancel_touch() }
  }

  expect nudge_and_undo(tab) == ["7", "6", "3"]
}

fn center_picture(tab: BrowserTab, tall: Int) {
  tab.hover(css(".transport"))
  picture = tab.bounding_box(css("canvas"))
  tab.scroll_by(css(".transport"), 0.0, picture.y + (picture.height - F64(tall)) / 2.0)
}

// Swipes at the screen's left, where there's no part, until the whole target is in view.
fn swipe_to(tab: BrowserTab, target: Str, tall: Int) {
  for _ in 0..12 {
    box = tab.bounding_box(target)
    if box.y >= 0.0 and box.y + box.height <= F64(tall) { return }
    make_gesture(tab, (40.0, F64(tall) / 2.0), :swipe(if box.y < 0.0 { 100.0 } else { -100.0 }))
  }

  expect 0.0 <= tab.bounding_box(target).y <= F64(tall) - tab.bounding_box(target).height
}

test "on a phone held sideways, one finger scrolls from the picture to the controls on each side" {
  set_time_limit(120s)
  (width, tall) = each((844, 390), (800, 360), (667, 375))
  tab = open_page(touch_screen: (width, tall))
  center_picture(tab, tall)
  for target in [css(".caves"), "Run the week", css(".tools")] { swipe_to(tab, target, tall) }
  expect tab.is_disabled("Undo") and tab.stored_keys(:local) == []
  run_to_end(tab)
  expect height(tab) == "2.1 m of 3.6 m 21 teeth gained"
}

// The page has to stay where it is.
fn drag_finger(tab: BrowserTab, from: (Int, Int), to: (Int, Int)) {
  top = tab.bounding_box(css("canvas")).y
  land(tab, peg_in_window(tab, from.0, from.1))
  slide_to(tab, peg_in_window(tab, to.0, to.1))
  tab.finger_up()
  expect tab.bounding_box(css("canvas")).y == top
}

test "one finger moves, places and links parts without scrolling, each as a step of Undo" {
  set_time_limit(120s)
  (width, tall) = each(phone, (844, 390))
  tab = open_page(touch_screen: (width, tall))
  tab.tap("Ore Pit")
  own = text_of(tab, ".overview")
  center_picture(tab, tall)
  drag_finger(tab, (-2, 1), (-2, 2))
  expect selected(tab) == "Piston 1 Lower scaffold, 2 left"

  tab.tap("Piston")
  center_picture(tab, tall)
  tap_peg(tab, -4, 1)
  expect selected(tab) == "Piston 2 Floor, 4 left"

  tab.tap("Link")
  center_picture(tab, tall)
  drag_finger(tab, (-4, 1), (-1, 0))
  expect tab.is_checked("Ratchet 1")

  for _ in 0..3 { tab.tap("Undo") }
  expect tab.is_disabled("Undo") and text_of(tab, ".overview") == own
  tab.tap("Piston 1")
  expect selected(tab) == "Piston 1 Floor, 2 left"
}

test "on a phone, a part can be dragged just to the next peg, or there and back" {
  tab = open_page()
  tab.resize(320, 800)
  (x, y) = peg_on_canvas(tab, -2, 1)
  (columns, ending) = each((List.filled(1, -3), "3 left"), ([-3, -2], "2 left"))
  tab.finger_down(css("canvas"), x, y)
  for column in columns {
    tab.finger_move(css("canvas"), peg_on_canvas(tab, column, 1).0, y)
  }

  tab.finger_up()
  expect selected(tab) == "Piston 1 Floor, {ending}"
}

test "a second finger doesn't spoil a drag, and an interrupted one moves nothing" {
  tab = open_page()
  canvas = css("canvas")
  (x, y) = peg_on_canvas(tab, -2, 1)
  (far_x, _) = peg_on_canvas(tab, 4, 1)
  tab.finger_down(canvas, x, y)
  tab.finger_move(canvas, far_x, y)
  tab.cancel_touch()
  expect shows_piston(tab, -2, 1) and tab.is_disabled("Undo")

  tab.finger_down(canvas, x, y)
  tab.finger_move(canvas, far_x, y)
  tab.finger_down(canvas, peg_on_canvas(tab, 2, 1).0, y, finger: 2)
  tab.finger_up(finger: 2)
  tab.finger_up()
  expect shows_piston(tab, 4, 1)
}

const screens = [(320, 568), (390, 800), (568, 320), (667, 375), (844, 390), (1024, 500)]

fn is_on_a_part(tab: BrowserTab, at: Point) -> Bool {
  reach = 34.0 * tab.bounding_box(css("canvas")).width / 960.0
  [(-2, 1), (-3, 0)].any(((column, tier)) => {
    (x, y) = peg_in_window(tab, column, tier)
    (at.0 - x).abs() <= reach and (at.1 - y).abs() <= reach
  })
}

test "wherever the page is scrolled to, a finger that's on no part scrolls it up and down" {
  set_time_limit(300s)
  screen = each(0..screens.size)
  var rng = random.new(screen)
  (width, tall) = screens[screen]
  tab = open_page(touch_screen: (width, tall))
  take_up(tab, Holding.all[screen % Holding.all.size])

  // Each swipe starts where the last left off, down to the page's foot and then up to its top.
  for way in [-1.0, 1.0] {
    loop {
      page = tab.bounding_box(css("main"))
      room = if way < 0.0 { page.y + page.height - F64(tall) } else { -page.y }
      if room < 1.0 { break }
      at = (F64(20 + rng.below(width - 60)), F64(110 + rng.below(tall - 220)))
      if is_on_a_part(tab, at) { continue }
      make_gesture(tab, at, :swipe(100.0 * way))
      expect way * (tab.bounding_box(css("main")).y - page.y) >= min(room - 1.0, 60.0)
    }
  }

  expect tab.is_disabled("Undo")
}

test "a finger drags a part or a cable in any direction, and the page stays still" {
  set_time_limit(120s)
  tool = each("Move", "Link")
  tab = open_page(touch_screen: (844, 390))
  tab.tap("Great Deep")
  for (kind, column, tier) in [("Piston", -3, 2), ("Latch", 3, 2)] {
    tab.tap(kind)
    center_picture(tab, 390)
    tap_peg(tab, column, tier)
  }

  tab.tap(tool)
  center_picture(tab, 390)
  for i, (right, up) in [(0, 1), (0, -1), (1, 0), (-1, 0), (1, 1), (-1, -1), (1, -1), (-1, 1)] {
    (top, near) = (tab.bounding_box(css("canvas")).y, Peg { column: right - 3, tier: up + 2 })
    land(tab, peg_in_window(tab, -3, 2))
    slide_to(tab, peg_in_window(tab, near.column, near.tier))
    expect text_of(tab, ".cursor-status") == "{near.describe()}: empty"
    slide_to(tab, peg_in_window(tab, if tool == "Link" { 3 } else { -3 }, 2))
    tab.finger_up()
    expect tab.bounding_box(css("canvas")).y == top
    expect tab.is_checked("Latch 1") == (tool == "Link" and i % 2 == 0)
  }
}
