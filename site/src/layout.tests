import test_tabs { BoundingBox, BrowserTab, css, wait }
import ./app
import ./rules/peg { all_pegs }
import ./driver {
  click_peg, clock, height, open_page, peg_on_canvas, picture, place, point_at_peg, run_to_end,
  scroll, selected, set_teeth_at, text_of,
}
import ./machines { build_four_pistons, build_latched_blinker }

with test_tabs

// Where a rectangle of the cave is in the window.
fn cave_area(canvas: BoundingBox, x: Int, depth: Int, width: Int, tall: Int) -> BoundingBox {
  scale = canvas.width / 960.0
  BoundingBox {
    x: canvas.x + F64(x + 480) * scale,
    y: canvas.y + F64(depth + 118) * scale,
    width: F64(width) * scale,
    height: F64(tall) * scale,
  }
}

// The card has to keep off every peg's cell, and off the bucket's whole path.
fn expect_card_clear(tab: BrowserTab, width: Int, tall: Int) {
  (card, canvas) = (tab.bounding_box(css(".verdict")), tab.bounding_box(css("canvas")))
  expect card.x >= 0.0 and card.x + card.width <= F64(width)
  expect card.y >= 0.0 and card.y + card.height <= F64(tall)
  expect not card.overlaps(cave_area(canvas, -20, -62, 40, 402))
  for peg in all_pegs(3) {
    expect not card.overlaps(cave_area(canvas, peg.x() - 31, peg.depth() - 33, 62, 66))
  }
}

test "on a phone, the card that ends the week is in view, and leaves the machine in view" {
  set_time_limit(120s)
  tab = open_page()
  tab.resize(390, 800)
  tab.click("Ore Pit")
  click_peg(tab, -2, 1)
  tab.click("Beeswax")
  set_teeth_at(tab, -1, 3)
  run_to_end(tab)
  expect height(tab) == "2.1 m of 3.5 m 21 teeth gained"
  expect tab.count(css(".reports .mark-late")) == 7
  expect text_of(tab, ".mark-advice").contains("push less")
  expect_card_clear(tab, 390, 800)
}

// These include a phone on its side, and the widths on each side of the change to one column.
const windows = [
  (320, 568), (390, 800), (800, 360), (927, 700), (928, 500), (1280, 600), (1920, 1080),
]

test "in any window, scrolled to either end, the week's card comes into view and hides nothing" {
  set_time_limit(300s)
  (is_won, has_clear_skies) = each((false, false), (true, false), (true, true))
  tab = open_page()
  if is_won { build_latched_blinker(tab) } else { tab.click("The Blinker") }
  if has_clear_skies { tab.click("Clear skies") }
  tab.click("4×")
  run_to_end(tab)
  expect tab.has_text(css(".verdict"), "The bucket is out!") == is_won
  nearly_over = (tab.value("Time").to_int() else panic("no time")) - 60
  for (width, tall) in windows {
    tab.resize(width, tall)
    for distance in [-5000.0, 5000.0] {
      tab.type("Time", "{nearly_over}")
      tab.click("Resume")
      tab.scroll_by(css("canvas"), 0.0, distance)
      expect tab.count(css(".verdict")) == 0
      wait(2s)
      expect_card_clear(tab, width, tall)
    }
  }
}

// Clicks a peg with the page scrolled to its end, and gives where the picture was just before. The
// pointer gets there first, since pointing at the canvas would scroll it into view.
fn click_when_scrolled(tab: BrowserTab, column: Int, tier: Int) -> BoundingBox {
  _ = scroll(tab, "home")
  before = scroll(tab, "end")
  _ = scroll(tab, "home")
  (x, y) = peg_on_canvas(tab, column, tier)
  tab.point_at(css("html"), before.x + x, before.y + y)
  expect scroll(tab, "end") == before
  tab.pointer_down()
  tab.pointer_up()
  before
}

fn open_four_pistons(width: Int, tall: Int) -> BrowserTab {
  tab = open_page()
  build_four_pistons(tab)
  tab.resize(width, tall)
  tab
}

test "on a scrolled page, the picture stays put as a part is selected and let go" {
  set_time_limit(120s)
  tab = open_four_pistons(1280, 600)
  before = click_when_scrolled(tab, 3, 1)
  expect before.y < 0.0 and selected(tab) == "Piston 3 Floor, 3 right"
  expect picture(tab) == before
  tab.press("escape")
  expect text_of(tab, ".inspector") == "" and picture(tab) == before
}

test "in one column or two, the picture stays put whichever panel gives way to whichever" {
  set_time_limit(300s)
  (width, tall) = each((1280, 480), (700, 1000), (390, 1000))

  // The summary is shorter than a piston's panel in the first cave, and longer in the second.
  tab = open_four_pistons(width, tall)
  for (cave, piston, ratchet) in [("First Light", -2, -3), ("Great Deep", 3, 1)] {
    tab.click(cave)
    tab.focus(css("canvas"))
    if cave == "Great Deep" {
      place(tab, "Ratchet", ratchet, 0)
      tab.press("escape")
    }

    for (column, tier) in [(piston, 1), (ratchet, 0), (piston, 1)] {
      before = click_when_scrolled(tab, column, tier)
      expect tab.count(css(".inspector")) == 1 and picture(tab) == before
    }

    before = scroll(tab, "end")
    tab.press("escape")
    expect tab.count(css(".inspector")) == 0 and picture(tab) == before
  }
}

test "the room that keeps the picture still is given back, and never adds up" {
  set_time_limit(120s)
  tab = open_four_pistons(1280, 600)
  before = click_when_scrolled(tab, 3, 1)
  for _ in 0..3 { expect scroll(tab, "end") == before }
  _ = scroll(tab, "home")

  // A piston's panel is this much shorter than the summary was.
  expect scroll(tab, "end").y == before.y + 51.0
}

test "a click on a part puts the week's card away, and leaves the week and the picture" {
  set_time_limit(120s)
  (width, tall) = each((1280, 600), (390, 1000))
  tab = open_page()
  tab.resize(width, tall)
  run_to_end(tab)
  click_peg(tab, 3, 1)
  expect tab.count(css(".verdict")) == 1

  before = click_when_scrolled(tab, -2, 1)
  expect tab.count(css(".verdict")) == 0 and picture(tab) == before
  expect selected(tab) == "Piston 1 Floor, 2 left"
  expect clock(tab) == "Sunday night Day 7 of 7" and tab.is_visible("Run it again")
  expect height(tab) == "2.1 m of 3.6 m 21 teeth gained"
}

test "a click on a name in the close-up puts the card away, and leaves the week and the picture" {
  set_time_limit(120s)
  tab = open_page()
  tab.resize(1280, 600)
  run_to_end(tab)
  tab.click("Monday")
  name = css(".piston-day button", text: "Piston 1")
  tab.hover(name)
  before = picture(tab)
  expect tab.count(css(".verdict")) == 1

  tab.click(name)
  expect tab.count(css(".verdict")) == 0 and picture(tab) == before
  expect selected(tab) == "Piston 1 Floor, 2 left"
  expect clock(tab) == "Sunday night Day 7 of 7" and tab.is_visible("Run it again")
}

test "each place that names a part puts the card away, and leaves the picture" {
  set_time_limit(300s)
  (width, tall, key) = each((1280, 600, "home"), (1280, 600, "end"), (390, 800, "home"))
  tab = open_page()
  tab.click("Warm Grotto")
  tab.resize(width, tall)
  for (name, is_close_up, part_name) in [
    (css(".overview button", text: "Piston 2"), false, "Piston 2"),
    (css(".line:has([aria-label='The trace of Piston 1']) .name"), false, "Piston 1"),
    (css(".lift button", text: "Ratchet 2"), true, "Ratchet 2"),
    (css(".shares button", text: "Piston 1"), true, "Piston 1"),
  ] {
    run_to_end(tab)
    if is_close_up { tab.click("Monday") }

    // Letting go of a part leaves the card.
    tab.press("escape")
    tab.focus(name)
    before = scroll(tab, key)
    expect tab.count(css(".verdict")) == 1
    tab.press("enter")
    expect tab.count(css(".verdict")) == 0 and picture(tab) == before
    expect selected(tab).starts_with(part_name)
    expect clock(tab) == "Sunday night Day 7 of 7"
  }
}

test "on a phone that's scrolled past the picture, the name stays put as the card goes" {
  set_time_limit(120s)
  tab = open_page()
  tab.click("Warm Grotto")
  tab.resize(390, 800)
  run_to_end(tab)
  tab.click("Monday")
  name = css(".shares button", text: "Piston 1")
  tab.focus(name)
  canvas = scroll(tab, "end")
  before = tab.bounding_box(name)
  expect canvas.y + canvas.height < 0.0 and tab.count(css(".verdict")) == 1
  tab.press("enter")
  wait(1s)

  // The page scrolls by whole pixels.
  expect tab.count(css(".verdict")) == 0 and (tab.bounding_box(name).y - before.y).abs() < 1.0
}

test "the card that was put away is back when the clock next comes to the end" {
  set_time_limit(120s)
  tab = open_page()
  run_to_end(tab)
  click_peg(tab, -2, 1)
  tab.type("Time", "9000")

  // A click on a part before the end doesn't keep the card from coming.
  click_peg(tab, -3, 0)
  tab.click("Skip to the end")
  expect tab.count(css(".verdict")) == 1

  point_at_peg(tab, -2, 1)
  tab.press_in(css("canvas"), "enter")
  expect tab.count(css(".verdict")) == 0
  run_to_end(tab)
  expect tab.count(css(".verdict")) == 1
}

test "with a part in the hand, Enter puts the card away on a part, and not on bare rock" {
  set_time_limit(120s)
  is_on_part = each(true, false)
  tab = open_page()
  tab.click("Run the week")
  point_at_peg(tab, -2, 1)
  tab.press_in(css("canvas"), "enter")
  tab.press_in("Skip to the end", "enter")
  expect text_of(tab, ".advice") == "Put it down on a free peg." and tab.count(css(".verdict")) == 1

  if not is_on_part { point_at_peg(tab, 3, 3) }
  tab.press_in(css("canvas"), "enter")
  expect tab.count(css(".verdict")) == (if is_on_part { 0 } else { 1 })
  expect text_of(tab, ".advice").starts_with("Click a part")
  expect selected(tab) == "Piston 1 Floor, 2 left" and clock(tab) == "Sunday night Day 7 of 7"
}

test "the picture stays put as a day is opened and closed, however far the page is scrolled" {
  set_time_limit(300s)
  (width, tall) = each((1280, 600), (390, 800))
  tab = open_four_pistons(width, tall)
  run_to_end(tab)
  for name in ["Tuesday", "Friday", "Whole week"] {
    for key in ["home", "end"] {
      if name == "Whole week" { tab.click("Monday") }
      tab.focus(name)
      before = scroll(tab, key)
      tab.press("enter")
      expect tab.count(css(".close-up")) == (if name == "Whole week" { 0 } else { 1 })
      expect picture(tab) == before
    }
  }
}
