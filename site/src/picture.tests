// What's drawn on the canvas, read back from its pixels.
import math { tau }
import test_tabs { BrowserTab, css }
import ./app
import ./driver {
  brightness, click_peg, clock, height, open_page, peg_on_canvas, place, slider, text_of,
}
import ./machines { build_latched_blinker }

with test_tabs

test "the beam is drawn on the left in the morning, and on the right in the afternoon" {
  tab = open_page()
  tab.type("Preview the sun", "180")
  expect clock(tab) == "Building Sun at 09:00"
  expect brightness(tab, -200, 240) > 100 and brightness(tab, 200, 240) < 70
  tab.type("Preview the sun", "540")
  expect brightness(tab, -200, 240) < 70 and brightness(tab, 200, 240) > 100
}

test "the beam is drawn dim on a cloudy afternoon" {
  tab = open_page()
  tab.click("Run the week")
  tab.type("Time", "{2 * 4320 + 2700}")
  expect clock(tab).starts_with("Wednesday 15:00") and brightness(tab, 200, 240) > 120
  tab.type("Time", "{3 * 4320 + 2700}")
  expect clock(tab).starts_with("Thursday 15:00") and 50 < brightness(tab, 200, 240) < 80
}

test "the bucket is drawn at its height, with its shadow under it" {
  tab = open_page()
  tab.click("Run the week")
  tab.type("Time", "{5 * 4320 + 1800}")
  expect clock(tab) == "Saturday 12:00 Day 6 of 7"
  expect height(tab) == "1.8 m of 3.6 m 18 teeth gained"

  // Half way up, its rim is at a depth of 128 and its base at 168. Its wood has a red of 143.
  expect brightness(tab, -15, 100) > 160
  expect [138, 152].all(depth => brightness(tab, 0, depth) == 143)
  expect brightness(tab, 0, 180) < 90
}

test "each piston's rod is drawn out at its own time of day" {
  tab = open_page()
  place(tab, "Piston", 3, 1)
  tab.click("Run the week")
  tab.type("Time", "1200")
  expect brightness(tab, -131, 280) == 217 and brightness(tab, 179, 280) != 217
  tab.type("Time", "2700")
  expect brightness(tab, -131, 280) != 217 and brightness(tab, 179, 280) == 217
}

test "a blinker's rod and parasol are drawn out, and the parasol takes its light" {
  tab = open_page()
  build_latched_blinker(tab)
  click_peg(tab, -2, 1)

  // The rod's brass cap has a red of 217, and the parasol's edge has 125.
  expect brightness(tab, -131, 280) != 217 and brightness(tab, -176, 249) != 125
  tab.click("Run the week")
  tab.type("Time", "930")
  expect brightness(tab, -131, 280) == 217 and brightness(tab, -176, 249) == 125
  expect text_of(tab, ".gauges").ends_with(" 0% sun")

  // The beam is drawn beside the parasol, and not under it.
  expect brightness(tab, -215, 264) > 100 and brightness(tab, -180, 264) < 70
}

// A canvas with its most pixels shows a spoke's edges clearly.
fn open_sharp_page() -> BrowserTab {
  tab = open_page()
  tab.resize(1280, 800, pixel_ratio: 3.0)
  tab
}

// How far the spokes of the ratchet in this column stand clockwise of the horizontal, in 48ths of
// a turn. There are three, so that's from 0 to 15. It looks under the hub, where no lever goes.
fn spokes(tab: BrowserTab, column: Int) -> Int? {
  (x, y) = peg_on_canvas(tab, column, 0)
  radius = 10.0 * tab.bounding_box(css("canvas")).width / 960.0
  reds = List.filled_by(16, i => {
    angle = tau * F64(4 + i) / 48.0
    tab.color_at(css("canvas"), x + radius * angle.cos(), y + radius * angle.sin()).r
  })

  // A spoke is about three of those samples wide, and its brass has a red of 217.
  middle =
    try List.filled_by(16, i => i).max_by(i => reds[(i + 15) % 16] + reds[i] + reds[(i + 1) % 16])
  if reds[middle] != 217 { return none }
  (4 + middle) % 16
}

test "a wheel turns by its teeth, and doesn't slip back as the rod goes home" {
  set_time_limit(120s)
  tab = open_sharp_page()
  click_peg(tab, -3, 0)
  tab.click("Run the week")
  for (beat, time, gauges, turn) in [
    (720, "08:24", "0% out · 0 teeth gained", 0),
    (1500, "11:00", "100% out · 3 teeth gained", 9),
    (2280, "13:36", "0% out · 3 teeth gained", 9),
  ] {
    tab.type("Time", "{beat}")
    expect clock(tab) == "Monday {time} Day 1 of 7" and text_of(tab, ".gauges") == gauges
    expect spokes(tab, -3) == turn
  }
}

test "each wheel is turned by a sixteenth for each of its own teeth, all through the week" {
  set_time_limit(300s)
  tab = open_sharp_page()
  place(tab, "Piston", 3, 1)
  place(tab, "Ratchet", 2, 0)
  tab.click("Piston 2")
  tab.type(slider, "2")
  tab.click("Run the week")
  for beat in 960..30_000 by 3090 {
    tab.type("Time", "{beat}")
    for column in [-3, 2] {
      click_peg(tab, column, 0)
      teeth = text_of(tab, ".gauges").words().list()[3].to_int() else panic("no count of teeth")
      expect spokes(tab, column) == 3 * teeth % 16
    }
  }
}
