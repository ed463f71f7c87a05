import math { tau }
import test_tabs { BrowserTab, css }
import ./app
import ./driver { click_peg, clock, open_page, peg_on_canvas, place, slider, text_of }

with test_tabs

// A canvas with its most pixels shows a spoke's edges clearly.
fn open_sharp_page() -> BrowserTab {
  tab = open_page()
  tab.resize(1280, 800, pixel_ratio: 3.0)
  tab
}

// How far the spokes of the ratchet in this column stand clockwise of the horizontal, in 48ths of
// a turn. There are three, so that's from 0 to 15. It looks under the hub, where no lever goes.
fn spokes(tab: BrowserTab, column: Int) -> Int? {
  (x, y) = peg_on_canvas(tab, column, 0)
  radius = 10.0 * tab.bounding_box(css("canvas")).width / 960.0
  reds = List.filled_by(16, i => {
    angle = tau * F64(4 + i) / 48.0
    tab.color_at(css("canvas"), x + radius * angle.cos(), y + radius * angle.sin()).r
  })

  // A spoke is about three of those samples wide, and its brass has a red of 217.
  middle =
    try List.filled_by(16, i => i).max_by(i => reds[(i + 15) % 16] + reds[i] + reds[(i + 1) % 16])
  if reds[middle] != 217 { return none }
  (4 + middle) % 16
}

test "a wheel turns by its teeth, and doesn't slip back as the rod goes home" {
  set_time_limit(120s)
  tab = open_sharp_page()
  click_peg(tab, -3, 0)
  tab.click("Run the week")
  for (beat, time, gauges, turn) in [
    (720, "08:24", "0% out · 0 teeth gained", 0),
    (1500, "11:00", "100% out · 3 teeth gained", 9),
    (2280, "13:36", "0% out · 3 teeth gained", 9),
  ] {
    tab.type("Time", "{beat}")
    expect clock(tab) == "Monday {time} Day 1 of 7" and text_of(tab, ".gauges") == gauges
    expect spokes(tab, -3) == turn
  }
}

test "each wheel is turned by a sixteenth for each of its own teeth, all through the week" {
  set_time_limit(300s)
  tab = open_sharp_page()
  place(tab, "Piston", 3, 1)
  place(tab, "Ratchet", 2, 0)
  tab.click("Piston 2")
  tab.type(slider, "2")
  tab.click("Run the week")
  for beat in 960..30_000 by 3090 {
    tab.type("Time", "{beat}")
    for column in [-3, 2] {
      click_peg(tab, column, 0)
      teeth = text_of(tab, ".gauges").words().list()[3].to_int() else panic("no count of teeth")
      expect spokes(tab, column) == 3 * teeth % 16
    }
  }
}
