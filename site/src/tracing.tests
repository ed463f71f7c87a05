import test_tabs { BrowserTab, css }
import ./app
import ./driver {
  click_peg, clock, drag_peg, height, open_page, place, run_to_end, set_teeth_at, slider, teeth_row,
  text_of,
}

with test_tabs

// How far above the baseline a line is, at this hour. A day has 144 samples, and an hour has 10.
fn charted(tab: BrowserTab, line: Str, day: Int, hour: Int, piston: Int = 1) -> Int? {
  points = try tab.attribute(css("[aria-label='The trace of Piston {piston}'] .{line}"), "points")
  (_, y) = points.words().list()[144 * day + 10 * (hour - 6)].cut(',')
  112 - (try (try y).to_int())
}

// What's written under one piston's trace, day by day.
fn reports_of(tab: BrowserTab, piston: Int) -> List<Text> {
  tab.texts(css(".line:has([aria-label='The trace of Piston {piston}']) .reports p"))
}

fn all_week(report: Text) -> List<Text> { List.filled(7, report) }

test "a day's report appears only once that day has been watched" {
  tab = open_page()
  expect text_of(tab, ".forecast .cloudy") == "Thu"
  tab.click("Run the week")
  tab.type("Time", "4290")
  expect text_of(tab, ".reports p") == ""
  tab.type("Time", "9000")
  tab.type("Time", "30")
  expect text_of(tab, ".reports p") == "1 stroke | 1 stroke"

  // The chart stays uncovered as far as it was watched, which is 9,000 beats out of 30,240.
  plot = tab.bounding_box(css(".plot"))
  expect 0.29 < (tab.bounding_box(css(".curtain")).x - plot.x) / plot.width < 0.3
  expect (tab.bounding_box(css(".playhead")).x - plot.x).abs() < 2.0
}

test "the trace of an afternoon piston shows what Thursday's cloud did" {
  tab = open_page()
  drag_peg(tab, (-2, 1), (3, 1))
  run_to_end(tab)
  reports = "1 stroke | 1 stroke | 1 stroke | too cool | 1 stroke | 1 stroke | 1 stroke"
  expect text_of(tab, ".reports p") == reports
  expect text_of(tab, ".mark-advice b") == "too cool:"

  // At 15:00 a clear sky gives 75% of noon's light, and cloud leaves 35% of that.
  lines = ["cloud", "shadow", "sun", "rod"]
  expect lines.map(line => charted(tab, line, 0, 15)) == [75, 75, 75, -18]
  expect lines[..2].map(line => charted(tab, line, 3, 15)) == [75, 26]
  expect charted(tab, "heat", 0, 9) == 14
  expect charted(tab, "heat", 0, 15) is some(74..=80)

  // The trace is kept while the machine is mended.
  drag_peg(tab, (3, 1), (-1, 1))
  expect text_of(tab, ".traces h2") == "Last run" and text_of(tab, ".reports p") == reports
}

test "the band on a trace covers its wax's melting range" {
  tab = open_page()
  run_to_end(tab)
  expect tab.attribute(css("rect.melting"), "y") == "{112 - 48}"
  expect tab.attribute(css("rect.melting"), "height") == "{48 - 40}"
}

test "a click on a trace goes to that moment" {
  tab = open_page()
  run_to_end(tab)
  tab.click(css(".plot"))
  expect clock(tab).starts_with("Thursday 13:")
}

test "in the warm cave, one piston never cools, and it shades the other" {
  tab = open_page()
  tab.click("Warm Grotto")
  run_to_end(tab)
  expect text_of(tab, ".reports p:nth-child(2)") == "never cooled | 1 stroke shaded"

  // At 11:00 the sun gives 97%, and the upper piston's shadow covers six of the lower one's rays.
  expect charted(tab, "sun", 0, 11) == 97
  expect ["shadow", "sun"].map(line => charted(tab, line, 0, 11, piston: 2)) == [97, 24]
  expect charted(tab, "heat", 0, 11) is some(90..=108)
  expect charted(tab, "heat", 0, 11, piston: 2) is some(49..=65)
}

test "a rod that never leaves home only stalls, and fires late once it can lift its load" {
  tab = open_page()
  tab.click("Ore Pit")
  click_peg(tab, -2, 1)
  tab.click("Beeswax")
  run_to_end(tab)
  expect height(tab) == "0.0 m of 3.5 m 0 teeth gained"
  expect reports_of(tab, 1) == all_week("stalled")
  expect text_of(tab, ".mark-advice b") == "stalled:"
  expect not text_of(tab, ".traces").contains("fired late")

  set_teeth_at(tab, -1, 3)
  tab.click("Run the week")

  // The advice waits until a day with the mark is on show.
  tab.type("Time", "4290")
  expect text_of(tab, ".mark-advice") == ""
  tab.click("Skip to the end")
  expect height(tab) == "2.1 m of 3.5 m 21 teeth gained"
  expect reports_of(tab, 1) == all_week("1 stroke fired late")
  expect text_of(tab, ".mark-advice b") == "fired late:"
}

test "the advice for firing late warns that following it may cost the machine its teeth" {
  set_time_limit(120s)
  tab = open_page()
  tab.click("Ore Pit")
  set_teeth_at(tab, -1, 3)
  click_peg(tab, -2, 1)
  tab.click("Beeswax")
  run_to_end(tab)
  expect height(tab) == "2.1 m of 3.5 m 21 teeth gained"
  expect text_of(tab, ".mark-advice")
    .ends_with("both push less, so the ratchet may need fewer teeth.")

  tab.click(each("Slim", "Paraffin"))
  run_to_end(tab)
  expect height(tab) == "0.0 m of 3.5 m 0 teeth gained"
}

test "a rod that gets only part of the way hasn't fired, though it gains teeth" {
  tab = open_page()
  drag_peg(tab, (-2, 1), (-3, 1))
  tab.click("Beeswax")
  set_teeth_at(tab, -3, 6)
  run_to_end(tab)
  expect height(tab) == "2.8 m of 3.6 m 28 teeth gained"
  expect reports_of(tab, 1) == all_week("stalled")

  tab.type(slider, "5")
  run_to_end(tab)
  expect height(tab) == "3.5 m of 3.6 m 35 teeth gained"
  expect reports_of(tab, 1) == all_week("1 stroke fired late")
}

test "nobody is late in a team that stalls, and only the slow one is in a team that fires" {
  tab = open_page()
  tab.click("Ore Pit")
  place(tab, "Piston", -3, 1)
  tab.click("Stout")
  tab.click("Ratchet 1")
  run_to_end(tab)
  expect height(tab) == "2.8 m of 3.5 m 28 teeth gained"
  expect reports_of(tab, 1) == all_week("stalled")
  expect reports_of(tab, 2) == all_week("stalled")

  place(tab, "Piston", -1, 1)
  tab.click("Stout")
  tab.click("Ratchet 1")
  run_to_end(tab)
  mondays = [1, 2, 3].map(piston => reports_of(tab, piston)[0])
  expect mondays == ["1 stroke", "1 stroke fired late", "1 stroke"]
  expect clock(tab) == "Sunday 10:20 Day 7 of 7"
  expect height(tab) == "3.5 m of 3.5 m 35 teeth gained"

  // Sunday was cut short, so it has its stroke but no mark.
  expect reports_of(tab, 2).get(6) == "1 stroke"
}

test "a day's teeth appear with its marks, at the dawn that ends it" {
  tab = open_page()
  expect tab.count(css(".teeth")) == 0
  tab.click("Run the week")
  tab.type("Time", "4290")
  expect clock(tab) == "Monday night Day 1 of 7" and text_of(tab, ".teeth") == "Teeth"
  tab.type("Time", "4320")
  expect clock(tab) == "Tuesday 06:00 Day 2 of 7"
  expect teeth_row(tab) == "3" and text_of(tab, ".reports p") == "1 stroke"
  tab.click("Skip to the end")
  expect teeth_row(tab) == "3, 3, 3, 3, 3, 3, 3"
  tab.click("Great Deep")
  expect tab.count(css(".teeth")) == 0
  run_to_end(tab)
  expect teeth_row(tab) == "0, 0, 0, 0, 0, 0, 0"
}

fn advice_for_stalled(tab: BrowserTab) -> Text {
  tab.texts(css(".mark-advice:has(.mark-stalled)")).join(" | ")
}

test "the advice for a piston that its own shade stalls speaks of the load, a shadow and a latch" {
  tab = open_page()
  tab.click("The Blinker")
  run_to_end(tab)
  expect height(tab) == "2.1 m of 5.6 m 21 teeth gained"
  expect reports_of(tab, 1).map(it => it.contains("shaded")) == List.filled(7, true)
  expect reports_of(tab, 1).map(it => it.contains("stalled")) == List.filled(6, true) + [false]
  for words in ["load", "a shadow falls on it", "A latch makes a piston's own shade wait"] {
    expect advice_for_stalled(tab).contains(words)
  }

  tab.click("Ore Pit")
  run_to_end(tab)
  expect reports_of(tab, 1) == all_week("stalled")
  expect advice_for_stalled(tab).contains("Try fewer teeth, or see if a linked piston is cold.")
  expect not advice_for_stalled(tab).contains("latch")
}
