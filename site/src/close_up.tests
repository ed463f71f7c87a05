import test_tabs { BoundingBox, BrowserTab, css, wait }
import ./app
import ./driver {
  click_peg, clock, facts, open_page, place, run_to_end, section_of, selected, set_teeth_at,
  teeth_row, text_of,
}
import ./machines { add_ratchet, build_beeswax_pair, build_latched_blinker }

with test_tabs

fn can_open(tab: BrowserTab) -> Text { tab.texts(css(".forecast button")).join(" ") }

fn marked_open(tab: BrowserTab) -> Text { text_of(tab, ".forecast [aria-pressed='true']") }

fn lift(tab: BrowserTab) -> Text { text_of(tab, ".lift li") }

fn marks(tab: BrowserTab, piston: Int) -> Text { text_of(tab, "{section_of(piston)} .marks b") }

fn shares(tab: BrowserTab, piston: Int) -> Text { text_of(tab, "{section_of(piston)} .shares li") }

test "a day opens once it has been watched, and stays open as the week plays on" {
  set_time_limit(120s)
  tab = open_page()
  expect can_open(tab) == ""
  tab.click("Run the week")
  wait(8s)
  expect clock(tab) == "Monday night Day 1 of 7" and can_open(tab) == "" and teeth_row(tab) == ""
  wait(1500ms)
  expect can_open(tab) == "Mon" and teeth_row(tab) == "3" and marked_open(tab) == ""

  before = clock(tab)
  tab.click("Monday")
  expect clock(tab) == before and marked_open(tab) == "Mon" and tab.count(css(".reports")) == 0
  expect lift(tab) == "Ratchet 1: 3 teeth | Bucket: 0.0 m to 0.3 m"
  expect facts(tab, 1) == "Beam at 07:33 | Stroke at 08:52 | Hottest 93 °C"
  expect shares(tab, 1) == "Received 100%"
  wait(7s)
  expect clock(tab) == "Tuesday night Day 2 of 7" and tab.is_visible("Pause")

  tab.click("Skip to the end")
  expect marked_open(tab) == "Mon" and text_of(tab, ".close-up h3") == "Monday"
  expect tab.attribute("Thursday", "aria-description") == "Thursday: a cloudy afternoon"
  tab.click("Sunday")
  expect lift(tab) == "Ratchet 1: 3 teeth | Bucket: 1.8 m to 2.1 m"
  expect facts(tab, 1) == "Beam at 07:33 | Stroke at 09:45 | Hottest 92 °C"
  expect shares(tab, 1) == "Received 85% | Bucket 15%"

  tab.click("Whole week")
  expect tab.count(css(".close-up")) == 0 and marked_open(tab) == ""
  expect teeth_row(tab) == "3, 3, 3, 3, 3, 3, 3" and clock(tab) == "Sunday night Day 7 of 7"
}

test "the close-up describes the machine that ran, until there's a new run" {
  set_time_limit(120s)
  tab = open_page()
  set_teeth_at(tab, -3, 5)
  run_to_end(tab)
  expect tab.texts(css(".reports p")) == List.filled(7, "stalled")
  expect teeth_row(tab) == "2, 2, 2, 2, 2, 2, 2"
  tab.click("Sunday")
  expect lift(tab) == "Ratchet 1: 2 teeth | Bucket: 1.2 m to 1.4 m"
  expect facts(tab, 1).contains("| No stroke |") and marks(tab, 1) == "stalled"
  expect shares(tab, 1) == "Received 97% | Bucket 3%"

  before = text_of(tab, ".close-up")
  click_peg(tab, -2, 1)
  tab.click("Remove")
  expect text_of(tab, ".close-up") == before and text_of(tab, ".traces h2") == "Last run"
  tab.click("Undo")
  run_to_end(tab)
  expect tab.count(css(".close-up")) == 0 and teeth_row(tab) == "2, 2, 2, 2, 2, 2, 2"
}

test "the close-up goes when another cave or another tab clears the traces" {
  set_time_limit(120s)
  tab = open_page()
  run_to_end(tab)
  tab.click("Friday")
  expect tab.count(css(".close-up")) == 1
  if each(true, false) { tab.click("Ore Pit") } else { place(open_page(), "Piston", 3, 1) }
  wait(1s)
  expect tab.count(css(".close-up")) == 0 and can_open(tab) == ""
}

test "a day that's cut short runs until the bucket came out, and the next can't be opened" {
  set_time_limit(120s)
  tab = open_page()
  build_beeswax_pair(tab)
  run_to_end(tab)
  expect clock(tab) == "Thursday 10:50 Day 4 of 7" and teeth_row(tab) == "10, 10, 10, 6"
  expect can_open(tab) == "Mon Tue Wed Thu"

  tab.click("Tuesday")
  expect marks(tab, 2) == "fired late" and text_of(tab, ".mark-advice b") == "fired late:"
  expect shares(tab, 1) == "Received 99% | Bucket 1%"
  expect shares(tab, 2) == "Received 70% | Bucket 30%"

  // The advice is only for the day on show.
  tab.click("Thursday")
  expect lift(tab) == "Ratchet 1: 1 tooth | Ratchet 2: 5 teeth | Bucket: 3.0 m to 3.6 m"
  expect facts(tab, 1).contains("| No stroke |") and marks(tab, 1) == ""
  expect shares(tab, 1) == "Received 69% | Bucket 31%"
  expect text_of(tab, ".mark-advice b") == ""
}

test "warm air makes a stroke before the beam comes, and a ratchet that gains nothing is listed" {
  tab = open_page()
  tab.click("Warm Grotto")
  run_to_end(tab)
  expect teeth_row(tab) == "5, 3, 3, 3, 3, 3, 3"
  tab.click("Monday")
  expect facts(tab, 1) == "Beam at 06:50 | Stroke at 06:24 | Hottest 102 °C"
  expect shares(tab, 2) == "Received 43% | Piston 1 57%"
  tab.click("Tuesday")
  expect lift(tab) == "Ratchet 1: 0 teeth | Ratchet 2: 3 teeth | Bucket: 0.5 m to 0.8 m"
  tab.click(css(".lift button", text: "Ratchet 2"))
  expect selected(tab) == "Ratchet 2 Shaft, 1 left"
}

test "teeth from no counted stroke are listed, and so is a piston that the beam never reached" {
  set_time_limit(120s)
  tab = open_page()
  tab.resize(1280, 600)
  place(tab, "Piston", 4, 1)
  add_ratchet(tab, 4, 3, 2)
  run_to_end(tab)
  expect clock(tab) == "Sunday 08:44 Day 7 of 7" and teeth_row(tab) == "6, 6, 6, 3, 6, 7, 2"
  tab.click("Saturday")
  expect lift(tab).starts_with("Ratchet 1: 4 teeth |") and facts(tab, 1).contains("| Stroke at ")
  tab.click("Sunday")
  expect facts(tab, 2) == "No beam | No stroke | Hottest 14 °C" and shares(tab, 2) == ""

  expect tab.count(css(".verdict")) == 1
  click_peg(tab, -2, 1)
  expect tab.count(css(".verdict")) == 0 and selected(tab).starts_with("Piston 1")
  expect clock(tab) == "Sunday 08:44 Day 7 of 7" and marked_open(tab) == "Sun"
}

test "on a phone, the close-up works by the keyboard, and nothing scrolls sideways" {
  set_time_limit(120s)
  width = each(390, 320)
  tab = open_page()
  tab.resize(width, 800)
  tab.click("Cloudy Hollow")
  run_to_end(tab)
  expect teeth_row(tab) == "2, 2, 5, 2, 2, 5, 2"
  tab.press_in("Monday", "enter")
  expect marks(tab, 1) == "too cool"
  expect facts(tab, 1) == "Beam at 12:34 | No stroke | Hottest 37 °C"
  expect shares(tab, 1) == "Received 100%"
  for selector in ["html", ".traces", ".scroller", ".close-up"] {
    expect not tab.overflows_horizontally(css(selector))
  }

  for name in ["Monday", "Tuesday", "Wednesday", "Thursday", "Friday", "Saturday", "Sunday"] {
    box = tab.bounding_box(name)
    expect tab.is_focused(name) and box.x >= 0.0 and box.x + box.width <= F64(width)
    tab.press("space")
    expect text_of(tab, ".close-up h3") == name
    tab.press("tab")
  }

  expect tab.is_focused("Whole week")
  tab.press("enter")
  expect tab.count(css(".close-up")) == 0 and tab.is_focused("Sunday")
}

fn open_unlatched_sunday() -> BrowserTab {
  tab = open_page()
  tab.click("The Blinker")
  run_to_end(tab)
  tab.click("Sunday")
  tab
}

const unlatched_shares = "Received 50% | Shade 1 (its own) 48% | Bucket 2%"

test "a piston can be too cool on a day when its hottest rounds up to the melting point" {
  tab = open_unlatched_sunday()
  expect marks(tab, 1) == "shaded | too cool"
    and text_of(tab, ".mark-advice b") == "shaded: | too cool:"
  expect text_of(tab, ".melts") == "Melts 40–48 °C"
  expect facts(tab, 1) == "Beam at 07:33 | No stroke | Hottest 48 °C"
  expect shares(tab, 1) == unlatched_shares
}

test "a name in the shares selects whatever part has it now, or nothing" {
  set_time_limit(120s)
  tab = open_unlatched_sunday()
  (piston, shade) = (css(".piston-day header button"), css(".shares button", text: "Shade 1"))
  tab.click(shade)
  tab.click("Remove")
  expect shares(tab, 1) == unlatched_shares

  tab.click(piston)
  expect selected(tab) == "Piston 1 Floor, 2 left"
  tab.click(shade)
  expect selected(tab) == "" and tab.is_visible("Your machine")
  expect shares(tab, 1) == unlatched_shares

  place(tab, "Shade", 3, 2)
  tab.click(piston)
  expect selected(tab) == "Piston 1 Floor, 2 left"
  tab.click(shade)
  expect selected(tab) == "Shade 1 Lower scaffold, 3 right"
  expect text_of(tab, ".forces") == "It isn't linked to anything yet."
  expect shares(tab, 1) == unlatched_shares
}

fn open_blinker() -> BrowserTab {
  tab = open_page()
  build_latched_blinker(tab)
  run_to_end(tab)
  tab
}

test "a blinker's own shade takes its light, and the bucket's shadow costs it a stroke" {
  set_time_limit(120s)
  tab = open_blinker()
  expect teeth_row(tab) == "12, 12, 8, 8, 12, 4"
  tab.click("Tuesday")
  expect facts(tab, 1).contains("| Strokes at 08:56, 10:26, 11:58 |")
  expect shares(tab, 1) == "Received 51% | Shade 1 (its own) 49%"
  tab.click("Thursday")
  expect facts(tab, 1).ends_with("| Strokes at 10:01, 11:33 | Hottest 61 °C")
  thursday = "Received 44% | Shade 1 (its own) 41% | Bucket 15%"
  expect shares(tab, 1) == thursday
  tab.click(css(".shares button", text: "Shade 1"))
  expect selected(tab) == "Shade 1 Lower scaffold, 2 left"

  // It was its own in the machine that ran.
  tab.click(css(".inspector label", text: "Piston 1"))
  expect text_of(tab, ".traces h2") == "Last run" and shares(tab, 1) == thursday
}

test "the highest thing takes the light, and then the one that's furthest left" {
  set_time_limit(120s)
  tab = open_page()
  tab.click("Great Deep")
  place(tab, "Piston", -2, 1)
  place(tab, "Piston", -1, 3)
  for column in [-1, -2] {
    place(tab, "Shade", column, 2)
    tab.click("Folds")
  }

  run_to_end(tab)
  tab.click("Monday")
  expect shares(tab, 1) == "Received 0% | Shade 2 66% | Piston 2 33% | Shade 1 1%"
  tab.click(css(".shares button", text: "Piston 2"))
  tab.click("Remove")
  run_to_end(tab)
  tab.click("Monday")
  expect shares(tab, 1) == "Received 0% | Shade 2 99% | Shade 1 1%"
}

fn middle(box: BoundingBox) -> (F64, F64) { (box.x + box.width / 2.0, box.y + box.height / 2.0) }

test "a click under an hour's label takes the clock there, and the playhead stays within its day" {
  set_time_limit(120s)
  tab = open_blinker()
  tab.click("Thursday")
  expect tab.count(css(".playhead")) == 0
  expect tab.texts(css(".hour")).join(" ") == "06:00 08:00 10:00 12:00 14:00 16:00 18:00 06:00"

  // Daylight has five sixths of the chart, so 10:00 is five eighteenths of the way along.
  (plot, label) = (tab.bounding_box(css(".plot")), css(".hour span", text: "10:00"))
  across = middle(tab.bounding_box(label)).0 - plot.x
  expect (across - plot.width * 5.0 / 18.0).abs() < 1.5
  tab.point_at(css(".plot"), across, 100.0)
  tab.pointer_down()
  tab.pointer_up()
  expect ["09:59", "10:00", "10:01"].any(time => clock(tab) == "Thursday {time} Day 4 of 7")
  expect (middle(tab.bounding_box(css(".playhead"))).0 - plot.x - across).abs() < 1.5
  expect tab.is_visible("Resume") and marked_open(tab) == "Thu"

  // While building there's no playhead, and a click does nothing, as in the week's traces.
  tab.click("Stop")
  tab.click(css(".plot"))
  expect tab.count(css(".playhead")) == 0 and clock(tab) == "Building Sun at 10:00"
}

test "a chart is tall, holds the hottest wax, and has its labels at their own temperatures" {
  set_time_limit(120s)
  tab = open_page()
  tab.resize(each(1280, 390), 800)
  tab.click("Warm Grotto")
  run_to_end(tab)
  tab.click("Monday")
  first = section_of(1)
  expect text_of(tab, "{first} .degrees") == "0 °C | 20 °C | 40 °C | 60 °C | 80 °C | 100 °C"
  expect text_of(tab, ".melts") == "Melts 20–28 °C | Melts 40–48 °C"

  (plot, heat) = (tab.bounding_box(css("{first} .plot")), tab.bounding_box(css("{first} .heat")))
  zero = middle(tab.bounding_box(css("{first} .degrees span", text: "0 °C"))).1
  hundred = middle(tab.bounding_box(css("{first} .degrees span", text: "100 °C"))).1
  expect plot.height >= 160.0 and plot.y < heat.y
  expect (100.0 * (zero - heat.y) / (zero - hundred) - 102.0).abs() < 1.5

  band = middle(tab.bounding_box(css("{first} .melting"))).1
  expect (100.0 * (zero - band) / (zero - hundred) - 24.0).abs() < 1.0
  expect (middle(tab.bounding_box(css("{first} .melts"))).1 - band).abs() < 1.0
}
