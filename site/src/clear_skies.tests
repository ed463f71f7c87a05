import random
import test_tabs { BrowserTab, css, wait }
import ./app
import ./driver {
  brightness, click_peg, clock, drag_peg, facts, height, open_page, run_to_end, selected,
  start_over, teeth_row, text_of,
}

with test_tabs

const box = "Clear skies"

fn cloudy_names(tab: BrowserTab) -> Text { tab.texts(css(".forecast .cloudy")).join(" ") }

// Where the page says "Under clear skies".
fn said_in(tab: BrowserTab) -> List<Text> {
  places: List<Text> = [".verdict", ".traces"]
  found = places.filter(it => text_of(tab, it).contains("Under clear skies"))
  expect tab.screen().split_text("Under clear skies").list().size == found.size + 1
  found
}

fn marks(tab: BrowserTab) -> List<Text> { tab.texts(css(".reports b")) }

// The light that's lost to cloud is whatever shows of one shape from behind the other.
fn loses_to_cloud(tab: BrowserTab, piston: Int) -> Bool {
  chart = "[aria-label='The trace of Piston {piston}']"
  tab.attribute(css("{chart} .cloud"), "points") != tab.attribute(css("{chart} .shadow"), "points")
}

// The red in the beam and in the sky, with the sun previewed at 14:00.
fn afternoon(tab: BrowserTab) -> (Int, Int) {
  tab.type("Preview the sun", "480")
  (brightness(tab, 130, 200), brightness(tab, 300, -95))
}

test "Cloudy Hollow's machine gains 35 teeth under clear skies, and 20 once the cloud is back" {
  set_time_limit(120s)
  tab = open_page()

  // First Light's Monday is clear.
  clear = afternoon(tab)
  tab.click("Cloudy Hollow")
  overcast = afternoon(tab)
  expect overcast.0 < clear.0 - 30 and overcast.1 > clear.1 + 30
  expect not tab.is_checked(box) and cloudy_names(tab) == "Mon Tue Thu Fri Sun"

  (briefing, kit) = (text_of(tab, ".briefing"), text_of(tab, ".tools"))
  tab.click(box)
  expect cloudy_names(tab) == "" and afternoon(tab) == clear and said_in(tab) == []
  expect text_of(tab, ".briefing") == briefing and text_of(tab, ".tools") == kit
  run_to_end(tab)
  expect teeth_row(tab) == "5, 5, 5, 5, 5, 5, 5" and marks(tab) == []
  expect not loses_to_cloud(tab, 1) and not loses_to_cloud(tab, 2)
  expect text_of(tab, ".verdict p") == "The bucket is 5.5 m short, which is 55 teeth."
  expect said_in(tab) == [".verdict", ".traces"]
  tab.click("Monday")
  expect facts(tab, 1) == "Beam at 12:34 | Stroke at 13:43 | Hottest 79 °C"
  expect facts(tab, 2) == "Beam at 13:47 | Stroke at 14:37 | Hottest 68 °C"

  close_up = text_of(tab, ".close-up")
  tab.click(box)
  expect clock(tab).starts_with("Building") and text_of(tab, ".traces h2") == "Last run"
  expect text_of(tab, ".close-up") == close_up and not loses_to_cloud(tab, 1)
  expect cloudy_names(tab) == "" and afternoon(tab) == overcast and said_in(tab) == [".traces"]
  run_to_end(tab)
  expect teeth_row(tab) == "2, 2, 5, 2, 2, 5, 2" and cloudy_names(tab) == "Mon Tue Thu Fri Sun"
  expect loses_to_cloud(tab, 1) and loses_to_cloud(tab, 2) and said_in(tab) == []
}

test "the last run keeps its cloud once the box is ticked, and Undo passes the box by" {
  set_time_limit(120s)
  tab = open_page()
  drag_peg(tab, (-2, 1), (4, 1))
  run_to_end(tab)
  expect teeth_row(tab) == "3, 3, 3, 0, 3, 3, 3" and marks(tab) == ["too cool"]
  tab.click("Thursday")
  expect facts(tab, 1).ends_with("| No stroke | Hottest 33 °C")

  tab.click(box)
  expect cloudy_names(tab) == "Thu" and loses_to_cloud(tab, 1) and said_in(tab) == []
  run_to_end(tab)
  expect teeth_row(tab) == "3, 3, 3, 3, 3, 3, 3" and cloudy_names(tab) == ""
  tab.click("Thursday")
  expect tab.attribute("Thursday", "aria-description") == "Thursday: clear"
  expect facts(tab, 1).ends_with("| Stroke at 14:56 | Hottest 67 °C")

  tab.click("Undo")
  expect selected(tab) == "Piston 1 Floor, 2 left"
  expect tab.is_checked(box) and tab.is_disabled("Undo")
  tab.click(box)
  tab.click(box)
  tab.click("Redo")
  expect selected(tab) == "Piston 1 Floor, 4 right"
  start_over(tab)
  expect tab.is_checked(box)
}

test "ticking the box by the keyboard ends a week that's playing, and leaves the selected part" {
  set_time_limit(120s)
  tab = open_page()
  tab.click("Ore Pit")
  click_peg(tab, -2, 1)
  tab.click("Run the week")
  wait(10s)
  expect clock(tab).starts_with("Tuesday") and tab.is_visible("Pause")
  tab.focus("Hint")
  tab.press("shift+tab")
  tab.press("space")
  wait(10s)
  expect tab.is_checked(box) and tab.is_focused(box) and clock(tab) == "Building Sun at 10:00"
  expect selected(tab) == "Piston 1 Floor, 2 left" and tab.is_disabled("Undo")

  // The days that were never watched keep that run's weather too.
  expect teeth_row(tab) == "0" and cloudy_names(tab) == "Wed Sat"
  tab.press("r")
  tab.click("Skip to the end")
  expect marks(tab) == List.filled(7, "stalled") and height(tab).starts_with("0.0 m of 3.5 m")
}

test "the box belongs to one tab, and is unticked by another cave or a reload" {
  set_time_limit(120s)
  first = open_page()
  first.click("Cloudy Hollow")
  second = open_page()
  second.click("Run the week")
  first.click(box)
  wait(2s)
  expect second.is_visible("Pause") and not second.is_checked(box)
  second.click("Skip to the end")
  expect height(second) == "2.0 m of 9.0 m 20 teeth gained"

  first.click("Cloudy Hollow")
  expect first.is_checked(box)
  for (cave, cloudy) in [("First Light", "Thu"), ("Cloudy Hollow", "Mon Tue Thu Fri Sun")] {
    first.click(cave)
    expect not first.is_checked(box) and cloudy_names(first) == cloudy
  }

  first.click(box)
  first.reload()
  expect not first.is_checked(box) and cloudy_names(first) == "Mon Tue Thu Fri Sun"
}

test "when another tab's change clears the traces, the box stays, and the names follow it" {
  set_time_limit(120s)
  tab = open_page()
  run_to_end(tab)
  tab.click(box)
  expect cloudy_names(tab) == "Thu"
  drag_peg(open_page(), (-2, 1), (4, 1))
  wait(1s)
  expect teeth_row(tab) == "" and tab.is_checked(box) and cloudy_names(tab) == ""
}

test "on a phone, Warm Grotto's air is still warm under clear skies" {
  set_time_limit(120s)
  tab = open_page()
  tab.resize(390, 800)
  tab.click("Warm Grotto")
  tab.click(box)
  run_to_end(tab)
  expect teeth_row(tab) == "5, 3, 3, 3, 3, 3, 3"
  expect tab.texts(css(".line:has([aria-label='The trace of Piston 1']) .reports b"))
    == List.filled(7, "never cooled")
  tab.click("Monday")
  label = tab.bounding_box(css(".traces span", text: "Under clear skies"))
  expect label.x >= 0.0 and label.x + label.width <= 390.0
  for selector in ["html", ".traces", ".scroller", ".close-up"] {
    expect not tab.overflows_horizontally(css(selector))
  }
}

type Step = tick | run | run_to_end | visit | reload

const steps: List<Step> = Step.all + [:tick, :tick, :run_to_end]

// Each of these has a piston that loses light to cloud.
const caves = [("Cloudy Hollow", "Mon Tue Thu Fri Sun"), ("Warm Grotto", "Tue Wed Sat")]

test "whatever is ticked, run or visited, the traces show the weather that their run had" {
  set_time_limit(300s)
  var rng = random.new(each(0..2))
  tab = open_page()
  var shown = 0, is_ticked = false
  var was_clear: Bool? = none
  tab.click(caves[shown].0)
  for _ in 0..20 {
    step = steps[rng.below(steps.size)]
    match step {
      :tick => {
        tab.click(box)
        is_ticked = not is_ticked
      }
      :run | :run_to_end => {
        if tab.is_visible("Stop") { tab.click("Stop") }
        if step == :run { tab.click("Run the week") } else { run_to_end(tab) }
        was_clear = is_ticked
      }
      :visit | :reload => {
        if step == :visit { shown = 1 - shown }
        if step == :visit { tab.click(caves[shown].0) } else { tab.reload() }
        is_ticked = false
        was_clear = none
      }
    }

    expect tab.is_checked(box) == is_ticked
    expect cloudy_names(tab) == if was_clear else is_ticked { "" } else { caves[shown].1 }
    expect said_in(tab).has(".traces") == (was_clear == true)
    if was_clear is some(is_clear) { expect loses_to_cloud(tab, 1) != is_clear }
  }
}
