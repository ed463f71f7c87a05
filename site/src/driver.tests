// Steps and questions that the page's tests share.
import test_tabs { BoundingBox, BrowserTab, css, open_blank_tab, wait }

pub type Point = (F64, F64)

// Tabs share their storage unless they name different browsers. `saved` is put there before the
// page loads, and `touch_screen` is a phone's width and height.
pub fn open_page(
  browser: Str = "tab",
  saved: [(Text, Text)] = [],
  touch_screen: (Int, Int)? = none,
) -> BrowserTab {
  tab = open_blank_tab(browser: browser)
  for (key, text) in saved { tab.store(:local, key, text) }
  if touch_screen is some((width, tall)) {
    tab.add_touch_screen()
    tab.resize(width, tall)
  }

  tab.visit("/")

  // Few frames make a long wait cheap.
  tab.set_frame_rate(2)
  tab
}

pub fn text_of(tab: BrowserTab, selector: Str) -> Text { tab.texts(css(selector)).join(" | ") }

pub fn clock(tab: BrowserTab) -> Text { text_of(tab, ".clock") }

pub fn height(tab: BrowserTab) -> Text { text_of(tab, ".height") }

pub fn teeth_row(tab: BrowserTab) -> Text { tab.texts(css(".teeth b")).join(", ") }

pub fn selected(tab: BrowserTab) -> Text { text_of(tab, ".inspector h2") }

pub fn section_of(piston: Int) -> Text { ".piston-day[aria-label^='Piston {piston} on']" }

pub fn facts(tab: BrowserTab, piston: Int) -> Text {
  text_of(tab, "{section_of(piston)} .facts li")
}

// Where the picture is in the window, once any scrolling has ended.
pub fn picture(tab: BrowserTab) -> BoundingBox {
  wait(1s)
  tab.bounding_box(css("canvas"))
}

// Scrolls the page with a key, which leaves the pointer where it is.
pub fn scroll(tab: BrowserTab, key: Str) -> BoundingBox {
  tab.press(key)
  picture(tab)
}

// Where a place in the cave is on the canvas, in the screen's pixels.
fn on_canvas(tab: BrowserTab, x: Int, depth: Int) -> Point {
  scale = tab.bounding_box(css("canvas")).width / 960.0
  (F64(x + 480) * scale, F64(depth + 118) * scale)
}

// The red in a pixel, which sunlight has much more of than the cave does.
pub fn brightness(tab: BrowserTab, x: Int, depth: Int) -> Int {
  (across, down) = on_canvas(tab, x, depth)
  tab.color_at(css("canvas"), across, down).r
}

pub fn peg_on_canvas(tab: BrowserTab, column: Int, tier: Int) -> Point {
  on_canvas(tab, 62 * column, 384 - 66 * tier)
}

pub fn point_at_peg(tab: BrowserTab, column: Int, tier: Int) {
  (x, y) = peg_on_canvas(tab, column, tier)
  tab.point_at(css("canvas"), x, y)
}

pub fn click_peg(tab: BrowserTab, column: Int, tier: Int) {
  point_at_peg(tab, column, tier)
  tab.pointer_down()
  tab.pointer_up()
}

pub fn drag_peg(tab: BrowserTab, from: (Int, Int), to: (Int, Int)) {
  point_at_peg(tab, from.0, from.1)
  tab.pointer_down()
  point_at_peg(tab, to.0, to.1)
  tab.pointer_up()
}

pub fn place(tab: BrowserTab, kind: Str, column: Int, tier: Int) {
  tab.click(kind)
  click_peg(tab, column, tier)
}

// Looks for the copper at the end of a piston's body.
pub fn shows_piston(tab: BrowserTab, column: Int, tier: Int) -> Bool {
  brightness(tab, 62 * column + 20, 384 - 66 * tier + 7) == 168
}

pub const slider = "Teeth a stroke"

// Where the slider's thumb is at this setting.
pub fn thumb(tab: BrowserTab, teeth: Int) -> Point {
  track = tab.bounding_box(slider)
  (8.0 + (track.width - 16.0) * F64(teeth - 1) / 7.0, track.height / 2.0)
}

// Takes hold of the slider at the first setting, and moves it to each of the others.
pub fn hold_slider(tab: BrowserTab, settings: [Int]) {
  for i, teeth in settings {
    (x, y) = thumb(tab, teeth)
    tab.point_at(slider, x, y)
    if i == 0 { tab.pointer_down() }
    expect tab.value(slider) == "{teeth}"
  }
}

// Presses the slider's right arrow key twice, and gives its setting after each of three Undos.
pub fn nudge_and_undo(tab: BrowserTab) -> List<Text> {
  for _ in 0..2 { tab.press_in(slider, "right") }
  List.filled_by(3, _ => {
    tab.click("Undo")
    tab.value(slider)
  })
}

// What the ratchet in this column is set to.
pub fn teeth_at(tab: BrowserTab, column: Int) -> Text {
  click_peg(tab, column, 0)
  tab.value(slider)
}

pub fn set_teeth_at(tab: BrowserTab, column: Int, teeth: Int) {
  click_peg(tab, column, 0)
  tab.type(slider, "{teeth}")
}

// A cave's tab is named for its medal too, once it has one.
pub fn go_to(tab: BrowserTab, cave: Str) { tab.click(css("[role=tab]", showing: cave)) }

pub const bring_back = "Bring back my best"

pub fn run_to_end(tab: BrowserTab) {
  tab.click(css(".transport .primary"))
  tab.click("Skip to the end")
}

pub fn start_over(tab: BrowserTab) {
  tab.click("Start over")
  tab.click("Yes, start over")
}

// Runs the week, and gives the time at which the bucket came out.
pub fn run_time(tab: BrowserTab) -> Text? {
  run_to_end(tab)
  (try text_of(tab, ".verdict p").strip_prefix("Your time is ")).cut('.').0
}
