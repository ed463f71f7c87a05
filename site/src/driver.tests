// Steps and questions that the page's tests share.
import test_tabs { BrowserTab, css, open_tab }

// Few frames make a long wait cheap.
pub fn open_page() -> BrowserTab {
  tab = open_tab("/")
  tab.set_frame_rate(2)
  tab
}

pub fn text_of(tab: BrowserTab, selector: Str) -> Text { tab.texts(css(selector)).join(" | ") }

pub fn clock(tab: BrowserTab) -> Text { text_of(tab, ".clock") }

pub fn height(tab: BrowserTab) -> Text { text_of(tab, ".height") }

// Where a place in the cave is on the canvas, in the screen's pixels.
fn on_canvas(tab: BrowserTab, x: Int, depth: Int) -> (F64, F64) {
  scale = tab.bounding_box(css("canvas")).width / 960.0
  (F64(x + 480) * scale, F64(depth + 118) * scale)
}

// The red in a pixel, which sunlight has much more of than the cave does.
pub fn brightness(tab: BrowserTab, x: Int, depth: Int) -> Int {
  (across, down) = on_canvas(tab, x, depth)
  tab.color_at(css("canvas"), across, down).r
}
