import test_tabs { BrowserTab, css }
import ./app
import ./driver { click_peg, drag_peg, open_page, place, run_to_end, text_of }

with test_tabs

const bring_back = "Bring back my best"

fn set_teeth(tab: BrowserTab, teeth: Int) {
  for column in [-3, -1] {
    click_peg(tab, column, 0)
    tab.type("Teeth a stroke", "{teeth}")
  }
}

fn teeth_set(tab: BrowserTab) -> List<Text> {
  [-3, -1].map(column => {
    click_peg(tab, column, 0)
    tab.value("Teeth a stroke")
  })
}

fn build_gold_machine(tab: BrowserTab) {
  click_peg(tab, -2, 1)
  tab.click("Beeswax")
  place(tab, "Piston", -1, 1)
  tab.click("Beeswax")
  place(tab, "Ratchet", -1, 0)
  tab.click("Piston 2")
  set_teeth(tab, 5)
}

// Runs the week, and gives the time at which the bucket came out.
fn run_time(tab: BrowserTab) -> Text? {
  run_to_end(tab)
  (try text_of(tab, ".verdict p").strip_prefix("Your time is ")).cut('.').0
}

test "the machine that set the best time can be brought back after a reload, and that undone" {
  set_time_limit(120s)
  tab = open_page()
  build_gold_machine(tab)
  expect run_time(tab) == "Thursday 10:50" and tab.is_disabled(bring_back)
  set_teeth(tab, 4)
  expect run_time(tab) == "Thursday 12:05" and text_of(tab, ".best") == "Best: Thursday 10:50"

  tab.reload()
  tab.click("Run the week")
  tab.click(bring_back)
  expect tab.is_visible("Run the week") and teeth_set(tab) == ["5", "5"]
  tab.click("Undo")
  expect teeth_set(tab) == ["4", "4"]
}
