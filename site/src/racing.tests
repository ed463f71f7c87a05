// Two windows that save at the same moment, before either has heard from the other.
import test_tabs { BrowserTab, css, open_tab }
import ./app
import ./driver { build_gold_machine, click_peg, place, run_time, start_over, text_of }

with test_tabs

// Each has a storage of its own, as a real window has its own copy until the other's saves arrive.
fn open_window(name: Str) -> BrowserTab {
  tab = open_tab("/", browser: name)
  tab.set_frame_rate(2)
  tab
}

// What a window saves while it takes these steps.
fn saves_during(tab: BrowserTab, steps: fn()) -> List<(Text, Text?)> {
  // A space at the end of each text shows up a save that only puts back what the window had seen.
  before = Map.of(tab.stored_keys(:local), key => (key, "{tab.stored(:local, key) else ""} "))
  for key, text in before { tab.store(:local, key, text, is_heard: false) }
  steps()
  Set.of(before.keys() + tab.stored_keys(:local))
    .keys()
    .filter(key => tab.stored(:local, key) != before.get(key))
    .map(key => (key, tab.stored(:local, key)))
}

// The browser puts the saves in one order, and every window hears of what then stands.
fn deliver(windows: [BrowserTab], saves: [(Text, Text?)]) {
  for key, text in Map.of(saves, it => it) {
    for tab in windows { tab.store(:local, key, text) }
  }
}

fn best_in(tab: BrowserTab, cave: Str) -> Text {
  tab.click(css("[role=tab]", showing: cave))
  text_of(tab, ".best")
}

fn teeth_at(tab: BrowserTab, column: Int) -> Text {
  click_peg(tab, column, 0)
  tab.value("Teeth a stroke")
}

fn kept_machines_time(tab: BrowserTab) -> Text? {
  start_over(tab)
  tab.click("Bring back my best")
  run_time(tab)
}

test "a win and a change in another cave are both kept, whichever is saved last" {
  set_time_limit(300s)
  windows = [open_window("winner"), open_window("tinkerer")]
  [winner, tinkerer] = windows
  deliver(windows, saves_during(winner, () => build_gold_machine(winner)))
  tinkerer.click("Ore Pit")
  click_peg(tinkerer, -1, 0)

  win = saves_during(winner, () => { expect run_time(winner) == "Thursday 10:50" })
  change = saves_during(tinkerer, () => tinkerer.type("Teeth a stroke", "2"))
  deliver(windows, each(win + change, change + win))
  for is_reloaded in [false, true] {
    for tab in windows {
      if is_reloaded { tab.reload() }
      expect best_in(tab, "First Light") == "Best: Thursday 10:50"
      expect tab.count(css(".caves .medal-gold")) == 1
      expect best_in(tab, "Ore Pit") == "" and teeth_at(tab, -1) == "2"
    }
  }

  tinkerer.click(css("[role=tab]", showing: "First Light"))
  expect kept_machines_time(tinkerer) == "Thursday 10:50"
}

test "wins in two caves at the same moment are both kept, each with its machine" {
  set_time_limit(300s)
  windows = [open_window("first"), open_window("second")]
  [first, second] = windows
  deliver(windows, saves_during(first, () => build_gold_machine(first)))
  deliver(windows, saves_during(second, () => {
    second.click("The Blinker")
    place(second, "Latch", -4, 1)
    second.click("Piston 1")
  }))

  one = saves_during(first, () => { expect run_time(first) == "Thursday 10:50" })
  other = saves_during(second, () => { expect run_time(second) == "Saturday 08:56" })
  deliver(windows, each(one + other, other + one))
  first.reload()
  for (cave, time) in [("First Light", "Thursday 10:50"), ("The Blinker", "Saturday 08:56")] {
    expect best_in(first, cave) == "Best: {time}"
    expect kept_machines_time(first) == time
  }
}
