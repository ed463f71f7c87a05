// The page in two windows at once.
import json
import test_tabs { BrowserTab, css }
import ./app
import ./rules/caves { CaveId, gold_machine }
import ./rules/design
import ./driver {
  bring_back, click_peg, drag_peg, go_to, open_page, place, run_time, shows_piston, slider,
  start_over, teeth_at, text_of,
}
import ./machines { build_beeswax_pair, build_latched_blinker }
import ./saves { CaveSave, Format, beeswax_pair, save_in, slower_pair, store }

with test_tabs

test "a tab stays in its own cave, until a reload opens the one that any tab last visited" {
  (first, second) = (open_page(), open_page())
  first.click("Ore Pit")
  second.click("Warm Grotto")
  expect text_of(first, ".briefing h2") == "Ore Pit"
  first.reload()
  expect text_of(first, ".briefing h2") == "Warm Grotto"
}

test "a change in another tab ends this tab's week, and can't be undone from here" {
  (first, second) = (open_page(), open_page())
  drag_peg(first, (-2, 1), (2, 1))
  first.click("Run the week")
  place(second, "Piston", 4, 1)
  expect first.is_visible("Run the week") and first.is_disabled("Undo")
  expect shows_piston(first, 2, 1) and shows_piston(first, 4, 1)
}

test "a slower win doesn't replace a best that another tab has set unheard" {
  set_time_limit(120s)
  (format, cave) = (each(Format.all), CaveSave { machine: slower_pair })
  tab = open_page(saved: save_in(format, [cave]))
  tab.click("Run the week")
  theirs = CaveSave { ..cave, best_time: "4610", best_machine: beeswax_pair }
  store(tab, save_in(format, [theirs]), is_heard: false)
  tab.click("Skip to the end")
  expect text_of(tab, ".best") == "Best: Thursday 10:50"
  tab.click(bring_back)
  expect run_time(tab) == "Thursday 10:50"
}

// What a window saves while it takes these steps. To have two save at the same moment, give each a
// browser of its own, as a real window has its own copy until the other's saves arrive.
fn saves_during(tab: BrowserTab, steps: fn()) -> List<(Text, Text?)> {
  // A space at the end of each text shows up a save that only puts back what the window had seen.
  before = Map.of(tab.stored_keys(:local), key => (key, "{tab.stored(:local, key) else ""} "))
  for key, text in before { tab.store(:local, key, text, is_heard: false) }
  steps()
  Set.of(before.keys() + tab.stored_keys(:local))
    .keys()
    .filter(key => tab.stored(:local, key) != before.get(key))
    .map(key => (key, tab.stored(:local, key)))
}

// The browser puts the saves in one order, and every window hears of what then stands.
fn deliver(windows: [BrowserTab], saves: [(Text, Text?)]) {
  for key, text in Map.of(saves, it => it) {
    for tab in windows { tab.store(:local, key, text) }
  }
}

fn best_in(tab: BrowserTab, cave: Str) -> Text {
  go_to(tab, cave)
  text_of(tab, ".best")
}

fn kept_machines_time(tab: BrowserTab) -> Text? {
  start_over(tab)
  tab.click(bring_back)
  run_time(tab)
}

test "a win and a change in another cave are both kept, whichever is saved last" {
  set_time_limit(300s)
  windows = [open_page(browser: "winner"), open_page(browser: "tinkerer")]
  [winner, tinkerer] = windows
  deliver(windows, saves_during(winner, () => build_beeswax_pair(winner)))
  tinkerer.click("Ore Pit")
  click_peg(tinkerer, -1, 0)

  win = saves_during(winner, () => { expect run_time(winner) == "Thursday 10:50" })
  change = saves_during(tinkerer, () => tinkerer.type(slider, "2"))
  deliver(windows, each(win + change, change + win))
  for is_reloaded in [false, true] {
    for tab in windows {
      if is_reloaded { tab.reload() }
      expect best_in(tab, "First Light") == "Best: Thursday 10:50"
      expect tab.count(css(".caves .medal-gold")) == 1
      expect best_in(tab, "Ore Pit") == "" and teeth_at(tab, -1) == "2"
    }
  }

  go_to(tinkerer, "First Light")
  expect kept_machines_time(tinkerer) == "Thursday 10:50"
}

test "wins in two caves at the same moment are both kept, each with its machine" {
  set_time_limit(300s)
  windows = [open_page(browser: "first"), open_page(browser: "second")]
  [first, second] = windows
  deliver(windows, saves_during(first, () => build_beeswax_pair(first)))
  deliver(windows, saves_during(second, () => build_latched_blinker(second)))

  one = saves_during(first, () => { expect run_time(first) == "Thursday 10:50" })
  other = saves_during(second, () => { expect run_time(second) == "Saturday 08:56" })
  deliver(windows, each(one + other, other + one))
  first.reload()
  for (cave, time) in [("First Light", "Thursday 10:50"), ("The Blinker", "Saturday 08:56")] {
    expect best_in(first, cave) == "Best: {time}"
    expect kept_machines_time(first) == time
  }
}

// Takes the window back to before any save was made, with a winning machine in every cave.
fn rewind(tab: BrowserTab, shown: CaveId) {
  caves = CaveId.all.map(id => {
    CaveSave { name: id.name, machine: json.encode(design.assemble(gold_machine(id), id.cave.kit)) }
  })

  for key in tab.stored_keys(:local) { tab.store(:local, key, none) }
  store(tab, save_in(:todays, caves))
  tab.click(shown.cave.title)
}

type Tinkering = tune | remove | unlink | start_over | redo

fn tinker(tab: BrowserTab, how: Tinkering) {
  tab.click("Ratchet 1")
  match how {
    :tune => tab.type(slider, "1")
    :remove => tab.click("Remove")
    :unlink => tab.click("Piston 1")
    :start_over => start_over(tab)
    :redo => for button in ["Remove", "Undo", "Redo"] { tab.click(button) }
  }

  tab.press("escape")
}

test "every win and every change is kept, when windows win and tinker in all the caves at once" {
  set_time_limit(300s)
  var saves = List<List<(Text, Text?)>>(), outcomes = List<(CaveId, Text, Text)>()
  tab = open_page()
  for id in CaveId.all {
    rewind(tab, id)
    saves.push(saves_during(tab, () => { expect run_time(tab) is not none }))
    best = text_of(tab, ".best")
    rewind(tab, id)
    how = Tinkering.all[Int(id) % Tinkering.all.size]
    saves.push(saves_during(tab, () => tinker(tab, how)))
    outcomes.push((id, best, text_of(tab, ".overview")))
  }

  // Of any two saves, each comes last in one of these orders.
  for order in [saves, saves.reversed()] {
    rewind(tab, :first_light)
    deliver([tab], order.flat_map(it => it))
    for is_reloaded in [false, true] {
      if is_reloaded { tab.reload() }
      for (id, best, machine) in outcomes {
        expect best_in(tab, id.cave.title) == best and text_of(tab, ".overview") == machine
        expect tab.is_enabled(bring_back)
      }
    }
  }
}
