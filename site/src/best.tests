// Best times and medals, and the machine that's kept with a best time.
import random
import test_tabs { css }
import ./app
import ./rules/calendar { week_minutes }
import ./driver {
  bring_back, click_peg, drag_peg, height, open_page, place, run_time, run_to_end, selected,
  set_teeth_at, shows_piston, slider, teeth_at, teeth_row, text_of,
}
import ./machines {
  add_ratchet, build_beeswax_pair, build_large_machine, build_latched_blinker, build_team,
  pair_teeth, set_pair_teeth,
}
import ./saves { CaveSave, beeswax_pair, save_in, stored }

with test_tabs

const pair_built = save_in(:todays, [CaveSave { machine: beeswax_pair }])

test "a week that falls short says by how much, and wins nothing" {
  tab = open_page()
  expect text_of(tab, ".briefing dd") == "36 teeth | 14 kg | 14 °C | Thursday"
  run_to_end(tab)
  expect text_of(tab, ".verdict p") == "The bucket is 1.5 m short, which is 15 teeth."
  expect tab.count(css(".medal")) == 0
  tab.click("Keep tinkering")
  expect text_of(tab, ".verdict") == ""
}

test "a win's last teeth may take the bucket past the top" {
  set_time_limit(120s)
  tab = open_page()
  set_teeth_at(tab, -3, 4)
  place(tab, "Piston", -3, 1)
  add_ratchet(tab, -1, 4, 2)
  run_to_end(tab)
  expect teeth_row(tab) == "8, 8, 8, 8, 5" and height(tab) == "3.7 m of 3.6 m 37 teeth gained"
  expect text_of(tab, ".verdict p")
    == "Your time is Friday 08:37. That wins silver. For gold, have it out by Thursday."
}

test "a win in the last cave offers no next one" {
  set_time_limit(300s)
  tab = open_page()
  build_large_machine(tab)
  run_to_end(tab)
  expect height(tab) == "22.0 m of 22.0 m 220 teeth gained"
  expect text_of(tab, ".verdict p")
    == "Your time is Sunday 11:42. That wins silver. For gold, have it out by Saturday."
  expect text_of(tab, ".verdict button") == "Keep tinkering"
}

test "a win is remembered, and a slower one doesn't replace it" {
  tab = open_page()
  build_team(tab, 8)
  tab.click("Run the week")
  expect text_of(tab, ".best") == ""
  tab.click("Skip to the end")
  expect tab.has_text(css(".verdict"), "That wins silver. For gold, have it out by Thursday.")
  tab.type(slider, "6")
  run_to_end(tab)
  expect text_of(tab, ".verdict p").starts_with("Your time is Saturday")

  tab.reload()
  expect text_of(tab, ".best").starts_with("Best: Friday")
  expect tab.count(css(".medal-silver")) == 1 and shows_piston(tab, -3, 1)
}

test "a win counts only for the cave that it was won in" {
  tab = open_page()
  build_latched_blinker(tab)
  run_to_end(tab)
  expect text_of(tab, ".best").starts_with("Best: ") and tab.count(css(".caves .medal")) == 1
  tab.click("First Light")
  expect text_of(tab, ".best") == ""
}

test "the machine that set the best time can be brought back after a reload, and that undone" {
  set_time_limit(120s)
  tab = open_page()
  build_beeswax_pair(tab)
  expect run_time(tab) == "Thursday 10:50" and tab.is_disabled(bring_back)
  set_pair_teeth(tab, 4)
  expect run_time(tab) == "Thursday 12:05" and text_of(tab, ".best") == "Best: Thursday 10:50"

  tab.reload()
  tab.click("Run the week")
  tab.click(bring_back)
  expect tab.is_visible("Run the week") and pair_teeth(tab) == ["5", "5"]
  tab.click("Undo")
  expect pair_teeth(tab) == ["4", "4"]
}

test "a tie doesn't replace the kept machine, and a better time does" {
  set_time_limit(120s)
  tab = open_page(saved: pair_built)
  expect run_time(tab) == "Thursday 10:50"
  drag_peg(tab, (-1, 0), (2, 0))
  expect run_time(tab) == "Thursday 10:50"
  tab.click(bring_back)
  expect selected(tab) == "Ratchet 2 Shaft, 1 left"

  drag_peg(tab, (-1, 1), (-3, 1))
  expect run_time(tab) == "Thursday 10:48" and tab.is_disabled(bring_back)
  tab.click("Undo")
  tab.click(bring_back)
  expect selected(tab) == "Piston 2 Floor, 3 left"
}

test "the button is disabled for the same machine, in whatever order it was linked" {
  tab = open_page(saved: pair_built)
  run_to_end(tab)
  click_peg(tab, -2, 1)
  tab.click("Ratchet 1")
  expect tab.is_enabled(bring_back)
  tab.click("Ratchet 1")
  expect tab.is_disabled(bring_back)
}

test "a win under clear skies sets no time and wins no medal, though no cloud was due by then" {
  set_time_limit(120s)
  tab = open_page(saved: pair_built)
  tab.click("Clear skies")
  expect run_time(tab) == "Thursday 10:50"
  expect text_of(tab, ".verdict p").ends_with("own weather counts for a best time or a medal.")
  expect tab.has_text(css(".verdict"), "Under clear skies")
  expect text_of(tab, ".best") == "" and tab.count(css(".medal")) == 0
  expect stored(tab) == pair_built

  tab.click("Clear skies")
  expect run_time(tab) == "Thursday 10:50" and text_of(tab, ".verdict p").ends_with("wins gold.")
  expect text_of(tab, ".best") == "Best: Thursday 10:50" and tab.count(css(".medal-gold")) == 2
}

test "a sooner time under clear skies leaves the best time, and the machine that makes it" {
  set_time_limit(120s)
  tab = open_page()
  place(tab, "Piston", 4, 1)
  place(tab, "Ratchet", 4, 0)
  tab.click("Piston 2")
  expect run_time(tab) == "Sunday 08:44"
  tab.click("Clear skies")
  expect tab.is_disabled(bring_back)
  drag_peg(tab, (4, 0), (2, 0))
  expect run_time(tab) is some(time) and time.starts_with("Saturday")
  expect text_of(tab, ".best") == "Best: Sunday 08:44"

  tab.click(bring_back)
  expect selected(tab) == "Ratchet 2 Shaft, 4 right" and tab.is_checked("Clear skies")
  tab.click("Clear skies")
  expect run_time(tab) == "Sunday 08:44"
}

fn minute_of(time: Str) -> Int {
  List.filled_by(week_minutes, it => calendar.describe(it)).find(time) else panic("no such time")
}

test "whatever two tabs build and run, either brings back the first machine to make the best time" {
  set_time_limit(300s)
  var rng = random.new(each(0..2))
  tabs = [open_page(saved: pair_built), open_page()]
  var column = -1
  var best: (Text, Int, Int)? = none
  for _ in 0..6 {
    (builder, checker) = (tabs[rng.below(2)], tabs[rng.below(2)])
    (teeth, moved_to) = (2 + rng.below(4), 1 + rng.below(6))
    drag_peg(builder, (column, 0), (moved_to, 0))
    column = moved_to
    builder.type(slider, "{teeth}")
    if run_time(builder) is some(time)
        and (best is not some(kept) or minute_of(time) < minute_of(kept.0)) {
      best = (time, teeth, column)
    }

    (best_time, best_teeth, best_column) = best else panic("each of these machines wins")
    expect checker.is_disabled(bring_back) == ((teeth, column) == (best_teeth, best_column))
    if checker.is_enabled(bring_back) { checker.click(bring_back) }
    column = best_column
    expect teeth_at(checker, column) == "{best_teeth}"
    expect run_time(checker) == best_time and text_of(checker, ".best") == "Best: {best_time}"
  }
}
