import test_tabs { css, wait }
import ./driver { brightness, click_peg, clock, height, open_page, run_to_end, text_of }
import ./machines { build_beeswax_pair, build_large_machine }

with test_tabs

test "README.md's example goes from a fresh page to gold" {
  set_time_limit(120s)
  tab = open_page()
  build_beeswax_pair(tab)
  expect text_of(tab, ".forces strong") == "Push 78 N, load 72 N."
  run_to_end(tab)
  expect text_of(tab, ".verdict p") == "Your time is Thursday 10:50. That wins gold."
}

test "a week runs in a minute, and lifts the bucket by three teeth a day" {
  set_time_limit(120s)
  tab = open_page()
  expect height(tab) == "0.0 m of 3.6 m 0 teeth gained"
  tab.click("Run the week")
  wait(17s)
  expect clock(tab) == "Tuesday night Day 2 of 7"
  expect height(tab) == "0.6 m of 3.6 m 6 teeth gained"
  wait(42s)
  expect tab.is_visible("Pause")
  wait(2s)
  expect tab.is_visible("Run it again")
  expect height(tab) == "2.1 m of 3.6 m 21 teeth gained"
}

test "the week can be hurried, paused, resumed and stopped" {
  tab = open_page()
  tab.click("4×")
  tab.click("Run the week")
  wait(2100ms)
  tab.click("Pause")
  wait(10s)
  expect clock(tab) == "Monday night Day 1 of 7"
  tab.click("Resume")
  wait(2100ms)
  expect height(tab) == "0.6 m of 3.6 m 6 teeth gained"
  tab.click("Stop")
  wait(5s)
  expect clock(tab) == "Building Sun at 10:00"
  expect height(tab) == "0.0 m of 3.6 m 0 teeth gained"
}

test "the largest machine's height is the sum of its ratchets' teeth" {
  set_time_limit(300s)
  tab = open_page()
  build_large_machine(tab)
  tab.click("Run the week")
  tab.type("Time", "15000")
  var teeth = 0
  for column in [-5, -4, -3, -1, 2, 4] {
    click_peg(tab, column, 0)
    teeth += text_of(tab, ".gauges").words().list()[3].to_int() else panic("no count of teeth")
  }

  expect teeth > 60
  expect height(tab) == "{teeth / 10}.{teeth % 10} m of 22.0 m {teeth} teeth gained"
}

test "the page fits a phone, and the cave is painted again at that size" {
  tab = open_page()
  tab.click("Warm Grotto")
  tab.resize(360, 800)
  expect brightness(tab, -60, 150) > 100
  run_to_end(tab)
  expect not tab.overflows_horizontally(css("html"))
}

test "nothing panics or hangs under random use" {
  set_time_limit(300s)
  open_page().run_random_steps(80)
}
