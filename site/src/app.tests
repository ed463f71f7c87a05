import test_tabs { css, wait }
import ./driver { brightness, click_peg, clock, height, open_page, place, run_to_end, text_of }
import ./machines { build_large_machine, build_latched_blinker }

with test_tabs

test "a week runs in a minute, and lifts the bucket by three teeth a day" {
  set_time_limit(120s)
  tab = open_page()
  expect height(tab) == "0.0 m of 3.6 m 0 teeth gained"
  tab.click("Run the week")
  wait(17s)
  expect clock(tab) == "Tuesday night Day 2 of 7"
  expect height(tab) == "0.6 m of 3.6 m 6 teeth gained"
  wait(42s)
  expect tab.is_visible("Pause")
  wait(2s)
  expect tab.is_visible("Run it again")
  expect height(tab) == "2.1 m of 3.6 m 21 teeth gained"
}

test "the week can be hurried, paused, resumed and stopped" {
  tab = open_page()
  tab.click("4×")
  tab.click("Run the week")
  wait(2100ms)
  tab.click("Pause")
  wait(10s)
  expect clock(tab) == "Monday night Day 1 of 7"
  tab.click("Resume")
  wait(2100ms)
  expect height(tab) == "0.6 m of 3.6 m 6 teeth gained"
  tab.click("Stop")
  wait(5s)
  expect clock(tab) == "Building Sun at 10:00"
  expect height(tab) == "0.0 m of 3.6 m 0 teeth gained"
}

test "the beam is drawn on the left in the morning, and on the right in the afternoon" {
  tab = open_page()
  tab.type("Preview the sun", "180")
  expect clock(tab) == "Building Sun at 09:00"
  expect brightness(tab, -200, 240) > 100 and brightness(tab, 200, 240) < 70
  tab.type("Preview the sun", "540")
  expect brightness(tab, -200, 240) < 70 and brightness(tab, 200, 240) > 100
}

test "the bucket is drawn at its height, with its shadow under it" {
  tab = open_page()
  tab.click("Run the week")
  tab.type("Time", "{5 * 4320 + 1800}")
  expect clock(tab) == "Saturday 12:00 Day 6 of 7"
  expect height(tab) == "1.8 m of 3.6 m 18 teeth gained"

  // Half way up, its rim is at a depth of 128 and its base at 168. Its wood has a red of 143.
  expect brightness(tab, -15, 100) > 160
  expect [138, 152].all(depth => brightness(tab, 0, depth) == 143)
  expect brightness(tab, 0, 180) < 90
}

test "the largest machine's height is the sum of its ratchets' teeth" {
  set_time_limit(300s)
  tab = open_page()
  build_large_machine(tab)
  tab.click("Run the week")
  tab.type("Time", "15000")
  var teeth = 0
  for column in [-5, -4, -3, -1, 2, 4] {
    click_peg(tab, column, 0)
    teeth += text_of(tab, ".gauges").words().list()[3].to_int() else panic("no count of teeth")
  }

  expect teeth > 60
  expect height(tab) == "{teeth / 10}.{teeth % 10} m of 22.0 m {teeth} teeth gained"
}

test "the page fits a phone, and the cave is painted again at that size" {
  tab = open_page()
  tab.click("Warm Grotto")
  tab.resize(360, 800)
  expect brightness(tab, -60, 150) > 100
  run_to_end(tab)
  expect not tab.overflows_horizontally(css("html"))
}

test "a blinker's rod and parasol are drawn out, and the parasol takes its light" {
  tab = open_page()
  build_latched_blinker(tab)
  click_peg(tab, -2, 1)

  // The rod's brass cap has a red of 217, and the parasol's edge has 125.
  expect brightness(tab, -131, 280) != 217 and brightness(tab, -176, 249) != 125
  tab.click("Run the week")
  tab.type("Time", "930")
  expect brightness(tab, -131, 280) == 217 and brightness(tab, -176, 249) == 125
  expect text_of(tab, ".gauges").ends_with(" 0% sun")

  // The beam is drawn beside the parasol, and not under it.
  expect brightness(tab, -215, 264) > 100 and brightness(tab, -180, 264) < 70
}

test "each piston's rod is drawn out at its own time of day" {
  tab = open_page()
  place(tab, "Piston", 3, 1)
  tab.click("Run the week")
  tab.type("Time", "1200")
  expect brightness(tab, -131, 280) == 217 and brightness(tab, 179, 280) != 217
  tab.type("Time", "2700")
  expect brightness(tab, -131, 280) != 217 and brightness(tab, 179, 280) == 217
}

test "the beam is drawn dim on a cloudy afternoon" {
  tab = open_page()
  tab.click("Run the week")
  tab.type("Time", "{2 * 4320 + 2700}")
  expect clock(tab).starts_with("Wednesday 15:00") and brightness(tab, 200, 240) > 120
  tab.type("Time", "{3 * 4320 + 2700}")
  expect clock(tab).starts_with("Thursday 15:00") and 50 < brightness(tab, 200, 240) < 80
}

test "nothing panics or hangs under random use" {
  set_time_limit(300s)
  open_page().run_random_steps(80)
}
