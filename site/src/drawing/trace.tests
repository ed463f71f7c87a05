import ../rules/engine { Site }
import ../rules/part { slim, stout }
import ../rules/samples { deep_site, run }

// The minutes that are charted: every sixth by day, and every thirtieth by night.
fn charted_minutes(week: Week) -> List<Int> {
  List
    .filled_by(week.frames.size, minute => Int(minute))
    .filter(minute => minute % (if minute % 1440 < 720 { 6 } else { 30 }) == 0)
}

fn expect_line(points: Str, week: Week, height_at: fn(Int) -> Int) {
  drawn = points.words().list()
  for x, minute in charted_minutes(week) { expect drawn[x] == "{x},{112 - height_at(minute)}" }
}

test "every point of every trace is from that piston's own record" {
  site = Site { ..deep_site, depth_cm: each(95, 100_000), cloudy_days: [1, 4] }
  week = run(
    [
      [(:ratchet(2), 1, 0), (slim(:paraffin), -2, 1), (:shade(:opens), -2, 2)],
      [(stout(:soft), 3, 2), (:ratchet(1), 2, 0)],
    ],
    site: site,
  )

  traces = traces_of(week)
  expect traces.map(it => it.id.name()) == ["Piston 1", "Piston 2"]
  for (charted, i) in [(traces[0], 1), (traces[1], 3)] {
    expect week.design.parts[i].device == :piston(charted.piston)
    expect charted.days == daily_reports(week, i)
    readings = week.frames.map(frame => frame.readings[i])
    expect_line(charted.lines.temperature, week, at => readings[at].temperature / 1000)
    expect_line(charted.lines.light, week, at => readings[at].light / 10)
    expect_line(charted.lines.rod, week, at => -18 * readings[at].stroke / 24)
    expect_line(charted.lines.unshaded_light, week, at => open_light(week, i, at, [1, 4]) / 10)
    expect_line(charted.lines.cloudless_light, week, at => open_light(week, i, at, []) / 10)
  }
}

test "a day's lines have each minute of daylight and every fifth of night, as far as the week went" {
  site = Site { ..deep_site, depth_cm: 60, cloudy_days: [1] }
  week = run([[(:ratchet(2), 1, 0), (slim(:paraffin), -1, 1)]], site: site)
  expect calendar.day_of(week.last_minute()) == 2

  day = each(0..3)
  minutes = List
    .filled_by(1441, i => 1440 * day + i)
    .filter(at => at <= week.last_minute() and (at % 1440 < 720 or at % 5 == 0))
  lines = lines_of(week, 1, one_day(day))
  expect lines.temperature.words().list().size == minutes.size

  drawn = [lines.temperature, lines.light, lines.unshaded_light, lines.cloudless_light, lines.rod]
  points = drawn.map(it => it.words().list().map(word => Text(word)))
  for x, at in minutes {
    reading = week.frames[at].readings[1]
    lights = [reading.light, open_light(week, 1, at, [1]), open_light(week, 1, at, [])]
    heights: List<Int> = [6 * reading.temperature / 1000]
      + lights.map(it => 6 * it / 10)
      + [-108 * reading.stroke / 24]
    expect points.map(it => it[x]) == heights.map(height => "{x},{672 - height}")
  }
}
