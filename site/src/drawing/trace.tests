import ../rules/engine { Site }
import ../rules/part { slim, stout }
import ../rules/samples { deep_site, run }

// The minutes that are charted: every sixth by day, and every thirtieth by night.
fn charted_minutes(week: Week) -> List<Int> {
  List
    .filled_by(week.frames.size, minute => Int(minute))
    .filter(minute => minute % (if minute % 1440 < 720 { 6 } else { 30 }) == 0)
}

fn expect_line(points: Str, week: Week, height_at: fn(Int) -> Int) {
  drawn = points.words().list()
  for x, minute in charted_minutes(week) { expect drawn[x] == "{x},{112 - height_at(minute)}" }
}

test "every point of every trace is from that piston's own record" {
  site = Site { ..deep_site, depth_cm: each(95, 100_000), cloudy_days: [1, 4] }
  week = run(
    [
      [(:ratchet(2), 1, 0), (slim(:paraffin), -2, 1), (:shade(:opens), -2, 2)],
      [(stout(:soft), 3, 2), (:ratchet(1), 2, 0)],
    ],
    site: site,
  )

  traces = traces_of(week)
  expect traces.map(it => it.id.name()) == ["Piston 1", "Piston 2"]
  for (charted, i) in [(traces[0], 1), (traces[1], 3)] {
    expect week.design.parts[i].device == :piston(charted.piston)
    expect charted.days == daily_reports(week, i)
    readings = week.frames.map(frame => frame.readings[i])
    expect_line(charted.temperature, week, at => readings[at].temperature / 1000)
    expect_line(charted.light, week, at => readings[at].light / 10)
    expect_line(charted.rod, week, at => -18 * readings[at].stroke / 24)
    expect_line(charted.unshaded_light, week, at => open_light(week, i, at, [1, 4]) / 10)
    expect_line(charted.cloudless_light, week, at => open_light(week, i, at, []) / 10)
  }
}
