import ./design { Placement }
import ./engine { Site }
import ./part { slim, stout }
import ./piston { Piston, Stroke }
import ./samples { deep_site, run }

// How the first piston does on Tuesday.
fn tuesday(groups: [List<Placement>], site: Site = deep_site) -> (Int, List<Mark>) {
  report = daily_reports(run(groups, site: site), 0)[1]
  (report.strokes, report.marks)
}

test "a well-placed piston has no marks" {
  expect tuesday([[(slim(:paraffin), -2, 1), (:ratchet(3), -2, 0)]]) == (1, [])
}

test "hard wax in a stout bore fires late" {
  expect tuesday([[(stout(:beeswax), -2, 1)]]) == (1, [:late])
}

test "soft wax in warm air never cools, and its cold partner isn't blamed" {
  warm = Site { ..deep_site, air: 30_000 }
  expect tuesday([[(slim(:soft), -2, 1)]], site: warm) == (0, [:never_cooled])
  team: List<Placement> = [(slim(:paraffin), -2, 1), (stout(:soft), -1, 1), (:ratchet(1), 1, 0)]
  expect tuesday([team], site: warm) == (0, [])
}

test "a piston under an open shade is shaded" {
  (_, found) = tuesday([[(slim(:paraffin), -1, 1)], [(:shade(:folds), -1, 2)]])
  expect found == [:shaded, :too_cool]
}

test "cloud leaves a piston too cool, but isn't the machine's shade" {
  cloudy = Site { ..deep_site, cloudy_days: [1] }
  expect tuesday([[(slim(:beeswax), 3, 1)]], site: cloudy) == (0, [:too_cool])
}

test "too many teeth stall a piston" {
  expect tuesday([[(slim(:paraffin), -2, 1), (:ratchet(7), -2, 0)]]) == (0, [:stalled])
}

test "a piston isn't blamed for a day that ended before its turn" {
  week = run(
    [[(slim(:paraffin), 4, 1)], [(slim(:paraffin), -3, 1), (:ratchet(3), -2, 0)]],
    site: Site { ..deep_site, depth_cm: 30 },
  )
  expect daily_reports(week, 0) == [DayReport { strokes: 0, marks: [] }]
}

test "a piston has a report for each day that was begun, and other parts have none" {
  machine: List<Placement> = [(stout(:soft), -2, 1), (:ratchet(3), -2, 0)]
  (depth_cm, days) = each((30, 1), (40, 2), (210, 7), (220, 7))
  week = run([machine], site: Site { ..deep_site, depth_cm })
  expect (daily_reports(week, 0).size, daily_reports(week, 1).size) == (days, 0)
}

// The marks of a made-up day for paraffin, which melts from 40 to 48 °C. The beam is on its peg
// from minute 100 to minute 199.
fn marks(reading_at: fn(Int) -> Reading) -> List<Mark> {
  day = Day {
    piston: Piston { wax: :paraffin },
    readings: List.filled_by(1441, minute => reading_at(minute)),
    offered: List.filled_by(1441, minute => beam(minute, 1000)),
  }

  Mark.all.filter(mark => has_mark(day, mark))
}

fn beam(minute: Int, strength: Light) -> Light {
  if 100 <= minute < 200 { strength } else { 0 }
}

// The wax is molten from one minute, and the rod is at `reach` from another, both until dusk.
fn marks_when(molten_at: Int, out_at: Int, reach: Stroke = 24) -> List<Mark> {
  marks(minute => Reading {
    stroke: if out_at <= minute < 720 { reach } else { 0 },
    temperature: if molten_at <= minute < 720 { 48_000 } else { 47_999 },
    light: beam(minute, 1000),
  })
}

test "a piston is late only if both its wax and its rod take over two hours" {
  expect marks_when(220, 400) == []
  expect marks_when(400, 220) == []
  expect marks_when(221, 221) == [:late]
}

test "a rod that gets out can be late, though its own wax never fully melts" {
  expect marks_when(720, 221) == [:late]
}

test "a rod that stops one step short isn't late, whether or not its wax melts" {
  expect marks_when(221, 221, reach: 23) == [:stalled]
  expect marks_when(720, 221, reach: 23) == [:too_cool]
}

test "a piston is shaded only if it loses over 30% of its light" {
  expect marks(minute => Reading { light: beam(minute, 700) }) == [:too_cool]
  expect marks(minute => Reading { light: beam(minute, 699) }) == [:shaded, :too_cool]
}

test "a piston never cooled if its rod isn't home by dawn, and its wax is at least 1% molten" {
  expect marks(_ => Reading { stroke: 1, temperature: 40_080 }).has(:never_cooled)
  expect not marks(_ => Reading { stroke: 1, temperature: 40_079 }).has(:never_cooled)
  expect not marks(_ => Reading { stroke: 0, temperature: 40_080 }).has(:never_cooled)
}
