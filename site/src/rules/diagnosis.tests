import ./design { Placement }
import ./engine { Site }
import ./part { slim, stout }
import ./samples { deep_site, run }

// How the first piston does on Tuesday.
fn tuesday(groups: [List<Placement>], site: Site = deep_site) -> (Int, List<Trouble>) {
  report = daily_reports(run(groups, site: site), 0)[1]
  (report.strokes, report.troubles)
}

test "a well-placed piston has no troubles" {
  expect tuesday([[(slim(:paraffin), -2, 1), (:ratchet(3), -2, 0)]]) == (1, [])
}

test "hard wax in a stout bore fires late" {
  expect tuesday([[(stout(:beeswax), -2, 1)]]) == (1, [:late])
}

test "soft wax in warm air never cools, and its cold partner isn't blamed" {
  warm = Site { ..deep_site, air: 30_000 }
  expect tuesday([[(slim(:soft), -2, 1)]], site: warm) == (0, [:never_cooled])
  team: List<Placement> = [(slim(:paraffin), -2, 1), (stout(:soft), -1, 1), (:ratchet(1), 1, 0)]
  expect tuesday([team], site: warm) == (0, [])
}

test "a piston under an open shade is shaded" {
  (_, troubles) = tuesday([[(slim(:paraffin), -1, 1)], [(:shade(:folds), -1, 2)]])
  expect troubles == [:shaded, :too_cool]
}

test "cloud leaves a piston too cool, but isn't the machine's shade" {
  cloudy = Site { ..deep_site, cloudy_days: [1] }
  expect tuesday([[(slim(:beeswax), 3, 1)]], site: cloudy) == (0, [:too_cool])
}

test "too many teeth stall a piston" {
  expect tuesday([[(slim(:paraffin), -2, 1), (:ratchet(7), -2, 0)]]) == (0, [:stalled])
}

test "a piston isn't blamed for a day that ended before its turn" {
  week = run(
    [[(slim(:paraffin), 4, 1)], [(slim(:paraffin), -3, 1), (:ratchet(3), -2, 0)]],
    site: Site { ..deep_site, depth_cm: 30 },
  )
  expect daily_reports(week, 0) == [DayReport { strokes: 0, troubles: [] }]
}

test "a stroke counts each time the rod goes all the way out from home" {
  stops = [24, 0, 12, 24, 12, 24, 0, 23, 0, 24]
  expect count_strokes(stops.map(stroke => Reading { stroke })) == 2
}
