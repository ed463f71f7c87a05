import ./caves { CaveId }
import ./design { Placement }
import ./engine { Site }
import ./model { plain_shares }
import ./part { slim }
import ./samples { deep_site, large_kit, random_machine, run }

fn named_shares(week: Week, index: Size, day: Int) -> List<(Text, Int)> {
  shares = sunlight_on(week, index, day) else return []
  var named: List<(Text, Int)> = [("Received", shares.received)]
  named.extend(shares.shadows.map(it => (it.caster.name(), it.percent)))
  named
}

fn expect_plain_shares(week: Week) {
  for index in 0..week.design.parts.size {
    for day, report in daily_reports(week, index) {
      shares = named_shares(week, index, day)
      expect (index, day, shares) == (index, day, plain_shares(week, index, day))
      expect shares.is_empty() or shares.sum(it => it.1) == 100
      if week.last_minute() < 1440 * (day + 1) { continue }
      expect report.marks.has(:shaded) == (shares.first() is some((_, percent)) and percent < 70)
    }
  }
}

test "any machine's shares are the plain model's, and agree with its marks" (seed: Int) {
  set_time_limit(300s)
  (machine, site) = random_machine(seed)
  expect_plain_shares(Week(machine, site))
}

test "so are the shares of each cave's own machine" {
  cave = each(CaveId.all).cave
  expect_plain_shares(Week(cave.starting_design(), cave.site))
}

test "where two shades are equally high, the left one takes the light, whichever came first" {
  (left, right): (Placement, Placement) = ((:shade(:folds), -2, 2), (:shade(:folds), -1, 2))
  site = Site { ..deep_site, cloudy_days: each([], [0]) }
  first = run([[(slim(:paraffin), -2, 1)], [left, right]], site: site)
  second = run([[(slim(:paraffin), -2, 1)], [right, left]], site: site)
  expect named_shares(first, 0, 0) == [("Received", 0), ("Shade 1", 99), ("Shade 2", 1)]
  expect named_shares(second, 0, 0) == [("Received", 0), ("Shade 2", 99), ("Shade 1", 1)]
}

test "a shade is a piston's own through any chain of links, and no other kind of part is" {
  team: List<Placement> = [
    (slim(:soft), 1, 1), (slim(:soft), 2, 1), (:shade(:opens), 1, 2), (:latch, 2, 2),
  ]
  var built = design.assemble([team, [(slim(:soft), 3, 1), (:shade(:opens), 3, 2)]], large_kit)
  piston = PartId { kind: :piston, number: 1 }
  built.toggle_link(piston, PartId { kind: :shade, number: 1 })
  own = built.parts.map(it => it.id()).filter(it => is_own_shade(built, piston, it))
  expect own.map(it => it.name()) == ["Shade 1"]
}
