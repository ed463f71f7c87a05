import ./best { winning_time }
import ./model { expect_plain_week }
import ./piston { Piston }
import ./week { Week }

fn medal_won(id: CaveId, groups: [List<Placement>]) -> Medal? {
  week = Week(design.assemble(groups, id.cave.kit), id.cave.site)
  if week.lifts_bucket_out() { id.cave.medal(week.last_minute()) } else { none }
}

pub table gold_machine(id: CaveId) -> List<List<Placement>> {
  :first_light   => [
    [(slim(:beeswax), -2, 1), (:ratchet(5), -3, 0)],
    [(slim(:paraffin), -1, 1), (:ratchet(4), -1, 0)],
  ]
  :cloudy_hollow => [
    [(slim(:beeswax), -4, 1), (:ratchet(5), -4, 0)],
    [(slim(:beeswax), -3, 1), (:ratchet(5), -3, 0)],
    [(slim(:beeswax), -2, 1), (:ratchet(5), -2, 0)],
    [(slim(:beeswax), -1, 1), (:ratchet(5), -1, 0)],
  ]
  :ore_pit       => [
    [
      (stout(:paraffin), -3, 2), (stout(:paraffin), -2, 2), (stout(:paraffin), -1, 2),
      (:ratchet(7), -1, 0),
    ],
  ]
  :warm_grotto   => [
    [(stout(:beeswax), -3, 1), (:ratchet(5), -3, 0)],
    [(stout(:beeswax), -2, 1), (:ratchet(5), -2, 0)],
    [(stout(:beeswax), -1, 1), (:ratchet(5), -1, 0)],
  ]
  :blinker       => [
    [(slim(:paraffin), -2, 1), (:ratchet(5), -3, 0), (:shade(:opens), -2, 2), (:latch, -4, 1)],
  ]
  :great_deep    => [
    [(stout(:paraffin), -1, 1), (:ratchet(6), -1, 0), (:shade(:opens), -1, 3), (:latch, -6, 1)],
    [(stout(:paraffin), 1, 1), (:ratchet(6), 2, 0), (:shade(:opens), 1, 3), (:latch, 3, 1)],
    [
      (stout(:paraffin), -3, 1), (stout(:soft), -4, 3), (stout(:paraffin), -3, 3),
      (:ratchet(8), -3, 0), (:ratchet(8), -5, 0),
    ],
    [(stout(:beeswax), 2, 3), (:ratchet(8), 4, 0)],
  ]
}

test "no cave is solved by the machine that it starts with, and each can be solved for gold" {
  id = each(CaveId.all)
  expect medal_won(id, id.cave.starter) is none
  expect medal_won(id, gold_machine(id)) == :gold
}

test "each cave's first machine, and its gold one, run as the plain model says" {
  set_time_limit(120s)
  id = each(CaveId.all)
  for groups in [id.cave.starter, gold_machine(id)] {
    expect_plain_week(design.assemble(groups, id.cave.kit), id.cave.site)
  }
}

test "under clear skies, each cave loses just its cloud, and runs as the plain model says" {
  set_time_limit(120s)
  id = each(CaveId.all)
  (own, clear) = (id.cave.site, id.cave.site_with(true))
  expect id.cave.site_with(false) == own and not own.has_clear_skies()
  expect clear.cloudy_days == [] and clear.has_clear_skies()
  expect (clear.depth_cm, clear.bucket_kg, clear.air) == (own.depth_cm, own.bucket_kg, own.air)
  expect_plain_week(design.assemble(gold_machine(id), id.cave.kit), clear)
}

test "a week sets a time only if the bucket comes out in the cave's own weather" {
  set_time_limit(120s)
  id = each(CaveId.all)
  gold = design.assemble(gold_machine(id), id.cave.kit)
  (own, clear) = (Week(gold, id.cave.site), Week(gold, id.cave.site_with(true)))
  expect winning_time(own, id.cave) == own.last_minute()
  expect clear.lifts_bucket_out() and winning_time(clear, id.cave) is none
  expect winning_time(Week(id.cave.starting_design(), id.cave.site), id.cave) is none
}

test "following a hint in the plainest way is enough for silver" {
  second: List<Placement> = [(slim(:paraffin), each(-4, -1, 1, 3), 1), (:ratchet(3), 1, 0)]
  expect medal_won(:first_light, first_light.starter + [second]) == :silver
  team: List<Placement> = [(stout(:paraffin), -3, 1), (stout(:paraffin), -1, 1)]
  expect medal_won(:ore_pit, [ore_pit.starter[0] + team]) == :silver
  expect medal_won(:blinker, [blinker.starter[0] + [(:latch, -4, 1)]]) == :silver
}

// What a player builds by doing as the cave's hint says.
table hinted_machine(id: CaveId) -> List<List<Placement>> {
  :first_light                               => [
    [(slim(:beeswax), -2, 1), (:ratchet(5), -3, 0)],
    [(slim(:beeswax), -1, 1), (:ratchet(5), -1, 0)],
  ]
  :ore_pit                                   => [ore_pit.starter[0] + [(stout(:paraffin), -3, 1), (stout(:paraffin), -1, 1)]]
  :great_deep                                => [
    [(stout(:paraffin), -1, 1), (:ratchet(6), -1, 0), (:shade(:opens), -1, 3), (:latch, -6, 1)],
    [(stout(:paraffin), 1, 1), (:ratchet(6), 2, 0), (:shade(:opens), 1, 3), (:latch, 3, 1)],
    [
      (stout(:paraffin), -4, 1), (stout(:paraffin), -3, 1), (stout(:paraffin), -2, 2),
      (:ratchet(8), -3, 0), (:ratchet(8), -4, 0),
    ],
  ]
  :cloudy_hollow or :warm_grotto or :blinker => gold_machine(id)
}

test "each hint leads to a win, in gold if it says so, and names any wax that has to be chosen" {
  id = each(CaveId.all)
  hint = id.cave.hint.lower_ascii()
  medal = medal_won(id, hinted_machine(id))
  expect medal == :gold or (medal == :silver and not hint.contains("gold"))
  for (device, _, _) in hinted_machine(id).flat_map(group => group) {
    :piston(piston) = device else continue
    expect piston.wax == Piston {}.wax or hint.contains(piston.wax.name)
  }
}

test "gold is still won on the night of the cave's day" {
  expect first_light.medal(4 * 1440 - 1) == :gold
  expect first_light.medal(4 * 1440) == :silver
}

test "warm air alone lifts the bucket, before any sun has reached a piston" {
  frames = Week(warm_grotto.starting_design(), warm_grotto.site).frames[..=30]
  expect frames.all(frame => frame.readings.all(it => it.light == 0))
  expect frames[30].teeth == 2
}
