import ./design { Placement }
import ./engine { Site }
import ./part { slim }
import ./samples { deep_site, random_machine, run }

test "a day has each ratchet's teeth, even none, and a day that's cut short has what it gained" {
  working: List<Placement> = [(slim(:paraffin), -2, 1), (:ratchet(3), -2, 0)]
  lifts =
    daily_lifts(run([[(:ratchet(2), 1, 0)], working], site: Site { ..deep_site, depth_cm: 50 }))
  expect lifts.map(it => (it.teeth, it.from_cm, it.to_cm)) == [(3, 0, 30), (2, 30, 50)]
  expect lifts[1].gains.map(it => "{it.ratchet.name()}: {it.teeth}")
    == ["Ratchet 1: 0", "Ratchet 2: 2"]
}

test "an empty cave has seven days without a tooth" {
  expect daily_lifts(run([])) == List.filled(7, Lift { teeth: 0, gains: [], from_cm: 0, to_cm: 0 })
}

test "each tooth of any machine is counted once, for its own ratchet and its own day" (seed: Int) {
  set_time_limit(120s)
  (machine, site) = random_machine(seed)
  week = Week(machine, site)

  // Minute 1,440 is Tuesday's 06:00, and still counts for Monday.
  var counted = Map<(Int, PartId), Int>()
  for minute in 1..week.frames.size {
    for i, part in machine.parts {
      if part.device is not :ratchet(_) { continue }
      gained = week.frames[minute].readings[i].teeth - week.frames[minute - 1].readings[i].teeth
      counted.get_or_insert(((minute - 1) / 1440, part.id()), 0) += gained
    }
  }

  var listed = Map<(Int, PartId), Int>()
  for day, lift in daily_lifts(week) {
    expect lift.teeth == lift.gains.sum(it => it.teeth)
    for gain in lift.gains { listed[(day, gain.ratchet)] = gain.teeth }
  }

  expect listed == counted
}
