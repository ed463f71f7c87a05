import json
import ./model { expect_plain_week }
import ./part { Device, PartId, slim }
import ./peg { Peg }
import ./piston { Piston }
import ./ratchet { Gearing }
import ./samples { deep_site, large_kit, random_machine, run }

test "one stroke a day, at three teeth of 10 cm, lifts the bucket by 210 cm" {
  week = run([[(slim(:paraffin), -2, 1), (:ratchet(3), -2, 0)]])
  expect (week.final_height_cm(), week.last_minute()) == (210, 10_080)
  expect not week.lifts_bucket_out()
}

test "the week ends in the minute that the bucket is out" {
  site = Site { ..deep_site, depth_cm: 50 }
  week = run([[(slim(:paraffin), -2, 1), (:ratchet(3), -2, 0)]], site: site)
  expect week.lifts_bucket_out() and calendar.day_of(week.last_minute()) == 1
  expect week.frames[week.last_minute() - 1].height_cm == 40
}

test "a bucket is out though its last teeth take it past the top" {
  pair: List<design.Placement> = [
    (slim(:paraffin), -2, 1), (:ratchet(1), 1, 0), (:ratchet(1), 2, 0),
  ]
  week = run([pair], site: Site { ..deep_site, depth_cm: 10 })
  expect week.lifts_bucket_out() and week.final_height_cm() == 20
}

test "nothing is lifted by an empty cave, or by parts that aren't linked" {
  expect run([]).final_height_cm() == 0
  expect run([[(slim(:paraffin), -2, 1)], [(:ratchet(3), -2, 0)]]).final_height_cm() == 0
}

test "cloudy afternoons cost strokes on the right of the cave, and not on the left" {
  site = Site { ..deep_site, cloudy_days: [1, 4] }
  expect run([[(slim(:paraffin), -2, 1), (:ratchet(1), 1, 0)]], site: site).final_height_cm() == 70
  expect run([[(slim(:paraffin), 3, 1), (:ratchet(1), 1, 0)]], site: site).final_height_cm() == 50
}

test "a piston that shades itself strokes again and again, if a latch makes it snap" {
  parts: List<design.Placement> = [
    (slim(:paraffin), -1, 1), (:ratchet(1), -1, 0), (:shade(:opens), -1, 2),
  ]
  expect run([parts]).final_height_cm() <= 70
  expect run([parts + [(:latch, -2, 1)]]).final_height_cm() >= 140
}

test "a rising bucket's shadow can cool a quick piston, which then fires again that day" {
  site = Site { ..deep_site, depth_cm: 40 }
  week = run([[(slim(:paraffin), -2, 1), (:ratchet(3), -2, 0)]], site: site)
  expect week.frames[200].readings[0].light == 0
  expect week.lifts_bucket_out() and calendar.day_of(week.last_minute()) == 0
}

test "each piston is shown its own light, even if two have one number" {
  lit = `{"number":1,"device":{"piston":{}},"peg":{"column":1,"tier":1}}`
  dark = `{"number":1,"device":{"piston":{}},"peg":{"column":5,"tier":1}}`
  twins = json.decode<Design>(`{"parts":[` + lit + "," + dark + `]}`)
  expect Week(twins, deep_site).frames[calendar.noon].readings.map(it => it.light) == [1000, 0]
}

type UpperTier = peg.Tier where it >= 1

data Group {
  piston: Piston,
  gearing: Gearing,
  column: peg.Column,
  tier: UpperTier,
  extras: List<(Device, Peg)>,
}

// Leaves out any part that can't go where it's asked to. Extra pistons join their group's team.
fn build(groups: [Group]) -> Design {
  var design = Design()
  for group in groups {
    piston = (Device.piston(group.piston), Peg { column: group.column, tier: group.tier })
    ratchet = (Device.ratchet(group.gearing), Peg { column: group.column, tier: 0 })
    var ids = List<PartId>()
    for (device, peg) in [piston, ratchet] + group.extras {
      id = design.place(device, peg, large_kit) catch _ { continue }
      for other in ids.filter(it => it.kind.can_link_to(id.kind)) { design.toggle_link(id, other) }
      ids.push(id)
    }
  }

  design
}

test "the record of any machine agrees with the rules" (groups: [Group; 3]) {
  set_time_limit(120s)
  site = Site { ..deep_site, depth_cm: 120, cloudy_days: [1] }
  week = Week(build(groups), site)
  parts = week.design.parts
  for minute in 1..=week.last_minute() {
    (before, now) = (week.frames[minute - 1], week.frames[minute])
    expect now.height_cm == 10 * now.readings.sum(it => it.teeth) == 10 * now.teeth
    sun = sky.sun_at(minute, site.cloudy_days)
    for i, part in parts {
      :piston(piston) = part.device else continue
      reaching = light.reaching(part.surface(0), sun, before.obstacles(parts, site))
      expect now.readings[i].light == reaching
      expect now.readings[i].temperature
        == piston.warmed(before.readings[i].temperature, reaching, site.air)
    }
  }
}

test "any machine's record is the plain model's, at every minute" (seed: Int) {
  set_time_limit(120s)
  (machine, site) = random_machine(seed)
  expect_plain_week(machine, site)
}

test "the random machines have teams, scaffolds and latches that do real work" {
  set_time_limit(120s)
  var working = List<List<Part>>()
  for seed in 0..20 {
    (machine, site) = random_machine(seed)
    week = Week(machine, site)
    last = week.frames[week.last_minute()]
    for i, part in machine.parts {
      if last.readings[i].teeth == 0 { continue }
      working.extend(machine.linked_groups().filter(it => it.has(part) and not working.has(it)))
    }
  }

  expect working.count(group => group.count(it => it.device is :piston(_)) >= 2) >= 5
  expect working.count(group => group.any(it => it.device is :piston(_) and it.peg.tier > 1)) >= 5
  expect working.count(group => {
    group.any(it => it.device is :latch) and group.any(it => it.device is :shade(_))
  }) >= 3
}
