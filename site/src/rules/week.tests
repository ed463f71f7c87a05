import json
import ./part { Device, slim }
import ./peg { Peg }
import ./piston { Piston }
import ./ratchet { Gearing }
import ./samples { deep_site, large_kit, run }

test "one stroke a day, at three teeth of 10 cm, lifts the bucket by 210 cm" {
  week = run([[(slim(:paraffin), -2, 1), (:ratchet(3), -2, 0)]])
  expect (week.final_height_cm(), week.last_minute()) == (210, 10_080)
  expect not week.lifts_bucket_out()
}

test "the week ends in the minute that the bucket is out" {
  site = Site { ..deep_site, depth_cm: 50 }
  week = run([[(slim(:paraffin), -2, 1), (:ratchet(3), -2, 0)]], site: site)
  expect week.lifts_bucket_out() and calendar.day_of(week.last_minute()) == 1
  expect week.frames[week.last_minute() - 1].height_cm == 40
}

test "nothing is lifted by an empty cave, or by parts that aren't linked" {
  expect run([]).final_height_cm() == 0
  expect run([[(slim(:paraffin), -2, 1)], [(:ratchet(3), -2, 0)]]).final_height_cm() == 0
}

test "cloudy afternoons cost strokes on the right of the cave, and not on the left" {
  site = Site { ..deep_site, cloudy_days: [1, 4] }
  expect run([[(slim(:paraffin), -2, 1), (:ratchet(1), 1, 0)]], site: site).final_height_cm() == 70
  expect run([[(slim(:paraffin), 3, 1), (:ratchet(1), 1, 0)]], site: site).final_height_cm() == 50
}

test "a piston that shades itself strokes again and again, if a latch makes it snap" {
  parts: List<design.Placement> = [
    (slim(:paraffin), -1, 1), (:ratchet(1), -1, 0), (:shade(:opens), -1, 2),
  ]
  expect run([parts]).final_height_cm() <= 70
  expect run([parts + [(:latch, -2, 1)]]).final_height_cm() >= 140
}

test "a rising bucket's shadow can cool a quick piston, which then fires again that day" {
  site = Site { ..deep_site, depth_cm: 40 }
  week = run([[(slim(:paraffin), -2, 1), (:ratchet(3), -2, 0)]], site: site)
  expect week.frames[200].readings[0].light == 0
  expect week.lifts_bucket_out() and calendar.day_of(week.last_minute()) == 0
}

test "each piston is shown its own light, even if two have one number" {
  lit = `{"number":1,"device":{"piston":{}},"peg":{"column":1,"tier":1}}`
  dark = `{"number":1,"device":{"piston":{}},"peg":{"column":5,"tier":1}}`
  twins = json.decode<Design>(`{"parts":[` + lit + "," + dark + `]}`)
  expect Week(twins, deep_site).frames[calendar.noon].readings.map(it => it.light) == [1000, 0]
}

data Group { piston: Piston, gearing: Gearing, column: peg.Column, extras: List<(Device, Peg)> }

// Leaves out any part that can't go where it's asked to.
fn build(groups: [Group]) -> Design {
  var design = Design()
  for group in groups {
    column = group.column
    piston = design.place(:piston(group.piston), Peg { column, tier: 1 }, large_kit) catch _ {
      continue
    }

    for (device, peg) in [(Device.ratchet(group.gearing), Peg { column, tier: 0 })] + group.extras {
      id = design.place(device, peg, large_kit) catch _ { continue }
      design.toggle_link(piston, id) catch _ { continue }
    }
  }

  design
}

test "the record of any machine agrees with the rules" (groups: [Group; 3]) {
  set_time_limit(120s)
  site = Site { ..deep_site, depth_cm: 120, cloudy_days: [1] }
  week = Week(build(groups), site)
  parts = week.design.parts
  for minute in 1..=week.last_minute() by 7 {
    (before, now) = (week.frames[minute - 1], week.frames[minute])
    expect now.height_cm == 10 * now.readings.sum(it => it.teeth) == 10 * now.teeth
    sun = sky.sun_at(minute, site.cloudy_days)
    for i, part in parts {
      :piston(piston) = part.device else continue
      reaching = light.reaching(part.surface(0), sun, before.obstacles(parts, site))
      expect now.readings[i].light == reaching
      expect now.readings[i].temperature
        == piston.warmed(before.readings[i].temperature, reaching, site.air)
    }
  }
}
