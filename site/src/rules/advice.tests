import ./calendar { day_minutes }
import ./caves { CaveId }
import ./design { Design }
import ./diagnosis { daily_reports }
import ./linkage { Linkage }
import ./part { Part }
import ./piston { Bore, Piston, Wax, degree }
import ./samples { random_machine }
import ./week { Frame, Week }

// The pistons that a player might change this one for, on reading this advice.
fn advised(advice: Str, built: Piston) -> List<Piston> {
  waxes = Wax.all.filter(wax => {
    (advice.contains("softer") and wax.molten_at < built.wax.molten_at)
      or (advice.contains("harder") and wax.molten_at > built.wax.molten_at)
  })

  bores = Bore.all.filter(bore => {
    (advice.contains("slimmer") and bore.area < built.bore.area)
      or (advice.contains("stouter") and bore.area > built.bore.area)
  })

  waxes.map(wax => Piston { ..built, wax }) + bores.map(bore => Piston { ..built, bore })
}

test "a mark's advice warns of less push and fewer teeth just when following it can weaken a piston" {
  advice = advice_for(each(Mark.all), 0)
  pistons = Wax.all.flat_map(wax => Bore.all.map(bore => Piston { wax, bore }))
  can_weaken =
    pistons.any(built => advised(advice, built).any(it => it.strength() < built.strength()))
  expect advice.contains("push less, so the ratchet may need fewer teeth") == can_weaken
}

// Why a piston stalled on this day, in the words that its advice has to have.
fn cause_of_stall(week: Week, index: Size, day: Int) -> Text {
  part = week.design.parts[index]
  group = week.design.linked_groups().first_where(it => it.has(part)) else panic("it's in a group")
  linked = Linkage(group, week.site.air)
  if linked.strength() <= linked.outward_load(week.site.bucket_kg) { return "fewer teeth" }

  frames = week.frames[day * day_minutes..(day + 1) * day_minutes + 1]
  all_molten = frames.map(frame => group.all(it => is_molten_if_wax(week.design, frame, it)))
  if not all_molten.has(true) { return "a linked piston is cold" }

  // The push was enough, so no other cause is left.
  expect all_molten.last() == false
  "cooled before the rod was out"
}

fn is_molten_if_wax(built: Design, frame: Frame, part: Part) -> Bool {
  reading = frame.readings[built.parts.find(part) else panic("it's one of the machine's")]
  part.device is not :piston(piston) or reading.temperature >= piston.wax.molten_at * degree
}

test "whatever stalls a piston, the advice names that cause" {
  set_time_limit(120s)
  starters = CaveId.all.map(id => (id.cave.starting_design(), id.cave.site))
  var causes = Set<Text>()
  for (built, site) in starters + List.filled_by(30, seed => random_machine(seed)) {
    week = Week(built, site)
    for index, part in built.parts {
      if part.device is not :piston(_) { continue }
      for day, report in daily_reports(week, index) {
        if report.marks.has(:stalled) { causes.add(cause_of_stall(week, index, day)) }
      }
    }
  }

  expect causes.size == 3
  for cause in causes { expect advice_for(:stalled, 0).contains(cause) }
}

test "only the advice for a stall speaks of a latch, and only in the caves that have one" {
  (mark, id) = (each(Mark.all), each(CaveId.all))
  advice = advice_for(mark, id.cave.kit.latches)
  expect advice.starts_with(advice_for(mark, 0))
  expect advice.contains("latch") == (mark == :stalled and id is :blinker | :great_deep)
}
