// How far the bucket was lifted on each day of a week, and by which ratchets.
import ./calendar { day_minutes }
import ./laws
import ./part { PartId }
import ./week { Week }

pub data Gain { ratchet: PartId, teeth: Int }

pub data Lift { teeth: Int, gains: List<Gain>, from_cm: Int, to_cm: Int }

fn lift_on(week: Week, day: Int) -> Lift {
  require 0 <= day * day_minutes < week.frames.size
  claim result.from_cm == week.frames[day * day_minutes].height_cm
  claim result.to_cm == week.frames[min((day + 1) * day_minutes, week.frames.size - 1)].height_cm
  claim result.to_cm - result.from_cm == 10 * result.teeth
  claim result.teeth == result.gains.sum(gain => gain.teeth)

  (dawn, end) = (week.frames[day * day_minutes], week.frames[week.end_of(day)])
  prove laws.height_matches_teeth(dawn, week.design.parts)
  prove laws.height_matches_teeth(end, week.design.parts)
  var gains = List<Gain>()
  for i, part in week.design.parts {
    invariant gains.sum(gain => gain.teeth)
      == end.readings[..i].sum(it => it.teeth) - dawn.readings[..i].sum(it => it.teeth)

    if part.device is not :ratchet(_) { continue }
    gains.push(Gain { ratchet: part.id(), teeth: end.readings[i].teeth - dawn.readings[i].teeth })
  }

  Lift { teeth: end.teeth - dawn.teeth, gains, from_cm: dawn.height_cm, to_cm: end.height_cm }
}

// There's one for each day that was begun.
pub fn daily_lifts(week: Week) -> List<Lift> {
  claim result.size == (week.frames.size - 1).ceil_div(day_minutes)

  // The days' teeth add up to the teeth that lifted the bucket.
  claim 10 * result.sum(lift => lift.teeth) == week.frames[week.frames.size - 1].height_cm

  // A day goes from its dawn's height to the next one's, or to the last that's recorded.
  claim every day, lift in result {
    lift.from_cm == week.frames[day * day_minutes].height_cm
      and lift.to_cm == week.frames[min((day + 1) * day_minutes, week.frames.size - 1)].height_cm
  }

  // Its teeth make just that difference, and are the sum of its ratchets'.
  claim every lift in result {
    lift.to_cm - lift.from_cm == 10 * lift.teeth == 10 * lift.gains.sum(gain => gain.teeth)
  }

  var lifts = List<Lift>()
  for day in 0..week.days_begun() {
    invariant 10 * lifts.sum(lift => lift.teeth)
      == week.frames[min(day * day_minutes, week.frames.size - 1)].height_cm

    lifts.push(lift_on(week, day))
  }

  lifts
}
