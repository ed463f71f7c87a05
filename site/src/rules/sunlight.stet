// Reads a week's record, and says where one piston's light went on one day.
import ./calendar { Minute, day_minutes }
import ./caves { Cave }
import ./day_record { offered_on, open_light, readings_on }
import ./design { Design }
import ./diagnosis { daily_reports }
import ./light { is_in_way, light_on }
import ./part { PartId }
import ./shares { Caster, Loss, Shares }
import ./sky
import ./week { Week }

part proofs/sunlight

// Light is counted in parts this small, so that any number of shaded eighths can split it exactly.
const fineness = 840

// Whether this thing, as it stood a minute before, was between some eighth of the piston and the
// sun, in a minute when the piston lost light.
spec fn cast_shadow_at(caster: Caster, week: Week, index: Size, minute: Minute) -> Bool {
  (parts, site) = (week.design.parts, week.site)
  piston = parts.get(index) else return false
  before = week.frames.get(minute - 1) else return false
  now = week.frames.get(minute)?.readings.get(index) else return false
  sun = sky.sun_at(minute, site.cloudy_days)
  now.light < light_on(piston.surface(0), sun, []) and any eighth in 0..8 {
    match caster {
      :bucket => is_in_way(site.exact_bucket_at(before.height_cm), piston.surface(0), eighth, sun)
      :part(id) => any part in parts {
        part.id() == id
          and is_in_way(
            part.surface(before.reading_of(part, parts).stroke),
            piston.surface(0),
            eighth,
            sun,
          )
      }
    }
  }
}

spec fn cast_shadow_on(caster: Caster, week: Week, index: Size, day: Int) -> Bool {
  opaque
  any minute: Minute {
    day * day_minutes <= minute <= (day + 1) * day_minutes
      and cast_shadow_at(caster, week, index, minute)
  }
}

// These are in the same order as a frame's obstacles.
fn casters(design: Design) -> List<Caster> {
  [Caster.bucket] + design.parts.map(part => Caster.part(part.id()))
}

// Splits a minute's lost light equally among the piston's shaded eighths.
fn add_losses(edit losses: [Loss], week: Week, index: Size, minute: Minute) {
  proved require index < week.design.parts.size, week.design.parts[index].device is :piston(_)
  proved require minute < week.frames.size, losses.size == week.design.parts.size + 1
  spec open =
    light_on(week.design.parts[index].surface(0), sky.sun_at(minute, week.site.cloudy_days), [])
  claim losses.sum(it => it.amount) - (old losses).sum(it => it.amount)
    == fineness * (open - week.frames[minute].readings[index].light)
  claim every at, loss in losses {
    loss.caster == (old losses)[at].caster
      and (loss.amount == (old losses)[at].amount
        or (loss.amount > (old losses)[at].amount
          and cast_shadow_at(casters(week.design)[at], week, index, minute)))
  }

  (parts, site) = (week.design.parts, week.site)
  proof light_is_recorded(week, index, minute)
  lost =
    open_light(week, index, minute, site.cloudy_days) - week.frames[minute].readings[index].light
  if lost == 0 { return }

  // A minute's light is what got past the machine as it stood a minute before.
  obstacles = week.frames[minute - 1].obstacles(parts, site)
  takers = light.takers(parts[index].surface(0), sky.sun_at(minute, site.cloudy_days), obstacles)
  prove every at in takers {
    at < losses.size and cast_shadow_at(casters(week.design)[at], week, index, minute)
  }

  each_loss = fineness / takers.size * lost
  prove each_loss > 0 and each_loss * takers.size == fineness * lost
  for done, at in takers {
    invariant losses.sum(it => it.amount) == (old losses).sum(it => it.amount) + done * each_loss

    losses[at].amount += each_loss
  }
}

// The shares of the light that the piston at `index` would have had with nothing in its way. There
// are none if the beam never came.
pub fn sunlight_on(week: Week, index: Size, day: Int) -> Shares? {
  spec offered = offered_on(week, week.design.parts[index], day).sum()
  require index < week.design.parts.size, week.design.parts[index].device is :piston(_)
  require 0 <= day * day_minutes < week.frames.size
  claim (result is none) == (offered == 0)
  claim if result is some(shares) {
    shares.received == 100 * readings_on(week, index, day).sum(it => it.light) / offered
  }

  // The shares name only things that really stood between the piston and the sun that day.
  claim if result is some(shares) {
    every share in shares.shadows { cast_shadow_on(share.caster, week, index, day) }
  }

  spec (readings, offers) =
    (readings_on(week, index, day), offered_on(week, week.design.parts[index], day))
  dawn = day * day_minutes
  var losses = casters(week.design).map(caster => Loss { caster, amount: 0 }), received = 0
  for minute in dawn..week.end_of(day) + 1 {
    invariant received == fineness * readings[..minute - dawn].sum(it => it.light)
    invariant received + losses.sum(it => it.amount) == fineness * offers[..minute - dawn].sum()
    invariant losses.size == casters(week.design).size and every at, loss in losses {
      loss.caster == casters(week.design)[at]
        and (loss.amount == 0
          or (loss.amount > 0 and cast_shadow_on(loss.caster, week, index, day)))
    }

    received += fineness * week.frames[minute].readings[index].light
    add_losses(edit losses, week, index, minute)
  }

  if received + losses.sum(it => it.amount) == 0 { none } else { Shares(received, losses) }
}

// A whole day is marked "shaded" exactly when its Received is under 70%.
pub proof fn shaded_is_under_70(week: Week, index: Size, day: Size) {
  require index < week.design.parts.size, week.design.parts[index].device is :piston(_)
  require (day + 1) * day_minutes < week.frames.size
  require daily_reports(week, index) returns _, sunlight_on(week, index, day) returns _
  claim daily_reports(week, index)[day].marks.has(:shaded)
    == (sunlight_on(week, index, day) is some(shares) and shares.received < 70)
}

// Under clear skies, a piston gets all of a cloudless sun's light that shadows leave it.
pub proof fn clear_skies_take_no_light(week: Week, cave: Cave, index: Size, minute: Minute) {
  spec parts = week.design.parts

  require week.site == cave.site_with(true)
  require index < parts.size, parts[index].device is :piston(_), 0 < minute < week.frames.size

  spec shadows = laws.shadows(week.frames[minute - 1], parts, week.site)
  claim sky.cloud_cover(minute, week.site.cloudy_days) == 0
  claim week.frames[minute].readings[index].light
    == light_on(parts[index].surface(0), sky.sun_at(minute, []), shadows)

  light_is_recorded(week, index, minute)
}

// Whether this is a shade that moves with the piston.
pub fn is_own_shade(design: Design, piston: PartId, other: PartId) -> Bool {
  other.kind == :shade and design.linked_groups().any(group => {
    group.any(it => it.id() == piston) and group.any(it => it.id() == other)
  })
}
