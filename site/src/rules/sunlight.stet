// Reads a week's record, and says where one piston's light went on one day.
import ./calendar { Minute, day_minutes }
import ./design { Design }
import ./diagnosis { offered_on, open_light, readings_on }
import ./light { is_in_way }
import ./part { PartId }
import ./shares { Caster, Loss, Shares }
import ./week { Week }
import ./sky

// Light is counted in parts this small, so that any number of shaded eighths can split it exactly.
const fineness = 840

// Whether this thing, as it stood a minute before, was between some eighth of the piston and the
// sun, in a minute when the piston lost light.
spec fn cast_shadow_at(caster: Caster, week: Week, index: Size, minute: Minute) -> Bool {
  (parts, site) = (week.design.parts, week.site)
  piston = parts.get(index) else return false
  before = week.frames.get(minute - 1) else return false
  now = week.frames.get(minute)?.readings.get(index) else return false
  sun = sky.sun_at(minute, site.cloudy_days)
  now.light < light.light_on(piston.surface(0), sun, []) and any eighth in 0..8 {
    match caster {
      :bucket => is_in_way(site.exact_bucket_at(before.height_cm), piston.surface(0), eighth, sun)
      :part(id) => any part in parts {
        part.id() == id
          and is_in_way(
            part.surface(before.reading_of(part, parts).stroke),
            piston.surface(0),
            eighth,
            sun,
          )
      }
    }
  }
}

spec fn cast_shadow_on(caster: Caster, week: Week, index: Size, day: Int) -> Bool {
  opaque
  any minute: Minute {
    day * day_minutes <= minute <= (day + 1) * day_minutes
      and cast_shadow_at(caster, week, index, minute)
  }
}

// The shares of the light that the piston at `index` would have had with nothing in its way. There
// are none if the beam never came.
pub fn sunlight_on(week: Week, index: Size, day: Int) -> Shares? {
  spec offered = offered_on(week, week.design.parts[index], day).sum()
  require index < week.design.parts.size, week.design.parts[index].device is :piston(_)
  require 0 <= day * day_minutes < week.frames.size
  claim (result is none) == (offered == 0)
  claim if result is some(shares) {
    shares.received == 100 * readings_on(week, index, day).sum(it => it.light) / offered
  }

  // The shares name only things that really stood between the piston and the sun that day.
  claim if result is some(shares) {
    every share in shares.shadows { cast_shadow_on(share.caster, week, index, day) }
  }

  // These are in the same order as a frame's obstacles.
  (parts, site) = (week.design.parts, week.site)
  var losses: List<Loss> = [Loss { caster: :bucket, amount: 0 }], received = 0
  losses.extend(parts.map(part => Loss { caster: :part(part.id()), amount: 0 }))
  for minute in day * day_minutes..=week.end_of(day) {
    reached = week.frames[minute].readings[index].light
    lost = open_light(week, index, minute, site.cloudy_days) - reached
    received += fineness * reached
    if lost == 0 { continue }

    // A minute's light is what got past the machine as it stood a minute before.
    obstacles = week.frames[minute - 1].obstacles(parts, site)
    takers = light.takers(parts[index].surface(0), sky.sun_at(minute, site.cloudy_days), obstacles)
    for at in takers { losses[at].amount += fineness / takers.size * lost }
  }

  if received + losses.sum(it => it.amount) == 0 { none } else { Shares(received, losses) }
}

// Whether this is a shade that moves with the piston.
pub fn is_own_shade(design: Design, piston: PartId, other: PartId) -> Bool {
  other.kind == :shade and design.linked_groups().any(group => {
    group.any(it => it.id() == piston) and group.any(it => it.id() == other)
  })
}
