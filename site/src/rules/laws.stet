// The spec's rules, stated of a week's record, which is all that the page shows of a run. Week
// claims each of them. They're in terms of the design's parts and their readings, and not of the
// engine.
import ./calendar { Minute, week_minutes }
import ./engine { Site }
import ./light { Surface, light_on }
import ./linkage { burden, is_held }
import ./part { Part }
import ./piston { Stroke, Temperature, full_stroke }
import ./sky
import ./week { Frame, Reading }

// `groups` are the parts that links join.
pub spec fn are_kept(frames: [Frame], parts: [Part], groups: [List<Part>], site: Site) -> Bool {
  opaque
  1 <= frames.size <= week_minutes + 1
    and is_at_rest(frames[0], parts, site)
    and (every frame in frames { height_matches_teeth(frame, parts) })
    and every minute in 1..frames.size {
      (before, now) = (frames[minute - 1], frames[minute])
      light_warms_pistons(before, now, minute, parts, site)
        and (every group in groups { thrust_moves_group(before, now, group, parts, site) })
        and ratchets_hold(before, now, parts)
    }
}

// The bucket has risen 10 cm for each tooth that the ratchets show.
pub spec fn height_matches_teeth(frame: Frame, parts: [Part]) -> Bool {
  opaque
  frame.height_cm == 10 * frame.teeth
    and frame.teeth == frame.readings.sum(reading => reading.teeth)
    and frame.readings.size == parts.size
    and every i, part in parts { part.device is :ratchet(_) or frame.readings[i].teeth == 0 }
}

// Everything is home, the wax is at the air's temperature, and no tooth has been gained.
pub spec fn is_at_rest(frame: Frame, parts: [Part], site: Site) -> Bool {
  opaque
  frame.height_cm == 0 and every part in parts {
    temperature = if part.device is :piston(_) { site.air } else { 0 }
    frame.reading_of(part, parts) == Reading { stroke: 0, temperature, light: 0, teeth: 0 }
  }
}

// What casts a shadow: the bucket, and every part as the frame shows it.
pub spec fn shadows(frame: Frame, parts: [Part], site: Site) -> [Surface] {
  [site.exact_bucket_at(frame.height_cm)]
    + parts.map(part => part.surface(frame.reading_of(part, parts).stroke))
}

// Each piston gets the light that passes the machine as it stood a minute ago, and warms by that.
pub spec fn light_warms_pistons(
  before: Frame,
  now: Frame,
  minute: Minute,
  parts: [Part],
  site: Site,
) -> Bool {
  opaque
  sun = sky.sun_at(minute, site.cloudy_days)
  every part in parts {
    (was, reading) = (before.reading_of(part, parts), now.reading_of(part, parts))
    if part.device is :piston(piston) {
      reading.light == light_on(part.surface(0), sun, shadows(before, parts, site))
        and reading.temperature == piston.warmed(was.temperature, reading.light, site.air)
    }
  }
}

pub spec fn thrust_of(part: Part, temperature: Temperature, stroke: Stroke) -> Int {
  if part.device is :piston(piston) { piston.thrust(temperature, stroke) } else { 0 }
}

// Which way a group goes from `stroke`, when its pistons' thrusts add up to `push`.
pub spec fn step_for(group: [Part], stroke: Stroke, push: Int, bucket_kg: Int) -> Int {
  if stroke < full_stroke and push > group.sum(part => burden(part, bucket_kg)) { return 1 }
  if stroke > 0 and -push > group.size { -1 } else { 0 }
}

// A group's rods move as one, and take a step exactly when their thrust overcomes their load.
// What a latch holds stays still, unless they're within three steps of an end.
pub spec fn thrust_moves_group(
  before: Frame,
  now: Frame,
  group: [Part],
  parts: [Part],
  site: Site,
) -> Bool {
  opaque
  every rod in group {
    from = before.reading_of(rod, parts).stroke
    push = group.sum(part => thrust_of(part, now.reading_of(part, parts).temperature, from))
    is_held(rod, group) or every part in group {
      to = now.reading_of(part, parts).stroke
      if not is_held(part, group) {
        to == from + step_for(group, from, push, site.bucket_kg)
      } else if 4 <= from <= full_stroke - 4 {
        to == before.reading_of(part, parts).stroke
      }
    }
  }
}

// A ratchet keeps its teeth, or gains one as its lever goes out past the edge of a tooth.
pub spec fn ratchets_hold(before: Frame, now: Frame, parts: [Part]) -> Bool {
  opaque
  every part in parts {
    holds(part, before.reading_of(part, parts), now.reading_of(part, parts))
  }
}

pub spec fn holds(part: Part, was: Reading, reading: Reading) -> Bool {
  reading.teeth == was.teeth
    or (reading.teeth == was.teeth + 1
      and part.device is :ratchet(gearing)
      and reading.stroke * gearing / full_stroke > was.stroke * gearing / full_stroke)
}
