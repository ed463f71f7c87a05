// The spec's rules, stated of a week's record, which is all that the page shows of a run. Week
// claims each of them. They're in terms of the design's parts and their readings, and not of the
// engine.
import ./calendar { Minute }
import ./engine { Site }
import ./light { Surface, light_on }
import ./part { Part }
import ./sky
import ./week { Frame, Reading }

// The bucket has risen 10 cm for each tooth that the ratchets show.
pub spec fn height_matches_teeth(frame: Frame, parts: [Part]) -> Bool {
  opaque
  frame.height_cm == 10 * frame.teeth
    and frame.teeth == frame.readings.sum(reading => reading.teeth)
    and frame.readings.size == parts.size
    and every i, part in parts { part.device is :ratchet(_) or frame.readings[i].teeth == 0 }
}

// Everything is home, the wax is at the air's temperature, and no tooth has been gained.
pub spec fn is_at_rest(frame: Frame, parts: [Part], site: Site) -> Bool {
  opaque
  frame.height_cm == 0 and every part in parts {
    temperature = if part.device is :piston(_) { site.air } else { 0 }
    frame.reading_of(part, parts) == Reading { stroke: 0, temperature, light: 0, teeth: 0 }
  }
}

// What casts a shadow: the bucket, and every part as the frame shows it.
pub spec fn shadows(frame: Frame, parts: [Part], site: Site) -> [Surface] {
  [site.exact_bucket_at(frame.height_cm)]
    + parts.map(part => part.surface(frame.reading_of(part, parts).stroke))
}

// Each piston gets the light that passes the machine as it stood a minute ago, and warms by that.
pub spec fn light_warms_pistons(
  before: Frame,
  now: Frame,
  minute: Minute,
  parts: [Part],
  site: Site,
) -> Bool {
  opaque
  sun = sky.sun_at(minute, site.cloudy_days)
  every part in parts {
    (was, reading) = (before.reading_of(part, parts), now.reading_of(part, parts))
    if part.device is :piston(piston) {
      reading.light == light_on(part.surface(0), sun, shadows(before, parts, site))
        and reading.temperature == piston.warmed(was.temperature, reading.light, site.air)
    }
  }
}
