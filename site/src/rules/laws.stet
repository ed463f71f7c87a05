// The spec's rules, stated of a week's record, which is all that the page shows of a run. Week
// claims each of them. They're in terms of the design's parts and their readings, and not of the
// engine.
import ./part { Part }
import ./week { Frame }

// The bucket has risen 10 cm for each tooth that the ratchets show.
pub spec fn height_matches_teeth(frame: Frame, parts: [Part]) -> Bool {
  opaque
  frame.height_cm == 10 * frame.teeth
    and frame.teeth == frame.readings.sum(reading => reading.teeth)
    and frame.readings.size == parts.size
    and every i, part in parts { part.device is :ratchet(_) or frame.readings[i].teeth == 0 }
}
