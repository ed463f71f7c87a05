// Reads one piston's day out of a week's record: its readings, the light that it was offered, and
// its strokes.
import ./calendar { Minute, day_minutes }
import ./light { light_on }
import ./part { Part }
import ./piston { Piston, full_stroke }
import ./sky { Light }
import ./week { Reading, Week }

// The light that a part would have had with nothing in its way, under this sky.
pub fn open_light(week: Week, index: Size, minute: Minute, cloudy_days: [Int]) -> Light {
  light.reaching(week.design.parts[index].surface(0), sky.sun_at(minute, cloudy_days), [])
}

// A day's minutes include both its dawns, as far as the record goes.
spec fn minutes_of(week: Week, day: Int) -> [Int] {
  range_list(day * day_minutes, min((day + 1) * day_minutes + 1, week.frames.size))
}

pub spec fn readings_on(week: Week, index: Size, day: Int) -> [Reading] {
  minutes_of(week, day).map(minute => week.frames.get(minute)?.readings.get(index) else Reading {})
}

pub spec fn offered_on(week: Week, part: Part, day: Int) -> [Light] {
  minutes_of(week, day).map(minute => {
    light_on(part.surface(0), sky.sun_at(Minute.of(minute) else 0, week.site.cloudy_days), [])
  })
}

// One piston's day, minute by minute. `offered` is the light that it would have had without
// shadows.
pub data Day { piston: Piston, readings: List<Reading>, offered: List<Light> }

pub fn Day.new(week: Week, index: Size, piston: Piston, day: Int) -> Day {
  require 0 <= day * day_minutes < week.frames.size
  claim result.piston == piston and result.readings == readings_on(week, index, day)
  claim result.offered == offered_on(week, week.design.parts[index], day)

  dawn = day * day_minutes
  size = week.end_of(day) - dawn + 1
  Day {
    piston,
    readings: List.filled_by(size, i => week.frames[dawn + i].readings[index]),
    offered: List.filled_by(size, i => open_light(week, index, dawn + i, week.site.cloudy_days)),
  }
}

pub fn Day.is_molten(self, reading: Reading) -> Bool {
  @piston.percent_molten(reading.temperature) == 100
}

pub fn Day.fell_short(self) -> Bool { @readings.all(it => it.stroke < full_stroke) }

// Whether the rod has been home before this minute, and not all the way out since.
spec fn has_come_home(readings: [Reading], minute: Int) -> Bool {
  any home in 0..minute {
    readings.get(home)?.stroke == 0
      and every later in home..minute { readings.get(later)?.stroke != full_stroke }
  }
}

pub spec fn ends_stroke(readings: [Reading], minute: Int) -> Bool {
  readings.get(minute)?.stroke == full_stroke and has_come_home(readings, minute)
}

pub spec fn strokes_in(readings: [Reading]) -> Int {
  range_list(0, readings.size).count(minute => ends_stroke(readings, minute))
}

// The minutes in which a counted stroke got fully out.
pub fn stroke_ends(readings: [Reading]) -> List<Int> {
  claim result == range_list(0, readings.size).filter(minute => ends_stroke(readings, minute))
  claim result.size == strokes_in(readings)

  var ends = List<Int>(), has_been_home = false
  for at, reading in readings {
    invariant has_been_home == has_come_home(readings, at)

    if reading.stroke == 0 { has_been_home = true }
    if reading.stroke == full_stroke and has_been_home {
      ends.push(at)
      has_been_home = false
    }
  }

  ends
}
