// Reads a week's record, and says how each piston did on each day.
import ./calendar { Minute, day_minutes }
import ./light { light_on }
import ./part { Part }
import ./piston { Piston, Temperature, Wax, degree, full_stroke }
import ./sky { Light }
import ./week { Reading, Week }

const late_after_minutes = 120
const shaded_percent = 30

pub table Mark | label: Str {
  late         | "fired late"
  never_cooled | "never cooled"
  shaded       | "shaded"
  stalled      | "stalled"
  too_cool     | "too cool"
}

// Only full strokes are counted, from home to fully out.
pub type DayReport { pub readonly strokes: Int, pub readonly marks: List<Mark> }
  // No report says both that a piston fired and that it didn't.
  claim if @marks.has(:late) { not @marks.has(:stalled) and not @marks.has(:too_cool) }

// The light that a part would have had with nothing in its way, under this sky.
pub fn open_light(week: Week, index: Size, minute: Minute, cloudy_days: [Int]) -> Light {
  light.reaching(week.design.parts[index].surface(0), sky.sun_at(minute, cloudy_days), [])
}

// Whether the rod has been home before this minute, and not all the way out since.
spec fn has_come_home(readings: [Reading], minute: Int) -> Bool {
  any home in 0..minute {
    readings.get(home)?.stroke == 0
      and every later in home..minute { readings.get(later)?.stroke != full_stroke }
  }
}

spec fn strokes_in(readings: [Reading]) -> Int {
  range_list(0, readings.size).count(minute => ends_stroke(readings, minute))
}

spec fn ends_stroke(readings: [Reading], minute: Int) -> Bool {
  readings.get(minute)?.stroke == full_stroke and has_come_home(readings, minute)
}

// The minutes in which a counted stroke got fully out.
fn stroke_ends(readings: [Reading]) -> List<Int> {
  claim result == range_list(0, readings.size).filter(minute => ends_stroke(readings, minute))
  claim result.size == strokes_in(readings)

  var ends = List<Int>(), has_been_home = false
  for at, reading in readings {
    invariant has_been_home == has_come_home(readings, at)

    if reading.stroke == 0 { has_been_home = true }
    if reading.stroke == full_stroke and has_been_home {
      ends.push(at)
      has_been_home = false
    }
  }

  ends
}

// One piston's day, minute by minute. `offered` is the light that it would have had without
// shadows.
type Day { piston: Piston, readings: List<Reading>, offered: List<Light> }

fn Day.new(week: Week, index: Size, piston: Piston, day: Int) -> Day {
  require 0 <= day * day_minutes < week.frames.size
  claim result.piston == piston and result.readings == readings_on(week, index, day)
  claim result.offered == offered_on(week, week.design.parts[index], day)

  dawn = day * day_minutes
  size = week.end_of(day) - dawn + 1
  Day {
    piston,
    readings: List.filled_by(size, i => week.frames[dawn + i].readings[index]),
    offered: List.filled_by(size, i => open_light(week, index, dawn + i, week.site.cloudy_days)),
  }
}

fn Day.is_molten(self, reading: Reading) -> Bool {
  @piston.percent_molten(reading.temperature) == 100
}

fn Day.fell_short(self) -> Bool { @readings.all(it => it.stroke < full_stroke) }

fn Day.fired_late(self) -> Bool {
  // The rod got out, but two hours after the beam came it hadn't, and nor had this wax melted.
  spec was_slow = any lit_at, offered in @offered {
    offered > 0 and every minute, reading in @readings {
      if minute <= lit_at + 2 * 60 { reading.stroke < full_stroke and not @is_molten(reading) }
    }
  }

  claim result == (was_slow and any reading in @readings { reading.stroke == full_stroke })

  if @fell_short() { return false }
  lit_at = @offered.find_where(it => it > 0) else return false

  // A piston has done its part once its own wax has melted, so it isn't blamed for a slow partner.
  ready_at =
    @readings.find_where(it => it.stroke == full_stroke or @is_molten(it)) else return false
  ready_at - lit_at > late_after_minutes
}

fn Day.never_cooled(self) -> Bool {
  dawn = @readings.last() else return false
  dawn.stroke > 0 and @piston.percent_molten(dawn.temperature) > 0
}

// The README's table of marks.
spec fn is_due(mark: Mark, wax: Wax, readings: [Reading], offered: [Light]) -> Bool {
  opaque
  fired = any reading in readings { reading.stroke == full_stroke }
  melted = any reading in readings { reading.temperature >= wax.molten_at * degree }
  match mark {
    :late => fired and any lit_at, strength in offered {
      strength > 0 and every minute, reading in readings {
        minute > lit_at + 2 * 60
          or (reading.stroke < full_stroke and reading.temperature < wax.molten_at * degree)
      }
    }
    :never_cooled => readings.last() is some(dawn)
      and dawn.stroke > 0
      and 100 * dawn.temperature >= (99 * wax.softens_at + wax.molten_at) * degree
    :shaded => 100 * (offered.sum() - readings.sum(it => it.light)) > 30 * offered.sum()
    :stalled => not fired and melted
    :too_cool => not fired and not melted
  }
}

fn Day.had(self, mark: Mark) -> Bool {
  claim result == is_due(mark, @piston.wax, @readings, @offered)

  match mark {
    :late => @fired_late()
    :never_cooled => @never_cooled()
    :shaded => 100 * @readings.sum(it => it.light) < (100 - shaded_percent) * @offered.sum()
    :stalled => @fell_short() and @readings.any(it => @is_molten(it))
    :too_cool => @fell_short() and not @readings.any(it => @is_molten(it))
  }
}

// Whether the record has this part fully out at any time from one dawn to the next.
spec fn got_out(week: Week, index: Size, day: Int) -> Bool {
  any minute in day * day_minutes..=(day + 1) * day_minutes {
    week.frames.get(minute)?.readings.get(index)?.stroke == full_stroke
  }
}

// A day's minutes include both its dawns, as far as the record goes.
spec fn minutes_of(week: Week, day: Int) -> [Int] {
  range_list(day * day_minutes, min((day + 1) * day_minutes + 1, week.frames.size))
}

pub spec fn readings_on(week: Week, index: Size, day: Int) -> [Reading] {
  minutes_of(week, day).map(minute => week.frames.get(minute)?.readings.get(index) else Reading {})
}

pub spec fn offered_on(week: Week, part: Part, day: Int) -> [Light] {
  minutes_of(week, day).map(minute => {
    light_on(part.surface(0), sky.sun_at(Minute.of(minute) else 0, week.site.cloudy_days), [])
  })
}

// The report has the day's strokes, and if the day was whole, each mark that's due and no other.
spec fn is_report_on(report: DayReport, week: Week, index: Size, day: Int) -> Bool {
  opaque
  part = week.design.parts.get(index) else return false
  :piston(piston) = part.device else return false
  (readings, offered) = (readings_on(week, index, day), offered_on(week, part, day))
  report.strokes == strokes_in(readings) and every mark: Mark {
    report.marks.has(mark)
      == (readings.size > day_minutes and is_due(mark, piston.wax, readings, offered))
  }
}

// Reports on the part at `index`, for each day that was begun. A day that was cut short by the
// bucket coming out has no marks, since the piston may not have had its turn.
pub fn daily_reports(week: Week, index: Size) -> List<DayReport> {
  // No day is left out, and each has the right report.
  claim if week.design.parts.get(index)?.device is some(:piston(_)) {
    result.size == (week.frames.size - 1).ceil_div(day_minutes)
  }

  claim every day, report in result { is_report_on(report, week, index, day) }

  // No mark contradicts what the rod did that day.
  claim every day, report in result {
    if got_out(week, index, day) {
      not report.marks.has(:stalled) and not report.marks.has(:too_cool)
    } else {
      not report.marks.has(:late)
    }
  }

  :piston(piston) = week.design.parts[index].device else return []
  var reports = List<DayReport>()
  for number in 0..week.days_begun() {
    invariant number == reports.size
    invariant every at, report in reports { is_report_on(report, week, index, at) }

    day = Day(week, index, piston, number)
    marks = Mark.all.filter(mark => day.readings.size > day_minutes and day.had(mark))
    reports.push(DayReport { strokes: stroke_ends(day.readings).size, marks })
  }

  reports
}

// What a day's close-up adds to its report. The times are in minutes from that day's dawn.
pub data DayDetail { beam_at: Int?, strokes_at: List<Int>, hottest: Temperature }

pub fn day_detail(week: Week, index: Size, number: Int) -> DayDetail {
  spec readings = readings_on(week, index, number)
  claim result.beam_at
    == offered_on(week, week.design.parts[index], number).find_where(it => it > 0)
  claim result.strokes_at == range_list(0, readings.size).filter(at => ends_stroke(readings, at))
  claim any reading in readings { reading.temperature == result.hottest }
  claim every reading in readings { reading.temperature <= result.hottest }

  :piston(piston) = week.design.parts[index].device else panic("only a piston has a report")
  day = Day(week, index, piston, number)
  DayDetail {
    beam_at: day.offered.find_where(it => it > 0),
    strokes_at: stroke_ends(day.readings),
    hottest: day.readings.map(it => it.temperature).max() else panic("a day has its dawn"),
  }
}
