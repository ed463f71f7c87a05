// Says how each piston did on each day: how many strokes it made, and which marks it gets.
import ./calendar { day_minutes }
import ./day_record { Day, offered_on, readings_on, stroke_ends, strokes_in }
import ./piston { Wax, degree, full_stroke }
import ./sky { Light }
import ./week { Reading, Week }

const late_after_minutes = 120
const shaded_percent = 30

pub table Mark | label: Str {
  late         | "fired late"
  never_cooled | "never cooled"
  shaded       | "shaded"
  stalled      | "stalled"
  too_cool     | "too cool"
}

// Only full strokes are counted, from home to fully out.
pub type DayReport { pub readonly strokes: Int, pub readonly marks: List<Mark> }
  // No report says both that a piston fired and that it didn't.
  claim if @marks.has(:late) { not @marks.has(:stalled) and not @marks.has(:too_cool) }

fn fired_late(day: Day) -> Bool {
  if day.fell_short() { return false }
  lit_at = day.offered.find_where(it => it > 0) else return false

  // A piston has done its part once its own wax has melted, so it isn't blamed for a slow partner.
  ready_at =
    day.readings.find_where(it => it.stroke == full_stroke or day.is_molten(it)) else return false
  ready_at - lit_at > late_after_minutes
}

fn never_cooled(day: Day) -> Bool {
  dawn = day.readings.last() else return false
  dawn.stroke > 0 and day.piston.percent_molten(dawn.temperature) > 0
}

// The README's table of marks.
spec fn is_due(mark: Mark, wax: Wax, readings: [Reading], offered: [Light]) -> Bool {
  opaque
  fired = any reading in readings { reading.stroke == full_stroke }
  melted = any reading in readings { reading.temperature >= wax.molten_at * degree }
  match mark {
    :late => fired and any lit_at, strength in offered {
      strength > 0 and every minute, reading in readings {
        minute > lit_at + 2 * 60
          or (reading.stroke < full_stroke and reading.temperature < wax.molten_at * degree)
      }
    }
    :never_cooled => readings.last() is some(dawn)
      and dawn.stroke > 0
      and 100 * dawn.temperature >= (99 * wax.softens_at + wax.molten_at) * degree
    :shaded => 100 * (offered.sum() - readings.sum(it => it.light)) > 30 * offered.sum()
    :stalled => not fired and melted
    :too_cool => not fired and not melted
  }
}

fn has_mark(day: Day, mark: Mark) -> Bool {
  claim result == is_due(mark, day.piston.wax, day.readings, day.offered)

  match mark {
    :late => fired_late(day)
    :never_cooled => never_cooled(day)
    :shaded => 100 * day.readings.sum(it => it.light) < (100 - shaded_percent) * day.offered.sum()
    :stalled => day.fell_short() and day.readings.any(it => day.is_molten(it))
    :too_cool => day.fell_short() and not day.readings.any(it => day.is_molten(it))
  }
}

// Whether the record has this part fully out at any time from one dawn to the next.
spec fn got_out(week: Week, index: Size, day: Int) -> Bool {
  any minute in day * day_minutes..=(day + 1) * day_minutes {
    week.frames.get(minute)?.readings.get(index)?.stroke == full_stroke
  }
}

// The report has the day's strokes, and if the day was whole, each mark that's due and no other.
spec fn is_report_on(report: DayReport, week: Week, index: Size, day: Int) -> Bool {
  opaque
  part = week.design.parts.get(index) else return false
  :piston(piston) = part.device else return false
  (readings, offered) = (readings_on(week, index, day), offered_on(week, part, day))
  report.strokes == strokes_in(readings) and every mark: Mark {
    report.marks.has(mark)
      == (readings.size > day_minutes and is_due(mark, piston.wax, readings, offered))
  }
}

// Reports on the part at `index`, for each day that was begun. A day that was cut short by the
// bucket coming out has no marks, since the piston may not have had its turn.
pub fn daily_reports(week: Week, index: Size) -> List<DayReport> {
  // No day is left out, and each has the right report.
  claim if week.design.parts.get(index)?.device is some(:piston(_)) {
    result.size == (week.frames.size - 1).ceil_div(day_minutes)
  }

  claim every day, report in result { is_report_on(report, week, index, day) }

  // No mark contradicts what the rod did that day.
  claim every day, report in result {
    if got_out(week, index, day) {
      not report.marks.has(:stalled) and not report.marks.has(:too_cool)
    } else {
      not report.marks.has(:late)
    }
  }

  :piston(piston) = week.design.parts[index].device else return []
  var reports = List<DayReport>()
  for number in 0..week.days_begun() {
    invariant number == reports.size
    invariant every at, report in reports { is_report_on(report, week, index, at) }

    day = Day(week, index, piston, number)
    marks = Mark.all.filter(mark => day.readings.size > day_minutes and has_mark(day, mark))
    reports.push(DayReport { strokes: stroke_ends(day.readings).size, marks })
  }

  reports
}
