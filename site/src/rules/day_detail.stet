// What a day's close-up adds to its report.
import ./day_record { Day, ends_stroke, offered_on, readings_on, stroke_ends }
import ./piston { Temperature }
import ./week { Week }

// The times are in minutes from that day's dawn.
pub data DayDetail { beam_at: Int?, strokes_at: List<Int>, hottest: Temperature }

pub fn day_detail(week: Week, index: Size, number: Int) -> DayDetail {
  spec readings = readings_on(week, index, number)
  claim result.beam_at
    == offered_on(week, week.design.parts[index], number).find_where(it => it > 0)
  claim result.strokes_at == range_list(0, readings.size).filter(at => ends_stroke(readings, at))
  claim any reading in readings { reading.temperature == result.hottest }
  claim every reading in readings { reading.temperature <= result.hottest }

  :piston(piston) = week.design.parts[index].device else panic("only a piston has a report")
  day = Day(week, index, piston, number)
  DayDetail {
    beam_at: day.offered.find_where(it => it > 0),
    strokes_at: stroke_ends(day.readings),
    hottest: day.readings.map(it => it.temperature).max() else panic("a day has its dawn"),
  }
}
