// Turns a piston's week into the lines of its chart.
import ../rules/calendar { Minute }
import ../rules/diagnosis { DayReport, daily_reports, open_light }
import ../rules/part { PartId }
import ../rules/piston { Piston, degree, full_stroke }
import ../rules/sky { Light, full_light }
import ../rules/tempo { week_beats }
import ../rules/week { Week }

const beats_a_sample = 30
pub const chart_width = week_beats / beats_a_sample

// Heat and light rise from the baseline, at a degree or a percent to the unit. The rod is below it.
pub const baseline = 112
pub const chart_height = 130

// Each line is the `points` of an SVG shape. The three of light are drawn one over another, so what
// shows of the first is the light lost to cloud, and of the second, the light lost to shadows.
pub data Trace {
  id: PartId,
  index: Size,
  piston: Piston,
  cloudless_light: Text,
  unshaded_light: Text,
  light: Text,
  temperature: Text,
  rod: Text,
  days: List<DayReport>,
}

pub fn traces_of(week: Week) -> List<Trace> {
  var traces = List<Trace>()
  for i, part in week.design.parts {
    :piston(piston) = part.device else continue
    traces.push(Trace {
      id: part.id(),
      index: i,
      piston,
      cloudless_light: area(week, at => percent(open_light(week, i, at, []))),
      unshaded_light: area(week, at => percent(open_light(week, i, at, week.site.cloudy_days))),
      light: area(week, at => percent(week.frames[at].readings[i].light)),
      temperature: line(week, at => week.frames[at].readings[i].temperature / degree),
      rod: area(week, at => rod_height(week.frames[at].readings[i].stroke)),
      days: daily_reports(week, i),
    })
  }

  traces
}

fn percent(light: Light) -> Int { 100 * light / full_light }

fn rod_height(stroke: Int) -> Int { (baseline - chart_height) * stroke / full_stroke }

fn last_sample(week: Week) -> Int { tempo.beat_at(week.last_minute()) / beats_a_sample }

fn line(week: Week, height_at: fn(Minute) -> Int) -> Text {
  var points = ""
  for x in 0..=last_sample(week) {
    points.add("{x},{baseline - height_at(tempo.minute_at(x * beats_a_sample))} ")
  }

  points
}

fn area(week: Week, height_at: fn(Minute) -> Int) -> Text {
  line(week, height_at) + "{last_sample(week)},{baseline} 0,{baseline}"
}
