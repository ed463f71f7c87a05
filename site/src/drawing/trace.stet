// Turns a piston's week, or one day of it, into the lines of its chart.
import ../rules/calendar { Minute }
import ../rules/day_record { open_light }
import ../rules/diagnosis { DayReport, daily_reports }
import ../rules/part { PartId }
import ../rules/piston { Piston, degree, full_stroke }
import ../rules/sky { Light, full_light }
import ../rules/tempo { Beat, day_beats, week_beats }
import ../rules/week { Week }

const beats_a_sample = 30

// Heat and light rise from the baseline, at a degree or a percent to the unit. The rod is below it.
pub const baseline = 112
pub const chart_height = 130

// The time that a chart covers. `zoom` multiplies its samples, and its units up and down.
pub data Span { from: Beat, to: Beat, zoom: Int }

pub const whole_week = Span { from: 0, to: week_beats, zoom: 1 }

// This has a sample for every minute of daylight.
pub fn one_day(day: Int) -> Span {
  Span { from: day * day_beats, to: (day + 1) * day_beats, zoom: 6 }
}

pub fn Span.sample_at(self, beat: Beat) -> Int { (beat - @from) * @zoom / beats_a_sample }

pub fn Span.percent_along(self, beat: Beat) -> F64 { 100.0 * F64(beat - @from) / F64(@to - @from) }

// Each line is the `points` of an SVG shape. The three of light are drawn one over another, so what
// shows of the first is the light lost to cloud, and of the second, the light lost to shadows.
pub data Lines {
  cloudless_light: Text,
  unshaded_light: Text,
  light: Text,
  temperature: Text,
  rod: Text,
}

// `index` is the piston's place among the week's parts.
pub data Trace { id: PartId, index: Size, piston: Piston, lines: Lines, days: List<DayReport> }

pub fn traces_of(week: Week) -> List<Trace> {
  var traces = List<Trace>()
  for index, part in week.design.parts {
    :piston(piston) = part.device else continue
    lines = lines_of(week, index, whole_week)
    traces.push(Trace { id: part.id(), index, piston, lines, days: daily_reports(week, index) })
  }

  traces
}

pub fn lines_of(week: Week, i: Size, span: Span) -> Lines {
  (zoom, cloudy_days) = (span.zoom, week.site.cloudy_days)
  Lines {
    cloudless_light: area(week, span, at => light_height(open_light(week, i, at, []), zoom)),
    unshaded_light: area(
      week,
      span,
      at => light_height(open_light(week, i, at, cloudy_days), zoom),
    ),
    light: area(week, span, at => light_height(week.frames[at].readings[i].light, zoom)),
    temperature: line(week, span, at => zoom * week.frames[at].readings[i].temperature / degree),
    rod: area(week, span, at => rod_height(week.frames[at].readings[i].stroke, zoom)),
  }
}

fn light_height(light: Light, zoom: Int) -> Int { zoom * 100 * light / full_light }

fn rod_height(stroke: Int, zoom: Int) -> Int {
  zoom * (baseline - chart_height) * stroke / full_stroke
}

fn last_sample(week: Week, span: Span) -> Int {
  span.sample_at(min(tempo.beat_at(week.last_minute()), span.to))
}

fn line(week: Week, span: Span, height_at: fn(Minute) -> Int) -> Text {
  var points = ""
  for x in 0..=last_sample(week, span) {
    minute = tempo.minute_at(span.from + x * beats_a_sample / span.zoom)
    points.add("{x},{span.zoom * baseline - height_at(minute)} ")
  }

  points
}

fn area(week: Week, span: Span, height_at: fn(Minute) -> Int) -> Text {
  ground = span.zoom * baseline
  line(week, span, height_at) + "{last_sample(week, span)},{ground} 0,{ground}"
}
