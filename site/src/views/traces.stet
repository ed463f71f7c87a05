// The forecast, and under it each piston's trace, which is uncovered as the week goes by. A day's
// name opens its close-up in their place.
import icons { Icon }
import ../drawing/trace { Trace, traces_of, whole_week }
import ../rules/calendar { day_names }
import ../rules/diagnosis { DayReport, Mark }
import ../rules/lift { Lift, daily_lifts }
import ../state/hand
import ../state/playback
import ../state/workshop
import ./close_up { CloseUp }
import ./plot { Legend, Marks, Plot }
import ./weather { RunWeather }

live traces: List<Trace> = if playback.run is some(run) { traces_of(run) } else { [] }
live lifts: List<Lift> = if playback.run is some(run) { daily_lifts(run) } else { [] }

// A run keeps the weather that it had, whatever the next one will have.
live cloudy_days = (playback.run?.site else workshop.site).cloudy_days

fn days_seen(charted: Trace) -> [DayReport] {
  if playback.open_day is some(day) { return charted.days[day..day + 1] }
  charted.days[..playback.days_watched]
}

live marks_seen = Mark.all.filter(mark => {
  @traces.any(it => days_seen(it).any(day => day.marks.has(mark)))
})

pub view Traces() {
  <section
    class="panel traces"
    class.one-day={playback.open_day is not none}
    aria-label="Temperature traces"
  >
    <RunWeather/>
    <div class="scroller">
      <div class="line">
        <h2>
          if playback.phase == :building and playback.run is not none {
            "Last run"
          } else {
            "Traces"
          }
        </h2>
        <Forecast/>
      </div>
      if playback.run is not none and playback.open_day is none {
        <TeethRow/>
        for charted in @traces key charted.id.number { <TraceRow charted={charted}/> }
      }
    </div>
    if playback.run is some(run) and playback.open_day is some(day) {
      <CloseUp week={run} day={day} lift={@lifts[day]} traces={@traces}/>
    }
    if @traces.is_empty() {
      <p class="waiting muted">
        "Once a piston has run, its temperature and the light that reached it are traced here."
      </p>
    } else {
      <Legend marks={@marks_seen}/>
    }
  </section>
}

view Forecast() {
  <div class="days forecast">
    for day, name in day_names key day {
      is_cloudy = @cloudy_days.has(day)
      outlook = if is_cloudy { "{name}: a cloudy afternoon" } else { "{name}: clear" }
      icon = if is_cloudy { icons.cloudy } else { icons.sun }
      if day < playback.days_watched {
        <button
          id="day-{day}"
          class.cloudy={is_cloudy}
          aria-label={name}
          aria-description={outlook}
          aria-pressed={playback.open_day == day}
          data-tip={outlook}
          on.click={playback.open(day)}
        >
          <Icon name={icon}/>{name.first_bytes(3)}
        </button>
      } else {
        <span class.cloudy={is_cloudy} role="img" aria-label={outlook} data-tip={outlook}>
          <Icon name={icon}/>{name.first_bytes(3)}
        </span>
      }
    }
  </div>
}

view TeethRow() {
  <div class="line teeth">
    <span>"Teeth"</span>
    <div class="days">
      for day, lift in @lifts[..playback.days_watched] key day { <b>"{lift.teeth}"</b> }
    </div>
  </div>
}

view TraceRow(charted: Trace) {
  <div class="line">
    <button
      class="ghost name"
      aria-pressed={hand.selected?.id() == charted.id}
      on.click={hand.select(charted.id)}
    >
      {charted.id.name()}
      <small class="muted">"{charted.piston.bore.name} {charted.piston.wax.name}"</small>
    </button>
    <div>
      <Plot charted={charted} lines={charted.lines} span={whole_week}/>
      <div class="days reports">
        for day, report in days_seen(charted) key day { <Report report={report}/> }
      </div>
    </div>
  </div>
}

view Report(report: DayReport) {
  <p>
    if report.strokes > 0 {
      <span class="muted">{report.strokes.with_noun("stroke", "strokes")}</span>
    }
    <Marks marks={report.marks}/>
  </p>
}
