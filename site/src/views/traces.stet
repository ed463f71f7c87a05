// The forecast, and under it each piston's trace, which is uncovered as the week goes by. A day's
// name opens its close-up in their place.
import icons { Icon }
import ../drawing/trace { Trace, baseline, chart_height, chart_width, traces_of }
import ../rules/calendar { day_names }
import ../rules/diagnosis { DayReport, Trouble }
import ../rules/lift { Lift, daily_lifts }
import ../rules/tempo { Beat, week_beats }
import ../state/hand
import ../state/playback
import ../state/workshop
import ./close_up { CloseUp }

live traces: List<Trace> = if playback.run is some(run) { traces_of(run) } else { [] }
live lifts: List<Lift> = if playback.run is some(run) { daily_lifts(run) } else { [] }

fn days_seen(charted: Trace) -> [DayReport] {
  if playback.open_day is some(day) { return charted.days[day..day + 1] }
  charted.days[..playback.days_watched]
}

live troubles_seen = Trouble.all.filter(trouble => {
  @traces.any(it => days_seen(it).any(day => day.troubles.has(trouble)))
})

fn percent_along(beat: Beat) -> F64 { 100.0 * F64(beat) / F64(week_beats) }

pub view Traces() {
  <section class="panel traces" class.one-day={playback.open_day is not none} aria-label="Temperature traces">
    <div class="scroller">
      <div class="line">
        <h2>
          if playback.phase == :building and playback.run is not none {
            "Last run"
          } else {
            "Traces"
          }
        </h2>
        <Forecast/>
      </div>
      if playback.run is not none and playback.open_day is none {
        <TeethRow/>
        for charted in @traces key charted.id.number { <TraceRow charted={charted}/> }
      }
    </div>
    if playback.run is some(run) and playback.open_day is some(day) {
      <CloseUp week={run} day={day} lift={@lifts[day]} traces={@traces}/>
    }
    if @traces.is_empty() {
      <p class="waiting muted">
        "Once a piston has run, its temperature and the light that reached it are traced here."
      </p>
    } else {
      <Legend/>
    }
  </section>
}

view Forecast() {
  <div class="days forecast">
    for day, name in day_names key day {
      is_cloudy = workshop.cave.site.cloudy_days.has(day)
      outlook = if is_cloudy { "{name}: a cloudy afternoon" } else { "{name}: clear" }
      icon = if is_cloudy { icons.cloudy } else { icons.sun }
      if day < playback.days_watched {
        <button
          id="day-{day}"
          class.cloudy={is_cloudy}
          aria-label={name}
          aria-pressed={playback.open_day == day}
          data-tip={outlook}
          on.click={playback.open(day)}
        >
          <Icon name={icon}/>{name.first_bytes(3)}
        </button>
      } else {
        <span class.cloudy={is_cloudy} role="img" aria-label={outlook} data-tip={outlook}>
          <Icon name={icon}/>{name.first_bytes(3)}
        </span>
      }
    }
  </div>
}

view TeethRow() {
  <div class="line teeth">
    <span>"Teeth"</span>
    <div class="days">
      for day, lift in @lifts[..playback.days_watched] key day { <b>"{lift.teeth}"</b> }
    </div>
  </div>
}

view TraceRow(charted: Trace) {
  <div class="line">
    <button
      class="ghost name"
      aria-pressed={hand.selected?.id() == charted.id}
      on.click={hand.select(charted.id)}
    >
      {charted.id.name()}
      <small class="muted">"{charted.piston.bore.name} {charted.piston.wax.name}"</small>
    </button>
    <div>
      // The Time slider does the same from the keyboard.
      <div
        class="plot"
        role="presentation"
        on.click={playback.seek(
          (F64(week_beats) * event.x / event.width).to_int_clamped(0, week_beats)
        )}
      >
        <Chart charted={charted}/>
        <div class="curtain" style.left="{percent_along(playback.furthest)}%"></div>
        if playback.phase != :building {
          <div class="playhead" style.left="{percent_along(playback.beat)}%"></div>
        }
      </div>
      <div class="days reports">
        for day, report in days_seen(charted) key day { <Report report={report}/> }
      </div>
    </div>
  </div>
}

view Chart(charted: Trace) {
  wax = charted.piston.wax

  <svg
    viewBox="0 0 {chart_width} {chart_height}"
    preserveAspectRatio="none"
    role="img"
    aria-label="The trace of {charted.id.name()}"
  >
    <polygon class="cloud" points={charted.cloudless_light}/>
    <polygon class="shadow" points={charted.unshaded_light}/>
    <polygon class="sun" points={charted.light}/>
    <rect
      class="melting"
      x="0"
      y={baseline - wax.molten_at}
      width={chart_width}
      height={wax.molten_at - wax.softens_at}
    />
    <polygon class="rod" points={charted.rod}/>
    <polyline class="heat" points={charted.temperature}/>
  </svg>
}

view Report(report: DayReport) {
  <p>
    if report.strokes > 0 {
      <span class="muted">{report.strokes.with_noun("stroke", "strokes")}</span>
    }
    <Marks troubles={report.troubles}/>
  </p>
}

pub view Marks(troubles: [Trouble]) {
  for trouble in troubles { <b class="trouble-{trouble.name}">{trouble.label}</b> }
}

view Legend() {
  <ul class="legend muted">
    <li class="heat">"Wax temperature"</li>
    <li class="melting">"Melting range"</li>
    <li class="sun">"Sun received"</li>
    <li class="shadow">"Lost to the machine"</li>
    <li class="cloud">"Lost to cloud"</li>
    <li class="rod">"Rod out"</li>
  </ul>
  for trouble in @troubles_seen {
    <p class="meaning muted">
      <b class="trouble-{trouble.name}">"{trouble.label}: "</b>{trouble.meaning}
    </p>
  }
}
