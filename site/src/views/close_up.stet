// One day of the last run. It reads only that week's record, since the machine may have changed.
import browser
import ../drawing/trace { Trace, baseline, chart_height, lines_of, one_day }
import ../rules/calendar { day_names, time_of_day }
import ../rules/day_detail { day_detail }
import ../rules/lift { Lift }
import ../rules/part { PartId }
import ../rules/sunlight { is_own_shade, sunlight_on }
import ../rules/tempo { beat_at }
import ../rules/week { Week }
import ../state/hand
import ../state/playback
import ./plot { Marks, Plot }
import ./wording { celsius, meters, teeth }

pub view CloseUp(week: Frozen<Week>, day: Int, lift: Lift, traces: [Trace]) {
  <div class="close-up">
    <header>
      <h3>{day_names[day]}</h3>
      <button class="small" on.click={go_back(day)}>"Whole week"</button>
    </header>
    <ul class="lift">
      for gain in lift.gains key gain.ratchet.number {
        <li><PartName id={gain.ratchet}/>": " <b>{teeth(gain.teeth)}</b></li>
      }
      <li>"Bucket: " <b>"{meters(lift.from_cm)} to {meters(lift.to_cm)}"</b></li>
    </ul>
    for charted in traces key charted.id.number {
      <PistonDay week={week} day={day} charted={charted}/>
    }
  </div>
}

// The button goes with the close-up, so it hands the focus back to the day's name.
fn go_back(day: Int) {
  document.element("#day-{day}").focus(prevent_scroll: true)
  playback.close_day()
}

view PartName(id: PartId) {
  <button class="link" aria-pressed={hand.selected?.id() == id} on.click={hand.select(id)}>
    {id.name()}
  </button>
}

view PistonDay(week: Frozen<Week>, day: Int, charted: Trace) {
  live detail = day_detail(week, charted.index, day)

  <section class="piston-day" aria-label="{charted.id.name()} on {day_names[day]}">
    <header>
      <PartName id={charted.id}/>
      <small class="muted">"{charted.piston.bore.name} {charted.piston.wax.name}"</small>
      <span class="marks"><Marks marks={charted.days[day].marks}/></span>
    </header>
    <DayChart week={week} day={day} charted={charted}/>
    <ul class="facts">
      <li>
        if @detail.beam_at is some(at) { "Beam at " <b>{time_of_day(at)}</b> } else { "No beam" }
      </li>
      <li>
        if @detail.strokes_at.is_empty() {
          "No stroke"
        } else {
          if @detail.strokes_at.size == 1 { "Stroke at " } else { "Strokes at " }
          <b>{@detail.strokes_at.map(at => time_of_day(at)).join(", ")}</b>
        }
      </li>
      <li>"Hottest " <b>{celsius(@detail.hottest)}</b></li>
    </ul>
    <Sunlight week={week} day={day} charted={charted}/>
  </section>
}

view Sunlight(week: Frozen<Week>, day: Int, charted: Trace) {
  live found = sunlight_on(week, charted.index, day)
  shares = @found else return

  <ul class="shares" aria-label="Where its light went">
    <ShareRow percent={shares.received}>"Received"</ShareRow>
    for share in shares.shadows key share.caster.name() {
      <ShareRow percent={share.percent}>
        if share.caster is :part(id) {
          <PartName id={id}/>
          if is_own_shade(week.design, charted.id, id) { " (its own)" }
        } else {
          {share.caster.name()}
        }
      </ShareRow>
    }
  </ul>
}

view ShareRow(percent: Int, children: view()) {
  <li>
    <span>children()</span>" " <b>"{percent}%"</b>
    <div class="bar" style.width="{percent}%"></div>
  </li>
}

// These are in hours from dawn. The night is too narrow for any of its own.
const labelled_hours = [0, 2, 4, 6, 8, 10, 12, 24]

fn percent_down(degrees: Int) -> F64 { 100.0 * F64(baseline - degrees) / F64(chart_height) }

view DayChart(week: Frozen<Week>, day: Int, charted: Trace) {
  live lines = lines_of(week, charted.index, one_day(day))
  wax = charted.piston.wax

  <div class="chart">
    <Plot charted={charted} lines={@lines} span={one_day(day)}/>
    for degrees in 0..=100 by 20 {
      <div class="degrees" style.top="{percent_down(degrees)}%"><span>"{degrees} °C"</span></div>
    }
    for hour in labelled_hours {
      <div class="hour" style.left="{one_day(0).percent_along(beat_at(60 * hour))}%">
        <span>{time_of_day(60 * hour)}</span>
      </div>
    }
    <div class="melts" style.top="{percent_down((wax.softens_at + wax.molten_at) / 2)}%">
      "Melts {wax.softens_at}–{wax.molten_at} °C"
    </div>
  </div>
}
