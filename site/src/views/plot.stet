// What the week's traces and a day's close-up share: a piston's chart, its marks and their legend.
import ../drawing/trace { Lines, Span, Trace, baseline, chart_height }
import ../rules/advice { advice_for }
import ../rules/diagnosis { Mark }
import ../state/playback
import ../state/workshop

pub view Plot(charted: Trace, lines: Lines, span: Span) {
  beats = span.to - span.from

  // The Time slider does the same from the keyboard.
  <div
    class="plot"
    class.one-day={span != trace.whole_week}
    role="presentation"
    on.click={playback.seek(
      span.from + (F64(beats) * event.x / event.width).to_int_clamped(0, beats)
    )}
  >
    <Chart charted={charted} lines={lines} span={span}/>
    <div class="curtain" style.left="{span.percent_along(min(playback.furthest, span.to))}%"></div>
    if playback.phase != :building and span.from <= playback.beat <= span.to {
      <div class="playhead" style.left="{span.percent_along(playback.beat)}%"></div>
    }
  </div>
}

view Chart(charted: Trace, lines: Lines, span: Span) {
  (wax, width) = (charted.piston.wax, span.sample_at(span.to))

  <svg
    viewBox="0 0 {width} {span.zoom * chart_height}"
    preserveAspectRatio="none"
    role="img"
    aria-label="The trace of {charted.id.name()}"
  >
    <polygon class="cloud" points={lines.cloudless_light}/>
    <polygon class="shadow" points={lines.unshaded_light}/>
    <polygon class="sun" points={lines.light}/>
    <rect
      class="melting"
      x="0"
      y={span.zoom * (baseline - wax.molten_at)}
      width={width}
      height={span.zoom * (wax.molten_at - wax.softens_at)}
    />
    <polygon class="rod" points={lines.rod}/>
    <polyline class="heat" points={lines.temperature}/>
  </svg>
}

pub view Marks(marks: [Mark]) {
  for mark in marks { <b class="mark-{mark.name}">{mark.label}</b> }
}

pub view Legend(marks: [Mark]) {
  <ul class="legend muted">
    <li class="heat">"Wax temperature"</li>
    <li class="melting">"Melting range"</li>
    <li class="sun">"Sun received"</li>
    <li class="shadow">"Lost to the machine"</li>
    <li class="cloud">"Lost to cloud"</li>
    <li class="rod">"Rod out"</li>
  </ul>
  for mark in marks {
    <p class="mark-advice muted">
      <b class="mark-{mark.name}">"{mark.label}: "</b>
      {advice_for(mark, workshop.cave.kit.latches)}
    </p>
  }
}
