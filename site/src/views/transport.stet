// The controls that run the week.
import icons { Icon }
import ../rules/calendar { daylight_minutes }
import ../rules/tempo { week_beats }
import ../state/playback { Phase, Speed }
import ../state/workshop

table run_label(phase: Phase) -> Str {
  :building => "Run the week"
  :playing  => "Pause"
  :paused   => "Resume"
  :over     => "Run it again"
}

pub view Transport() {
  <div class="transport">
    <button class="primary" on.click={workshop.run_or_pause()}>
      <Icon name={if playback.phase == :playing { icons.pause } else { icons.play }}/>
      {run_label(playback.phase)}
    </button>
    <div class="segmented" role="group" aria-label="Speed">
      for speed in Speed.all {
        <button aria-pressed={speed == playback.speed} on.click={playback.set_speed(speed)}>
          {speed.label}
        </button>
      }
    </div>
    if playback.phase == :building { <SunSlider/> } else { <WeekControls/> }
  </div>
}

view SunSlider() {
  <label>
    "Preview the sun"
    <input
      type="range"
      min="0"
      max={daylight_minutes}
      step="5"
      aria-valuetext={calendar.time_of_day(playback.preview_minute)}
      value={playback.preview_minute}
      on.input={playback.preview(value)}
    />
  </label>
}

view WeekControls() {
  <label>
    "Time"
    <input
      type="range"
      min="0"
      max={week_beats}
      step="30"
      aria-valuetext={calendar.describe(playback.minute)}
      value={playback.beat}
      on.input={playback.seek(value)}
    />
  </label>
  <button class="ghost" disabled={playback.phase == :over} on.click={playback.seek(week_beats)}>
    <Icon name={icons.skip_forward}/>"Skip to the end"
  </button>
  <button class="ghost" on.click={playback.stop()}><Icon name={icons.square}/>"Stop"</button>
}
