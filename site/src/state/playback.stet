// The week that's being watched, and how far it has got.
import ../rules/best { winning_time }
import ../rules/calendar { Minute }
import ../rules/caves { CaveId }
import ../rules/design { Design }
import ../rules/engine { Site }
import ../rules/tempo { Beat, beats_a_second, day_beats, week_beats }
import ../rules/week { Week }
import ./progress

pub type Phase = building | playing | paused | over

pub table Speed | label: Str | factor: F64 {
  slow          | "¼×"       | 0.25
  normal        | "1×"       | 1.0
  fast          | "4×"       | 4.0
}

pub var phase = Phase.building
pub var speed = Speed.normal

// The latest run is kept while building, so that its traces can guide the next change.
pub var run: Frozen<Week>? = none
var run_in = CaveId.first_light
var position = 0.0
pub var furthest: Beat = 0

// The day that's shown close up, in place of the week's traces.
pub var open_day: Int? = none
tested claim @open_day is not some(day) or 0 <= day < @days_watched

// The card that ends the week comes up each time that the clock gets to the end.
var is_card_away = false
pub live shows_card = @phase == :over and not @is_card_away

// While building, the sun can be moved to see where its beam will fall.
pub var preview_minute: Minute = 240

pub live beat: Beat = @position.to_int_clamped(0, week_beats)
pub live last_beat = tempo.beat_at(@run?.last_minute() else 0)

pub live days_watched = match @run {
  none => 0
  some(week) => if @furthest == @last_beat { week.days_begun() } else { @furthest / day_beats }
}

pub live minute: Minute = if @phase == :building { @preview_minute } else { tempo.minute_at(@beat) }

pub fn start(design: Design, id: CaveId, site: Site) {
  @run = Frozen.of(Week(design, site))
  @run_in = id
  @position = 0.0
  @furthest = 0
  close_day()
  @phase = :playing
}

pub fn pause() {
  if @phase == :playing { @phase = :paused }
}

pub fn resume() {
  if @phase == :paused { @phase = :playing }
}

pub fn stop() { @phase = :building }

pub fn forget() {
  stop()
  @run = none
  close_day()
}

pub fn open(day: Int) { @open_day = day }

pub fn close_day() { @open_day = none }

pub fn put_card_away() { @is_card_away = true }

pub fn set_speed(chosen: Speed) { @speed = chosen }

pub fn preview(chosen: Minute) { @preview_minute = chosen }

pub fn seek(target: Int) {
  if @phase == :building { return }
  @phase = :paused
  move_to(F64(target))
}

fn move_to(target: F64) {
  if @beat < @last_beat { @is_card_away = false }
  @position = min(target, F64(@last_beat))
  @furthest = max(@furthest, @beat)
  if @beat < @last_beat { return }
  @phase = :over
  if @run is some(run) and winning_time(run, @run_in.cave) is some(time) {
    progress.keep_win(@run_in, run.design, time)
  }
}

task play {
  run while @phase == :playing

  var last_frame = await Window.next_frame()
  while @phase == :playing {
    now = await Window.next_frame()

    // A hidden tab gets no frames, so a long gap counts as a short one.
    seconds = min(now - last_frame, 500.0) / 1000.0
    last_frame = now
    move_to(@position + seconds * @speed.factor * F64(beats_a_second))
  }
}
