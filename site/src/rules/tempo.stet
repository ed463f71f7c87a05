// The pace at which a week is shown. Time on the screen is counted in beats, and a minute of
// daylight has more of them than a minute of night, when little happens.
import ./calendar { Minute, day_minutes, daylight_minutes, days_a_week }

const daylight_stretch = 5
const daylight_beats = daylight_stretch * daylight_minutes
pub const day_beats = daylight_beats + day_minutes - daylight_minutes
pub const week_beats = days_a_week * day_beats

// A week runs in a minute.
pub const beats_a_second = week_beats / 60

pub type Beat = Int where 0 <= it <= week_beats

pub fn beat_at(minute: Minute) -> Beat {
  since_dawn = minute % day_minutes
  stretched = (daylight_stretch - 1) * min(since_dawn, daylight_minutes)
  minute / day_minutes * day_beats + since_dawn + stretched
}

pub fn minute_at(beat: Beat) -> Minute {
  since_dawn = beat % day_beats
  by_day = min(since_dawn, daylight_beats)
  beat / day_beats * day_minutes + by_day / daylight_stretch + since_dawn - by_day
}

pub proof fn every_minute_is_shown(minute: Minute) { claim minute_at(beat_at(minute)) == minute }

expect [0, 720, 1440, 10_080].map(minute => beat_at(minute)) == [0, 3600, 4320, 60 * beats_a_second]
