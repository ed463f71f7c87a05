// The week's time. It's counted in minutes from Monday's dawn, and a day runs from dawn to dawn.

pub const days_a_week = 7
pub const day_minutes = 24 * 60
pub const daylight_minutes = 12 * 60
pub const week_minutes = days_a_week * day_minutes
pub const noon = daylight_minutes / 2

const dawn_hour = 6

pub const day_names: List<Text> = [
  "Monday", "Tuesday", "Wednesday", "Thursday", "Friday", "Saturday", "Sunday",
]

pub type Minute = Int where 0 <= it <= week_minutes

// The week's very last moment still belongs to Sunday.
pub fn day_of(minute: Minute) -> Int { min(minute / day_minutes, days_a_week - 1) }

pub fn since_dawn(minute: Minute) -> Int { minute - day_of(minute) * day_minutes }

pub fn is_night(minute: Minute) -> Bool { since_dawn(minute) > daylight_minutes }

pub fn time_of_day(minute: Minute) -> Text {
  hour = (dawn_hour + minute / 60) % 24
  "{hour.zero_pad(2)}:{(minute % 60).zero_pad(2)}"
}

pub fn describe(minute: Minute) -> Text {
  day = day_names[day_of(minute)]
  if is_night(minute) { "{day} night" } else { "{day} {time_of_day(minute)}" }
}

expect describe(0) == "Monday 06:00"
expect describe(720) == "Monday 18:00"
expect describe(1439) == "Monday night"
expect describe(2 * 1440 + 425) == "Wednesday 13:05"
expect describe(week_minutes) == "Sunday night"
