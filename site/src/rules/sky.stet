// Where the sun is, and how strongly it shines.
import ./calendar { Minute, day_minutes, daylight_minutes, noon, week_minutes }

// Light is measured in thousandths of a clear noon's.
pub const full_light = 1000
pub type Light = Int where 0 <= it <= full_light

const gathering_minutes = 30
pub const thickest_cloud = 65

// `slant` is how far a ray moves to the right as it falls by 1,000.
pub data Sun { slant: Int, light: Light }

// The percentage of the light that cloud takes. On a cloudy day, it gathers just after noon.
pub fn cloud_cover(minute: Minute, cloudy_days: [Int]) -> Int {
  claim 0 <= result <= thickest_cloud
  claim if minute < week_minutes {
    (result > 0) == (cloudy_days.has(minute / day_minutes) and minute % day_minutes > noon)
  }

  if not cloudy_days.has(calendar.day_of(minute)) { return 0 }
  gathered = (calendar.since_dawn(minute) - noon).clamp(0, gathering_minutes)
  thickest_cloud * gathered / gathering_minutes
}

// Like a real sunbeam, this one hurries at each end of the day, and lingers around noon.
fn slant(from_noon: Int) -> Int {
  require -noon <= from_noon <= noon

  (5 * from_noon + 3 * from_noon.pow(3) / (noon * noon)) / 2
}

pub fn sun_at(minute: Minute, cloudy_days: [Int]) -> Sun {
  claim never panics
  claim if calendar.is_night(minute) { result.light == 0 }
  claim (result.light > 0) == (0 < minute % day_minutes < daylight_minutes)

  from_noon = min(calendar.since_dawn(minute), daylight_minutes) - noon
  clear_light = full_light - full_light * from_noon * from_noon / (noon * noon)
  Sun {
    slant: slant(from_noon),
    light: clear_light * (100 - cloud_cover(minute, cloudy_days)) / 100,
  }
}

// From dawn to dusk the beam moves only to the right. Cloud never moves it, or makes it brighter.
pub proof fn the_beam_crosses_the_floor(minute: Minute, cloudy_days: [Int]) {
  spec sun = sun_at(minute, cloudy_days)
  claim sun.slant == sun_at(minute, []).slant and sun.light <= sun_at(minute, []).light
  claim if 0 < minute % day_minutes <= daylight_minutes {
    sun.slant > sun_at(minute - 1, cloudy_days).slant
  }
}

expect sun_at(0, []) == Sun { slant: -1440, light: 0 }
expect sun_at(180, []) == Sun { slant: -517, light: 750 }
expect sun_at(360, []) == Sun { slant: 0, light: 1000 }

test "cloud dims only the afternoon, and only on its own day" {
  tuesday = 1440
  expect sun_at(tuesday + 180, [1]).light == 750
  expect sun_at(tuesday + 540, [1]).light == 262
  expect sun_at(540, [1]).light == 750
}
