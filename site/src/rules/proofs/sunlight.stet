// Takes one piston's light in one minute out of the laws that a week keeps.
part of sunlight

import ../laws

// Shadows only ever take light, and there's none to take in the week's first minute.
proof fn light_is_recorded(week: Week, index: Size, minute: Minute) {
  spec (parts, site) = (week.design.parts, week.site)

  require index < parts.size, parts[index].device is :piston(_), minute < week.frames.size

  spec (target, sun) = (parts[index].surface(0), sky.sun_at(minute, site.cloudy_days))
  claim week.frames[minute].readings.size == parts.size
  spec reached = week.frames[minute].readings[index].light
  claim reached <= light_on(target, sun, [])
  claim if minute == 0 {
    reached == light_on(target, sun, [])
  } else {
    reached == light_on(target, sun, laws.shadows(week.frames[minute - 1], parts, site))
  }

  now = week.frames[minute]
  if minute == 0 { return }

  prove laws.light_warms_pistons(week.frames[minute - 1], now, minute, parts, site)
  light.shadows_never_add_light(target, sun, [], laws.shadows(week.frames[minute - 1], parts, site))
}
