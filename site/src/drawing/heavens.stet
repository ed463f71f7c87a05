// The strip of sky above the sinkhole.
import browser
import ../rules/calendar { Minute, noon }
import ../rules/sky
import ./shapes {
  Pen, Rgb, blend, disc, glow, left, oval, polygon, scatter, tint, top, width, Point,
}

pub const sunlight: Rgb = (255.0, 214.0, 130.0)
const overcast: Rgb = (128.0, 138.0, 156.0)

// How bright the sky is, from 0 at night to 1 for most of the day.
pub fn daylight(minute: Minute) -> F64 { min(F64(sky.sun_at(minute, []).light) / 600.0, 1.0) }

pub fn draw(pen: Pen, minute: Minute, cloudy_days: [Int]) {
  day = daylight(minute)
  cloud = F64(sky.cloud_cover(minute, cloudy_days)) / F64(sky.thickest_cloud)
  hour = F64(calendar.since_dawn(minute) - noon) / F64(noon)

  draw_air(pen, day, cloud)
  for i in 0..60 {
    place = (left + width * scatter(i, 1), top + 90.0 * scatter(i, 2))
    disc(
      pen,
      place,
      0.4 + scatter(i, 3),
      tint((230.0, 236.0, 255.0), opacity: max(0.8 - 2.0 * day, 0.0)),
    )
  }

  if not calendar.is_night(minute) {
    sun = (-230.0 * hour, -92.0 + 85.0 * hour * hour)
    glow(pen, sun, 110.0, sunlight, 0.9 - 0.6 * cloud)
    disc(pen, sun, 15.0, "#fff8dc")
  }

  draw_hills(pen, day)
  if cloud > 0.0 { draw_clouds(pen, hour, cloud * min(2.0 * day, 1.0)) }
}

fn draw_air(pen: Pen, day: F64, cloud: F64) {
  zenith = blend((14.0, 18.0, 48.0), (74.0, 144.0, 200.0), day)
  twilight = blend((38.0, 40.0, 84.0), (238.0, 136.0, 92.0), 3.0 * day)
  horizon = blend(twilight, (226.0, 232.0, 214.0), 1.5 * day - 0.5)
  air = pen.create_linear_gradient(0, top, 0, 0)
  air.add_color_stop(0, tint(blend(zenith, overcast, 0.8 * cloud * day)))
  air.add_color_stop(1, tint(blend(horizon, overcast, 0.5 * cloud * day)))
  pen.fill_style = air
  pen.fill_rect(left, top, width, -top)
}

fn draw_hills(pen: Pen, day: F64) {
  var ridge: List<Point> = [(-left, 0.0), (left, 0.0)]
  for i in 0..=48 {
    x = left + 20.0 * F64(i)
    ridge.push((x, -44.0 - 9.0 * (x / 83.0).sin() - 5.0 * (x / 37.0 + 1.0).sin() - x.abs() / 30.0))
  }

  polygon(pen, ridge, tint(blend((22.0, 28.0, 56.0), (122.0, 164.0, 160.0), day)))
}

fn draw_clouds(pen: Pen, hour: F64, thickness: F64) {
  for i in 0..34 {
    center = (left + 1100.0 * scatter(i, 4) - 150.0 * hour, top + 8.0 + 42.0 * scatter(i, 5))
    size = 40.0 + 50.0 * scatter(i, 6)
    color = blend(overcast, (226.0, 228.0, 234.0), scatter(i, 7))
    oval(pen, center, (size, size / 5.0), tint(color, opacity: 0.7 * thickness))
  }
}
