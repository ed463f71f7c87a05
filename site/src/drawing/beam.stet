// The sunbeam. Each of its rays ends where the rules say that it does.
import browser
import ../rules/light { Surface, mouth_radius }
import ../rules/peg { floor_depth }
import ../rules/sky { Sun, full_light }
import ./cavern { floor }
import ./heavens { sunlight }
import ./shapes { Pen, Point, disc, glow, line, path_through, scatter, tint }

// Neighboring rays that all end at one depth. `from` and `to` are where they cross the mouth.
data Shaft { from: Int, to: Int, depth: Int }

fn shafts(sun: Sun, obstacles: [Surface]) -> List<Shaft> {
  var found = List<Shaft>()
  for x in -mouth_radius..mouth_radius {
    depth = light.stopping_depth(x, sun, obstacles) else floor_depth
    if found.last()?.depth == depth {
      found[found.size - 1].to = x + 1
    } else {
      found.push(Shaft { from: x, to: x + 1, depth })
    }
  }

  found
}

fn along_ray(sun: Sun, x: Int, depth: Int) -> Point {
  (F64(x) + F64(sun.slant * depth) / 1000.0, F64(depth))
}

// The beam fades in from this far above the mouth.
const first_depth = -44

pub fn draw(pen: Pen, sun: Sun, obstacles: [Surface], minute: Int) {
  if sun.light == 0 { return }
  strength = F64(sun.light) / F64(full_light)
  glow(pen, along_ray(sun, 0, floor_depth), 300.0, sunlight, 0.2 * strength)

  var outline: List<Point> = [
    along_ray(sun, mouth_radius, first_depth),
    along_ray(sun, -mouth_radius, first_depth),
  ]
  for shaft in shafts(sun, obstacles) {
    ends = [along_ray(sun, shaft.from, shaft.depth), along_ray(sun, shaft.to, shaft.depth)]
    outline.extend(ends)
    if shaft.depth == floor_depth {
      line(pen, ends, tint((255.0, 240.0, 190.0), opacity: strength.sqrt()), 5.0)
    }
  }

  haze = pen.create_linear_gradient(0, first_depth, 0, floor)
  haze.add_color_stop(0, tint(sunlight, opacity: 0.0))
  haze.add_color_stop(0.14, tint((255.0, 196.0, 110.0), opacity: 0.62 * strength))
  haze.add_color_stop(1, tint((255.0, 160.0, 50.0), opacity: 0.46 * strength))
  path_through(pen, outline)
  pen.fill_style = haze
  pen.global_composite_operation = :lighter
  pen.fill()
  pen.global_composite_operation = :source_over
  draw_dust(pen, sun, obstacles, minute, strength)
}

fn draw_dust(pen: Pen, sun: Sun, obstacles: [Surface], minute: Int, strength: F64) {
  color = tint((255.0, 246.0, 214.0), opacity: 0.7 * strength)
  for i in 0..160 {
    drift = F64(minute) / 90.0 + F64(i)
    x = 840.0 * (scatter(i, 40) - 0.5) + 9.0 * drift.sin()
    depth = 16.0 + 310.0 * scatter(i, 41) + 7.0 * (0.7 * drift).cos()
    mote = Surface {
      x: x.to_int_clamped(-500, 500),
      depth: depth.to_int_clamped(0, floor_depth),
      radius: 0,
    }

    if light.reaching(mote, sun, obstacles) > 0 {
      disc(pen, (x, depth), 0.5 + scatter(i, 42), color)
    }
  }
}

expect shafts(Sun { slant: 0, light: 900 }, [Surface { x: 0, depth: 90, radius: 20 }]) == [
  Shaft { from: -140, to: -20, depth: 340 },
  Shaft { from: -20, to: 21, depth: 90 },
  Shaft { from: 21, to: 140, depth: 340 },
]
