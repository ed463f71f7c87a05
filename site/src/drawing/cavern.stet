// The rock, and what grows on it. None of this takes any light from the machine.
import browser
import ../rules/light { mouth_radius }
import ../rules/peg { floor_depth }
import ./shapes {
  Pen, Point, Rgb, around, blend, disc, glow, height, left, line, oval, path_through, polygon,
  scatter, slab, tint, top, width,
}

pub const floor = F64(floor_depth)
const lip = F64(mouth_radius)

// The right half of the ground, from the picture's edge to the lip, and then of the cave's wall.
const ground: List<Point> = [
  (482.0, -44.0),
  (400.0, -47.0),
  (320.0, -42.0),
  (255.0, -36.0),
  (205.0, -24.0),
  (165.0, -10.0),
  (lip, 0.0),
]

const wall: List<Point> = [
  (lip, 0.0), (160.0, 13.0), (196.0, 20.0), (226.0, 38.0), (272.0, 46.0), (306.0, 72.0),
  (352.0, 88.0), (378.0, 124.0), (412.0, 150.0), (424.0, 196.0), (448.0, 232.0), (446.0, 280.0),
  (458.0, 312.0), (450.0, floor + 1.0),
]

fn on_side(points: [Point], side: F64) -> List<Point> { points.map(it => (side * it.0, it.1)) }

fn leaf_green(day: F64) -> Rgb { blend((22.0, 46.0, 48.0), (98.0, 150.0, 72.0), day) }

// The far side of the cave, behind the machine.
pub fn draw_back(pen: Pen, day: F64) {
  gloom = pen.create_radial_gradient(0, -20, 20, 0, 40, 480)
  gloom.add_color_stop(0, tint(blend((26.0, 34.0, 58.0), (84.0, 108.0, 108.0), day)))
  gloom.add_color_stop(0.35, tint(blend((17.0, 24.0, 42.0), (36.0, 58.0, 68.0), day)))
  gloom.add_color_stop(1, "#0d1421")
  pen.fill_style = gloom
  pen.fill_rect(left, -26, width, floor + 27.0)

  for i in 0..44 {
    x = left + width * scatter(i, 10)
    draw_spike(
      pen,
      (x, -26.0),
      10.0 + 16.0 * scatter(i, 11),
      70.0 + (90.0 + x.abs() / 2.0) * scatter(i, 12),
      "rgb(6 12 24 / 0.13)",
    )
  }

  for i in 0..26 {
    x = left + width * scatter(i, 13)
    draw_spike(
      pen,
      (x, floor),
      14.0 + 18.0 * scatter(i, 14),
      -20.0 - (30.0 + x.abs() / 3.0) * scatter(i, 15),
      "rgb(6 12 24 / 0.3)",
    )
  }

  far_green = tint(blend(leaf_green(day), (30.0, 56.0, 62.0), 0.35))
  for i in 0..46 {
    oval(pen, (-230.0 + 10.0 * F64(i), -26.0), (11.0, 3.0 + 5.0 * scatter(i, 16)), far_green)
  }

  for i in 0..12 {
    draw_vine(pen, (-160.0 + 320.0 * scatter(i, 17), -24.0), 3 + i * 7 % 8, far_green)
  }

  draw_glowworms(pen, 1.0 - 0.75 * day)
}

// A stalactite, or a stalagmite if its length is negative.
fn draw_spike(pen: Pen, root: Point, radius: F64, length: F64, color: Str) {
  outline = [(-1.0, 0.0), (-0.45, 0.4), (-0.1, 0.97), (0.08, 1.0), (0.4, 0.5), (1.0, 0.0)]
  polygon(pen, outline.map(it => (root.0 + radius * it.0, root.1 + length * it.1)), color)
}

fn draw_vine(pen: Pen, root: Point, leaves: Size, color: Str) {
  stem =
    List.filled_by(leaves, i => (root.0 + 2.0 * (F64(i) + root.0).sin(), root.1 + 6.5 * F64(i)))
  line(pen, stem, color, 1.0)
  for i, (x, y) in stem {
    side = if i % 2 == 0 { 1.0 } else { -1.0 }
    oval(pen, (x + 2.5 * side, y + 1.0), (3.6, 1.8), color, tilt: 0.7 * side)
  }
}

fn draw_glowworms(pen: Pen, brightness: F64) {
  for i in 0..56 {
    (x, y) = wall[3 + i / 2 % 7]
    side = if i % 2 == 0 { 1.0 } else { -1.0 }
    place = (side * (x - 50.0 * scatter(i, 18)), y + 10.0 + 44.0 * scatter(i, 19))
    disc(pen, place, 3.5, tint((90.0, 240.0, 220.0), opacity: 0.12 * brightness))
    disc(pen, place, 1.0, tint((160.0, 255.0, 236.0), opacity: brightness * scatter(i, 20)))
  }
}

// The rock that's cut through, in front of the beam.
pub fn draw_front(pen: Pen, day: F64) {
  for salt, side in [-1.0, 1.0] {
    draw_trees(pen, side, salt, day)
    draw_overhang(pen, side, salt)
    draw_turf(pen, side, salt, day)
    draw_fern(pen, (side * 424.0, floor), day)
  }

  slab(pen, (left, floor), (width, top + height - floor), "#251c1b", rounding: 0.0)
  line(pen, [(-450.0, floor + 2.0), (450.0, floor + 2.0)], "#57453a", 4.0)
}

fn draw_overhang(pen: Pen, side: F64, salt: Int) {
  for i in 4..9 {
    (x, y) = wall[i]
    draw_spike(pen, (side * x, y - 12.0), 9.0, 30.0 + 22.0 * scatter(i, salt), "#4a3a33")
  }

  pen.save()
  path_through(pen, on_side(ground + wall + [(482.0, floor + 1.0)], side))
  pen.clip()
  for layer in 0..15 { draw_stratum(pen, layer) }
  for i in 0..70 {
    place = (side * (lip + 340.0 * scatter(i, 21 + salt)), -30.0 + 250.0 * scatter(i, 23))
    size = 2.0 + 5.0 * scatter(i, 24)
    oval(pen, place, (size, size / 2.2), "rgb(0 0 0 / 0.16)")
  }

  line(pen, on_side(wall, side), "rgb(190 160 130 / 0.2)", 6.0)
  pen.restore()
}

fn draw_stratum(pen: Pen, layer: Int) {
  depth = -62.0 + 27.0 * F64(layer)
  var edge: List<Point> = [(-left, depth + 60.0), (left, depth + 60.0)]
  for i in 0..=24 {
    x = left + 40.0 * F64(i)
    edge.push((x, depth + x / 70.0 + 7.0 * scatter(i, layer)))
  }

  darkness = F64(layer) / 13.0 + (if layer % 2 == 0 { 0.1 } else { 0.0 })
  polygon(pen, edge, tint(blend((92.0, 70.0, 56.0), (37.0, 28.0, 27.0), darkness)))
}

fn draw_turf(pen: Pen, side: F64, salt: Int, day: F64) {
  green = tint(leaf_green(day))
  line(pen, on_side(ground, side), green, 6.0)
  for i in 1..4 {
    (x, y) = wall[i]
    draw_vine(pen, (side * x, y - 4.0), 4 + (5 * i + 3 * salt) % 6, green)
  }
}

fn draw_trees(pen: Pen, side: F64, salt: Int, day: F64) {
  for i in 0..9 {
    x = side * (290.0 + 22.0 * F64(i) + 14.0 * scatter(i, 30 + salt))
    tall = 24.0 + 22.0 * scatter(i, 32 + salt)
    color = tint(blend(leaf_green(day), (14.0, 38.0, 44.0), 0.3 + 0.4 * scatter(i, 34)))
    for bough in [0.0, 0.25, 0.5] {
      draw_spike(pen, (x, -40.0 - tall * bough), tall * (0.4 - 0.3 * bough), -0.6 * tall, color)
    }
  }
}

fn draw_fern(pen: Pen, root: Point, day: F64) {
  color = tint(blend(leaf_green(day), (16.0, 44.0, 48.0), 0.5))
  for frond in -2..=2 {
    around(
      pen,
      root,
      3.14 + 0.42 * F64(frond),
      () => draw_vine(pen, (0.0, 0.0), 7 - frond.abs(), color),
    )
  }
}
