// What holds the parts up and joins them: the scaffold, the cables, the winch and the bucket.
import browser
import ../rules/engine { bucket_height, bucket_radius }
import ../rules/peg { Peg, Tier, column_spacing, last_column, shaft_tier, tier_spacing }
import ./cavern { floor }
import ./parts { brass, dark_brass, iron, place_of, steel }
import ./shapes { Pen, Point, around, disc, glow, line, oval, polygon, ring, slab, stroke }

const timber = "#6b4a2f"
const rope = "#d8c39a"
const shaft_depth = F64(Peg { column: 0, tier: shaft_tier }.depth())
const pulley: Point = (14.0, -92.0)
const pulley_radius = 14.0

// It's only thin rods, so it casts no shadow.
pub fn draw_scaffold(pen: Pen, top_tier: Tier) {
  for tier in 2..=top_tier {
    rail = F64(Peg { column: 0, tier }.depth()) + 23.0
    for side in [-1.0, 1.0] {
      for bay in 0..=last_column(tier) {
        x = side * (F64(bay) + 0.5) * F64(column_spacing)
        line(pen, [(x, rail), (x, rail + F64(tier_spacing))], "rgb(150 130 110 / 0.3)", 1.5)
        if bay > 0 {
          line(pen, [(x, rail), (x - side * F64(column_spacing), rail)], "#75604c", 2.0)
        }
      }
    }
  }
}

pub fn draw_shaft(pen: Pen, teeth: Int) {
  slab(pen, (-412.0, floor + 11.0), (824.0, 70.0), "#141013", rounding: 12.0)
  line(pen, [(-408.0, shaft_depth), (408.0, shaft_depth)], "#3f434b", 7.0)
  for thread in 0..67 {
    x = -406.0 + F64(12 * thread + 4 * (teeth % 3))
    line(pen, [(x, shaft_depth + 3.0), (x + 4.0, shaft_depth - 3.0)], "#6a717c", 1.5)
  }
}

pub fn draw_winch(pen: Pen, teeth: Int) {
  for side in [-1.0, 1.0] {
    line(pen, [(side * 196.0, -22.0), (pulley.0 - 14.0 * side, pulley.1 - 6.0)], timber, 5.0)
  }

  fall = pulley.0 + pulley_radius
  line(pen, [(fall, pulley.1), (fall, shaft_depth)], "rgb(216 195 154 / 0.55)", 1.2)
  for (center, radius) in [(pulley, pulley_radius), ((0.0, shaft_depth), fall)] {
    disc(pen, center, radius, iron)
    around(pen, center, 0.0, () => parts.draw_wheel(pen, radius, teeth))
    ring(pen, center, radius, rope, 2.0)
    disc(pen, center, radius / 6.0, steel)
  }
}

pub fn draw_bucket(pen: Pen, rim_depth: F64, is_out: Bool) {
  (rim, base) = (F64(bucket_radius), F64(bucket_height))
  line(pen, [(0.0, pulley.1), (0.0, rim_depth - 18.0)], rope, 1.8)
  around(pen, (0.0, rim_depth), 0.0, () => {
    if is_out { glow(pen, (0.0, 16.0), 100.0, (255.0, 240.0, 170.0), 0.95) }
    line(pen, [(-rim, 0.0), (-12.0, -13.0), (0.0, -18.0), (12.0, -13.0), (rim, 0.0)], steel, 1.6)
    for (x, tall) in [(-10.0, 8.0), (9.0, 9.0), (0.0, 13.0)] {
      polygon(pen, [(x - 7.0, 1.0), (x - 1.0, -tall), (x + 7.0, 1.0)], "#6fdcd2")
      polygon(pen, [(x + 1.0, 1.0), (x - 1.0, -tall), (x + 7.0, 1.0)], "#c9fff6")
    }

    polygon(pen, [(-rim, 0.0), (rim, 0.0), (rim - 5.0, base), (5.0 - rim, base)], "#8f5f37")
    for x in [-12.0, -4.0, 4.0, 12.0] {
      line(pen, [(x, 1.0), (0.75 * x, base - 1.0)], "#5c3a20", 1.0)
    }

    for y in [2.0, 30.0] {
      line(pen, [(y / 8.0 - rim, y), (rim - y / 8.0, y)], "#39393f", 4.0)
    }
  })
}

// The inventor waits at the rim, and cheers when the bucket is out.
pub fn draw_inventor(pen: Pen, is_cheering: Bool) {
  around(pen, (-232.0, -33.0), 0.0, () => {
    hands = if is_cheering { -38.0 } else { -14.0 }
    for side in [-1.0, 1.0] {
      line(pen, [(2.5 * side, -10.0), (3.0 * side, 0.0)], iron, 3.0)
      line(pen, [(3.0 * side, -25.0), (-hands * side / 3.2 + 2.0 * side, hands)], "#8f3526", 3.0)
    }

    polygon(pen, [(-4.0, -27.0), (4.0, -27.0), (7.0, -8.0), (-7.0, -8.0)], "#b8452f")
    disc(pen, (1.0, -31.0), 4.5, "#e9b98f")
    oval(pen, (1.0, -34.5), (9.0, 1.8), dark_brass, tilt: 0.15)
    oval(pen, (1.3, -36.5), (4.5, 3.2), brass, tilt: 0.15)
  })
}

// A cable sags between its ends, and its stripes slide along as the piston moves.
pub fn draw_cable(pen: Pen, from: Point, to: Point, travel: Int, color: Str) {
  sag = 14.0 + (to.0 - from.0).abs() / 7.0
  pen.begin_path()
  pen.move_to(from.0, from.1)
  pen.quadratic_curve_to((from.0 + to.0) / 2.0 + 44.0, (from.1 + to.1) / 2.0 + sag, to.0, to.1)
  stroke(pen, iron, 6.0)
  pen.set_line_dash([7.0, 5.0])
  pen.line_dash_offset = -travel
  stroke(pen, color, 2.6)
  pen.set_line_dash(List<F64>())
}

// Where a cable is fastened to the part on this peg.
pub fn cable_end(peg: Peg) -> Point {
  (x, y) = place_of(peg)
  if peg.tier == shaft_tier { (x, y) } else { (x, y + 14.0) }
}
