// The pistons, ratchets, shades and latches. Each is drawn around its peg.
import browser
import math { pi, tau }
import ../rules/part { Device, Part, piston_radius }
import ../rules/peg { Peg }
import ../rules/piston { Piston, Stroke, Wax, degree, full_stroke }
import ../rules/ratchet { Gearing }
import ../rules/sky { full_light }
import ../rules/week { Reading }
import ./shapes {
  Pen, Point, Rgb, around, blend, disc, fill, glow, label, line, polygon, ring, slab, tint,
}

pub const brass = "#d9a94e"
pub const dark_brass = "#8a6428"
pub const steel = "#d5dde4"
pub const iron = "#1b1719"

const teeth_a_turn = 16

table wax_color(wax: Wax) -> Rgb {
  :soft     => (110.0, 224.0, 180.0)
  :paraffin => (255.0, 140.0, 128.0)
  :beeswax  => (255.0, 200.0, 60.0)
}

pub fn place_of(peg: Peg) -> Point { (F64(peg.x()), F64(peg.depth())) }

fn share_of(stroke: Stroke) -> F64 { F64(stroke) / F64(full_stroke) }

pub fn draw(pen: Pen, device: Device, place: Point, reading: Reading) {
  around(pen, place, 0.0, () => match device {
    :piston(piston) => draw_piston(pen, piston, reading)
    :ratchet(gearing) => draw_ratchet(pen, gearing, reading)
    :shade(_) => draw_shade(pen, F64(device.radius(reading.stroke)))
    :latch => draw_latch(pen, reading.stroke)
  })
}

pub fn draw_number(pen: Pen, numbered: Part) {
  (x, y) = place_of(numbered.peg)
  disc(pen, (x - 19.0, y + 27.0), 7.5, iron)
  label(pen, "{numbered.number}", (x - 19.0, y + 27.5), "#f3e6cb")
}

fn draw_piston(pen: Pen, piston: Piston, reading: Reading) {
  radius = F64(piston_radius)
  girth = if piston.bore == :stout { 22.0 } else { 15.0 }
  molten = F64(piston.percent_molten(reading.temperature)) / 100.0
  heat = (F64(reading.temperature / degree - 30) / 60.0).clamp(0.0, 1.0)
  tip = -13.0 - 24.0 * share_of(reading.stroke)

  glow(pen, (0.0, 8.0), 58.0, (255.0, 110.0, 40.0), 0.8 * heat)
  for side in [-1.0, 1.0] {
    line(pen, [(12.0 * side, 10.0), (16.0 * side, 21.0)], iron, 3.5)
  }

  line(pen, [(0.0, 0.0), (0.0, tip)], iron, girth / 4.0 + 2.5)
  line(pen, [(0.0, 0.0), (0.0, tip)], steel, girth / 4.0)
  coil =
    List.filled_by(9, i => (if i % 2 == 0 { -6.0 } else { 6.0 }, -5.0 + (tip + 6.0) * F64(i) / 8.0))
  line(pen, coil, "#5b4526", 1.5)
  draw_fitting(pen, (-10.0, tip - 3.0), (20.0, 4.0))
  draw_fitting(pen, (-girth / 2.0, -5.0), (girth, 6.0))

  // The wax shows through a window, and brightens as it melts.
  slab(pen, (-radius - 1.0, -1.0), (2.0 * radius + 2.0, girth + 2.0), iron, rounding: 7.0)
  slab(pen, (-radius, 0.0), (2.0 * radius, girth), "#a85a32", rounding: 6.0)
  slab(pen, (4.0 - radius, 3.0), (2.0 * radius - 8.0, girth - 6.0), iron, rounding: 4.0)
  wax = blend((40.0, 34.0, 36.0), wax_color(piston.wax), 0.55 + 0.45 * molten)
  slab(pen, (5.0 - radius, 4.0), (2.0 * radius - 10.0, girth - 8.0), tint(wax), rounding: 3.0)
  glow(pen, (0.0, girth / 2.0), 18.0, (255.0, 250.0, 220.0), 0.9 * molten)
  glint = tint((255.0, 246.0, 214.0), opacity: F64(reading.light) / F64(full_light))
  line(pen, [(5.0 - radius, 0.5), (radius - 5.0, 0.5)], glint, 1.5)
}

fn draw_fitting(pen: Pen, corner: Point, size: Point) {
  slab(pen, (corner.0 - 1.0, corner.1 - 1.0), (size.0 + 2.0, size.1 + 2.0), iron)
  slab(pen, corner, size, brass, rounding: 1.5)
}

// A toothed wheel, turned by exactly this many teeth.
pub fn draw_wheel(pen: Pen, radius: F64, teeth: Int) {
  pitch = tau / F64(teeth_a_turn)
  var rim = List<Point>()
  for tooth in 0..teeth_a_turn {
    angle = pitch * F64(tooth)
    for reach in [radius - 5.0, radius] { rim.push((reach * angle.cos(), reach * angle.sin())) }
  }

  polygon(pen, rim, brass)
  disc(pen, (0.0, 0.0), radius - 8.5, iron)
  for spoke in 0..3 {
    angle = pitch * F64(teeth) + tau * F64(spoke) / 3.0
    line(
      pen,
      [(0.0, 0.0), ((radius - 8.0) * angle.cos(), (radius - 8.0) * angle.sin())],
      brass,
      3.5,
    )
  }
}

fn draw_ratchet(pen: Pen, gearing: Gearing, reading: Reading) {
  draw_wheel(pen, 21.0, reading.teeth)
  sweep = tau * F64(gearing) / F64(teeth_a_turn)
  around(pen, (0.0, 0.0), sweep * (share_of(reading.stroke) - 0.5), () => {
    line(pen, [(0.0, 0.0), (0.0, -27.0)], iron, 6.0)
    line(pen, [(0.0, 0.0), (0.0, -27.0), (8.0, -18.0)], steel, 3.0)
  })

  disc(pen, (0.0, 0.0), 4.0, steel)
}

// The parasol hangs down its pole when it's folded, and flattens as it opens.
fn draw_shade(pen: Pen, radius: F64) {
  peak = -26.0 + radius / 8.0
  line(pen, [(0.0, 21.0), (0.0, peak - 3.0)], dark_brass, 3.0)
  draw_fitting(pen, (-7.0, 18.0), (14.0, 4.0))
  for i, share in [1.0, 0.66, 0.24] {
    edge = radius * share
    pen.begin_path()
    pen.move_to(-edge, 0)
    pen.quadratic_curve_to(-0.7 * edge, peak, 0, peak)
    pen.quadratic_curve_to(0.7 * edge, peak, edge, 0)
    fill(pen, if i == 1 { "#efe3d0" } else { "#7d5fc4" })
  }
}

// A weighted lever, which tumbles from one stop to the other.
fn draw_latch(pen: Pen, stroke: Stroke) {
  for side in [-1.0, 1.0] { draw_fitting(pen, (13.0 * side - 2.0, 9.0), (4.0, 10.0)) }
  around(pen, (0.0, 17.0), 0.38 * pi * (share_of(stroke) - 0.5), () => {
    line(pen, [(0.0, 0.0), (0.0, -20.0)], iron, 5.5)
    line(pen, [(0.0, 0.0), (0.0, -20.0)], steel, 3.0)
    disc(pen, (0.0, -21.0), 6.0, "#e5533d")
    ring(pen, (0.0, -21.0), 6.0, iron, 1.2)
  })

  draw_fitting(pen, (-16.0, 17.0), (32.0, 5.0))
}
