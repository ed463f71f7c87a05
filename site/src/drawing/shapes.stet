// Simple shapes, and the picture's frame. Its units are those of the rules, with the origin in the
// middle of the sinkhole's mouth.
import browser
import math { tau }

pub type Pen = CanvasRenderingContext2D
pub type Point = (F64, F64)

pub const width = 960.0
pub const height = 550.0
pub const left = -480.0
pub const top = -118.0

pub fn fill(pen: Pen, color: Str) {
  pen.fill_style = color
  pen.fill()
}

pub fn stroke(pen: Pen, color: Str, thickness: F64) {
  pen.stroke_style = color
  pen.line_width = thickness
  pen.stroke()
}

pub fn path_through(pen: Pen, points: [Point]) {
  pen.begin_path()
  for (x, y) in points { pen.line_to(x, y) }
}

pub fn polygon(pen: Pen, points: [Point], color: Str) {
  path_through(pen, points)
  fill(pen, color)
}

pub fn line(pen: Pen, points: [Point], color: Str, thickness: F64) {
  path_through(pen, points)
  stroke(pen, color, thickness)
}

pub fn oval(pen: Pen, center: Point, radii: Point, color: Str, tilt: F64 = 0.0) {
  pen.begin_path()
  pen.ellipse(center.0, center.1, radii.0, radii.1, tilt, 0, tau)
  fill(pen, color)
}

pub fn disc(pen: Pen, center: Point, radius: F64, color: Str) {
  oval(pen, center, (radius, radius), color)
}

pub fn ring(pen: Pen, center: Point, radius: F64, color: Str, thickness: F64) {
  pen.begin_path()
  pen.arc(center.0, center.1, radius, 0, tau)
  stroke(pen, color, thickness)
}

pub fn slab(pen: Pen, corner: Point, size: Point, color: Str, rounding: F64 = 2.0) {
  pen.begin_path()
  pen.round_rect(corner.0, corner.1, size.0, size.1, [rounding])
  fill(pen, color)
}

// Sets what's the same for the whole picture. Setting a font is too slow to do for each label.
pub fn prepare(pen: Pen) {
  scale = F64(pen.canvas.width) / width
  pen.set_transform(scale, 0, 0, scale, -left * scale, -top * scale)
  pen.line_cap = :round
  pen.line_join = :round
  pen.font = "600 11px system-ui, sans-serif"
  pen.text_align = :center
  pen.text_baseline = :middle
}

pub fn label(pen: Pen, text: Str, center: Point, color: Str) {
  pen.fill_style = color
  pen.fill_text(text, center.0, center.1)
}

pub type Rgb = (F64, F64, F64)

pub fn blend(from: Rgb, to: Rgb, share: F64) -> Rgb {
  t = share.clamp(0.0, 1.0)
  (from.0 + (to.0 - from.0) * t, from.1 + (to.1 - from.1) * t, from.2 + (to.2 - from.2) * t)
}

pub fn tint(color: Rgb, opacity: F64 = 1.0) -> Text {
  "rgb({color.0.round()} {color.1.round()} {color.2.round()} / {opacity.to_fixed(3)})"
}

pub fn glow(pen: Pen, center: Point, radius: F64, color: Rgb, opacity: F64) {
  (x, y) = center
  halo = pen.create_radial_gradient(x, y, 0, x, y, radius)
  halo.add_color_stop(0, tint(color, opacity: opacity))
  halo.add_color_stop(0.4, tint(color, opacity: opacity * 0.35))
  halo.add_color_stop(1, tint(color, opacity: 0.0))
  pen.fill_style = halo
  pen.fill_rect(x - radius, y - radius, 2.0 * radius, 2.0 * radius)
}

// Draws with the origin moved and turned, and then puts the pen back as it was.
pub fn around(pen: Pen, origin: Point, angle: F64, draw: fn()) {
  pen.save()
  pen.translate(origin.0, origin.1)
  pen.rotate(angle)
  draw()
  pen.restore()
}

// A number from 0 to 1 that looks random, but is the same in every frame.
pub fn scatter(index: Int, salt: Int) -> F64 {
  wave = (F64(index) * 12.9898 + F64(salt) * 78.233).sin() * 43758.5453
  wave - wave.floor()
}
