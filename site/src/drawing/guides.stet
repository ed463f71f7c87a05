// The marks that show what the inventor's hand is doing.
import browser
import ../rules/part { Device, Part }
import ../rules/peg { Peg, Tier, all_pegs, column_spacing, tier_spacing }
import ../rules/piston { full_stroke }
import ../rules/week { Reading }
import ./parts { place_of }
import ./rigging { cable_end }
import ./shapes { Pen, Point, disc, line, ring }

// `ghost` is a part that would go at the cursor, and `cable_from` is where a loose cable starts.
pub data Guides {
  targets: List<Peg>,
  cursor: Peg?,
  selected: Part?,
  ghost: Device?,
  cable_from: Peg?,
}

// Each peg answers to the whole cell around it, so that a finger needn't be exact.
pub fn peg_near(point: Point, top_tier: Tier) -> Peg? {
  all_pegs(top_tier).first_where(peg => {
    (x, y) = place_of(peg)
    2.0 * (point.0 - x).abs() <= F64(column_spacing)
      and 2.0 * (point.1 - y).abs() <= F64(tier_spacing)
  })
}

pub fn Guides.draw(self, pen: Pen) {
  for peg in @targets {
    if @ghost is none {
      ring(pen, place_of(peg), 29.0, "rgb(127 214 232 / 0.8)", 1.5)
    } else {
      disc(pen, place_of(peg), 7.0, "rgb(10 20 30 / 0.5)")
      ring(pen, place_of(peg), 7.0, "#a9e6f2", 1.5)
    }
  }

  if @selected is some(part) { draw_selection(pen, part) }
  peg = @cursor else return
  ring(pen, place_of(peg), 29.0, "rgb(255 255 255 / 0.45)", 1.5)
  if @cable_from is some(start) and start != peg {
    rigging.draw_cable(pen, cable_end(start), cable_end(peg), 0, "#ffffff")
  }

  if @ghost is some(device) and @targets.has(peg) {
    pen.global_alpha = 0.7
    parts.draw(pen, device, place_of(peg), Reading {})
    pen.global_alpha = 1
  }
}

// A shade also shows how far it can spread.
fn draw_selection(pen: Pen, selected: Part) {
  (x, y) = place_of(selected.peg)
  ring(pen, (x, y), 32.0, "#fff4de", 2.0)
  if selected.device is not :shade(_) { return }
  reach = F64(Device.shade(:opens).radius(full_stroke))
  line(pen, [(x - reach, y), (x + reach, y)], "rgb(214 196 255 / 0.7)", 1.0)
}

expect peg_near((-130.0, 330.0), 1) == Peg { column: -2, tier: 1 }
expect peg_near((-130.0, 250.0), 1) is none
expect peg_near((10.0, 330.0), 3) is none
