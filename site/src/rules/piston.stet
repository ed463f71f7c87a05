// How a piston's wax warms and cools, and how hard it then pushes. Forces are in newtons.
import json { Json }
import ./sky { Light }

// Temperatures are in thousandths of a degree Celsius.
pub const degree = 1000
pub type Air = Int where 0 <= it <= 40 * degree
pub type Temperature = Int where 0 <= it <= (40 + greatest_rise) * degree

// A piston that stayed in a clear noon's light would settle this many degrees above the air.
const greatest_rise = 80

// A stroke has this many steps, from home to fully out.
pub const full_stroke = 24
pub type Stroke = Int where 0 <= it <= full_stroke

pub table Wax | label: Str | softens_at: Int | molten_at: Int | force: Int {
  soft        | "Soft"     | 20              | 28             | 60
  paraffin    | "Paraffin" | 40              | 48             | 100
  beeswax     | "Beeswax"  | 58              | 66             | 130
}

// `lag` is roughly how many minutes the wax takes to follow a change in the light.
pub table Bore | label: Str | area: Int | lag: Int {
  slim         | "Slim"     | 1         | 32
  stout        | "Stout"    | 2         | 80
}

pub data Piston { wax: Wax = :paraffin, bore: Bore = :slim }

pub Wax is Json
pub Bore is Json
pub Piston is Json

// The wax's temperature after a minute in this light and this air.
pub fn Piston.warmed(self, temperature: Temperature, light: Light, air: Air) -> Temperature {
  spec settled = air + greatest_rise * light
  claim min(temperature, settled) <= result <= max(temperature, settled)
  claim if settled >= temperature + degree { result > temperature }
  claim if settled <= temperature - degree { result < temperature }

  // Wax that's melting or setting changes slowly, which puts a shelf in its trace.
  is_melting = @wax.softens_at * degree < temperature < @wax.molten_at * degree
  lag = if is_melting { 2 * @bore.lag } else { @bore.lag }
  temperature + (air + greatest_rise * light - temperature) / lag
}

pub proof fn only_light_warms(
  piston: Piston,
  temperature: Temperature,
  dim: Light,
  bright: Light,
  air: Air,
) {
  claim if temperature >= air { piston.warmed(temperature, 0, air) <= temperature }
  claim if dim <= bright {
    piston.warmed(temperature, dim, air) <= piston.warmed(temperature, bright, air)
  }
}

pub fn Piston.percent_molten(self, temperature: Temperature) -> Int {
  claim 0 <= result <= 100
  claim (result == 100) == (temperature >= @wax.molten_at * degree)
  claim if temperature <= @wax.softens_at * degree { result == 0 }

  range = (@wax.molten_at - @wax.softens_at) * degree
  (temperature - @wax.softens_at * degree).clamp(0, range) * 100 / range
}

// The wax's push less the return spring's pull, so it's negative when the spring is winning.
pub fn Piston.thrust(self, temperature: Temperature, stroke: Stroke) -> Int {
  // Solid wax never pushes, and molten wax always does.
  claim if temperature <= @wax.softens_at * degree { result < 0 }
  claim if temperature >= @wax.molten_at * degree { result > 0 }

  spring_percent = 20 + 20 * stroke / full_stroke
  @wax.force * @bore.area * (@percent_molten(temperature) - spring_percent) / 100
}

// The thrust that molten wax still has at the end of a stroke.
pub fn Piston.strength(self) -> Int { @thrust(@wax.molten_at * degree, full_stroke) }

// Warmer wax never pushes less, and the spring never weakens on the way out.
pub proof fn only_warmth_pushes(
  piston: Piston,
  cool: Temperature,
  warm: Temperature,
  near: Stroke,
  far: Stroke,
) {
  require cool <= warm, near <= far
  claim piston.thrust(cool, far) <= piston.thrust(warm, near)
}
