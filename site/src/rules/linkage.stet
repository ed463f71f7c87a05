// Parts that are linked move as one. Their pistons' thrusts add up, and so do their loads.
import ./light { Surface }
import ./part { Kind, Part }
import ./peg { Peg }
import ./piston { Air, Piston, Stroke, Temperature, degree, full_stroke }
import ./ratchet { Ratchet }
import ./sky { Light, Sun }

part proofs/linkage

// Every part drags by this many newtons, whichever way it moves.
pub const friction = 1

// Once a latch lets go, its shades swing over by this many steps a minute.
const snap_speed = 6

// All that acts on a linkage from outside, during one minute.
pub data Conditions { sun: Sun, obstacles: List<Surface>, air: Air, bucket_kg: Size }

// A piston at work.
pub data Cylinder {
  peg: Peg,
  piston: Piston,
  surface: Surface,
  temperature: Temperature,
  light: Light = 0,
}

pub fn Cylinder.exposed_to(self, conditions: Conditions) -> Cylinder {
  claim result == Cylinder { ..self, light: result.light, temperature: result.temperature }
  claim result.light == light.reaching(@surface, conditions.sun, conditions.obstacles)
  claim result.temperature == @piston.warmed(@temperature, result.light, conditions.air)

  // Without light it never gains on the air, and it never falls below the air.
  claim if @temperature >= conditions.air {
    result.temperature >= conditions.air
      and (result.light > 0 or result.temperature <= @temperature)
  }

  reaching = light.reaching(@surface, conditions.sun, conditions.obstacles)
  temperature = @piston.warmed(@temperature, reaching, conditions.air)
  Cylinder { ..self, light: reaching, temperature }
}

// A ratchet at work.
pub data Wheel { peg: Peg, ratchet: Ratchet }

// A latch holds its shades still while the rods travel, and is tripped at each end of the stroke.
type Latch { is_thrown: Bool = false, position: Stroke = 0 }

fn Latch.following(self, stroke: Stroke) -> Latch {
  claim match stroke {
    0 => not result.is_thrown
    piston.full_stroke => result.is_thrown
    else => result.is_thrown == @is_thrown
  }

  claim if result.is_thrown {
    result.position == min(@position + snap_speed, full_stroke)
  } else {
    result.position == max(@position - snap_speed, 0)
  }

  is_thrown = stroke == full_stroke or (@is_thrown and stroke > 0)
  swing = if is_thrown { snap_speed } else { -snap_speed }
  Latch { is_thrown, position: (@position + swing).clamp(0, full_stroke) }
}

pub spec fn of_kind(parts: [Part], kind: Kind) -> [Part] {
  parts.filter(part => part.device.kind() == kind)
}

// There's a cylinder for each piston among the parts, on its peg and with its settings.
spec fn are_cylinders_of(cylinders: [Cylinder], parts: [Part]) -> Bool {
  cylinders.size == of_kind(parts, :piston).size and every i, part in of_kind(parts, :piston) {
    part.peg == cylinders[i].peg
      and part.device == :piston(cylinders[i].piston)
      and part.surface(0) == cylinders[i].surface
  }
}

// Likewise, there's a wheel for each ratchet.
spec fn are_wheels_of(wheels: [Wheel], parts: [Part]) -> Bool {
  wheels.size == of_kind(parts, :ratchet).size and every i, part in of_kind(parts, :ratchet) {
    part.peg == wheels[i].peg and part.device == :ratchet(wheels[i].ratchet.gearing)
  }
}

pub type Linkage {
  pub readonly parts: List<Part>,
  pub readonly cylinders: List<Cylinder>,
  pub readonly wheels: List<Wheel>,
  pub readonly stroke: Stroke = 0,
  latch: Latch = Latch {},
}
  claim are_cylinders_of(@cylinders, @parts)
  claim are_wheels_of(@wheels, @parts)
  claim every wheel in @wheels { wheel.ratchet.is_seated(@stroke) }
  // The latch is never caught half way over, unless the rods are within three steps of an end.
  claim if @latch.is_thrown {
    @latch.position >= min(6 * (full_stroke - @stroke), full_stroke)
  } else {
    @latch.position <= max(full_stroke - 6 * @stroke, 0)
  }

pub spec fn Linkage.is_at_rest(self, air: Air) -> Bool {
  @stroke == 0
    and @latch.position == 0
    and (every cylinder in @cylinders { cylinder.temperature == air and cylinder.light == 0 })
    and every wheel in @wheels { wheel.ratchet.teeth == 0 }
}

pub fn Linkage.new(parts: [Part], air: Air) -> Linkage {
  claim result.teeth() == 0
  claim result.parts == parts
  claim result.is_at_rest(air)

  var cylinders = List<Cylinder>(), wheels = List<Wheel>()
  for part in parts {
    invariant wheels.sum(wheel => wheel.ratchet.teeth) == 0

    peg = part.peg
    match part.device {
      :piston(piston) => {
        cylinders.push(Cylinder { peg, piston, surface: part.surface(0), temperature: air })
      }
      :ratchet(gearing) => wheels.push(Wheel { peg, ratchet: Ratchet(gearing) })
      :shade(_) | :latch => continue
    }
  }

  Linkage { parts, cylinders, wheels }
}

// The ratchets' teeth as a proof adds them up, with no limit.
pub spec fn Linkage.exact_teeth(self) -> Int { @wheels.sum(wheel => wheel.ratchet.teeth) }

pub fn Linkage.teeth(self) -> Int {
  claim result == @exact_teeth()

  @wheels.sum(wheel => wheel.ratchet.teeth)
}

// What the pistons can push through a whole stroke, if they're all molten at once.
pub fn Linkage.strength(self) -> Int { @cylinders.sum(it => it.piston.strength()) }

fn thrust(cylinders: [Cylinder], stroke: Stroke) -> Int {
  cylinders.sum(it => it.piston.thrust(it.temperature, stroke))
}

// On the way home the pawls only slide over the teeth, while the winch holds the bucket.
pub fn Linkage.homeward_load(self) -> Int {
  claim result == @parts.size

  friction * @parts.size
}

// What a part adds to the load on the way out: a newton, and the bucket once for each tooth.
pub spec fn burden(part: Part, bucket_kg: Int) -> Int {
  if part.device is :ratchet(teeth) { 1 + bucket_kg * teeth } else { 1 }
}

// On the way out, each ratchet bears the bucket.
pub fn Linkage.outward_load(self, bucket_kg: Size) -> Int {
  claim result == @parts.sum(part => burden(part, bucket_kg))
  claim every wheel in @wheels { result > bucket_kg * wheel.ratchet.gearing }

  proof wheels_bear_the_burden(@wheels, @parts, bucket_kg)
  @homeward_load() + bucket_kg * @wheels.sum(wheel => wheel.ratchet.gearing)
}

// Whether a part goes with the latch of its group, and not with the rods.
pub spec fn is_held(part: Part, group: [Part]) -> Bool {
  part.device is :latch or (part.device is :shade(_) and any it in group { it.device is :latch })
}

// How far this part has moved. Shades follow the rods, unless there's a latch to hold them.
pub fn Linkage.stroke_of(self, part: Part) -> Stroke {
  claim result == if is_held(part, @parts) { @latch.position } else { @stroke }

  match part.device {
    :latch => @latch.position
    :shade(_) if @parts.any(other => other.device is :latch) => @latch.position
    :piston(_) | :ratchet(_) | :shade(_) => @stroke
  }
}

pub fn Linkage.after_minute(self, conditions: Conditions) -> Linkage {
  spec push = result.cylinders.sum(it => it.piston.thrust(it.temperature, @stroke))
  claim result.parts == @parts
  claim result.cylinders == @cylinders.map(cylinder => cylinder.exposed_to(conditions))

  // It moves just when it has room to, and overcomes its load.
  claim (result.stroke - @stroke).abs() <= 1
  claim (result.stroke > @stroke)
    == (@stroke < full_stroke and push > @outward_load(conditions.bucket_kg))
  claim (result.stroke < @stroke) == (@stroke > 0 and -push > @homeward_load())

  // Solid wax never moves it out. Molten wax always does, if the workshop says that it's enough.
  claim if result.stroke > @stroke {
    any it in result.cylinders { it.temperature > it.piston.wax.softens_at * degree }
  }

  claim if every it in result.cylinders { it.temperature >= it.piston.wax.molten_at * degree } {
    if @strength() > @outward_load(conditions.bucket_kg) {
      result.stroke == min(@stroke + 1, full_stroke)
    }
  }

  // No ratchet slips back, and none gains a tooth unless the pistons outweigh the bucket.
  claim result.wheels.size == @wheels.size
  claim every i in 0..@wheels.size {
    gain = result.wheels[i].ratchet.teeth - @wheels[i].ratchet.teeth
    gain == 0 or (gain == 1 and push > conditions.bucket_kg * @wheels[i].ratchet.gearing)
  }

  claim result.teeth() >= @teeth()

  // Each ratchet's lever goes with the rods.
  claim every i, wheel in @wheels {
    wheel.ratchet.turns_into(result.wheels[i].ratchet, @stroke, result.stroke)
  }

  // The latch is tripped only by the ends of the stroke, so nothing that it holds moves in between.
  claim result.latch == @latch.following(@stroke)
  claim if 4 <= @stroke <= full_stroke - 4 {
    every part in @parts {
      if is_held(part, @parts) { result.stroke_of(part) == @stroke_of(part) }
    }
  }

  cylinders = @cylinders.map(cylinder => cylinder.exposed_to(conditions))
  latch = @latch.following(@stroke)
  force = thrust(cylinders, @stroke)
  if @stroke < full_stroke and force > @outward_load(conditions.bucket_kg) {
    stroke = @stroke + 1
    wheels = @wheels.map(it => Wheel { ..it, ratchet: it.ratchet.pushed_to(stroke) })
    Linkage { ..self, cylinders, latch, wheels, stroke }
  } else if @stroke > 0 and -force > @homeward_load() {
    stroke = @stroke - 1
    wheels = @wheels.map(it => Wheel { ..it, ratchet: it.ratchet.drawn_back_to(stroke) })
    Linkage { ..self, cylinders, latch, wheels, stroke }
  } else {
    Linkage { ..self, cylinders, latch }
  }
}
