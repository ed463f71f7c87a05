// Parts that are linked move as one. Their pistons' thrusts add up, and so do their loads.
import ./light { Surface }
import ./part { Part }
import ./piston { Air, Piston, Stroke, Temperature, full_stroke }
import ./ratchet { Ratchet }
import ./sky { Light, Sun }

// Every part drags by this many newtons, whichever way it moves.
pub const friction = 1

// A latch holds its linkage at each end of the stroke, until this much more force has built up.
pub const latch_grip = 24

// All that acts on a linkage from outside, during one minute.
pub data Conditions { sun: Sun, obstacles: List<Surface>, air: Air, bucket_kg: Size }

// A piston at work.
pub data Cylinder {
  number: Int,
  piston: Piston,
  surface: Surface,
  temperature: Temperature,
  light: Light = 0,
}

pub fn Cylinder.exposed_to(self, conditions: Conditions) -> Cylinder {
  claim result.light == light.reaching(@surface, conditions.sun, conditions.obstacles)
  claim result.temperature == @piston.warmed(@temperature, result.light, conditions.air)

  // Without light it never gains on the air, and it never falls below the air.
  claim if @temperature >= conditions.air {
    result.temperature >= conditions.air
      and (result.light > 0 or result.temperature <= @temperature)
  }

  reaching = light.reaching(@surface, conditions.sun, conditions.obstacles)
  temperature = @piston.warmed(@temperature, reaching, conditions.air)
  Cylinder { ..self, light: reaching, temperature }
}

// A ratchet at work.
pub data Wheel { number: Int, ratchet: Ratchet }

pub type Linkage {
  pub readonly parts: List<Part>,
  pub readonly cylinders: List<Cylinder>,
  pub readonly wheels: List<Wheel>,
  pub readonly stroke: Stroke = 0,
}

pub fn Linkage.new(parts: [Part], air: Air) -> Linkage {
  claim result.teeth() == 0

  var cylinders = List<Cylinder>(), wheels = List<Wheel>()
  for part in parts {
    invariant wheels.sum(wheel => wheel.ratchet.teeth) == 0

    number = part.number
    match part.device {
      :piston(piston) => {
        cylinders.push(Cylinder { number, piston, surface: part.surface(0), temperature: air })
      }
      :ratchet(gearing) => wheels.push(Wheel { number, ratchet: Ratchet(gearing) })
      :shade(_) | :latch => continue
    }
  }

  Linkage { parts, cylinders, wheels }
}

pub fn Linkage.teeth(self) -> Int { @wheels.sum(wheel => wheel.ratchet.teeth) }

// What the pistons can push through a whole stroke, if they're all molten at once.
pub fn Linkage.strength(self) -> Int { @cylinders.sum(it => it.piston.strength()) }

fn thrust(cylinders: [Cylinder], stroke: Stroke) -> Int {
  cylinders.sum(it => it.piston.thrust(it.temperature, stroke))
}

fn Linkage.grip(self) -> Int { latch_grip * @parts.count(part => part.device == :latch) }

// The ratchets bear the bucket on the way out.
pub fn Linkage.outward_load(self, stroke: Stroke, bucket_kg: Size) -> Int {
  lifting = bucket_kg * @wheels.sum(wheel => wheel.ratchet.gearing)
  lifting + friction * @parts.size + (if stroke == 0 { @grip() } else { 0 })
}

// On the way home the pawls only slide over the teeth, while the winch holds the bucket.
pub fn Linkage.homeward_load(self, stroke: Stroke) -> Int {
  friction * @parts.size + (if stroke == full_stroke { @grip() } else { 0 })
}

pub fn Linkage.after_minute(self, conditions: Conditions) -> Linkage {
  spec push = thrust(result.cylinders, @stroke)
  claim result.parts == @parts
  claim result.cylinders == @cylinders.map(cylinder => cylinder.exposed_to(conditions))

  // It moves just when it has room to, and overcomes its load.
  claim (result.stroke - @stroke).abs() <= 1
  claim (result.stroke > @stroke)
    == (@stroke < full_stroke and push > @outward_load(@stroke, conditions.bucket_kg))
  claim (result.stroke < @stroke) == (@stroke > 0 and -push > @homeward_load(@stroke))

  // No ratchet slips back, and none gains a tooth unless the pistons outweigh the bucket.
  claim result.wheels.size == @wheels.size
  claim every i in 0..@wheels.size {
    gain = result.wheels[i].ratchet.teeth - @wheels[i].ratchet.teeth
    gain == 0 or (gain == 1 and push > conditions.bucket_kg * @wheels[i].ratchet.gearing)
  }

  claim result.teeth() >= @teeth()

  cylinders = @cylinders.map(cylinder => cylinder.exposed_to(conditions))
  force = thrust(cylinders, @stroke)
  if @stroke < full_stroke and force > @outward_load(@stroke, conditions.bucket_kg) {
    stroke = @stroke + 1
    wheels = @wheels.map(it => Wheel { ..it, ratchet: it.ratchet.pushed_to(stroke) })
    Linkage { ..self, cylinders, wheels, stroke }
  } else if @stroke > 0 and -force > @homeward_load(@stroke) {
    stroke = @stroke - 1
    wheels = @wheels.map(it => Wheel { ..it, ratchet: it.ratchet.drawn_back_to(stroke) })
    Linkage { ..self, cylinders, wheels, stroke }
  } else {
    Linkage { ..self, cylinders }
  }
}
