// Follows the sun's rays through the mouth of the sinkhole, past whatever is in their way.
// A place is given by `x`, to the right of the mouth's middle, and by `depth` below the mouth.
import ./sky { Light, Sun }

pub const mouth_radius = 140

// A surface is sampled by this many rays, spread evenly across it.
const ray_count = 8

// A level strip that catches light, and so casts a shadow. It reaches `radius` to each side of `x`.
pub data Surface { x: Int, depth: Int, radius: Size }

// The rays are parallel, so each is known by where it crosses the mouth, in thousandths.
fn ray_through(sun: Sun, x: Int, depth: Int) -> Int { x * 1000 - sun.slant * depth }

fn Surface.catches(self, sun: Sun, ray: Int) -> Bool {
  (ray - ray_through(sun, @x, @depth)).abs() <= @radius * 1000
}

fn Surface.sample_ray(self, sun: Sun, index: Int) -> Int {
  ray_through(sun, @x - @radius, @depth) + (2 * index + 1) * @radius * (1000 / ray_count)
}

fn gets_down_to(depth: Int, sun: Sun, ray: Int, obstacles: [Surface]) -> Bool {
  ray.abs() <= mouth_radius * 1000
    and not obstacles.any(obstacle => obstacle.depth < depth and obstacle.catches(sun, ray))
}

// How far the middle of `lower` is from the middle of the shadow of `upper`, in thousandths.
spec fn offset(sun: Sun, upper: Surface, lower: Surface) -> Int {
  ((lower.x - upper.x) * 1000 - sun.slant * (lower.depth - upper.depth)).abs()
}

spec fn is_wholly_under(sun: Sun, upper: Surface, lower: Surface) -> Bool {
  upper.depth < lower.depth and offset(sun, upper, lower) <= (upper.radius - lower.radius) * 1000
}

spec fn is_beside(sun: Sun, upper: Surface, lower: Surface) -> Bool {
  offset(sun, upper, lower) > (upper.radius + lower.radius) * 1000
}

// Whether the line from a point back to the sun passes through `upper`. Here `x` is in thousandths.
spec fn looks_through(x: Int, depth: Int, sun: Sun, upper: Surface) -> Bool {
  crossing = x - sun.slant * (depth - upper.depth)
  (upper.x - upper.radius) * 1000 <= crossing <= (upper.x + upper.radius) * 1000
}

// Whether the sun can be seen from the middle of one eighth of a surface.
spec fn sees_sun(target: Surface, eighth: Int, sun: Sun, obstacles: [Surface]) -> Bool {
  x = 1000 * target.x + (250 * eighth - 875) * target.radius
  looks_through(x, target.depth, sun, Surface { x: 0, depth: 0, radius: mouth_radius })
    and every other in obstacles {
      other.depth >= target.depth or not looks_through(x, target.depth, sun, other)
    }
}

// A surface gets an eighth of the sun's light for each eighth of it that sees the sun.
pub spec fn light_on(target: Surface, sun: Sun, obstacles: [Surface]) -> Light {
  sun.light * range_list(0, 8).count(eighth => sees_sun(target, eighth, sun, obstacles)) / 8
}

pub fn reaching(target: Surface, sun: Sun, obstacles: [Surface]) -> Light {
  spec mouth = Surface { x: 0, depth: 0, radius: mouth_radius }
  spec is_clear = every other in obstacles {
    other.depth >= target.depth or is_beside(sun, other, target)
  }

  claim result == light_on(target, sun, obstacles)
  claim result <= sun.light
  claim if is_wholly_under(sun, mouth, target) and is_clear { result == sun.light }
  claim if is_beside(sun, mouth, target) { result == 0 }
  claim every other in obstacles {
    if is_wholly_under(sun, other, target) { result == 0 }
  }

  if sun.light == 0 { return 0 }
  var lit = 0
  for index in 0..ray_count {
    if gets_down_to(target.depth, sun, target.sample_ray(sun, index), obstacles) { lit += 1 }
  }

  sun.light * lit / ray_count
}

// Whether `other` stands between the middle of one eighth of a surface and the sun.
pub spec fn is_in_way(other: Surface, target: Surface, eighth: Int, sun: Sun) -> Bool {
  x = 1000 * target.x + (250 * eighth - 875) * target.radius
  sees_sun(target, eighth, sun, [])
    and other.depth < target.depth
    and looks_through(x, target.depth, sun, other)
}

// Whether this is the highest obstacle in an eighth's way, and the furthest left of any as high.
pub spec fn takes_light(
  at: Int,
  target: Surface,
  eighth: Int,
  sun: Sun,
  obstacles: [Surface],
) -> Bool {
  taker = obstacles.get(at) else return false
  is_in_way(taker, target, eighth, sun) and every other in obstacles {
    if is_in_way(other, target, eighth, sun) {
      taker.depth < other.depth or (taker.depth == other.depth and taker.x <= other.x)
    }
  }
}

// The position of the obstacle that takes this eighth's light, if it's in the beam and shaded.
pub fn taker(target: Surface, eighth: Int, sun: Sun, obstacles: [Surface]) -> Size? {
  require 0 <= eighth < ray_count
  claim (result is none)
    == (sees_sun(target, eighth, sun, obstacles) == sees_sun(target, eighth, sun, []))
  claim if result is some(at) { takes_light(at, target, eighth, sun, obstacles) }

  ray = target.sample_ray(sun, eighth)
  if not gets_down_to(target.depth, sun, ray, []) { return none }
  var found: Size? = none
  for at, other in obstacles {
    if other.depth >= target.depth or not other.catches(sun, ray) { continue }
    if found is some(best)
        and (obstacles[best].depth, obstacles[best].x) <= (other.depth, other.x) {
      continue
    }

    found = at
  }

  found
}

// There's one for each shaded eighth.
pub fn takers(target: Surface, sun: Sun, obstacles: [Surface]) -> List<Size> {
  claim result.size <= 8
  claim if result.is_empty() {
    light_on(target, sun, obstacles) == light_on(target, sun, [])
  }

  claim every at in result {
    any eighth in 0..8 { takes_light(at, target, eighth, sun, obstacles) }
  }

  var found = List<Size>()
  for eighth in 0..ray_count {
    if taker(target, eighth, sun, obstacles) is some(at) { found.push(at) }
  }

  found
}

// Another obstacle never adds light, and nor does a wider one. Their order doesn't matter, and nor
// does anything that's level with the target or below it.
pub proof fn shadows_never_add_light(target: Surface, sun: Sun, fewer: [Surface], more: [Surface]) {
  require every small in fewer {
    small.depth >= target.depth or any large in more {
      large.x == small.x and large.depth == small.depth and large.radius >= small.radius
    }
  }

  claim light_on(target, sun, more) <= light_on(target, sun, fewer)
}

// The depth at which something stops the ray that crosses the mouth at `x`, if anything does.
pub fn stopping_depth(x: Int, sun: Sun, obstacles: [Surface]) -> Int? {
  obstacles.filter(obstacle => obstacle.catches(sun, x * 1000)).map(it => it.depth).min()
}
