// A slow, plain version of a week, to compare the real one with. It calls none of the rules and has
// its own copy of every number, so it also pins what the proofs leave open: the sizes of the parts
// and the forces, how fast wax warms, and the sun's path.
import ./design { Design }
import ./engine { Site }
import ./part { Part }
import ./piston { Piston, Wax }
import ./week { Frame, Reading, Week }

// Where it softens and is molten, in thousandths of a degree, and its force in a slim bore.
table wax_figures(wax: Wax) -> (Int, Int, Int) {
  :soft     => (20_000, 28_000, 60)
  :paraffin => (40_000, 48_000, 100)
  :beeswax  => (58_000, 66_000, 130)
}

// The sun's slant and its light.
fn sun(minute: Int, cloudy_days: [Int]) -> (Int, Int) {
  from_noon = minute % 1440 - 360
  if from_noon > 360 { return (0, 0) }
  cloud = if cloudy_days.has(minute / 1440) { 65 * from_noon.clamp(0, 30) / 30 } else { 0 }
  clear = 1000 - 1000 * from_noon.pow(2) / 129_600
  ((5 * from_noon + 3 * from_noon.pow(3) / 129_600) / 2, clear * (100 - cloud) / 100)
}

data Strip { left: Int, right: Int, depth: Int }

fn strip_of(part: Part, stroke: Int) -> Strip {
  radius = match part.device {
    :piston(_) => 22
    :latch => 16
    :ratchet(_) => 0
    :shade(:opens) => 4 + 5 * stroke / 2
    :shade(:folds) => 4 + 5 * (24 - stroke) / 2
  }

  x = 62 * part.peg.column
  Strip { left: x - radius, right: x + radius, depth: 384 - 66 * part.peg.tier }
}

// Looks back at the sun from eight points across the target.
fn lit_eighths(target: Strip, slant: Int, strips: [Strip]) -> Int {
  [1, 3, 5, 7, 9, 11, 13, 15].count(sixteenths => {
    x = 1000 * target.left + 1000 * (target.right - target.left) * sixteenths / 16
    (x - slant * target.depth).abs() <= 140_000 and not strips.any(strip => {
      drop = target.depth - strip.depth
      drop > 0 and 1000 * strip.left <= x - slant * drop <= 1000 * strip.right
    })
  })
}

fn warm(piston: Piston, temperature: Int, light: Int, air: Int) -> Int {
  (softens, molten, _) = wax_figures(piston.wax)
  var lag = if piston.bore == :slim { 32 } else { 80 }
  if softens < temperature < molten { lag *= 2 }
  temperature + (air + 80 * light - temperature) / lag
}

fn push(piston: Piston, temperature: Int, stroke: Int) -> Int {
  (softens, molten, force) = wax_figures(piston.wax)
  percent = (temperature.clamp(softens, molten) - softens) / 80 - (20 + 5 * stroke / 6)
  (if piston.bore == :slim { force } else { 2 * force }) * percent / 100
}

// For each part, the position of the first part that a chain of links joins it to.
fn leaders(design: Design) -> List<Int> {
  var found = List.filled_by(design.parts.size, i => Int(i))
  position_of = Map.of(found, i => (design.parts[i].id(), i))
  for _ in design.parts {
    for link in design.links {
      (a, b) = (position_of[link.piston], position_of[link.driven])
      found[a] = min(found[a], found[b])
      found[b] = found[a]
    }
  }

  found
}

// Each part keeps its own copy of where its group's rods and latch are.
data Piece {
  part: Part,
  leader: Int,
  shown: Reading,
  rod: Int = 0,
  pawl: Int = 0,
  latch: Int = 0,
  is_thrown: Bool = false,
}

fn shine(edit pieces: [Piece], minute: Int, height_cm: Int, site: Site) {
  (slant, light) = sun(minute, site.cloudy_days)
  bucket = Strip { left: -20, right: 20, depth: 300 - 344 * height_cm / site.depth_cm }
  strips = pieces.map(it => strip_of(it.part, it.shown.stroke)) + [bucket]
  for edit it in pieces {
    :piston(piston) = it.part.device else continue
    it.shown.light = light * lit_eighths(strip_of(it.part, 0), slant, strips) / 8
    it.shown.temperature = warm(piston, it.shown.temperature, it.shown.light, site.air)
  }
}

fn Piece.moved(self, pieces: [Piece], bucket_kg: Int) -> Piece {
  var force = 0, drag = 0, weight = 0, has_latch = false
  for other in pieces {
    if other.leader != @leader { continue }
    drag += 1
    match other.part.device {
      :piston(piston) => force += push(piston, other.shown.temperature, @rod)
      :ratchet(teeth) => weight += teeth * bucket_kg
      :latch => has_latch = true
      :shade(_) => continue
    }
  }

  var next = self
  if @rod is 0 | 24 { next.is_thrown = @rod == 24 }
  next.latch = if next.is_thrown { min(@latch + 6, 24) } else { max(@latch - 6, 0) }
  if force > drag + weight { next.rod = min(@rod + 1, 24) }
  if force < -drag { next.rod = max(@rod - 1, 0) }
  is_held = has_latch and @part.device is :shade(_) | :latch
  next.shown.stroke = if is_held { next.latch } else { next.rod }

  // The pawl stays put until it's no longer on one of the two teeth beside the lever.
  if @part.device is :ratchet(teeth) {
    next.pawl = @pawl.clamp(next.rod * teeth / 24, (next.rod * teeth).ceil_div(24))
    next.shown.teeth += max(next.pawl - @pawl, 0)
  }

  next
}

fn plain_week(design: Design, site: Site) -> List<Frame> {
  var pieces = List<Piece>(), frames = List<Frame>()
  for i, leader in leaders(design) {
    part = design.parts[i]
    temperature = if part.device is :piston(_) { site.air } else { 0 }
    pieces.push(Piece { part, leader, shown: Reading { temperature } })
  }

  loop {
    teeth = pieces.sum(it => it.shown.teeth)
    frames.push(Frame { teeth, height_cm: 10 * teeth, readings: pieces.map(it => it.shown) })
    if frames.size > 7 * 1440 or 10 * teeth >= site.depth_cm { return frames }
    shine(edit pieces, frames.size, 10 * teeth, site)
    pieces = pieces.map(it => it.moved(pieces, site.bucket_kg))
  }
}

pub fn expect_plain_week(design: Design, site: Site) {
  (real, plain) = (Week(design, site).frames, plain_week(design, site))
  for minute in 0..max(real.size, plain.size) {
    expect (minute, real.get(minute)) == (minute, plain.get(minute))
  }
}

// A thing that casts a shadow. `order` is its place in the README's order for ties.
data Thing { name: Text, order: Int, strip: Strip }

fn things_in(frame: Frame, design: Design, site: Site) -> List<Thing> {
  bucket = Strip { left: -20, right: 20, depth: 300 - 344 * frame.height_cm / site.depth_cm }
  var things: List<Thing> = [Thing { name: "Bucket", order: 0, strip: bucket }]
  for i, part in design.parts {
    (kind, hundreds) = match part.device {
      :piston(_) => ("Piston", 100)
      :shade(_) => ("Shade", 200)
      :latch => ("Latch", 300)
      :ratchet(_) => continue
    }

    strip = strip_of(part, frame.readings[i].stroke)
    things.push(Thing { name: "{kind} {part.number}", order: hundreds + part.number, strip })
  }

  things
}

// What takes the light of each eighth that's in the beam, but shaded.
fn shading(target: Strip, slant: Int, things: [Thing]) -> List<Thing> {
  from_the_top = things.sorted_by(it => (it.strip.depth, it.strip.left + it.strip.right))
  [1, 3, 5, 7, 9, 11, 13, 15].filter_map(sixteenths => {
    x = 1000 * target.left + 1000 * (target.right - target.left) * sixteenths / 16
    if (x - slant * target.depth).abs() > 140_000 { return none }
    from_the_top.first_where(it => {
      drop = target.depth - it.strip.depth
      drop > 0 and 1000 * it.strip.left <= x - slant * drop <= 1000 * it.strip.right
    })
  })
}

// Where a piston's light went on one day, as names and percents. It's empty if the beam never came.
pub fn plain_shares(week: Week, index: Int, day: Int) -> List<(Text, Int)> {
  target = strip_of(week.design.parts[index], 0)

  // Any count of eighths divides 40,320, which is 8 factorial.
  var offered = 0, received = 0, taken = Map<(Int, Text), Int>()
  for minute in 1440 * day + 1..min(1440 * day + 1441, week.frames.size) {
    (slant, light) = sun(minute, week.site.cloudy_days)
    in_beam = lit_eighths(target, slant, [])
    if light == 0 or in_beam == 0 { continue }
    shaded = shading(target, slant, things_in(week.frames[minute - 1], week.design, week.site))
    (open, got) = (40_320 * (light * in_beam / 8), 40_320 * (light * (in_beam - shaded.size) / 8))
    offered += open
    received += got
    for it in shaded {
      taken.get_or_insert((it.order, it.name), 0) += (open - got) / shaded.size
    }
  }

  if offered == 0 { return [] }
  leftover = 100 - 100 * received / offered - taken.values().sum(it => 100 * it / offered)
  var shadows = List<(Int, Int, Text)>()
  for place, key in taken.keys().sorted_by(it => (-(100 * taken[it] % offered), it.0)) {
    percent = 100 * taken[key] / offered + (if place < leftover { 1 } else { 0 })
    if percent > 0 { shadows.push((-percent, key.0, key.1)) }
  }

  var shares: List<(Text, Int)> = [("Received", 100 * received / offered)]
  shares.extend(shadows.sorted().map(it => (it.2, -it.0)))
  shares
}
