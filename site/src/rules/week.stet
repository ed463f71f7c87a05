// The record of a week's run. It's worked out at once, so that it can be watched from any moment.
import ./calendar { Minute, day_minutes, week_minutes }
import ./design { Design, is_partition }
import ./engine { Engine, Site, tooth_cm }
import ./laws { thrust_of }
import ./light { Surface, light_on }
import ./linkage { Conditions, Linkage, of_kind }
import ./part { Kind, Part }
import ./piston { Stroke, Temperature }
import ./sky { Light, Sun }

part proofs/week

// The state of one part. Only a piston has a temperature and light, and only a ratchet has teeth.
pub data Reading {
  stroke: Stroke = 0,
  temperature: Temperature = 0,
  light: Light = 0,
  teeth: Int = 0,
}

// One minute of the week. Its readings are in the same order as the design's parts.
pub data Frame { teeth: Int, height_cm: Int, readings: List<Reading> }

pub spec fn Frame.reading_of(self, part: Part, parts: [Part]) -> Reading {
  at = parts.find(part) else return Reading {}
  @readings.get(at) else Reading {}
}

// The state that a linkage has for one of its parts.
spec fn state_in(linkage: Linkage, part: Part) -> Reading {
  cylinder = linkage.cylinders.first_where(it => it.peg == part.peg)
  wheel = linkage.wheels.first_where(it => it.peg == part.peg)
  Reading {
    stroke: linkage.stroke_of(part),
    temperature: if part.device is :piston(_) { cylinder?.temperature else 0 } else { 0 },
    light: if part.device is :piston(_) { cylinder?.light else 0 } else { 0 },
    teeth: if part.device is :ratchet(_) { wheel?.ratchet.teeth else 0 } else { 0 },
  }
}

// Every figure in the frame is the engine's own.
spec fn Frame.shows(self, engine: Engine, parts: [Part]) -> Bool {
  @height_cm == engine.height_cm == tooth_cm * @teeth
    and @teeth == engine.linkages.sum(linkage => linkage.exact_teeth())
    and @readings.size == parts.size
    and is_partition(engine.groups(), parts)
    and every linkage in engine.linkages {
      every part in linkage.parts { @reading_of(part, parts) == state_in(linkage, part) }
    }
}

fn read_part(engine: Engine, part: Part) -> Reading {
  claim any linkage in engine.linkages {
    linkage.parts.has(part) and result == state_in(linkage, part)
  }

  linkage = engine.linkages.first_where(it => it.parts.has(part)) else panic("the part is missing")
  stroke = linkage.stroke_of(part)
  match part.device {
    :piston(_) => {
      cylinder = linkage.cylinders.first_where(it => it.peg == part.peg) else panic("no wax")
      Reading { stroke, temperature: cylinder.temperature, light: cylinder.light }
    }
    :ratchet(_) => {
      wheel = linkage.wheels.first_where(it => it.peg == part.peg) else panic("no wheel")
      Reading { stroke, teeth: wheel.ratchet.teeth }
    }
    :shade(_) | :latch => Reading { stroke }
  }
}

fn read_frame(engine: Engine, parts: [Part]) -> Frame {
  proved require is_partition(engine.groups(), parts)
  claim result.shows(engine, parts)

  readings = parts.map(part => read_part(engine, part))
  Frame { teeth: engine.teeth(), height_cm: engine.height_cm, readings }
}

// The machine as it stands before the first dawn.
pub fn at_rest(design: Design, site: Site) -> Frame {
  claim laws.is_at_rest(result, design.parts, site)

  read_frame(Engine(design, site), design.parts)
}

pub fn Frame.obstacles(self, parts: [Part], site: Site) -> List<Surface> {
  // The beam is drawn past the same things that shade the pistons.
  claim if parts.all_distinct(part => part.peg) { result == laws.shadows(self, parts, site) }

  var surfaces: List<Surface> = [site.bucket_at(@height_cm)]
  for i, part in parts { surfaces.push(part.surface(@readings[i].stroke)) }
  surfaces
}

// There's a frame for every minute, until the bucket is out or the week is over.
pub type Week {
  pub readonly design: Design,
  pub readonly site: Site,
  pub readonly frames: List<Frame>,
}
  claim 1 <= @frames.size <= week_minutes + 1
  claim every frame in @frames[..@frames.size - 1] { frame.height_cm < @site.depth_cm }
  claim @frames.size == week_minutes + 1 or @frames[@frames.size - 1].height_cm >= @site.depth_cm
  claim laws.are_kept(@frames, @design.parts, @design.linked_groups(), @site)

pub fn Week.new(design: Design, site: Site) -> Week {
  claim result.design == design and result.site == site
  claim every i in 1..result.frames.size {
    result.frames[i - 1].height_cm <= result.frames[i].height_cm
  }

  var engine = Engine(design, site)
  var frames: List<Frame> = [read_frame(engine, design.parts)]
  spec groups = engine.groups()
  proof teeth_add_up(frames[0], engine, design)
  while engine.minute < week_minutes and engine.height_cm < site.depth_cm {
    invariant frames.size == engine.minute + 1 and frames[engine.minute].shows(engine, design.parts)
    invariant engine.groups() == groups and laws.are_kept(frames, design.parts, groups, site)

    spec before = Snapshot { engine, frame: frames[engine.minute] }
    engine = engine.after_minute(site)
    frames.push(read_frame(engine, design.parts))
    proof a_minute_keeps_the_laws(
      frames,
      before,
      Snapshot { engine, frame: frames[engine.minute] },
      design,
      site,
    )
  }

  Week { design, site, frames }
}

pub fn Week.last_minute(self) -> Minute { @frames.size - 1 }

pub fn Week.days_begun(self) -> Int { @last_minute().ceil_div(day_minutes) }

// A day ends at the next dawn, unless the bucket comes out first.
pub fn Week.end_of(self, day: Int) -> Minute { min((day + 1) * day_minutes, @last_minute()) }

pub fn Week.final_height_cm(self) -> Int { @frames[@last_minute()].height_cm }

pub fn Week.lifts_bucket_out(self) -> Bool {
  claim result == any frame in @frames { frame.height_cm >= @site.depth_cm }

  @final_height_cm() >= @site.depth_cm
}
