// The record of a week's run. It's worked out at once, so that it can be watched from any moment.
import ./calendar { Minute, week_minutes }
import ./design { Design }
import ./engine { Engine, Site, tooth_cm }
import ./light { Surface }
import ./part { Part }
import ./piston { Stroke, Temperature }
import ./sky { Light }

// The state of one part. Only a piston has a temperature and light, and only a ratchet has teeth.
pub data Reading {
  stroke: Stroke = 0,
  temperature: Temperature = 0,
  light: Light = 0,
  teeth: Int = 0,
}

// One minute of the week. Its readings are in the same order as the design's parts.
pub data Frame { teeth: Int, height_cm: Int, readings: List<Reading> }

fn read_part(engine: Engine, part: Part) -> Reading {
  linkage = engine.linkages.first_where(it => it.parts.has(part)) else panic("the part is missing")
  stroke = linkage.stroke_of(part)
  match part.device {
    :piston(_) => {
      cylinder = linkage.cylinders.first_where(it => it.peg == part.peg) else panic("no wax")
      Reading { stroke, temperature: cylinder.temperature, light: cylinder.light }
    }
    :ratchet(_) => {
      wheel = linkage.wheels.first_where(it => it.peg == part.peg) else panic("no wheel")
      Reading { stroke, teeth: wheel.ratchet.teeth }
    }
    :shade(_) | :latch => Reading { stroke }
  }
}

fn read_frame(engine: Engine, parts: [Part]) -> Frame {
  readings = parts.map(part => read_part(engine, part))
  Frame { teeth: engine.teeth(), height_cm: engine.height_cm, readings }
}

// The machine as it stands before the first dawn.
pub fn at_rest(design: Design, site: Site) -> Frame {
  read_frame(Engine(design, site), design.parts)
}

pub fn Frame.obstacles(self, parts: [Part], site: Site) -> List<Surface> {
  var surfaces: List<Surface> = [site.bucket_at(@height_cm)]
  for i, part in parts { surfaces.push(part.surface(@readings[i].stroke)) }
  surfaces
}

// There's a frame for every minute, until the bucket is out or the week is over.
pub type Week {
  pub readonly design: Design,
  pub readonly site: Site,
  pub readonly frames: List<Frame>,
}

pub fn Week.new(design: Design, site: Site) -> Week {
  claim every frame in result.frames { frame.height_cm == tooth_cm * frame.teeth }
  claim every i in 1..result.frames.size {
    result.frames[i - 1].height_cm <= result.frames[i].height_cm
  }

  var engine = Engine(design, site)
  var frames: List<Frame> = [read_frame(engine, design.parts)]
  while engine.minute < week_minutes and engine.height_cm < site.depth_cm {
    engine = engine.after_minute(site)
    frames.push(read_frame(engine, design.parts))
  }

  Week { design, site, frames }
}

pub fn Week.last_minute(self) -> Minute { @frames.size - 1 }

pub fn Week.final_height_cm(self) -> Int { @frames[@last_minute()].height_cm }

pub fn Week.lifts_bucket_out(self) -> Bool { @final_height_cm() >= @site.depth_cm }
