// Paints the whole picture, from back to front.
import browser
import ../rules/calendar { Minute }
import ../rules/design { Design }
import ../rules/engine { Site }
import ../rules/peg { Tier }
import ../rules/sky
import ../rules/week { Frame }
import ./backdrop { Backdrop }
import ./beam
import ./guides { Guides }
import ./heavens
import ./parts
import ./rigging { cable_end }
import ./shapes { Pen, height, left, prepare, top, width }

pub data Scene {
  site: Site,
  top_tier: Tier,
  design: Design,
  frame: Frame,
  minute: Minute,
  guides: Guides,
}

pub fn Scene.paint(self, pen: Pen, rock: Backdrop) {
  prepare(pen)

  // Without this, earlier frames would show through the seam where the layers of rock meet.
  pen.clear_rect(left, top, width, height)
  day = heavens.daylight(@minute)
  sun = sky.sun_at(@minute, @site.cloudy_days)
  heavens.draw(pen, @minute, @site.cloudy_days)
  rock.back.draw(pen, day)
  beam.draw(pen, sun, @frame.obstacles(@design.parts, @site), @minute)
  rock.front.draw(pen, day)
  @paint_hoist(pen)
  @paint_machine(pen)
  @guides.draw(pen)
  for part in @design.parts { parts.draw_number(pen, part) }
}

fn Scene.paint_hoist(self, pen: Pen) {
  is_out = @frame.height_cm >= @site.depth_cm
  rigging.draw_scaffold(pen, @top_tier)
  rigging.draw_shaft(pen, @frame.teeth)
  rigging.draw_winch(pen, @frame.teeth)
  rigging.draw_bucket(pen, F64(@site.bucket_at(@frame.height_cm).depth), is_out)
  rigging.draw_inventor(pen, is_out)
}

fn Scene.paint_machine(self, pen: Pen) {
  for i, part in @design.parts {
    for link in @design.links {
      if link.piston != part.id() { continue }
      driven = @design.part(link.driven) else continue
      travel = @frame.readings[i].stroke
      rigging.draw_cable(pen, cable_end(part.peg), cable_end(driven.peg), travel, "#7fd6e8")
    }
  }

  for i, part in @design.parts {
    parts.draw(pen, part.device, parts.place_of(part.peg), @frame.readings[i])
  }
}
