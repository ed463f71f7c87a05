// Paints the whole picture, from back to front.
import browser
import ../rules/calendar { Minute }
import ../rules/design { Design }
import ../rules/engine { Site }
import ../rules/peg { Tier }
import ../rules/sky
import ../rules/week { Frame }
import ./beam
import ./cavern
import ./heavens
import ./shapes { Pen, left, top, width }

pub data Scene { site: Site, top_tier: Tier, design: Design, frame: Frame, minute: Minute }

pub fn Scene.paint(self, pen: Pen) {
  scale = F64(pen.canvas.width) / width
  pen.set_transform(scale, 0, 0, scale, -left * scale, -top * scale)
  pen.line_cap = :round
  pen.line_join = :round

  day = heavens.daylight(@minute)
  sun = sky.sun_at(@minute, @site.cloudy_days)
  heavens.draw(pen, @minute, @site.cloudy_days)
  cavern.draw_back(pen, day)
  beam.draw(pen, sun, @frame.obstacles(@design.parts, @site), @minute)
  cavern.draw_front(pen, day)
}
