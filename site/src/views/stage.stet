// The canvas on which the cave is drawn, and the readouts that lie over it.
import browser
import ../drawing/scene { Scene }
import ../rules/calendar
import ../state/playback
import ../state/workshop
import ./wording { meters, teeth }

live picture = Scene {
  site: workshop.cave.site,
  top_tier: workshop.cave.kit.top_tier,
  design: workshop.design,
  frame: workshop.frame,
  minute: playback.minute,
}

pub view Stage() {
  task paint {
    restart on @picture

    await next_draw()
    @picture.paint(document.element("canvas#cave").get_context("2d") else return)
  }

  <div class="stage">
    <canvas id="cave" width="1920" height="1100" role="img" aria-label="The cave"></canvas>
    <Readouts/>
  </div>
}

view Readouts() {
  <p class="readout clock">
    if playback.phase == :building {
      <strong>"Building"</strong>
      <span>"Sun at {calendar.time_of_day(playback.minute)}"</span>
    } else {
      <strong>{calendar.describe(playback.minute)}</strong>
      <span>"Day {calendar.day_of(playback.minute) + 1} of {calendar.days_a_week}"</span>
    }
  </p>
  <p class="readout height">
    <strong>"{meters(workshop.frame.height_cm)} of {meters(workshop.cave.site.depth_cm)}"</strong>
    <span>"{teeth(workshop.frame.teeth)} gained"</span>
  </p>
}
