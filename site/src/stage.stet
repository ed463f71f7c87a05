// The canvas on which the cave is drawn.
import browser
import ./drawing/scene { Scene }
import ./rules/caves { CaveId }
import ./rules/week

const cave = CaveId.blinker.cave

live scene = Scene {
  site: cave.site,
  top_tier: cave.kit.top_tier,
  design: cave.starting_design(),
  frame: week.at_rest(cave.starting_design(), cave.site),
  minute: 240,
}

pub view Stage() {
  task paint {
    restart on @scene

    await next_draw()
    canvas = document.element("canvas#cave")
    @scene.paint(canvas.get_context("2d") else return)
  }

  <canvas id="cave" width="1920" height="1100" role="img" aria-label="The cave"></canvas>
}
