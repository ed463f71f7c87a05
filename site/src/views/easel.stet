// Keeps the stage's canvas painted, as the scene changes, the window is resized and the browser's
// graphics restart.
import browser
import ../drawing/backdrop { Backdrop }
import ../drawing/scene { Scene }
import ../drawing/shapes

const most_pixels = 2400

pub helper easel(scene: Scene) {
  // The canvas has a pixel for each of the screen's, which keeps it both sharp and quick to paint.
  pub var pixel_width = 960

  pub live pixel_height =
    (F64(@pixel_width) * shapes.height / shapes.width).to_int_clamped(1, most_pixels)

  live rock = rock_cache()

  pub fn watch(canvas: HTMLCanvasElement) {
    observer = ResizeObserver(_ => {
      pixels = canvas.get_bounding_client_rect().width * window.device_pixel_ratio
      @pixel_width = pixels.to_int_clamped(1, most_pixels)
    })

    observer.observe(canvas)
    @rock.drop_on_restart(canvas)
  }

  task paint {
    restart on scene, @pixel_width, @rock.restarts

    await next_draw()
    canvas = document.element("canvas#cave")
    if canvas.get_context("2d") is some(pen) { scene.paint(pen, @rock.painted_for(canvas)) }
  }
}

// The rock is painted once for each size of canvas, and kept until the browser's graphics restart.
// The browser then gives back each canvas blank, and may do so one at a time. So any of them starts
// everything afresh, whether it's the stage's or one of the rock's own sheets.
helper rock_cache() {
  var kept: Backdrop? = none
  pub var restarts = 0

  pub fn painted_for(canvas: HTMLCanvasElement) -> Backdrop {
    if @kept is some(rock) and rock.pixel_width == canvas.width { return rock }
    fresh = Backdrop(canvas)
    @kept = fresh
    fresh
  }

  pub fn drop_on_restart(canvas: HTMLCanvasElement) {
    canvas.on_contextrestored(_ => {
      @kept = none
      @restarts += 1
    })
  }

  task watch_sheets {
    restart on @kept

    for sheet in @kept?.sheets() else [] { drop_on_restart(sheet) }
  }
}
