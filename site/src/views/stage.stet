// The canvas on which the cave is drawn, and the readouts that lie over it.
import browser
import ../drawing/backdrop { Backdrop }
import ../drawing/guides { Guides }
import ../drawing/scene { Scene }
import ../drawing/shapes
import ../rules/calendar
import ../rules/part { Device }
import ../state/gestures
import ../state/hand
import ../state/playback
import ../state/workshop
import ./wording { meters, teeth }

live picture = Scene {
  site: workshop.site,
  top_tier: workshop.cave.kit.top_tier,
  design: workshop.design,
  frame: workshop.frame,
  minute: playback.minute,
  guides: Guides {
    targets: hand.targets,
    cursor: hand.cursor,
    selected: hand.selected,
    ghost: @ghost,
    cable_from: if hand.tool == :link { hand.held?.peg } else { none },
  },
}

live ghost: Device? = match hand.tool {
  :link => none
  :move => hand.held?.device
  :place(kind) => hand.held?.device else kind.usual
}

// The canvas has a pixel for each of the screen's, which keeps it both sharp and quick to paint.
const most_pixels = 2400
var pixel_width = 960

fn watch_width(canvas: HTMLCanvasElement) {
  observer = ResizeObserver(_ => {
    pixels = canvas.get_bounding_client_rect().width * window.device_pixel_ratio
    @pixel_width = pixels.to_int_clamped(1, most_pixels)
  })

  observer.observe(canvas)
}

var painted_rock: Backdrop? = none

// When the browser's graphics restart, it gives each canvas back blank, and the rock's too.
var restarts = 0

fn paint_again() {
  @painted_rock = none
  @restarts += 1
}

fn paint_on(canvas: HTMLCanvasElement) {
  pen = canvas.get_context("2d") else return
  if @painted_rock?.pixel_width != canvas.width { @painted_rock = Backdrop(canvas) }
  if @painted_rock is some(rock) { @picture.paint(pen, rock) }
}

pub view Stage() {
  task paint {
    restart on @picture, @pixel_width, @restarts

    await next_draw()
    paint_on(document.element("canvas#cave"))
  }

  task watch_rock {
    restart on @painted_rock

    for sheet in @painted_rock?.sheets() else [] { sheet.on_contextrestored(_ => paint_again()) }
  }

  <div class="stage">
    <canvas
      id="cave"
      width={@pixel_width}
      height={(F64(@pixel_width) * shapes.height / shapes.width).to_int_clamped(1, most_pixels)}
      role="application"
      tabindex="0"
      aria-label="The cave. The arrow keys choose a peg, and Enter uses the tool there."
      class.on-peg={hand.cursor is not none}
      on.mount={
        watch_width(element)
        gestures.watch_fingers(element)
        element.on_contextrestored(_ => paint_again())
      }
      on.pointerdown={gestures.press(event)}
      on.pointermove={gestures.follow(event)}
      on.pointerup={gestures.release(event)}
      on.pointercancel={gestures.cancel(event)}
      on.pointerleave={gestures.leave()}
      on.keydown={gestures.press_key(event)}
    ></canvas>
    <Readouts/>
    <CursorStatus/>
  </div>
}

view Readouts() {
  <p class="readout clock">
    if playback.phase == :building {
      <strong>"Building"</strong>
      <span>"Sun at {calendar.time_of_day(playback.minute)}"</span>
    } else {
      <strong>{calendar.describe(playback.minute)}</strong>
      <span>"Day {calendar.day_of(playback.minute) + 1} of {calendar.days_a_week}"</span>
    }
  </p>
  <p class="readout height">
    <strong>"{meters(workshop.frame.height_cm)} of {meters(workshop.cave.site.depth_cm)}"</strong>
    <span>"{teeth(workshop.frame.teeth)} gained"</span>
  </p>
}

// Tells a screen reader what's at the cursor.
view CursorStatus() {
  <p class="sr-only cursor-status" role="status">
    if hand.cursor is some(peg) {
      "{peg.describe()}: {workshop.design.part_at(peg)?.id().name() else "empty"}"
    }
  </p>
}
