// The canvas on which the cave is drawn, and the readouts that lie over it.
import browser
import ../drawing/guides { Guides }
import ../drawing/scene { Scene }
import ../rules/calendar
import ../rules/part { Device }
import ../state/gestures
import ../state/hand
import ../state/playback
import ../state/workshop
import ./easel { easel }
import ./wording { meters, teeth }

live picture = Scene {
  site: workshop.site,
  top_tier: workshop.cave.kit.top_tier,
  design: workshop.design,
  frame: workshop.frame,
  minute: playback.minute,
  guides: Guides {
    targets: hand.targets,
    cursor: hand.cursor,
    selected: hand.selected,
    ghost: @ghost,
    cable_from: if hand.tool == :link { hand.held?.peg } else { none },
  },
}

live ghost: Device? = match hand.tool {
  :link => none
  :move => hand.held?.device
  :place(kind) => hand.held?.device else kind.usual
}

pub view Stage() {
  live painter = easel(@picture)

  <div class="stage">
    <canvas
      id="cave"
      width={@painter.pixel_width}
      height={@painter.pixel_height}
      role="application"
      tabindex="0"
      aria-label="The cave. The arrow keys choose a peg, and Enter uses the tool there."
      class.on-peg={hand.cursor is not none}
      on.mount={
        @painter.watch(element)
        gestures.watch_fingers(element)
      }
      on.pointerdown={gestures.press(event)}
      on.pointermove={gestures.follow(event)}
      on.pointerup={gestures.release(event)}
      on.pointercancel={gestures.cancel(event)}
      on.pointerleave={gestures.leave()}
      on.keydown={gestures.press_key(event)}
    ></canvas>
    <Readouts/>
    <CursorStatus/>
  </div>
}

view Readouts() {
  <p class="readout clock">
    if playback.phase == :building {
      <strong>"Building"</strong>
      <span>"Sun at {calendar.time_of_day(playback.minute)}"</span>
    } else {
      <strong>{calendar.describe(playback.minute)}</strong>
      <span>"Day {calendar.day_of(playback.minute) + 1} of {calendar.days_a_week}"</span>
    }
  </p>
  <p class="readout height">
    <strong>"{meters(workshop.frame.height_cm)} of {meters(workshop.cave.site.depth_cm)}"</strong>
    <span>"{teeth(workshop.frame.teeth)} gained"</span>
  </p>
}

// Tells a screen reader what's at the cursor.
view CursorStatus() {
  <p class="sr-only cursor-status" role="status">
    if hand.cursor is some(peg) {
      "{peg.describe()}: {workshop.design.part_at(peg)?.id().name() else "empty"}"
    }
  </p>
}
