// Turns the canvas's events into movements of the inventor's hand.
import browser
import ../drawing/guides { peg_near }
import ../drawing/shapes { Point }
import ../rules/peg { Peg }
import ./hand
import ./touch { Touch }
import ./workshop

// A pointer is taken to be still until it has gone this many pixels from where it came down.
const tremble_distance = 6.0

// `peg` is where it came down.
data Press { id: Int, peg: Peg?, touch: Touch, has_moved: Bool = false }

// The pointer that's down. Any other is ignored, so that a second finger can't spoil a drag.
var pressing: Press? = none

fn in_window(event: PointerEvent) -> Point { (event.client_x, event.client_y) }

fn peg_under(event: PointerEvent) -> Peg? {
  scale = shapes.width / event.width
  point = (shapes.left + event.x * scale, shapes.top + event.y * scale)
  peg_near(point, workshop.cave.kit.top_tier)
}

fn has_part(peg: Peg?) -> Bool { peg is some(it) and workshop.design.part_at(it) is not none }

fn is_finger(event: PointerEvent) -> Bool { event.touch or event.pen }

// A mouse can't be starting to scroll, so it skips the wait, and acts as it comes down.
pub fn press(event: PointerEvent) {
  if event.button != 0 or (@pressing is some(down) and down.id != event.id) { return }
  stage: touch.Stage = if is_finger(event) { :waiting } else { :dragging }
  peg = peg_under(event)
  @pressing = Press { id: event.id, peg, touch: Touch { start: in_window(event), stage } }
  hand.point_at(peg)
  if stage == :dragging { hand.press() }
}

pub fn follow(event: PointerEvent) {
  down = @pressing else return hand.point_at(peg_under(event))
  if down.id != event.id { return }
  at = in_window(event)
  if not down.has_moved and down.touch.distance_to(at) < tremble_distance { return }

  peg = peg_under(event)
  stage = down.touch.stage_on_picture(at, has_part(down.peg), has_left_peg: peg != down.peg)
  @pressing = Press { ..down, touch: Touch { ..down.touch, stage }, has_moved: true }
  match stage {
    :waiting => return
    :dragging => if down.touch.stage == :waiting { pick_up(down.peg) }
    :scrolling => @pressing = none
  }

  hand.point_at(peg)
}

// A finger's drag starts with the part that it landed on, whatever was in the hand.
fn pick_up(peg: Peg?) {
  hand.stop_holding()
  hand.point_at(peg)
  hand.press()
}

pub fn release(event: PointerEvent) {
  if @pressing?.id != event.id { return }
  if is_finger(event) and @pressing?.touch.may_build() == false { return cancel(event) }
  follow(event)
  down = @pressing.take() else return
  if down.touch.stage == :waiting { hand.press() }
  hand.release()
}

pub fn cancel(event: PointerEvent) {
  if @pressing?.id != event.id { return }
  if @pressing.take()?.touch.stage == :dragging { hand.stop_holding() }
}

// A finger scrolls the page unless it's on a part, and no style can tell one place on a canvas from
// another.
pub fn watch_fingers(canvas: HTMLCanvasElement) {
  touch.watch_for_flicks(canvas)
  canvas.on_touchmove(
    event => if event.touches.size == 1 and has_hold() { event.prevent_default() },
    passive: false,
  )
}

// Whether the pointer that's down is dragging a part or a cable, or would be if it moved.
fn has_hold() -> Bool {
  @pressing is some(down) and has_part(down.peg) and down.touch.may_build()
}

pub fn leave() {
  if @pressing is none { hand.point_at(none) }
}

pub fn press_key(event: KeyEvent) {
  if event.alt or event.ctrl or event.meta { return }
  match event.key {
    "ArrowLeft" => hand.step(-1, 0)
    "ArrowRight" => hand.step(1, 0)
    "ArrowUp" => hand.step(0, 1)
    "ArrowDown" => hand.step(0, -1)
    "Enter" | " " => if not event.repeat { hand.press() }
    else => return
  }

  event.prevent_default()
}
