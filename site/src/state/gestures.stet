// Turns the canvas's events into movements of the inventor's hand.
import ../drawing/guides { peg_near }
import ../drawing/shapes { Point }
import ./hand
import ./workshop

// A press is a click until the pointer has gone this many pixels from where it came down. That's
// measured in the window, since a scroll or a resize can move the canvas under the pointer.
const drag_distance = 6.0

data Press { id: Int, start: Point, is_drag: Bool = false }

// The pointer that's down. Any other is ignored, so that a second finger can't spoil a drag.
var pressing: Press? = none

fn aim(event: PointerEvent) {
  scale = shapes.width / event.width
  point = (shapes.left + event.x * scale, shapes.top + event.y * scale)
  hand.point_at(peg_near(point, workshop.cave.kit.top_tier))
}

pub fn follow(event: PointerEvent) {
  if edit @pressing is some(down) {
    if down.id != event.id { return }
    distance = (event.client_x - down.start.0).hypot(event.client_y - down.start.1)
    if distance >= drag_distance { down.is_drag = true }
    if not down.is_drag { return }
  }

  aim(event)
}

pub fn press(event: PointerEvent) {
  if event.button != 0 or (@pressing is some(down) and down.id != event.id) { return }
  @pressing = Press { id: event.id, start: (event.client_x, event.client_y) }
  aim(event)
  hand.press()
}

pub fn release(event: PointerEvent) {
  if @pressing?.id != event.id { return }
  follow(event)
  @pressing = none
  hand.release()
}

pub fn cancel(event: PointerEvent) {
  if @pressing?.id != event.id { return }
  @pressing = none
  hand.let_go()
}

pub fn leave() {
  if @pressing is none { hand.point_at(none) }
}

pub fn press_key(event: KeyEvent) {
  if event.alt or event.ctrl or event.meta { return }
  match event.key {
    "ArrowLeft" => hand.step(-1, 0)
    "ArrowRight" => hand.step(1, 0)
    "ArrowUp" => hand.step(0, 1)
    "ArrowDown" => hand.step(0, -1)
    "Enter" | " " => if not event.repeat { hand.press() }
    else => return
  }

  event.prevent_default()
}
