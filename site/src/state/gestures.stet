// Turns the canvas's events into movements of the inventor's hand.
import ../drawing/guides { peg_near }
import ../drawing/shapes { Point }
import ../rules/peg { Peg }
import ./fingers
import ./hand
import ./workshop

// A press is a click until the pointer has gone this many pixels from where it came down. That's
// measured in the window, since a scroll or a resize can move the canvas under the pointer.
const drag_distance = 6.0

// A mouse acts as it comes down. A finger or a pen may be starting to scroll or zoom, so it's left
// waiting until it lifts or starts to drag a part.
data Press { id: Int, start: Point, peg: Peg?, is_waiting: Bool, is_drag: Bool = false }

// The pointer that's down. Any other is ignored, so that a second finger can't spoil a drag.
var pressing: Press? = none

fn peg_under(event: PointerEvent) -> Peg? {
  scale = shapes.width / event.width
  point = (shapes.left + event.x * scale, shapes.top + event.y * scale)
  peg_near(point, workshop.cave.kit.top_tier)
}

fn has_part(peg: Peg?) -> Bool { peg is some(it) and workshop.design.part_at(it) is not none }

fn can_scroll(event: PointerEvent) -> Bool { event.touch or event.pen }

fn Press.distance_to(self, event: PointerEvent) -> F64 {
  (event.client_x - @start.0).hypot(event.client_y - @start.1)
}

fn Press.may_build(self) -> Bool { fingers.may_build(is_drag: not @is_waiting) }

pub fn follow(event: PointerEvent) {
  if edit @pressing is some(down) {
    if down.id != event.id { return }
    if down.distance_to(event) >= drag_distance { down.is_drag = true }
    if not down.is_drag { return }
  }

  peg = peg_under(event)
  if @pressing is some(down) and down.is_waiting {
    is_off_part = has_part(down.peg) and peg != down.peg
    if down.distance_to(event) < fingers.tap_distance and not is_off_part { return }
    stop_waiting(down)
  }

  hand.point_at(peg)
}

// A finger that's no longer a tap is dragging the part that it was on, or else isn't building.
fn stop_waiting(down: Press) {
  if not down.may_build() or not has_part(down.peg) {
    @pressing = none
    return
  }

  @pressing = Press { ..down, is_waiting: false }
  hand.let_go()
  hand.point_at(down.peg)
  hand.press()
}

pub fn press(event: PointerEvent) {
  if event.button != 0 or (@pressing is some(down) and down.id != event.id) { return }
  (peg, is_waiting) = (peg_under(event), can_scroll(event))
  @pressing = Press { id: event.id, start: (event.client_x, event.client_y), peg, is_waiting }
  hand.point_at(peg)
  if not is_waiting { hand.press() }
}

pub fn release(event: PointerEvent) {
  if @pressing?.id != event.id { return }
  if can_scroll(event) and @pressing?.may_build() == false { return cancel(event) }
  follow(event)
  down = @pressing.take() else return
  if down.is_waiting { hand.press() }
  hand.release()
}

pub fn cancel(event: PointerEvent) {
  if @pressing?.id != event.id { return }
  if @pressing.take() is some(down) and not down.is_waiting { hand.let_go() }
}

// Whether the pointer that's down is dragging a part or a cable, or would be if it moved.
pub fn has_hold() -> Bool {
  @pressing is some(down) and has_part(down.peg) and down.may_build()
}

pub fn leave() {
  if @pressing is none { hand.point_at(none) }
}

pub fn press_key(event: KeyEvent) {
  if event.alt or event.ctrl or event.meta { return }
  match event.key {
    "ArrowLeft" => hand.step(-1, 0)
    "ArrowRight" => hand.step(1, 0)
    "ArrowUp" => hand.step(0, 1)
    "ArrowDown" => hand.step(0, -1)
    "Enter" | " " => if not event.repeat { hand.press() }
    else => return
  }

  event.prevent_default()
}
