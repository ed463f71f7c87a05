// Turns the canvas's events into movements of the inventor's hand.
import ../drawing/guides { peg_near }
import ../drawing/shapes
import ./hand
import ./workshop

// The pointer that's down. Any other is ignored, so that a second finger can't spoil a drag.
var pressing: Int? = none

pub fn follow(event: PointerEvent) {
  if @pressing is some(id) and id != event.id { return }
  scale = shapes.width / event.width
  point = (shapes.left + event.x * scale, shapes.top + event.y * scale)
  hand.point_at(peg_near(point, workshop.cave.kit.top_tier))
}

pub fn press(event: PointerEvent) {
  if event.button != 0 or (@pressing is some(id) and id != event.id) { return }
  @pressing = event.id
  follow(event)
  hand.press()
}

pub fn release(event: PointerEvent) {
  if @pressing != event.id { return }
  @pressing = none
  follow(event)
  hand.release()
}

pub fn cancel(event: PointerEvent) {
  if @pressing != event.id { return }
  @pressing = none
  hand.let_go()
}

pub fn leave() {
  if @pressing is none { hand.point_at(none) }
}

pub fn press_key(event: KeyEvent) {
  if event.alt or event.ctrl or event.meta { return }
  match event.key {
    "ArrowLeft" => hand.step(-1, 0)
    "ArrowRight" => hand.step(1, 0)
    "ArrowUp" => hand.step(0, 1)
    "ArrowDown" => hand.step(0, -1)
    "Enter" | " " => if not event.repeat { hand.press() }
    else => return
  }

  event.prevent_default()
}
