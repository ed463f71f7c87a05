// The slider for a ratchet's teeth. A browser moves its thumb as soon as a finger lands, but that
// finger may be starting to scroll or zoom. So its setting waits until it lifts or drags sideways.
import browser
import ../rules/ratchet { Gearing, highest_gearing }
import ../state/fingers
import ../state/workshop

data Grip { x: F64, y: F64, before: Gearing, wanted: Gearing, is_drag: Bool = false }

pub view TeethSlider(number: Int, gearing: Gearing) {
  var grip: Grip? = none

  // A drag that lost its slider never heard that it was over, so the next slider ends its step.
  task end_lost_drag { workshop.end_step() }

  fn slide(teeth: Gearing) {
    if edit @grip is some(held) {
      held.wanted = teeth
      if not held.is_drag or not fingers.may_build(is_drag: true) { return }
    }

    workshop.slide(number, :ratchet(teeth))
  }

  fn take_hold(event: TouchEvent) {
    if @grip is none and event.target_touches.first() is some(finger) {
      @grip = Grip { x: finger.client_x, y: finger.client_y, before: gearing, wanted: gearing }
    }
  }

  fn follow(event: TouchEvent) {
    (held, finger) = (@grip else return, event.target_touches.first() else return)
    (across, down) = ((finger.client_x - held.x).abs(), (finger.client_y - held.y).abs())
    if held.is_drag or not fingers.may_build(is_drag: false) { return }
    if across < fingers.tap_distance or across <= down { return }
    @grip = Grip { ..held, is_drag: true }
    slide(held.wanted)
  }

  // A drag that turned into a pinch ends where it began, and so is no step of Undo.
  fn lift(event: TouchEvent) {
    if not event.target_touches.is_empty() { return }
    held = @grip.take() else return
    if fingers.may_build(is_drag: held.is_drag) {
      slide(held.wanted)
    } else if held.is_drag {
      slide(held.before)
    }

    workshop.end_step()
  }

  fn interrupt() {
    @grip = none
    workshop.end_step()
  }

  <input
    type="range"
    aria-label="Teeth a stroke"
    min="1"
    max={highest_gearing}
    value={gearing}
    on.mount={
      fingers.watch_for_flicks(element)
      element.on_touchstart(event => take_hold(event))
      element.on_touchmove(event => follow(event))
      element.on_touchend(event => lift(event))
      element.on_touchcancel(_ => interrupt())
    }
    on.input={slide(value)}
    on.change={if @grip is none { workshop.end_step() }}
    on.pointercancel={if @grip is none { workshop.end_step() }}
  />
}
