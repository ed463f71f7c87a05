// The slider for a ratchet's teeth. A browser moves its thumb as soon as a finger lands, so the
// setting is held back until the touch turns out to be a tap or a drag.
import browser
import ../rules/ratchet { Gearing, highest_gearing }
import ../state/touch { Touch }
import ../state/workshop

// `before` is the setting that the finger found, and `wanted` is where it has put the thumb.
data Grip { touch: Touch, before: Gearing, wanted: Gearing }

pub view TeethSlider(number: Int, gearing: Gearing) {
  var grip: Grip? = none

  fn set(teeth: Gearing) { workshop.slide(number, :ratchet(teeth)) }

  // Every setting since this was last called makes one step of Undo. A finger's step lasts until it
  // lets go, whatever the browser says before then.
  fn end_step() {
    if @grip is none { workshop.end_step() }
  }

  // A drag that lost its slider never heard that it was over, so the next slider ends its step.
  task end_lost_drag { end_step() }

  fn thumb_moved(teeth: Gearing) {
    held = @grip else return set(teeth)
    @grip = Grip { ..held, wanted: teeth }
    if held.touch.stage == :dragging and held.touch.may_build() { set(teeth) }
  }

  fn land(event: TouchEvent) {
    if @grip is none and event.target_touches.first() is some(finger) {
      start = (finger.client_x, finger.client_y)
      @grip = Grip { touch: Touch { start }, before: gearing, wanted: gearing }
    }
  }

  // Only the start of a drag matters here, since the browser moves the thumb.
  fn follow(event: TouchEvent) {
    (held, finger) = (@grip else return, event.target_touches.first() else return)
    stage = held.touch.stage_on_slider((finger.client_x, finger.client_y))
    if held.touch.stage == :waiting and stage == :dragging {
      @grip = Grip { ..held, touch: Touch { ..held.touch, stage } }
      set(held.wanted)
    }
  }

  // A drag that turned into a pinch ends where it began, and so is no step of Undo.
  fn lift(event: TouchEvent) {
    if not event.target_touches.is_empty() { return }
    held = @grip else return
    if held.touch.may_build() {
      set(held.wanted)
    } else if held.touch.stage == :dragging {
      set(held.before)
    }

    drop_grip()
  }

  fn drop_grip() {
    @grip = none
    end_step()
  }

  <input
    type="range"
    aria-label="Teeth a stroke"
    min="1"
    max={highest_gearing}
    value={gearing}
    on.mount={
      touch.watch_for_flicks(element)
      element.on_touchstart(event => land(event))
      element.on_touchmove(event => follow(event))
      element.on_touchend(event => lift(event))
      element.on_touchcancel(_ => drop_grip())
    }
    on.input={thumb_moved(value)}
    on.change={end_step()}
    on.pointercancel={end_step()}
  />
}
