// Tells a finger's tap from its drag, and both from a scroll or a zoom. The picture and the teeth
// slider each keep a Touch, and do as it says. A pen counts as a finger.
import browser
import ../drawing/shapes { Point }

// A finger that lands may be starting to scroll or zoom, so it changes nothing while it's
// `waiting`. If it lifts in that stage, it was a tap. If it moves, it may go on to be `dragging` a
// part, a cable or the slider's thumb, or to be `scrolling`, which is left to the browser.
pub type Stage = waiting | dragging | scrolling

// A slip leaves it a tap. A pull takes along what the finger landed on, and a swipe has nothing to
// take.
type Motion = slip | pull | swipe

// What's happening on the whole page, since a pinch's fingers needn't be on one element.
type Fingers = one | several | moving_page

// This outlasts the fingers, so it can still be asked as each of them lifts.
var fingers = Fingers.one

table next_stage(stage: Stage, motion: Motion, fingers: Fingers) -> Stage {
  :waiting  | :slip | _    => :waiting
  :waiting  | :pull | :one => :dragging
  :dragging | _     | _    => :dragging
  _         | _     | _    => :scrolling
}

// A drag that's under way outlasts a stray second finger, so long as nothing moves while it's down.
table may_build(stage: Stage, fingers: Fingers) -> Bool {
  :waiting  | :one             => true
  :dragging | :one or :several => true
  _         | _                => false
}

// A tap may slip by up to this many pixels. By then, a browser that's going to scroll has begun.
const tap_distance = 16.0

// `start` is in the window's pixels, since a scroll or a resize can move a control under a finger.
pub data Touch { start: Point, stage: Stage = :waiting }

pub fn Touch.distance_to(self, at: Point) -> F64 { (at.0 - @start.0).hypot(at.1 - @start.1) }

// Its stage, once it has moved to `at` on the picture. Only a part can be pulled, and a phone's
// pegs are so close together that leaving the part's peg is a pull, however short.
pub fn Touch.stage_on_picture(self, at: Point, is_from_part: Bool, has_left_peg: Bool) -> Stage {
  is_far = @distance_to(at) >= tap_distance
  is_pull = is_from_part and (is_far or has_left_peg)
  next_stage(@stage, if is_pull { :pull } else if is_far { :swipe } else { :slip }, touch.fingers)
}

// The same on the teeth slider, whose thumb can only be pulled sideways.
pub fn Touch.stage_on_slider(self, at: Point) -> Stage {
  (across, down) = ((at.0 - @start.0).abs(), (at.1 - @start.1).abs())
  is_pull = across >= tap_distance and across > down
  next_stage(@stage, if is_pull { :pull } else { :slip }, touch.fingers)
}

// Whether this touch's tap or drag still counts, and so may change the machine.
pub fn Touch.may_build(self) -> Bool { may_build(@stage, touch.fingers) }

pub fn watch_page() {
  document.on_pointerdown(event => if event.is_primary { @fingers = :one }, capture: true)
  document.on_pointercancel(_ => @fingers = :moving_page, capture: true)
  document.on_touchstart(event => {
    if event.touches.size > 1 and @fingers == :one { @fingers = :several }
  })

  document.on_touchmove(event => if event.touches.size > 1 { @fingers = :moving_page })
}

// A finger that stops a flicked page isn't a tap. Its touch is the kind that can't be canceled,
// which only a listener that isn't passive can tell.
pub fn watch_for_flicks(control: HTMLElement) {
  control.on_touchstart(
    event => if event.touches.size == 1 and not event.cancelable { @fingers = :moving_page },
    passive: false,
  )
}
