// Whether the latest touch is one finger's work, or the browser's to scroll or zoom with.
import browser

// A tap may slip by up to this many pixels. By then, a browser that's going to scroll has begun.
pub const tap_distance = 16.0

type Touching = one_finger | several_fingers | moving_page

// This outlasts the fingers, so it can still be asked as each of them lifts.
var touching = Touching.one_finger

// A drag that's under way outlasts a stray second finger, so long as nothing moves while it's down.
pub fn may_build(is_drag: Bool) -> Bool {
  @touching == :one_finger or (is_drag and @touching == :several_fingers)
}

// The fingers needn't all be on one element.
pub fn watch_page() {
  document.on_pointerdown(event => if event.is_primary { @touching = :one_finger }, capture: true)
  document.on_pointercancel(_ => @touching = :moving_page, capture: true)
  document.on_touchstart(event => {
    if event.touches.size > 1 and @touching == :one_finger { @touching = :several_fingers }
  })

  document.on_touchmove(event => if event.touches.size > 1 { @touching = :moving_page })
}

// A finger that stops a flicked page isn't a tap. Its touch is the kind that can't be canceled,
// which only a listener that isn't passive can tell.
pub fn watch_for_flicks(control: HTMLElement) {
  control.on_touchstart(
    event => if event.touches.size == 1 and not event.cancelable { @touching = :moving_page },
    passive: false,
  )
}
