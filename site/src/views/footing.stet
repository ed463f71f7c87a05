// Keeps the page long enough to reach the foot of the window. Otherwise, when a panel gave way to a
// shorter one, the browser would have to scroll back, and the picture would jump.
import browser
import ../state/workshop

pub view Footing() {
  var length = 0.0

  task follow_window {
    restart on workshop.cave_id

    // Another cave's page starts at its own length.
    @length = 0.0
    await next_draw()
    loop {
      // A window can be pulled past the page's end, which mustn't make the page any longer.
      page_length = F64(document.element("html").scroll_height)
      @length = min(window.scroll_y + F64(window.inner_height), page_length)
      await Window.wait_for(["scroll", "resize"])
    }
  }

  <div class="footing" style.height="{@length}px"></div>
}
