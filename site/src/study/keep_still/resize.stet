// Cleans up after the window changes size, so that no blank is left below the case.
import browser
import page

// What was measured in one size of window means nothing in another, so this calls `on.resize` to
// have it thrown away. It's a view with no markup, so that it only listens while it's drawn.
pub view ResizeCleanup(on.resize) {
  task clean_up {
    loop {
      await Window.wait_for(["resize"])
      on.resize()
      await next_draw()
      cancel_postponed_scroll()
    }
  }
}

// Chromium scrolls to keep its place through a resize. If the foot of the page stops it short, it
// goes the rest of the way as soon as there's room, which the spacer makes at the next change. It
// forgets once the page has been scrolled, but a scroll to where it already is doesn't count. So
// this goes up one pixel and back, before anything is painted.
fn cancel_postponed_scroll() {
  whole = page.rect("html") else return
  is_above_foot = whole.y + whole.height > F64(Window.size().1) + 1.0
  if is_above_foot { return }
  at = window.scroll_y
  for top in [at - 1.0, at] { window.scroll_to(top: top, behavior: :instant) }
}
