// When the foot of the page is in view and the page gets shorter, the browser scrolls, and all
// that's above slides down under the player's hand. This keeps the page long enough to stay put.
import browser

// Further down than the study ever scrolls.
const far_down = 20_000.0

// `contents` has to change whenever the page may get shorter.
pub view Foothold(contents: Text) {
  var held_for = ""
  var scrolled = 0.0

  // The draw that shortens the page also puts the foothold far down. So the window is still where
  // it was, and before anything is painted the foothold is brought back to it.
  task catch_up {
    restart on contents

    await next_draw()
    (@held_for, @scrolled) = (contents, window.scroll_y)
  }

  <div
    class="foothold"
    style.top="{if @held_for == contents { @scrolled } else { far_down }}px"
  ></div>
}
