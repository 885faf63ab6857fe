// Keeps the study from sliding under the player's hand as its contents change.
import browser
import page

// Further down than the study ever scrolls.
const far_down = 20_000.0

// A line of the case, and how far down the window it was when its button was pressed.
data Grip { selector: Text, y: F64 }

// How far the line has moved down the window since, or none if it has gone.
fn Grip.slip(self) -> F64? { (try page.rect(@selector)).y - @y }

// `contents` has to change whenever anything in the study may change its height.
pub helper footing(contents: Text) {
  // This follows `contents`, once the page has been put where it belongs.
  pub var held_for = ""
  var scrolled = 0.0
  var grip: Grip? = none

  // Blank room to leave above the line that's held, where the page can't scroll up far enough.
  pub var headroom = 0.0

  // The draw that changes the page also puts the foothold far down, so the window is free to stay
  // or to follow the line. Before anything is painted, the foothold is brought back to it.
  pub live foothold_top = if @held_for == contents { @scrolled } else { far_down }

  // Keeps the line where it is in the window, until the player turns to something else.
  pub fn hold(selector: Str) {
    @grip = page.rect(selector).map(place => Grip { selector, y: place.y })
  }

  task catch_up {
    restart on contents

    await next_draw()
    @headroom = if @grip?.slip() is some(slip) {
      max(0.0, @headroom - slip - window.scroll_y)
    } else {
      0.0
    }

    await next_draw()
    if @grip?.slip() is some(slip) { window.scroll_by(top: slip, behavior: :instant) }
    (@held_for, @scrolled) = (contents, window.scroll_y)
  }

  // What was measured in one size of window means nothing in another.
  task forget {
    loop {
      await Window.wait_for(["resize"])
      (@scrolled, @grip, @headroom) = (0.0, none, 0.0)
      await next_draw()
      drop_owed_scroll()
    }
  }

  fn let_go_unless_on_line(event: Event) {
    held = @grip else return
    if event.target?.as<browser.Element>()?.closest(held.selector) is none { @grip = none }
  }

  task let_go {
    run while @grip is not none

    window.on_pointerdown(event => let_go_unless_on_line(event))
    window.on("focusin", event => let_go_unless_on_line(event))

    // A scroll that leaves the line elsewhere was the player's own.
    loop {
      await Window.wait_for(["scroll"])
      if @grip?.slip() is some(slip) and slip.abs() >= 1.0 { @grip = none }
    }
  }
}

// A browser that scrolls to keep its place through a resize may be stopped by the foot of the page.
// It goes the rest of the way as soon as there's room, unless the page has been scrolled since.
fn drop_owed_scroll() {
  whole = page.rect("html") else return
  if whole.y + whole.height > F64(Window.size().1) + 1.0 { return }
  at = window.scroll_y
  for top in [at - 1.0, at] { window.scroll_to(top: top, behavior: :instant) }
}

// When the foot of the page is in view and the page gets shorter, the browser scrolls, and all
// that's above slides down. This keeps the page long enough to stay put.
pub view Foothold(top: F64) {
  <div class="foothold" style.top="{top}px"></div>
}
