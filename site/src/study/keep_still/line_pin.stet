// Pins a line of the case to its place in the window, so that its "Turn round" button is still
// under the player's hand when the lines above it have grown or shrunk.
import browser
import page

// The line is put back each time that `contents` changes, so that has to be whatever the case is
// drawn from.
pub helper line_pin<T: Equal + Copy>(contents: T) {
  // Selects the line that was last pressed, whether or not it's still pinned.
  pub var line: Text? = none

  // How far down the window the line has to stay, or none once it's unpinned.
  var pinned_y: F64? = none

  // Blank room to leave above the arrows, where the page can't scroll up far enough.
  pub var gap = 0.0

  // This is false from the draw that shows a change until the window has been put where it belongs.
  pub live is_settled = not put_line_back.running

  // Call this before the change, while the line is still where the player pressed it.
  pub fn pin(selector: Str) {
    @line = selector
    @pinned_y = page.rect(selector)?.y
  }

  // How far the line has moved down the window, or none if it isn't pinned or has gone.
  fn drift() -> F64? { (try page.rect(try @line)).y - (try @pinned_y) }

  // This takes two draws, though the browser paints neither. The first shows the change, which says
  // how large a gap is needed. The gap moves the line too, so only after the second is it known how
  // far to scroll.
  task put_line_back {
    restart on contents

    await next_draw()
    @gap = if drift() is some(down) { max(0.0, @gap - down - window.scroll_y) } else { 0.0 }

    await next_draw()
    if drift() is some(down) { window.scroll_by(top: down, behavior: :instant) }
  }

  fn unpin_unless_on_line(event: Event) {
    selector = @line else return
    if event.target?.as<browser.Element>()?.closest(selector) is none { @pinned_y = none }
  }

  task unpin_when_player_moves_on {
    run while @pinned_y is not none

    window.on_pointerdown(event => unpin_unless_on_line(event))
    window.on("focusin", event => unpin_unless_on_line(event))

    // A scroll that leaves the line elsewhere was the player's own.
    loop {
      await Window.wait_for(["scroll"])
      if drift() is some(down) and down.abs() >= 1.0 { @pinned_y = none }
    }
  }

  // Unpins the line, and closes any gap.
  pub fn reset() { (@pinned_y, @gap) = (none, 0.0) }
}
