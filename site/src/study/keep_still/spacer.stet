// When the foot of the page is in view and the page gets shorter, the browser scrolls, and all
// that's above slides down. So the spacer keeps the page long enough. It's an unseen box as tall as
// the window, and is moved to where the window is after each change.
import browser

// Further down than the study ever scrolls.
const far_down = 20_000.0

// `is_settled` has to be false in the draw that changes the page. That puts the spacer far down, so
// the window is free to stay or to follow a pinned line. It comes back before anything is painted.
pub helper page_spacer(is_settled: Bool) {
  var resting_top = 0.0

  pub live top = if is_settled { @resting_top } else { far_down }

  task come_back_to_window {
    run while is_settled

    @resting_top = window.scroll_y
  }

  // Gives up any room that's being kept.
  pub fn reset() { @resting_top = 0.0 }
}

pub view Spacer(top: F64) {
  <div class="page-spacer" style.top="{top}px"></div>
}
