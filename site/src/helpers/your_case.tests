// Readings and checks of "Your case" that the page tests share.
import test_tabs { BrowserTab, css, wait }
import ./window { bottom }

// Each arrow's name, as in "Van → Gulls".
pub fn arrow_names(tab: BrowserTab) -> List<Text> { tab.texts(css(".case .arrows b")) }

// All that each arrow's line says: its name, its standing, its figures and any remark.
pub fn arrow_lines(tab: BrowserTab) -> List<Text> { tab.texts(css(".case .arrows .line")) }

pub fn loose_ends(tab: BrowserTab) -> List<Text> { tab.texts(css(".case .loose-ends li")) }

pub fn turn_message(tab: BrowserTab) -> Text { tab.texts(css(".case [role=status]")).join("") }

// What these pairs' lines say at Saltings, after trials of the worms and then of the gulls.
pub const worms_to_gulls = "Worms → Gulls Shown more, 7 of 7 on, 0 of 7 off"
pub const worms_to_van = "Worms → Van Hinted more, 4 of 7 on, 0 of 7 off"
pub const gulls_to_van = "Gulls → Van Shown more, 7 of 7 on, 1 of 7 off"

// The arrows' lines are numbered from 1.
pub fn line_selector(line: Int) -> Text { ".arrows li:nth-child({line})" }

pub fn turn_button(line: Int) -> Text { css("{line_selector(line)} .turn") }

// Presses "Turn round" where it is, without scrolling to it as a click would. The button stays, and
// the rest of the page moves only if the lines above the button have grown or shrunk.
pub fn expect_to_turn_in_place(tab: BrowserTab, line: Int) {
  tab.focus(turn_button(line))
  wait(1s)
  (still, pressed, first) = (css(".board, .case h2"), css(":focus"), css(line_selector(1)))
  (before, was_at) = (tab.bounding_boxes(still), tab.bounding_box(pressed).y)
  lines_above = was_at - tab.bounding_box(first).y
  tab.press("enter")
  wait(100ms)
  is_at = tab.bounding_box(pressed).y
  expect (is_at - was_at).abs() <= 1.0
  if is_at - tab.bounding_box(first).y == lines_above { expect tab.bounding_boxes(still) == before }
}

// In pixels, between a message that has gone above its line and that line.
const message_gap = 4.0

// The message is in the window, and covers neither the line that was pressed nor any "Turn round"
// button. It's below the masthead too, unless it has gone above the line and doesn't fit between
// them.
pub fn expect_message_in_view(tab: BrowserTab, line: Int, window_height: Int) {
  (said, masthead) = (tab.bounding_box(css(".turn-message")), tab.bounding_box(css(".masthead")))
  expect said.y >= 0.0 and bottom(said) <= F64(window_height)
  expect not tab.bounding_boxes(css("{line_selector(line)}, .turn")).any(it => it.overlaps(said))

  pressed = tab.bounding_box(css(line_selector(line)))
  is_squeezed =
    bottom(said) <= pressed.y and pressed.y - bottom(masthead) < said.height + message_gap
  expect said.y >= bottom(masthead) or is_squeezed
}
