// Where the case puts what it says of a turn.
import test_tabs { BoundingBox, BrowserTab, css }
import ../helpers { draw_arrows, open_window, press_middle, scroll_down }

with test_tabs

fn bottom(place: BoundingBox) -> F64 { place.y + place.height }

// Lines are numbered from 1.
fn line(number: Int) -> Text { ".arrows li:nth-child({number})" }

// Scrolls until the line's button is `room` pixels above the foot of the window, if it can.
fn lower_to_foot(tab: BrowserTab, number: Int, window_height: Int, room: Int) {
  button = tab.bounding_box(css("{line(number)} .turn"))
  scroll_down(tab, bottom(button) - F64(window_height - room))
}

fn expect_clear_report(tab: BrowserTab, pressed: Int, window_height: Int) {
  said = tab.bounding_box(css(".report"))
  expect said.y >= 0.0 and bottom(said) <= F64(window_height)
  expect not tab.bounding_boxes(css("{line(pressed)}, .turn")).any(other => other.overlaps(said))
}

test "with its button at the foot of a small phone, a turned or refused line can still be read" {
  set_time_limit(2m)
  tab = open_window(360, 740, :finger)
  draw_arrows(tab, [(:worms, :van), (:worms, :gulls), (:gulls, :van)])
  for (number, name, start) in [
    (1, "Worms → Van", "Couldn't turn Worms → Van round."),
    (3, "Van → Gulls", "Turned Gulls → Van round."),
  ] {
    lower_to_foot(tab, number, 740, 2)
    _ = press_middle(tab, css("{line(number)} .turn"), :finger)
    expect tab.texts(css(".report"))[0].starts_with(start)
    expect tab.texts(css("{line(number)} b")) == [name]
    expect 700.0 < bottom(tab.bounding_box(css("{line(number)} b"))) <= 740.0
    expect_clear_report(tab, number, 740)
  }
}
