// Where the message about a turn goes. Its words are tested in notice.tests and turn_round.tests.
import random
import test_tabs { BrowserTab, css, wait }
import ../helpers/play { draw_arrow, draw_arrows, purse, run_trial, run_trials }
import ../helpers/saves { load_any_case }
import ../helpers/window { bottom, open_window, press_middle, scroll_down }
import ../helpers/your_case {
  arrow_lines, arrow_names, expect_message_in_view, expect_to_turn_in_place, line_selector,
  turn_button, turn_message,
}
import ../rules/factor { Factor }

with test_tabs

// Scrolls until the line's button is `room` pixels above the foot of the window, if it can.
fn lower_to_foot(tab: BrowserTab, number: Int, window_height: Int, room: Int) {
  button = tab.bounding_box(turn_button(number))
  scroll_down(tab, bottom(button) - F64(window_height - room))
}

test "with its button at the foot of a small phone, a turned or refused line can still be read" {
  set_time_limit(2m)
  tab = open_window(360, 740, pointer: :finger)
  draw_arrows(tab, [(:worms, :van), (:worms, :gulls), (:gulls, :van)])
  for (number, name, start) in [
    (1, "Worms → Van", "Couldn't turn Worms → Van round."),
    (3, "Van → Gulls", "Turned Gulls → Van round."),
  ] {
    lower_to_foot(tab, number, 740, 2)
    _ = press_middle(tab, turn_button(number), :finger)
    expect turn_message(tab).starts_with(start)
    expect arrow_names(tab)[number - 1] == name
    expect 700.0 < bottom(tab.bounding_box(css("{line_selector(number)} b"))) <= 740.0
    expect_message_in_view(tab, number, 740)
  }
}

const windows = [(320, 480), (360, 740), (568, 320), (740, 360), (820, 1180), (1280, 800)]

test "whatever is turned, and wherever its line then goes, the message is in view and clear of it" {
  set_time_limit(2m)
  (width, height) = each(windows)
  var dice = random.new(width)
  tab = open_window(width, height)
  load_any_case(tab, edit dice, 13)
  for _ in 0..8 {
    number = dice.between(1, 13)
    lower_to_foot(tab, number, height, dice.between(1, 150))
    _ = press_middle(tab, turn_button(number), :mouse)
    expect_message_in_view(tab, number, height)
    lower_to_foot(tab, number, height, dice.between(1, height - 100))
    expect_message_in_view(tab, number, height)
  }
}

// The first arrow has the longest remark, and would make the longest loop.
test "the longest refusal is clear of the longest line, at every height in the window" {
  set_time_limit(2m)
  (width, height) = each(windows[..4].list())
  tab = open_window(width, height)
  run_trials(tab, :rain)
  draw_arrows(tab, [(:rain, :gulls)])
  draw_arrows(tab, List.filled_by(5, place => (Factor.all[place], Factor.all[place + 1])))
  tab.click("Turn round Rain → Gulls")
  for room in 1..260 by 12 {
    lower_to_foot(tab, 1, height, room)
    expect_message_in_view(tab, 1, height)
  }
}

test "the message keeps clear as a week plays, and as the window gets shorter" {
  set_time_limit(2m)
  tab = open_window(360, 900)
  draw_arrows(tab, [(:gulls, :worms), (:worms, :van), (:rain, :boats), (:rain, :mowing)])
  run_trial(tab, :worms, true)
  lower_to_foot(tab, 1, 900, 120)
  tab.click("Turn round Gulls → Worms")
  for height in [860, 820, 790] {
    tab.resize(360, height)
    wait(50ms)
    expect_message_in_view(tab, 1, height)
  }

  tab.click("Force off, £250")
  lower_to_foot(tab, 2, 790, 80)
  for _ in 0..2 { _ = press_middle(tab, turn_button(2), :mouse) }
  for _ in 0..8 {
    wait(320ms)
    expect_message_in_view(tab, 2, 790)
  }
}

test "a message that has been lifted doesn't hide a line that the keyboard goes back to" {
  set_time_limit(2m)
  tab = open_window(360, 740)
  draw_arrows(tab, [(:worms, :gulls), (:gulls, :van), (:worms, :van), (:rain, :boats)])
  lower_to_foot(tab, 3, 740, 60)
  _ = press_middle(tab, turn_button(3), :mouse)
  for _ in 0..5 {
    tab.press("shift+tab")
    wait(50ms)
    expect not tab.bounding_box(css(":focus")).overlaps(tab.bounding_box(css(".turn-message")))
  }
}

test "in a window too short for both, the message stays in view and leaves the arrow's name" {
  set_time_limit(2m)
  tab = open_window(320, 200)
  draw_arrows(tab, [(:worms, :van), (:worms, :gulls), (:gulls, :van)])
  lower_to_foot(tab, 1, 200, 110)
  _ = press_middle(tab, turn_button(1), :mouse)
  said = tab.bounding_box(css(".turn-message"))
  expect said.y >= bottom(tab.bounding_box(css("{line_selector(1)} b"))) and bottom(said) <= 200.0
}

// The first arrow would make the longest loop, and the last leaves the longest hint by the diagram.
test "the message is in view, even when the button is at the very foot of the window" {
  set_time_limit(2m)
  (width, height) = each((320, 480), (360, 740), (740, 360), (1280, 800))
  tab = open_window(width, height)
  draw_arrow(tab, :rain, :gulls)
  for place in reverse 1..6 { draw_arrow(tab, Factor.all[place - 1], Factor.all[place]) }

  for (line, arrow, start) in [(1, "Rain → Gulls", "Couldn't turn"), (2, "Van → Gulls", "Turned")] {
    button = "Turn round {arrow}"
    tab.focus(button)
    tab.scroll_by(button, 0, bottom(tab.bounding_box(button)) - F64(height) + 2.0)
    wait(1s)
    expect bottom(tab.bounding_box(button)) > F64(height) - 4.0
    expect_to_turn_in_place(tab, line)
    expect_message_in_view(tab, line, height)
    expect turn_message(tab).starts_with("{start} {arrow} round.")
  }

  // The words don't hide a line that the keyboard goes on to.
  for _ in 0..8 {
    tab.press("tab")
    expect not tab.bounding_box(css(":focus")).overlaps(tab.bounding_box(css(".turn-message")))
  }
}

test "on a phone, an arrow is turned while a week plays, and the page says so without scrolling" {
  tab = open_window(360, 740)
  draw_arrow(tab, :van, :gulls)
  tab.click("Watch a week, £20")
  expect_to_turn_in_place(tab, 1)
  expect_message_in_view(tab, 1, 740)
  expect arrow_lines(tab) == ["Gulls → Van Untested"]
    and turn_message(tab) == "Turned Van → Gulls round."
  expect tab.is_disabled("Watch a week, £20")

  wait(3s)
  expect tab.texts(css("figcaption b")) == ["Week 9, Sunday"] and purse(tab) == ["£2,380", "17"]
  expect arrow_lines(tab) == ["Gulls → Van Untested"]
}
