// What stays where it is in the window: a pressed "Turn round" button, and otherwise the diagram
// and the buying buttons. The last tests are of what a resize leaves.
import random
import test_tabs { BrowserTab, css, open_tab, wait }
import ../../helpers/play { draw_arrow, draw_arrows, node, run_trial, run_trials }
import ../../helpers/saves { load_any_case }
import ../../helpers/window {
  Pointer, Spot, is_in_view, middle_of, open_window, places, press_again, press_middle, scroll_down,
  scroll_to_foot, scrolled,
}
import ../../helpers/your_case {
  arrow_names, expect_message_in_view, expect_to_turn_in_place, loose_ends, turn_button,
  turn_message,
}
import ../../rules/factor { Factor }

with test_tabs

fn expect_to_stay(tab: BrowserTab, line: Int, spot: Spot) {
  now = middle_of(tab, turn_button(line))
  expect (now.x - spot.x).abs() <= 1.0 and (now.y - spot.y).abs() <= 1.0
}

test "a turn that gives a line above it a remark leaves its button in place for a second press" {
  set_time_limit(2m)
  (width, height, pointer) = each((390, 844, Pointer.finger), (1280, 800, Pointer.mouse))
  tab = open_window(width, height, pointer: pointer)
  draw_arrows(tab, [(:worms, :van), (:rain, :worms), (:van, :gulls), (:worms, :gulls)])
  scroll_to_foot(tab)
  drawn = arrow_names(tab)
  for delay in [700ms, 10s] {
    spot = press_middle(tab, "Turn round Van → Gulls", pointer)
    expect arrow_names(tab)[2] == "Gulls → Van"
    expect tab.texts(css(".arrows li:first-child .remark"))
      == ["It may not be direct, as you also have Worms → Gulls → Van."]
    expect_to_stay(tab, 3, spot)

    wait(delay)
    press_again(tab, spot, pointer)
    expect arrow_names(tab) == drawn and turn_message(tab) == "Turned Gulls → Van round."
    wait(1s)
  }
}

fn expect_two_presses_to_undo(tab: BrowserTab, line: Int, pointer: Pointer) {
  scroll_to_foot(tab)
  drawn = arrow_names(tab)
  spot = press_middle(tab, turn_button(line), pointer)
  expect arrow_names(tab) != drawn
  wait(700ms)
  press_again(tab, spot, pointer)
  expect arrow_names(tab) == drawn
}

test "two presses on the last line of a small phone leave the arrows as drawn" {
  set_time_limit(2m)
  tab = open_window(360, 740, pointer: :finger)
  draw_arrows(tab, [(:rain, :van), (:rain, :worms), (:gulls, :van), (:gulls, :worms)])
  expect_two_presses_to_undo(tab, 4, :finger)
}

test "two presses that move two remarks leave the arrows as drawn, even if the page can't scroll" {
  set_time_limit(2m)
  tab = open_window(1280, each(800, 1600))
  draw_arrows(tab, [(:worms, :van), (:mowing, :van), (:rain, :worms), (:van, :gulls)])
  draw_arrows(tab, [(:worms, :gulls), (:mowing, :gulls)])
  expect_two_presses_to_undo(tab, 4, :mouse)
}

// The page can't scroll in the tallest, and can only scroll a little in the one before.
const windows = [
  (320, 480), (390, 844), (740, 360), (820, 1180), (1280, 800), (1280, 1500), (1280, 2200),
]

test "any turn, made or refused, leaves its button where it was, and a second press undoes it" {
  set_time_limit(2m)
  (width, height) = each(windows)
  var dice = random.new(width + height), made = 0
  tab = open_window(width, height)
  load_any_case(tab, edit dice, 9)
  for _ in 0..12 {
    line = dice.between(1, 9)
    scroll_down(tab, middle_of(tab, turn_button(line)).y - F64(dice.between(80, height - 20)))
    drawn = arrow_names(tab)
    spot = press_middle(tab, turn_button(line), :mouse)
    for press in 1..=dice.between(2, 3) {
      if press > 1 { press_again(tab, spot, :mouse) }
      wait(Duration.from_ms(dice.below(300)))
      expect_to_stay(tab, line, spot)
      if press == 2 { expect arrow_names(tab) == drawn }
    }

    if arrow_names(tab) != drawn { made += 1 }
  }

  expect made > 0
}

// As the week's days come, the lines above get figures, and the tables above those fill up.
test "a turn's button stays where it is while a week plays between two presses" {
  set_time_limit(2m)
  (width, height) = each((390, 844), (740, 360), (820, 2400))
  tab = open_window(width, height)
  draw_arrows(tab, [(:worms, :van), (:worms, :gulls), (:worms, :boats), (:rain, :mowing)])
  run_trial(tab, :worms, true)
  tab.click("Force off, £250")
  scroll_to_foot(tab)
  drawn = arrow_names(tab)
  spot = press_middle(tab, turn_button(4), :mouse)
  for _ in 0..8 {
    wait(320ms)
    expect_to_stay(tab, 4, spot)
  }

  press_again(tab, spot, :mouse)
  expect arrow_names(tab) == drawn
}

test "once the player draws or rubs out, it's the diagram and the buying buttons that stay again" {
  set_time_limit(2m)
  tab = open_window(1280, 1100, pointer: :finger)
  draw_arrows(tab, [(:worms, :van), (:gulls, :van), (:rain, :mowing)])
  scroll_to_foot(tab)
  tab.tap(turn_button(3))
  var before = places(tab)

  // A finger that drags doesn't take the focus off the button.
  tab.finger_down(node(:worms), 30, 30)
  tab.finger_move(node(:gulls), 30, 30)
  tab.finger_up()
  expect tab.count(css(".remark")) == 1 and places(tab) == before

  tab.tap(turn_button(3))
  before = places(tab)
  tab.press_in("Rub out Worms → Gulls", "enter")
  expect tab.count(css(".remark")) == 0 and places(tab) == before
}

test "room that was left above the arrows goes with the next change" {
  set_time_limit(2m)
  tab = open_window(1280, 1600)
  draw_arrows(tab, [(:worms, :van), (:gulls, :van), (:worms, :gulls)])
  first_line = middle_of(tab, turn_button(1))
  spot = press_middle(tab, turn_button(2), :mouse)
  expect_to_stay(tab, 2, spot)
  expect middle_of(tab, turn_button(1)).y > first_line.y + 10.0
  draw_arrows(tab, [(:rain, :boats)])
  expect_to_stay(tab, 1, first_line)
}

test "a turn that shortens the case at the foot of the page doesn't scroll it" {
  set_time_limit(2m)
  (width, height) = each((360, 740), (1280, 800))
  tab = open_window(width, height)
  run_trials(tab, :worms)
  draw_arrow(tab, :gulls, :worms)
  draw_arrow(tab, :gulls, :van)
  for (arrow, left) in [("Gulls → Worms", 0), ("Worms → Gulls", 2), ("Gulls → Worms", 0)] {
    tab.scroll_by(css(".case"), 0, 3000)
    expect arrow_names(tab)[0] == arrow
    expect_to_turn_in_place(tab, 1)
    expect_message_in_view(tab, 1, height)
    expect loose_ends(tab).size == left
  }
}

fn expect_no_move(tab: BrowserTab, change: fn()) {
  tab.scroll_by(css(".case"), 0, 3000)
  wait(1s)
  (before, lines) = (places(tab), tab.texts(css(".case .lists")))
  change()
  wait(1s)
  expect tab.texts(css(".case .lists")) != lines
  expect places(tab) == before
}

// At the foot of the page, a panel that got shorter would pull all that's above it down the window.
test "lines that come and go move neither the diagram nor the buying buttons" {
  set_time_limit(2m)
  (width, height) = each((390, 844), (1280, 800), (1280, 1300))
  tab = open_window(width, height)
  run_trial(tab, :worms, true)
  tab.click("Force off, £250")
  at_first = places(tab)
  wait(3s)
  expect loose_ends(tab).size == 2 and places(tab) == at_first

  // The other tab draws, so that nothing but the lines can move this one.
  other = open_tab("/")
  drawn = [(Factor.worms, Factor.gulls), (Factor.gulls, Factor.van), (Factor.worms, Factor.van)]
  for (from, to) in drawn { expect_no_move(tab, () => draw_arrow(other, from, to)) }

  for arrow in ["Worms → Gulls", "Gulls → Worms"] {
    expect_no_move(tab, () => other.click("Turn round {arrow}"))
  }

  for (from, to) in drawn {
    expect_no_move(tab, () => other.press_in("Rub out {from.label} → {to.label}", "enter"))
  }
}

test "rubbing out an arrow at the foot of the page leaves the diagram under the player's hand" {
  set_time_limit(2m)
  (width, height) = each((390, 844), (1280, 800))
  tab = open_window(width, height)
  for effect in [Factor.gulls, Factor.worms, Factor.van] { draw_arrow(tab, :rain, effect) }
  expect_no_move(tab, () => tab.click("Rub out Rain → Worms"))
  expect_no_move(tab, () => tab.press_in("Rub out Rain → Van", "enter"))

  // No more room is kept than the window needed.
  tab.scroll_by(css(".case"), 0, 3000)
  expect is_in_view(tab, ".case", height)
}

const usual_margin = 32.0

fn room_below_case(tab: BrowserTab, window_height: Int) -> F64 {
  place = tab.bounding_box(css(".case"))
  F64(window_height) - place.y - place.height
}

test "widening the window after an arrow is drawn or turned leaves the whole case in view" {
  set_time_limit(2m)
  (narrow, wide) = each(((640, 800), (1280, 800)), ((820, 1180), (1180, 820)))
  tab = open_window(narrow.0, narrow.1)
  scroll_to_foot(tab)
  draw_arrows(tab, [(:van, :gulls)])
  if each(false, true) { tab.click("Turn round Van → Gulls") }
  tab.resize(wide.0, wide.1)
  wait(100ms)
  expect (room_below_case(tab, wide.1) - usual_margin).abs() <= 1.0
  expect tab.bounding_box(css(".case")).y > 60.0

  // Nor does the next change bring the blank back.
  before = places(tab)
  draw_arrows(tab, [(:worms, :gulls)])
  expect places(tab) == before
}

test "after any change and then any resize, the page ends at the usual margin, or fits the window" {
  set_time_limit(2m)
  var dice = random.new(each(1..=3))
  tab = open_window(390, 844)
  load_any_case(tab, edit dice, 12)
  var size = 1
  for _ in 0..8 {
    line = dice.below(arrow_names(tab).size)
    scroll_to_foot(tab)
    match dice.below(3) {
      0 => tab.press_in("Rub out {arrow_names(tab)[line]}", "enter")
      1 => tab.click(turn_button(line + 1))
      else => tab.press_in("Watch a week, £20", "enter")
    }

    size = (size + dice.between(1, windows.size - 1)) % windows.size
    (width, height) = windows[size]
    tab.resize(width, height)
    wait(400ms)
    for _ in 0..2 {
      expect room_below_case(tab, height) <= usual_margin + 1.0 or scrolled(tab) == 0.0
      scroll_to_foot(tab)
    }
  }
}
