// What stays where it is in the window, as the study changes round it.
import test_tabs { BrowserTab, css, open_tab, wait }
import ../helpers { Pointer, Spot, draw_arrows, middle_of, open_phone, press_spot, scroll_to_foot }

with test_tabs

fn arrows(tab: BrowserTab) -> List<Text> { tab.texts(css(".case .arrows b")) }

// Lines are numbered from 1.
fn turn_button(line: Int) -> Text { css(".arrows li:nth-child({line}) .turn") }

fn open_window(width: Int, height: Int, pointer: Pointer) -> BrowserTab {
  if pointer == :finger { return open_phone(width: width, height: height) }
  tab = open_tab("/")
  tab.resize(width, height)
  tab
}

fn expect_to_stay(tab: BrowserTab, line: Int, spot: Spot) {
  now = middle_of(tab, turn_button(line))
  expect (now.x - spot.x).abs() <= 1.0 and (now.y - spot.y).abs() <= 1.0
}

test "a turn that gives a line above it a remark leaves its button in place for a second press" {
  set_time_limit(2m)
  (width, height, pointer) = each((390, 844, Pointer.finger), (1280, 800, Pointer.mouse))
  tab = open_window(width, height, pointer)
  draw_arrows(tab, [(:worms, :van), (:rain, :worms), (:van, :gulls), (:worms, :gulls)])
  scroll_to_foot(tab)
  (drawn, spot) = (arrows(tab), middle_of(tab, "Turn round Van → Gulls"))
  for pause in [700ms, 10s] {
    press_spot(tab, spot, pointer)
    expect arrows(tab)[2] == "Gulls → Van"
    expect tab.texts(css(".arrows li:first-child .remark"))
      == ["It may not be direct, as you also have Worms → Gulls → Van."]
    expect_to_stay(tab, 3, spot)

    wait(pause)
    press_spot(tab, spot, pointer)
    expect arrows(tab) == drawn and tab.texts(css(".report")) == ["Turned Gulls → Van round."]
    wait(1s)
  }
}

fn expect_two_presses_to_undo(tab: BrowserTab, line: Int, pointer: Pointer) {
  scroll_to_foot(tab)
  (drawn, spot) = (arrows(tab), middle_of(tab, turn_button(line)))
  press_spot(tab, spot, pointer)
  expect arrows(tab) != drawn
  wait(700ms)
  press_spot(tab, spot, pointer)
  expect arrows(tab) == drawn
}

test "two presses on the last line of a small phone leave the arrows as drawn" {
  set_time_limit(2m)
  tab = open_window(360, 740, :finger)
  draw_arrows(tab, [(:rain, :van), (:rain, :worms), (:gulls, :van), (:gulls, :worms)])
  expect_two_presses_to_undo(tab, 4, :finger)
}

test "so do two presses that move two remarks, even if the whole page fits in the window" {
  set_time_limit(2m)
  tab = open_window(1280, each(800, 1600), :mouse)
  draw_arrows(tab, [(:worms, :van), (:mowing, :van), (:rain, :worms), (:van, :gulls)])
  draw_arrows(tab, [(:worms, :gulls), (:mowing, :gulls)])
  expect_two_presses_to_undo(tab, 4, :mouse)
}
