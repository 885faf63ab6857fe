// Picking a day on "The log" and on "Both logs", and scrolling past them.
import random
import test_tabs { BrowserTab, css, open_tab, wait }
import ../helpers/play { choose_remedy, marked_days, pictured, run_trial }
import ../helpers/window { open_window, scrolled, slide_finger }
import ../rules/factor { Factor }

with test_tabs

const plot = css(".plot")

fn day_shown(tab: BrowserTab) -> Text { tab.attribute("Day to show", "aria-valuetext") else "" }

fn total(tab: BrowserTab, factor: Factor) -> Text {
  tab.texts(css(".totals div:has(.tint-{factor.name}) dd"))[0]
}

// How far across the chart the middle of a day is.
fn across(tab: BrowserTab, date: Int) -> F64 {
  (F64(date) + 0.5) * tab.bounding_box(plot).width / 182.0
}

// Slides a finger by so many pixels from a day, half way down the chart.
fn swipe(tab: BrowserTab, date: Int, right: F64, down: F64) {
  place = tab.bounding_box(plot)
  slide_finger(tab, place.x + across(tab, date), place.y + place.height / 2.0, right, down)
  tab.finger_up()
}

fn expect_to_scroll(tab: BrowserTab, date: Int, right: F64, down: F64) {
  before = scrolled(tab)
  swipe(tab, date, right, down)
  expect scrolled(tab) != before
}

test "swiping up past either chart scrolls the page, and leaves the day and the replay alone" {
  set_time_limit(2m)
  tab = open_window(390, 844, pointer: :finger)
  expect_to_scroll(tab, 17, 0, -150)
  expect tab.texts(css("figcaption b")) == ["Week 8, Sunday"]

  choose_remedy(tab, "Sweep up the worms")
  wait(1s)
  expect_to_scroll(tab, 91, 0, -150)
  wait(20s)
  expect tab.is_visible(css("#reveal"))

  expect_to_scroll(tab, 91, 0, -150)
  expect tab.texts(css(".today")) == ["Week 26, Sunday"]
  expect total(tab, :gulls) == "108 → 11 of 182 days"
}

type Screen = study | replay | ending

fn open_screen(screen: Screen, width: Int, height: Int) -> BrowserTab {
  tab = open_window(width, height, pointer: :finger)
  if screen != :study { choose_remedy(tab, "Sweep up the worms") }
  if screen == :ending { tab.click("Skip to the end") }
  tab
}

// The page's clock stands still between waits, so a replay that's playing stays on its day.
test "no swipe that scrolls changes what the page says, wherever it begins and however it slants" {
  set_time_limit(2m)
  screen = each(Screen.all)
  (width, height) = each((390, 844), (820, 780))
  tab = open_screen(screen, width, height)
  at_first = tab.screen()
  var dice = random.new(width + Int(screen))
  for round in 0..10 {
    (chart, before) = (tab.bounding_box(plot), scrolled(tab))
    x = chart.x + dice.float() * chart.width * if round < 4 { 0.3 } else { 1.0 }

    // Every other swipe begins on the chart, and goes back the way that the last one came.
    (y, down) = if round % 2 == 0 {
      (F64(dice.between(200, 500)), -F64(dice.between(60, 140)))
    } else {
      (chart.y + dice.float() * chart.height / 2.0, F64(dice.between(30, 60)))
    }

    slant = dice.float() * if x < chart.x + chart.width / 2.0 { 0.9 } else { -0.9 }
    slide_finger(tab, x, y, down.abs() * slant, down)
    tab.finger_up()
    expect scrolled(tab) != before and tab.screen() == at_first
  }
}

test "neither the wheel nor a touch that the browser takes away changes what the page says" {
  set_time_limit(2m)
  tab = open_screen(each(Screen.all), 390, 1000)
  at_first = tab.screen()
  tab.finger_down(plot, 30, 60)
  expect tab.screen() == at_first
  tab.cancel_touch()
  tab.focus("Day to show")
  tab.scroll_by(plot, 0, 100)
  expect tab.screen() == at_first
}

test "a tap picks the day under the finger, a sideways drag follows it, and the keys go on" {
  set_time_limit(2m)
  tab = open_screen(:ending, 390, 844)
  tab.finger_down(plot, across(tab, 91), 60)
  tab.finger_up()
  expect day_shown(tab) == "Week 14, Monday"

  // Once it's a drag, the finger can come back to where it began.
  tab.finger_down(plot, across(tab, 120), 60)
  tab.finger_move(plot, across(tab, 150), 70)
  expect day_shown(tab) == "Week 22, Thursday"
  tab.finger_move(plot, across(tab, 121), 20)
  expect day_shown(tab) == "Week 18, Wednesday"
  tab.finger_move(plot, -10, 60)
  tab.finger_up()
  expect day_shown(tab) == "Week 1, Monday"
  expect total(tab, :boats) == "1 → 1 of 1 day" and total(tab, :gulls) == "0 → 0 of 1 day"
  tab.press("right")
  expect day_shown(tab) == "Week 1, Tuesday" and total(tab, :gulls) == "1 → 0 of 2 days"
}

test "the mouse picks a day only while its button is down, and never one that's still to come" {
  tab = open_tab("/")
  tab.point_at(plot, across(tab, 10), 60)
  expect day_shown(tab) == "Week 8, Sunday"
  tab.pointer_down()
  expect day_shown(tab) == "Week 2, Thursday"
  tab.point_at(plot, across(tab, 100), 60)
  expect day_shown(tab) == "Week 8, Sunday"
  tab.point_at(plot, across(tab, 11), -40)
  tab.pointer_up()
  tab.point_at(plot, across(tab, 30), 60)
  expect day_shown(tab) == "Week 2, Friday"
  tab.press("left")
  expect day_shown(tab) == "Week 2, Thursday"
}

test "pressing on the log picks the day that's under the pointer" {
  tab = open_tab("/")
  day_width = tab.bounding_box(css(".lanes[data-factor=worms]")).width / 182.0
  for (date, caption) in [
    (1.5, "Week 1, Tuesday"), (30.5, "Week 5, Wednesday"), (54.5, "Week 8, Saturday"),
  ] {
    tab.point_at(plot, date * day_width, 60)
    tab.pointer_down()
    tab.pointer_up()
    expect tab.texts(css("figcaption b")) == [caption]
  }
}

test "picking a day in the log shows it in the picture" {
  tab = open_tab("/")
  for (date, caption) in [
    (0, "Week 1, Monday"), (9, "Week 2, Wednesday"), (40, "Week 6, Saturday"),
  ] {
    tab.type("Day to show", "{date}")
    expect tab.texts(css("figcaption b")) == [caption]
    expect pictured(tab) == marked_days(tab)[date]
  }
}

test "a day that's picked while a week plays stays in the picture, until the next week is bought" {
  tab = open_tab("/")
  tab.click("Force on, £100")
  wait(500ms)
  tab.type("Day to show", "9")
  wait(3s)
  expect tab.texts(css("figcaption")) == ["Week 2, Wednesday · watched"]
  expect tab.texts(css(".forced tbody tr:has(.tint-gulls) td"))[1] == "5 of 7"
  run_trial(tab, :van, false)
  expect tab.texts(css("figcaption")) == ["Week 10, Sunday · van forced off"]
}

test "a tap where there are no days yet picks none, and a finger that drags there picks the latest" {
  set_time_limit(2m)
  tab = open_window(390, 844, pointer: :finger)
  tab.type("Day to show", "9")
  width = tab.bounding_box(plot).width
  tab.finger_down(plot, width * 0.75, 60)
  tab.finger_up()
  expect tab.texts(css("figcaption")) == ["Week 2, Wednesday · watched"]
  tab.finger_down(plot, width * 0.1, 60)
  tab.finger_move(plot, width * 0.75, 60)
  tab.finger_up()
  expect tab.texts(css("figcaption")) == ["Week 8, Sunday · watched"]
}
