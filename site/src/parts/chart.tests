// Picking a day on "The log" and on "Both logs", and scrolling past them.
import test_tabs { BrowserTab, css, wait }
import ../helpers { choose_remedy, open_phone, scrolled }

with test_tabs

const plot = css(".plot")

fn day_shown(tab: BrowserTab) -> Text { tab.attribute("Day to show", "aria-valuetext") else "" }

// How far across the chart the middle of a day is.
fn across(tab: BrowserTab, date: Int) -> F64 {
  (F64(date) + 0.5) * tab.bounding_box(plot).width / 182.0
}

// Puts a finger on a day, half way down the chart, slides it by so many pixels, and lifts it.
fn swipe(tab: BrowserTab, date: Int, right: F64, down: F64) {
  (x, y) = (across(tab, date), tab.bounding_box(plot).height / 2.0)
  tab.finger_down(plot, x, y)
  tab.finger_move(plot, x + right, y + down)
  tab.finger_up()
}

fn expect_to_scroll(tab: BrowserTab, date: Int, right: F64, down: F64) {
  before = scrolled(tab)
  swipe(tab, date, right, down)
  expect scrolled(tab) != before
}

test "swiping up past either chart scrolls the page, and leaves the day and the replay alone" {
  set_time_limit(2m)
  tab = open_phone()
  expect_to_scroll(tab, 17, 0, -150)
  expect tab.texts(css("figcaption b")) == ["Week 8, Sunday"]

  choose_remedy(tab, "Sweep up the worms")
  wait(1s)
  expect_to_scroll(tab, 91, 0, -150)
  wait(20s)
  expect tab.is_visible(css("#reveal"))

  expect_to_scroll(tab, 91, 0, -150)
  expect tab.texts(css(".today")) == ["Week 26, Sunday"]
  expect tab.texts(css(".totals div:last-child b")) == ["108 → 11"]
}
