import test_tabs { BrowserTab, css, open_tab, wait }
import ../helpers/play { choose_remedy, finish, marked_days, pictured, run_trial }
import ../helpers/window { open_window }
import ../rules/factor { Factor }

with test_tabs

fn headline(tab: BrowserTab) -> Text { tab.texts(css("hgroup h2")).join("") }

fn lane(tab: BrowserTab, season: Str) -> List<List<Factor>> {
  marked_days(tab, selector: "[data-season={season}]")
}

test "the replay plays by itself, can be paused, and ends with the result" {
  tab = open_tab("/")
  choose_remedy(tab, "Ban the van")
  wait(1s)
  tab.click("Pause")
  wait(1m)
  expect tab.texts(css(".today")) == ["Week 1, Tuesday"]
  expect headline(tab) == "The same season, twice"

  tab.click("Play")
  wait(20s)
  expect headline(tab) == "No change: gulls on 108 days, either way"
  expect tab.texts(css(".score")) == List.filled(2, "Gulls on 108 of 182 days")

  tab.click("Play")
  expect tab.texts(css(".today")) == ["Week 1, Monday"]
}

test "picking the last day ends the replay, and the truth stays when an earlier one is picked" {
  tab = open_tab("/")
  choose_remedy(tab, "Sweep up the worms")
  wait(1s)
  expect not tab.is_visible(css("#reveal"))
  tab.press_in("Day to show", "end")
  expect headline(tab) == "Gull days fell from 108 to 11" and tab.is_visible(css("#reveal"))

  tab.press("home")
  tab.press("right")
  expect tab.texts(css(".today")) == ["Week 1, Tuesday"]
  expect tab.texts(css(".totals div:has(.tint-gulls) dd")) == ["1 → 0 of 2 days", "1 day changed"]
  expect headline(tab) == "Gull days fell from 108 to 11"
  expect tab.is_visible(css("#reveal")) and tab.is_visible("See the truth")
}

test "a remedy that backfires says so" {
  tab = open_tab("/")
  finish(tab, "Scatter worms")
  expect headline(tab).starts_with("Gull days rose from 108 to ")
}

test "the replay is of the season that was watched, and its figures agree with its marks" {
  tab = open_tab("/")
  run_trial(tab, :rain, true)
  watched = marked_days(tab)
  finish(tab, "Sweep up the worms")

  (untouched, remedied) = (lane(tab, "untouched"), lane(tab, "remedied"))
  expect untouched[..56] == watched[..56]
  for index, factor in Factor.all {
    (before, after) = (untouched.map(day => day.has(factor)), remedied.map(day => day.has(factor)))
    changed = List.filled_by(182, date => before[date] != after[date]).count(it => it)
    expect (changed == 0) == (factor is :rain | :mowing | :boats)
    expect tab.texts(css(".totals div:nth-child({index + 1}) dd")) == [
      "{before.count(it => it)} → {after.count(it => it)} of 182 days",
      if changed == 0 { "Every day the same" } else { "{changed} days changed" },
    ]
  }

  gull_days = remedied.count(day => day.has(:gulls))
  expect headline(tab) == "Gull days fell from 108 to {gull_days}"
  expect tab.texts(css(".score b")) == ["108", "{gull_days}"]

  tab.type("Day to show", "55")
  expect pictured(tab, selector: ".untouched") == untouched[55]
  expect pictured(tab, selector: ".remedied") == remedied[55]
}

test "for someone who asks for less motion, the replay waits at its end" {
  tab = open_window(1280, 800, wants_less_motion: true)
  choose_remedy(tab, "Sweep up the worms")
  expect headline(tab) == "Gull days fell from 108 to 11"
  expect tab.is_visible("Play")
}

test "the totals keep their height, from the shortest to the longest" {
  set_time_limit(2m)
  tab = open_tab("/")
  choose_remedy(tab, "Ban the van")
  for width in [320, 356, 360, 520, 1040, 1280] {
    tab.resize(width, 800)
    tab.type("Day to show", "0")
    at_first = tab.bounding_box(css(".totals")).height
    tab.type("Day to show", "181")
    expect tab.bounding_box(css(".totals")).height == at_first
  }
}
