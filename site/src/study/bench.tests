import test_tabs { BrowserTab, css, open_tab, role, wait }
import ../helpers/play { marked_days, pictured, purse, run_trial, watch_week }
import ../helpers/saves { open_airfield }
import ../helpers/window { open_window }
import ../rules/factor { Factor }

with test_tabs

fn cells(tab: BrowserTab, source: Str, row: Int) -> List<Text> {
  tab.texts(css(".source.{source} tbody tr:nth-child({row}) td"))
}

fn column(tab: BrowserTab, source: Str, number: Int) -> List<Text> {
  tab.texts(css(".source.{source} tbody td:nth-child({number})"))
}

test "the opening counts seem to blame the van, and there are no forced days yet" {
  tab = open_tab("/")
  expect tab.texts(css(".source.watched th")) == ["How often", "With van", "Without", "Gap"]
  expect cells(tab, "watched", 1) == ["Gulls", "34 of 36", "1 of 20", "▲ More"]
  expect cells(tab, "forced", 1) == ["Gulls", "no days", "no days", "–"]
}

test "another suspect has counts of its own" {
  tab = open_tab("/")
  tab.click(role(:tab, "Rain"))
  expect cells(tab, "watched", 1) == ["Gulls", "22 of 26", "13 of 30", "▲ More"]
}

test "a trial fills only the forced table, and a watched week only the other" {
  tab = open_tab("/")
  run_trial(tab, :van, true)
  run_trial(tab, :van, false)
  expect cells(tab, "watched", 1) == ["Gulls", "34 of 36", "1 of 20", "▲ More"]
  forced = cells(tab, "forced", 1)
  expect forced[1].ends_with(" of 7") and forced[2].ends_with(" of 7") and forced[3] == "Unclear"

  watch_week(tab)
  expect cells(tab, "forced", 1) == forced
  expect cells(tab, "watched", 1) != ["Gulls", "34 of 36", "1 of 20", "▲ More"]
  expect purse(tab) == ["£2,180", "15"]
}

// Works out a cell's text from the days' marks.
fn share(days: [List<Factor>], effect: Factor) -> Text {
  if days.is_empty() { "no days" } else { "{days.count(day => day.has(effect))} of {days.size}" }
}

test "every figure agrees with a count of the marks in the log, with and without a filter" {
  tab = open_tab("/")
  run_trial(tab, :mowing, false)
  run_trial(tab, :van, true)
  watch_week(tab)
  run_trial(tab, :mowing, true)
  run_trial(tab, :mowing, false)
  days = marked_days(tab)

  watched = days[..56] + days[70..77]
  forced_off = days[56..63] + days[84..91]
  expect_counts(tab, watched, days[77..84], forced_off)

  tab.type("Count", "only days with no rain")
  expect_counts(tab, dry(watched), dry(days[77..84]), dry(forced_off))
}

fn dry(days: [List<Factor>]) -> List<List<Factor>> { days.filter(day => not day.has(:rain)) }

fn expect_counts(
  tab: BrowserTab,
  watched: [List<Factor>],
  forced_on: [List<Factor>],
  forced_off: [List<Factor>],
) {
  mown = watched.filter(day => day.has(:mowing))
  unmown = watched.filter(day => not day.has(:mowing))
  for index, effect in [Factor.gulls, Factor.van, Factor.boats, Factor.worms, Factor.rain] {
    expect cells(tab, "watched", index + 1)[..3]
      == [effect.label, share(mown, effect), share(unmown, effect)]
    expect cells(tab, "forced", index + 1)[..3]
      == [effect.label, share(forced_on, effect), share(forced_off, effect)]
  }
}

test "every suspect's tables agree with the marks in the log, under every filter" {
  set_time_limit(2m)
  suspect = each(Factor.all)
  tab = open_tab("/")
  run_trial(tab, suspect, false)
  run_trial(tab, suspect, true)
  days = marked_days(tab)
  effects = Factor.all.reversed().filter(factor => factor != suspect)
  for third in effects {
    for is_on in [true, false] {
      tab.type("Count", "only days with {if is_on { "" } else { "no " }}{third.name}")
      watched = days[..56].filter(day => day.has(third) == is_on)
      seen = watched.filter(day => day.has(suspect))
      unseen = watched.filter(day => not day.has(suspect))
      forced_on = days[63..70].filter(day => day.has(third) == is_on)
      forced_off = days[56..63].filter(day => day.has(third) == is_on)
      expect column(tab, "watched", 2) == effects.map(effect => share(seen, effect))
      expect column(tab, "watched", 3) == effects.map(effect => share(unseen, effect))
      expect column(tab, "forced", 2) == effects.map(effect => share(forced_on, effect))
      expect column(tab, "forced", 3) == effects.map(effect => share(forced_off, effect))
    }
  }

  expect column(tab, "forced", 1) == effects.map(effect => "{effect.label}")
  expect tab.texts(css(".source.forced th")) == ["How often", "Forced on", "Forced off", "Gap"]
}

test "a filter is dropped when the suspect changes" {
  tab = open_tab("/")
  tab.type("Count", "only days with no rain")
  tab.click(role(:tab, "Rain"))
  expect tab.value("Count") == ""
  expect cells(tab, "watched", 1) == ["Gulls", "22 of 26", "13 of 30", "▲ More"]
}

test "a week plays out a day at a time, and a double click buys only one" {
  tab = open_tab("/")
  tab.type("Day to show", "3")
  tab.double_click("Force off, £100")
  expect tab.texts(css("figcaption")) == ["Week 9, Monday · van forced off"]
  expect cells(tab, "forced", 1)[2].ends_with(" of 1")

  wait(3s)
  expect tab.texts(css("figcaption")) == ["Week 9, Sunday · van forced off"]
  expect not pictured(tab).has(:van)
  expect tab.texts(css(".weeks .forced")) == ["off"]
  expect purse(tab) == ["£2,300", "17"]
}

test "after one trial, the player is told to force the suspect the other way" {
  tab = open_tab("/")
  run_trial(tab, :boats, false)
  expect tab.is_visible("Force it on too, to compare.")
  run_trial(tab, :boats, true)
  expect tab.is_visible("What follows from the boats?")
}

test "a bar is as long as its share of the days" {
  tab = open_tab("/")
  row = ".watched tbody tr:nth-child(1)"
  expect tab.attribute(css("{row} td:nth-child(2) .bar"), "style") == "width: 94%;"
  expect tab.attribute(css("{row} td:nth-child(3) .bar"), "style") == "width: 5%;"
}

test "each size and direction of gap has its own word" {
  tab = open_tab("/")
  gaps = css(".source.watched td:nth-child(4)")
  expect tab.texts(gaps) == ["▲ More", "▽ Less?", "▲ More", "▲ More", "△ More?"]
  tab.click(role(:tab, "Worms"))
  expect cells(tab, "watched", 3) == ["Boats", "15 of 36", "16 of 20", "▼ Less"]
}

// Three of these 27 days had gulls, so luck would put them on the van's one day one time in nine.
test "a single day doesn't convict the van" {
  tab = open_airfield(723)
  tab.type("Count", "only days with no mowing")
  expect cells(tab, "watched", 1) == ["Gulls", "1 of 1", "2 of 26", "Unclear"]
}

test "a bar and a gap's word go by the filtered days alone" {
  tab = open_tab("/")
  tab.type("Count", "only days with no gulls")
  expect cells(tab, "watched", 1) == ["Gulls", "0 of 2", "0 of 19", "Unclear"]
  tab.type("Count", "only days with gulls")
  expect cells(tab, "watched", 1) == ["Gulls", "34 of 34", "1 of 1", "Unclear"]
  bar = css(".watched tbody tr:nth-child(1) td:nth-child(3) .bar")
  expect tab.attribute(bar, "style") == "width: 100%;"
}

test "a gap's question mark shows on a small phone" {
  tab = open_window(360, 740)
  expect cells(tab, "watched", 5)[3] == "△ More?"
  expect not tab.overflows_horizontally(css(".watched tbody tr:nth-child(5) td:nth-child(4)"))
}
