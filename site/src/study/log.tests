import test_tabs { css, open_tab }
import ../helpers/play { marked_days, run_trial }
import ../rules/airfield { Charted }
import ../rules/factor { Factor }

with test_tabs

test "the log marks just what happened on each of the opening days" {
  tab = open_tab("/")
  days = Charted.saltings.airfield().season.replay(none)
  marks = marked_days(tab)
  for date in 0..56 {
    expect marks[date] == Factor.all.filter(factor => days[date].has(factor))
  }

  expect marks[56..].all(day => day.is_empty())
  expect tab.count(css(".weeks .watched")) == 8
}

test "the log tags each trial, and the picture says whether its own day was forced" {
  tab = open_tab("/")
  run_trial(tab, :boats, false)
  run_trial(tab, :worms, true)
  expect tab.texts(css(".tag:has(.tint-boats)")) == ["off"]
  expect tab.texts(css(".tag:has(.tint-worms)")) == ["on"]
  for (date, caption) in [
    (55, "Week 8, Sunday · watched"),
    (56, "Week 9, Monday · boats forced off"),
    (62, "Week 9, Sunday · boats forced off"),
    (63, "Week 10, Monday · worms forced on"),
  ] {
    tab.type("Day to show", "{date}")
    expect tab.texts(css("figcaption")) == [caption]
  }
}

test "a trial is framed in its own week and row, and the cursor is on the latest day" {
  tab = open_tab("/")
  run_trial(tab, :boats, false)
  lane = tab.bounding_box(css(".lanes[data-factor=boats]"))
  (frame, cursor) = (tab.bounding_box(css(".held")), tab.bounding_box(css(".cursor")))
  day_width = lane.width / 182.0
  expect (frame.y - lane.y).abs() < 1.0
  expect (frame.x - lane.x - 56.0 * day_width).abs() < 1.0
  expect (cursor.x - lane.x - 62.0 * day_width).abs() < 1.0
}
