import test_tabs { css, open_tab }
import ../helpers { marked_days, pictured }
import ../rules/airfield { Charted }
import ../rules/factor { Factor }

with test_tabs

test "the log marks just what happened on each of the opening days" {
  tab = open_tab("/")
  days = Charted.saltings.airfield().season.replay(none)
  marks = marked_days(tab)
  for date in 0..56 {
    expect marks[date] == Factor.all.filter(factor => days[date].has(factor))
  }

  expect marks[56..].all(day => day.is_empty())
  expect tab.count(css(".weeks .watched")) == 8
}

test "picking a day in the log shows it in the picture" {
  tab = open_tab("/")
  for (date, caption) in [
    (0, "Week 1, Monday"), (9, "Week 2, Wednesday"), (40, "Week 6, Saturday"),
  ] {
    tab.type("Day to show", "{date}")
    expect tab.texts(css("figcaption b")) == [caption]
    expect pictured(tab) == marked_days(tab)[date]
  }
}

test "pressing on the log picks the day that's under the pointer" {
  tab = open_tab("/")
  lane = css(".lanes[data-factor=worms]")
  day_width = tab.bounding_box(lane).width / 182.0
  for (date, caption) in [
    (1.5, "Week 1, Tuesday"), (30.5, "Week 5, Wednesday"), (54.5, "Week 8, Saturday"),
  ] {
    tab.point_at("Day to show", date * day_width, 60)
    tab.pointer_down()
    tab.pointer_up()
    expect tab.texts(css("figcaption b")) == [caption]
  }
}
