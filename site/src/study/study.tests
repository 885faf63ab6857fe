import test_tabs { css, open_tab }
import ../helpers { marked_days, pictured }
import ../rules/airfield { Charted }
import ../rules/factor { Factor }

with test_tabs

test "the log marks just what happened on each of the opening days" {
  tab = open_tab("/")
  days = Charted.saltings.airfield().season.replay(none)
  marks = marked_days(tab)
  for date in 0..56 {
    expect marks[date] == Factor.all.filter(factor => days[date].has(factor))
  }

  expect marks[56..].all(day => day.is_empty())
  expect tab.count(css(".weeks .watched")) == 8
}

test "picking a day in the log shows it in the picture" {
  tab = open_tab("/")
  for (date, caption) in [
    (0, "Week 1, Monday"), (9, "Week 2, Wednesday"), (40, "Week 6, Saturday"),
  ] {
    tab.type("Day to show", "{date}")
    expect tab.texts(css("figcaption b")) == [caption]
    expect pictured(tab) == marked_days(tab)[date]
  }
}
