// The buttons that buy a week.
import test_tabs { css, open_tab, role }
import ../helpers/play { purse, run_trial, watch_week }

with test_tabs

test "the trials that can't be remedies say what they do" {
  tab = open_tab("/")
  tab.click(role(:tab, "Rain"))
  expect tab.texts(css(".forced .offer b")) == ["Force on · £400", "Force off · £400"]
  expect tab.texts(css(".forced .offer small")) == ["Seed the clouds", "Chase the clouds away"]
  tab.click(role(:tab, "Gulls"))
  expect tab.texts(css(".forced .offer small")) == ["Put out chips", "Net the runway"]
}

test "a trial that costs too much says so, and isn't run" {
  tab = open_tab("/")
  for _ in 0..5 { run_trial(tab, :rain, true) }
  watch_week(tab)
  expect tab.texts(css(".source.forced .offer small")) == List.filled(2, "Not enough money left")
  expect tab.is_disabled("Force on, £400") and not tab.is_disabled("Watch a week, £20")
  expect purse(tab) == ["£380", "12"]
}

test "nothing can be bought after the season's last week" {
  tab = open_tab("/")
  for _ in 0..18 { watch_week(tab) }
  expect tab.texts(css(".offer small")) == List.filled(3, "The season is over")
  expect tab.texts(css("figcaption")) == ["Week 26, Sunday · watched"]
}
