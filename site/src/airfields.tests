import test_tabs { BrowserTab, css, open_tab, role, wait }
import ./helpers/play {
  choose_remedy, draw_arrow, finish, go_to_number, has_arrow, marked_days, node, number_field,
  open_list, place_name, purse, run_trial,
}

with test_tabs

test "each airfield keeps its own progress, which the list shows" {
  tab = open_tab("/")
  finish(tab, "Sweep up the worms")
  tab.click("On to the next airfield")
  expect place_name(tab) == "Herring Point"
  wait(1s)
  run_trial(tab, :boats, false)
  draw_arrow(tab, :boats, :gulls)

  go_to_number(tab, " 42 ")
  expect place_name(tab) == "Sprat Ness" and purse(tab) == ["£2,400", "18"]
  open_list(tab)
  expect tab.texts(css(".choice b")) == ["Saltings", "Herring Point", "Kestrel Down", "Sprat Ness"]
  expect tab.texts(css(".choice small"))
    == ["2 of 4 stars", "17 weeks left", "Not begun", "Not begun"]

  tab.click(css(".choice", showing: "Herring Point"))
  expect purse(tab) == ["£2,100", "17"] and has_arrow(tab, :boats, :gulls)
}

test "a number that isn't an airfield's is refused" {
  tab = open_tab("/")
  for number in ["", "0", "1000", "ten", "4.5"] {
    go_to_number(tab, number)
    expect tab.is_visible("Airfields are numbered from 1 to 999.")
    tab.click("Close")
  }

  expect place_name(tab) == "Saltings"
}

test "a number's refusal goes when another is typed, and leading zeros are allowed" {
  tab = open_tab("/")
  go_to_number(tab, "1e2")
  expect tab.is_visible("Airfields are numbered from 1 to 999.")
  tab.type(number_field, "007")
  expect not tab.is_visible("Airfields are numbered from 1 to 999.")
  tab.click("Go")
  expect place_name(tab) == "Whelk Ness"
}

test "a surprise is a made-up airfield" {
  tab = open_tab("/")
  open_list(tab)
  tab.click("Surprise me")
  expect not ["Saltings", "Herring Point", "Kestrel Down"].has(place_name(tab))
}

test "the last airfield has no next one" {
  tab = open_tab("/")
  go_to_number(tab, "999")
  finish(tab, "Ban the van")
  expect tab.texts(css(".reveal > footer button")) == ["All airfields"]
}

test "leaving in the middle of a week hides no days at the next airfield" {
  tab = open_tab("/")
  tab.click("Force on, £100")
  go_to_number(tab, "2")
  expect tab.texts(css("figcaption")) == ["Week 8, Sunday · watched"]
  wait(1s)
  expect tab.texts(css("figcaption")) == ["Week 8, Sunday · watched"]
  expect not tab.is_disabled("Force on, £100")
}

test "starting again asks first, and then brings back the same season" {
  tab = open_tab("/")
  opening = marked_days(tab)
  draw_arrow(tab, :van, :gulls)
  tab.click("Force on, £100")
  open_list(tab)
  tab.click("Start Saltings again")
  tab.click("Cancel")
  expect purse(tab) == ["£2,300", "17"]

  tab.click("Start Saltings again")
  tab.click("Start again")
  expect purse(tab) == ["£2,400", "18"] and not has_arrow(tab, :van, :gulls)
  expect marked_days(tab) == opening and tab.count(css("dialog")) == 0
}

test "starting one airfield again leaves the others as they were" {
  tab = open_tab("/")
  run_trial(tab, :van, true)
  go_to_number(tab, "2")
  wait(1s)
  run_trial(tab, :rain, true)
  open_list(tab)
  tab.click("Start Herring Point again")
  tab.click("Start again")
  open_list(tab)
  expect tab.texts(css(".choice small")) == ["17 weeks left", "Not begun", "Not begun"]
}

test "starting again in another tab hides none of the opening days in this one" {
  (tab, other) = (open_tab("/"), open_tab("/"))
  tab.click("Force on, £100")
  open_list(other)
  other.click("Start Saltings again")
  other.click("Start again")
  expect tab.texts(css(".watched tbody tr:nth-child(1)")) == ["Gulls 34 of 36 1 of 20 ▲ More"]
}

type Task = play_week | pick_day | filter | question | pick_cause | rub_out | choose | replay

fn begin(tab: BrowserTab, task: Task) {
  match task {
    :play_week => tab.click("Watch a week, £20")
    :pick_day => tab.type("Day to show", "3")
    :filter => tab.type("Count", "only days with rain")
    :question => tab.click(role(:tab, "Boats"))
    :pick_cause => tab.click(node(:rain))
    :rub_out => tab.click("Rub out Van → Gulls")
    :choose => tab.click("Choose a remedy…")
    :replay => choose_remedy(tab, "Ban the van")
  }
}

test "whatever a tab was doing, a new game looks as it does in a new tab, wherever it was begun" {
  set_time_limit(2m)
  (task, is_restart) = (each(Task.all), each(true, false))
  (tab, other) = (open_tab("/"), open_tab("/"))
  draw_arrow(tab, :van, :gulls)
  begin(tab, task)
  if is_restart {
    open_list(other)
    other.click("Start Saltings again")
    other.click("Start again")
  } else {
    go_to_number(other, "2")
  }

  fresh = open_tab("/").screen()
  expect tab.screen() == fresh and other.screen() == fresh
}
