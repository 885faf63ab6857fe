import test_tabs { BrowserTab, css, open_tab }
import ../helpers/play { draw_arrow, finish, run_trial, run_trials, watch_week }
import ../helpers/saves { load_save, open_airfield }

with test_tabs

fn chosen(tab: BrowserTab) -> Text { tab.texts(css(".told .chosen")).join("") }

fn true_arrows(tab: BrowserTab) -> List<Text> { tab.texts(css(".true-arrows li")) }

fn has_no_flukes(tab: BrowserTab) -> Bool {
  tab.is_visible("There were no flukes.") and tab.count(css(".flukes li")) == 0
}

test "with no trials, the remedy and every true arrow are untested, and nothing was a fluke" {
  tab = open_tab("/")
  for _ in 0..2 { watch_week(tab) }
  draw_arrow(tab, :van, :gulls)
  finish(tab, "Sweep up the worms")
  expect chosen(tab) == "Your remedy: Sweep up the worms Untested"
  expect true_arrows(tab) == tab.texts(css(".truth li b")).map(arrow => "{arrow} Untested")
  expect true_arrows(tab).size == 5 and has_no_flukes(tab)
}

test "an effect that's real but not direct isn't a fluke" {
  tab = open_tab("/")
  run_trials(tab, :worms)
  run_trials(tab, :gulls)
  draw_arrow(tab, :worms, :gulls)
  draw_arrow(tab, :gulls, :van)
  draw_arrow(tab, :worms, :van)
  finish(tab, "Sweep up the worms")
  expect has_no_flukes(tab)
  expect tab.texts(css(".medals .won"))
    == ["Won: Beat the manager", "Won: Found the best remedy", "Won: Backed it with trials"]
}

test "the remedy has its own side first, and the pair behind it has on before off" {
  tab = open_tab("/")
  run_trials(tab, :worms)
  run_trial(tab, :worms, false)
  finish(tab, "Sweep up the worms")
  expect chosen(tab)
    == "Your remedy: Sweep up the worms Shown gulls on 1 of 14 days this way, 7 of 7 the other way"
  expect true_arrows(tab)[2] == "Worms → Gulls Shown more, 7 of 7 on, 1 of 14 off"
}

fn expect_ending_after_mowing_and_worms(tab: BrowserTab) {
  expect chosen(tab)
    == "Your remedy: Sweep up the worms Shown gulls on 1 of 7 days this way, 7 of 7 the other way"
  expect true_arrows(tab) == [
    "Rain → Worms Untested",
    "Mowing → Worms Not shown 6 of 7 on, 5 of 7 off",
    "Worms → Gulls Shown more, 7 of 7 on, 1 of 7 off",
    "Gulls → Van Untested",
    "Rain → Boats Untested",
  ]
  expect has_no_flukes(tab)
  tab.click("All airfields")
  expect tab.texts(css(".choice small"))[0] == "3 of 4 stars"
}

test "a true arrow that the trials missed says so" {
  tab = open_tab("/")
  run_trials(tab, :mowing)
  run_trials(tab, :worms)
  finish(tab, "Sweep up the worms")
  expect_ending_after_mowing_and_worms(tab)
}

// The page saved this text when it had only three stars.
const old_save = `{"current":1,"inquiries":[[1,{"bought":[`
  + `{"trial":{"factor":"mowing","is_on":true}},{"trial":{"factor":"mowing","is_on":false}},`
  + `{"trial":{"factor":"worms","is_on":true}},{"trial":{"factor":"worms","is_on":false}}],`
  + `"sketch":[],"remedy":{"factor":"worms","is_on":false}}]],"restarts":0}`

test "a game that was finished before the fourth star has it, and the same ending" {
  tab = open_tab("/")
  load_save(tab, old_save)
  tab.click("Skip to the end")
  expect_ending_after_mowing_and_worms(tab)
}

test "the flukes are named, whatever the player drew" {
  tab = open_airfield(14)
  run_trials(tab, :van)
  draw_arrow(tab, :van, :gulls)
  finish(tab, "Ban the van")
  expect chosen(tab)
    == "Your remedy: Ban the van Shown gulls on 0 of 7 days this way, 6 of 7 the other way"
  expect tab.texts(css(".flukes li")) == [
    "Van → Gulls Shown more, 6 of 7 on, 0 of 7 off",
    "Van → Rain Hinted more, 5 of 7 on, 1 of 7 off",
    "Van → Boats Hinted more, 4 of 7 on, 0 of 7 off",
  ]
  expect not tab.is_visible("There were no flukes.")
}

test "a remedy that the trials were against can be chosen, and the ending says so" {
  tab = open_airfield(3)
  run_trials(tab, :van)
  finish(tab, "Ban the van")
  expect chosen(tab)
    == "Your remedy: Ban the van Against gulls on 5 of 7 days this way, 0 of 7 the other way"
}
