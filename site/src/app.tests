import test_tabs { BrowserTab, css, open_tab, role }
import ./helpers/play { draw_arrow, finish, node, place_name, purse, run_trial, run_trials }
import ./helpers/saves { SavedGame, save_text, store_save, trial }
import ./helpers/window { open_window }
import ./helpers/your_case { arrow_lines, worms_to_gulls }
import ./rules/factor { Factor }
import ./rules/season { Week }

with test_tabs

test "the page opens on the last day of the log" {
  tab = open_tab("/")
  expect tab.texts(css("figcaption")) == ["Week 8, Sunday · watched"]
  expect tab.attribute(css(".scene svg"), "aria-label")
    == "A day of mowing, worms, boats, van and gulls"
  expect tab.is_visible(css(".actor.gulls")) and not tab.is_visible(css(".actor.rain"))
}

test "the first game in README plays just as it's shown there" {
  set_time_limit(2m)
  tab = open_tab("/")
  expect place_name(tab) == "Saltings"
  tab.click(role(:tab, "Worms"))
  expect tab.texts(css(".forced .offer b")) == ["Force on · £250", "Force off · £250"]
  run_trials(tab, :worms)
  expect purse(tab) == ["£1,900", "16"]
  expect tab.texts(css(".forced tbody tr:first-child td"))
    == ["Gulls", "7 of 7", "0 of 7", "▲ More"]

  tab.focus("Choose a remedy…")
  tab.drag(node(:worms), node(:gulls))
  expect arrow_lines(tab) == [worms_to_gulls]
  finish(tab, "Sweep up the worms")
  expect tab.is_visible("Gull days fell from 108 to 11") and tab.is_visible(css(".truth"))
}

test "every screen fits a small phone" {
  tab = open_window(360, 740)
  run_trial(tab, :mowing, true)
  expect not tab.overflows_horizontally(css("html"))
  expect not tab.overflows_horizontally(css(".watched .counts"))

  finish(tab, "Ban the van")
  expect not tab.overflows_horizontally(css("html"))
  expect not tab.overflows_horizontally(css(".league > div"))
}

// Six factors can have 15 arrows, and trials of the van and the mowing can fill the season.
test "the longest case, its remedies and its ending fit the smallest phone" {
  set_time_limit(2m)
  arrows = Factor.all.flat_map(from => Factor.all[..Int(from)].map(to => (from, to)))
  bought = List.filled_by(18, week => trial(if week < 12 { :mowing } else { :van }, week % 2 == 0))
  tab = open_window(320, 600)
  store_save(tab, save_text(game: SavedGame { bought, arrows }))
  expect purse(tab) == ["£0", "0"] and tab.count(css(".case .arrows li")) == 15
  expect tab.count(css(".case .arrows .remark")) == 10 and tab.count(css(".loose-ends li")) > 0
  expect not tab.overflows_horizontally(css("html, .case li, .finding"))

  tab.click("Choose a remedy…")
  expect not tab.overflows_horizontally(css("dialog, dialog .choices, dialog label"))
  tab.click(role(:radio, "Let the grass grow"))
  tab.click("Replay the season")
  tab.click("Skip to the end")
  expect not tab.overflows_horizontally(css("html, .told, .finding"))
}

// The widths between 320 and 1280 include those at which the layout has just changed, and is
// tightest.
const widths = [320, 360, 390, 640, 720, 730, 768, 1088, 1232, 1280]

fn widths_that_cut_a_cell(tab: BrowserTab) -> List<Int> {
  var cut = List<Int>()
  for width in widths {
    tab.resize(width, 800)
    if tab.overflows_horizontally(css("td, th, th *")) { cut.push(width) }
  }

  cut
}

test "no table cuts a word or a figure short, at any width" {
  set_time_limit(2m)
  tab = open_tab("/")
  expect widths_that_cut_a_cell(tab) == []

  // A whole season of watching gives the longest figures.
  store_save(tab, save_text(game: SavedGame { bought: List.filled(18, Week.watched) }))
  for suspect in Factor.all {
    tab.click(role(:tab, suspect.label))
    expect widths_that_cut_a_cell(tab) == []
  }

  finish(tab, "Ban the van")
  expect widths_that_cut_a_cell(tab) == []
}

fn is_under_masthead(tab: BrowserTab, target: Str) -> Bool {
  (place, masthead) = (tab.bounding_box(target), tab.bounding_box(css(".masthead")))
  place.y + place.height / 2.0 < masthead.y + masthead.height
}

test "going back to the filter by keyboard doesn't leave it under the masthead" {
  tab = open_window(390, 600)
  tab.focus("Choose a remedy…")
  for _ in 0..7 { tab.press("shift+tab") }
  expect tab.is_focused("Count") and not is_under_masthead(tab, "Count")
}

// Goes back through every control of a screen, from its last.
fn controls_under_masthead(tab: BrowserTab, last: Str) -> List<Text> {
  var hidden = List<Text>()
  tab.focus(last)
  while not tab.is_focused(css(".masthead button")) {
    if is_under_masthead(tab, css(":focus")) { hidden.push(tab.name_of(css(":focus"))) }
    tab.press("shift+tab")
  }

  hidden
}

test "whatever has the keyboard's focus can be seen, on both screens and in windows of any height" {
  set_time_limit(2m)
  tab = open_tab("/")
  windows = [(390, 400), (390, 600), (390, 700), (800, 360), (1280, 400), (1280, 500)]
  draw_arrow(tab, :rain, :boats)
  for (width, height) in windows {
    tab.resize(width, height)
    expect controls_under_masthead(tab, "Turn round Rain → Boats") == []
  }

  finish(tab, "Ban the van")
  for (width, height) in windows {
    tab.resize(width, height)
    expect controls_under_masthead(tab, "On to the next airfield") == []
  }
}

test "clicking at random never breaks the page" {
  set_time_limit(2m)
  tab = open_tab("/")
  tab.run_random_steps(150)
}
