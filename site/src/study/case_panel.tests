import test_tabs { BrowserTab, css, open_tab, role, wait }
import ../helpers/play { draw_arrow, run_trial, run_trials, watch_week }
import ../helpers/saves { open_airfield }
import ../helpers/window { is_in_view }
import ../helpers/your_case { arrow_lines, gulls_to_van, loose_ends, worms_to_gulls, worms_to_van }
import ../rules/factor { Factor }

with test_tabs

test "an empty list says so, and the case warns of what a trial can't tell" {
  tab = open_tab("/")
  expect tab.has_text(
    css(".case"),
    "“Not shown” doesn't mean no effect, and luck can fool a trial.",
  )
  expect tab.texts(css(".case .lists p"))
    == ["You haven't drawn any arrows.", "There are no loose ends."]
  run_trials(tab, :worms)
  expect tab.texts(css(".case .lists p")) == ["You haven't drawn any arrows."]
  draw_arrow(tab, :rain, :boats)
  expect tab.count(css(".case .lists p")) == 0
}

test "watched days test no arrow, and leave no loose ends" {
  tab = open_tab("/")
  for _ in 0..2 { watch_week(tab) }
  draw_arrow(tab, :van, :gulls)
  expect tab.texts(css(".watched tbody tr:nth-child(1) td:nth-child(4)")) == ["▲ More"]
  expect arrow_lines(tab) == ["Van → Gulls Untested"] and loose_ends(tab) == []
}

test "a loose end is tied by any chain of arrows, and comes back when the chain is broken" {
  tab = open_tab("/")
  run_trial(tab, :worms, true)
  expect loose_ends(tab) == []
  run_trial(tab, :worms, false)
  expect loose_ends(tab) == [worms_to_gulls, worms_to_van]

  draw_arrow(tab, :worms, :gulls)
  expect arrow_lines(tab) == [worms_to_gulls] and loose_ends(tab) == [worms_to_van]
  draw_arrow(tab, :gulls, :van)
  expect arrow_lines(tab) == [worms_to_gulls, "Gulls → Van Untested"] and loose_ends(tab) == []
  tab.click("Rub out Worms → Gulls")
  expect arrow_lines(tab) == ["Gulls → Van Untested"]
  expect loose_ends(tab) == [worms_to_gulls, worms_to_van]
}

test "a loose end says when the diagram has it the other way round, and Count changes none" {
  tab = open_tab("/")
  run_trials(tab, :worms)
  run_trials(tab, :gulls)
  draw_arrow(tab, :van, :gulls)
  expected: List<Text> = [
    worms_to_gulls,
    "{gulls_to_van} Your diagram has it the other way round: Van → Gulls.",
    worms_to_van,
  ]
  expect loose_ends(tab) == expected
  tab.type("Count", "only days with rain")
  expect loose_ends(tab) == expected and arrow_lines(tab) == ["Van → Gulls Untested"]

  tab.click("Rub out Van → Gulls")
  draw_arrow(tab, :van, :boats)
  draw_arrow(tab, :boats, :gulls)
  expect loose_ends(tab)[1]
    == "{gulls_to_van} Your diagram has it the other way round: Van → Boats → Gulls."
}

test "an arrow may not be direct if the others also lead to its effect" {
  tab = open_tab("/")
  run_trials(tab, :worms)
  run_trials(tab, :gulls)
  draw_arrow(tab, :worms, :gulls)
  draw_arrow(tab, :gulls, :van)
  draw_arrow(tab, :worms, :van)
  expect arrow_lines(tab) == [
    worms_to_gulls,
    gulls_to_van,
    "{worms_to_van} It may not be direct, as you also have Worms → Gulls → Van.",
  ]
  expect loose_ends(tab) == []
}

test "loose ends of one standing run as the tabs do, and an arrow that isn't shown has its counts" {
  tab = open_tab("/")
  run_trials(tab, :mowing)
  run_trials(tab, :worms)
  expect tab.texts(css(".loose-ends b")) == ["Worms → Van", "Worms → Gulls"]
  expect tab.texts(css(".loose-ends .standing")) == ["Shown", "Shown"]
  draw_arrow(tab, :mowing, :worms)
  expect arrow_lines(tab) == ["Mowing → Worms Not shown 6 of 7 on, 5 of 7 off"]
}

test "a cause that makes its effect rarer is a loose end too" {
  tab = open_airfield(3)
  run_trials(tab, :van)
  expect loose_ends(tab) == ["Van → Gulls Shown less, 0 of 7 on, 5 of 7 off"]
}

test "all of a factor's trials are counted together" {
  tab = open_airfield(14)
  for _ in 0..2 { run_trials(tab, :van) }
  expect loose_ends(tab) == [
    "Van → Boats Hinted more, 6 of 14 on, 1 of 14 off",
    "Van → Gulls Hinted more, 7 of 14 on, 1 of 14 off",
  ]
}

// Works out a pair's line from its row in the forced table that's showing.
fn line_from_table(tab: BrowserTab, from: Factor, to: Factor) -> Text {
  cells = tab.texts(css(".forced tbody tr:has(.tint-{to.name}) td"))
  counts = "{cells[1]} on, {cells[2]} off"
  found = match cells[3] {
    "▲ More" => "Shown more, {counts}"
    "▼ Less" => "Shown less, {counts}"
    "△ More?" => "Hinted more, {counts}"
    "▽ Less?" => "Hinted less, {counts}"
    "Unclear" => "Not shown {counts}"
    else => "Untested"
  }

  "{from.label} → {to.label} {found}"
}

test "on each day that a week plays, both lists agree with the forced table" {
  set_time_limit(2m)
  tab = open_airfield(each(3, 14))
  draw_arrow(tab, :van, :boats)
  for button in ["Force off, £100", "Force on, £100", "Force on, £100"] {
    tab.click(button)
    wait(160ms)
    for day in ["Monday", "Tuesday", "Wednesday", "Thursday", "Friday", "Saturday", "Sunday"] {
      expect tab.texts(css("figcaption b"))[0].ends_with(day)
      expect arrow_lines(tab) == [line_from_table(tab, :van, :boats)]
      others = [Factor.rain, Factor.mowing, Factor.worms, Factor.gulls].map(
        effect => line_from_table(tab, :van, effect)
      )
      expect loose_ends(tab)
        == others.filter(it => it.contains("Shown")) + others.filter(it => it.contains("Hinted"))
      wait(320ms)
    }
  }
}

fn line(pair: Str) -> Text { css(".case .line", showing: pair) }

fn expect_tables_of(tab: BrowserTab, suspect: Factor) {
  expect tab.texts(css("[role=tab][aria-selected=true]")) == [suspect.label]
  expect tab.texts(css(".watched th"))[1] == "With {suspect.name}" and tab.value("Count") == ""
}

test "pressing a line shows its cause's tables with all days counted, by pointer or keyboard" {
  tab = open_tab("/")
  run_trials(tab, :worms)
  run_trials(tab, :gulls)
  draw_arrow(tab, :van, :gulls)
  tab.type("Count", "only days with rain")
  tab.click(line("Gulls → Van"))
  expect_tables_of(tab, :gulls)
  expect line_from_table(tab, :gulls, :van) == gulls_to_van

  tab.type("Count", "only days with rain")
  tab.press_in(line("Worms → Van"), "enter")
  expect_tables_of(tab, :worms)
  expect tab.is_focused(role(:region, "Forced days, worms"))

  tab.press_in(css(".case .arrows .line"), "space")
  expect_tables_of(tab, :van)
}

test "pressing a line scrolls to the forced table, and to the watched one too if there's room" {
  set_time_limit(2m)
  tab = open_tab("/")
  run_trials(tab, :worms)
  for (width, height) in [(320, 480), (360, 640), (390, 844), (800, 420), (768, 700), (1280, 500)] {
    tab.resize(width, height)
    tab.focus(line("Worms → Van"))
    tab.scroll_by(css(".case"), 0, 2000)
    expect not is_in_view(tab, ".forced .counts", height)
    tab.press("enter")
    wait(1s)
    expect is_in_view(tab, "#forced-days", height)
    if width >= 768 or height >= 844 { expect is_in_view(tab, ".watched .counts", height) }
  }
}

test "the focus stays in the panel when its line goes" {
  tab = open_airfield(14)
  run_trials(tab, :van)
  other = open_tab("/")
  tab.focus(line("Van → Gulls"))
  draw_arrow(other, :van, :gulls)
  wait(1s)
  expect tab.is_focused(role(:region, "Your case"))
}
