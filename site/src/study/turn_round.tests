// What "Turn round" does to the arrows, the focus and the tables.
import test_tabs { BrowserTab, css, open_tab, role }
import ../helpers/play { draw_arrow, finish, has_arrow, marked_days, purse, run_trials }
import ../helpers/saves { SavedGame, save_text, store_save }
import ../helpers/window { open_window }
import ../helpers/your_case {
  arrow_lines, arrow_names, gulls_to_van, loose_ends, turn_message, worms_to_gulls, worms_to_van,
}

with test_tabs

test "a turned arrow keeps its place, costs nothing, and is the same after a reload and in other tabs" {
  (tab, other) = (open_tab("/"), open_tab("/"))
  run_trials(tab, :worms)
  run_trials(tab, :gulls)
  draw_arrow(tab, :van, :gulls)
  draw_arrow(tab, :worms, :gulls)
  expect tab.texts(css(".loose-ends b")) == ["Gulls → Van", "Worms → Van"]
  expect tab.texts(css(".arrows .turn")) == ["Turn round", "Turn round"]
  expect tab.count(css(".loose-ends .turn")) == 0 and turn_message(tab) == ""
  days = marked_days(tab)

  tab.click("Turn round Van → Gulls")
  expect arrow_lines(tab) == [gulls_to_van, worms_to_gulls] and loose_ends(tab) == []
  expect has_arrow(tab, :gulls, :van) and not has_arrow(tab, :van, :gulls)
  expect turn_message(tab) == "Turned Van → Gulls round."
  expect purse(tab) == ["£1,500", "14"] and marked_days(tab) == days

  tab.reload()
  for open in [tab, other, open_tab("/")] {
    expect arrow_lines(open) == [gulls_to_van, worms_to_gulls]
  }
}

fn expect_van_tables_for_rain(tab: BrowserTab) {
  expect tab.texts(css("[role=tab][aria-selected=true]")) == ["Van"]
  expect tab.value("Count") == "Rain"
}

test "the keyboard turns an arrow there and back, and the focus and the tables stay as they were" {
  tab = open_tab("/")
  run_trials(tab, :worms)
  run_trials(tab, :gulls)
  draw_arrow(tab, :worms, :gulls)
  draw_arrow(tab, :gulls, :van)
  tab.click(role(:tab, "Van"))
  tab.type("Count", "only days with rain")

  tab.press_in("Turn round Worms → Gulls", "enter")
  expect arrow_lines(tab) == ["Gulls → Worms Not shown 4 of 7 on, 2 of 7 off", gulls_to_van]
  expect loose_ends(tab)
    == ["{worms_to_gulls} Your diagram has it the other way round: Gulls → Worms.", worms_to_van]
  expect tab.is_focused("Turn round Gulls → Worms")
  expect_van_tables_for_rain(tab)

  tab.press("enter")
  expect arrow_lines(tab) == [worms_to_gulls, gulls_to_van] and loose_ends(tab) == []
  expect turn_message(tab) == "Turned Gulls → Worms round."
    and tab.is_focused("Turn round Worms → Gulls")
  expect_van_tables_for_rain(tab)
}

test "the ending marks a turned arrow as it now points, in its place" {
  tab = open_tab("/")
  draw_arrow(tab, :rain, :worms)
  draw_arrow(tab, :mowing, :worms)
  draw_arrow(tab, :van, :gulls)
  draw_arrow(tab, :worms, :gulls)
  draw_arrow(tab, :rain, :boats)
  tab.click("Turn round Van → Gulls")
  finish(tab, "Sweep up the worms")
  expect tab.texts(css(".medals .won"))
    == ["Won: Beat the manager", "Won: Found the best remedy", "Won: Drew the true diagram"]
  expect tab.texts(css(".marked li")) == [
    "Rain → Worms Right.",
    "Mowing → Worms Right.",
    "Gulls → Van Right.",
    "Worms → Gulls Right.",
    "Rain → Boats Right.",
  ]
}

test "a turn that would make a loop is refused, until the longer way round is broken" {
  tab = open_tab("/")
  draw_arrow(tab, :worms, :van)
  draw_arrow(tab, :worms, :gulls)
  draw_arrow(tab, :gulls, :van)
  drawn = arrow_lines(tab)
  expect drawn[0].ends_with("It may not be direct, as you also have Worms → Gulls → Van.")
  for _ in 0..2 {
    tab.press_in("Turn round Worms → Van", "space")
    expect turn_message(tab)
      == "Couldn't turn Worms → Van round. "
        + "Causes never form a loop, and that would make one: Van → Worms → Gulls → Van."
    expect arrow_lines(tab) == drawn and tab.is_focused("Turn round Worms → Van")
  }

  tab.click("Turn round Gulls → Van")
  tab.click("Turn round Worms → Van")
  expect arrow_lines(tab) == [
    "Van → Worms Untested",
    "Worms → Gulls Untested",
    "Van → Gulls Untested It may not be direct, as you also have Van → Worms → Gulls.",
  ]
}

test "a tab that hasn't yet heard of another's change turns only what's really there" {
  (elsewhere, left, reason) = each(
    (SavedGame {}, "", "Another tab has changed it."),
    (SavedGame { arrows: [(:gulls, :van)] }, "Gulls → Van", "Another tab has changed it."),
    (
      SavedGame { arrows: [(:van, :gulls), (:van, :rain), (:rain, :gulls)] },
      "Van → Gulls, Van → Rain, Rain → Gulls",
      "Causes never form a loop, and that would make one: Gulls → Van → Rain → Gulls.",
    ),
  )

  tab = open_tab("/")
  draw_arrow(tab, :van, :gulls)
  store_save(tab, save_text(game: elsewhere), is_heard: false)
  tab.click("Turn round Van → Gulls")
  expect turn_message(tab) == "Couldn't turn Van → Gulls round. {reason}"
  tab.reload()
  expect arrow_names(tab).join(", ") == left
}

test "a tap turns an arrow, and a double click turns it there and back" {
  tab = open_window(1280, 800, pointer: :finger)
  draw_arrow(tab, :van, :gulls)
  tab.tap("Turn round Van → Gulls")
  expect arrow_lines(tab) == ["Gulls → Van Untested"]
  tab.double_click("Turn round Gulls → Van")
  expect arrow_lines(tab) == ["Gulls → Van Untested"]
    and turn_message(tab) == "Turned Van → Gulls round."
}
