// The case's "Turn round" buttons.
import test_tabs { BrowserTab, css, open_tab, role, wait }
import ../helpers/play { draw_arrow, finish, has_arrow, hint, marked_days, purse, run_trials }
import ../helpers/saves { SavedGame, save_text, store_save }
import ../helpers/window { bottom, open_window }
import ../helpers/your_case {
  arrow_lines, arrow_names, expect_message_in_view, expect_to_turn_in_place, gulls_to_van,
  loose_ends, turn_message, worms_to_gulls, worms_to_van,
}
import ../rules/factor { Factor }

with test_tabs

test "a turned arrow keeps its place, costs nothing, and is the same after a reload and in other tabs" {
  (tab, other) = (open_tab("/"), open_tab("/"))
  run_trials(tab, :worms)
  run_trials(tab, :gulls)
  draw_arrow(tab, :van, :gulls)
  draw_arrow(tab, :worms, :gulls)
  expect tab.texts(css(".loose-ends b")) == ["Gulls → Van", "Worms → Van"]
  expect tab.texts(css(".arrows .turn")) == ["Turn round", "Turn round"]
  expect tab.count(css(".loose-ends .turn")) == 0 and turn_message(tab) == ""
  days = marked_days(tab)

  tab.click("Turn round Van → Gulls")
  expect arrow_lines(tab) == [gulls_to_van, worms_to_gulls] and loose_ends(tab) == []
  expect has_arrow(tab, :gulls, :van) and not has_arrow(tab, :van, :gulls)
  expect turn_message(tab) == "Turned Van → Gulls round."
  expect purse(tab) == ["£1,500", "14"] and marked_days(tab) == days

  tab.reload()
  for open in [tab, other, open_tab("/")] {
    expect arrow_lines(open) == [gulls_to_van, worms_to_gulls]
  }
}

fn expect_van_tables_for_rain(tab: BrowserTab) {
  expect tab.texts(css("[role=tab][aria-selected=true]")) == ["Van"]
  expect tab.value("Count") == "Rain"
}

test "the keyboard turns an arrow there and back, and the focus and the tables stay as they were" {
  tab = open_tab("/")
  run_trials(tab, :worms)
  run_trials(tab, :gulls)
  draw_arrow(tab, :worms, :gulls)
  draw_arrow(tab, :gulls, :van)
  tab.click(role(:tab, "Van"))
  tab.type("Count", "only days with rain")

  tab.press_in("Turn round Worms → Gulls", "enter")
  expect arrow_lines(tab) == ["Gulls → Worms Not shown 4 of 7 on, 2 of 7 off", gulls_to_van]
  expect loose_ends(tab)
    == ["{worms_to_gulls} Your diagram has it the other way round: Gulls → Worms.", worms_to_van]
  expect tab.is_focused("Turn round Gulls → Worms")
  expect_van_tables_for_rain(tab)

  tab.press("enter")
  expect arrow_lines(tab) == [worms_to_gulls, gulls_to_van] and loose_ends(tab) == []
  expect turn_message(tab) == "Turned Gulls → Worms round."
    and tab.is_focused("Turn round Worms → Gulls")
  expect_van_tables_for_rain(tab)
}

test "the ending marks a turned arrow as it now points, in its place" {
  tab = open_tab("/")
  draw_arrow(tab, :rain, :worms)
  draw_arrow(tab, :mowing, :worms)
  draw_arrow(tab, :van, :gulls)
  draw_arrow(tab, :worms, :gulls)
  draw_arrow(tab, :rain, :boats)
  tab.click("Turn round Van → Gulls")
  finish(tab, "Sweep up the worms")
  expect tab.texts(css(".medals .won"))
    == ["Won: Beat the manager", "Won: Found the best remedy", "Won: Drew the true diagram"]
  expect tab.texts(css(".marked li")) == [
    "Rain → Worms Right.",
    "Mowing → Worms Right.",
    "Gulls → Van Right.",
    "Worms → Gulls Right.",
    "Rain → Boats Right.",
  ]
}

test "a turn that would make a loop is refused, until the longer way round is broken" {
  tab = open_tab("/")
  draw_arrow(tab, :worms, :van)
  draw_arrow(tab, :worms, :gulls)
  draw_arrow(tab, :gulls, :van)
  drawn = arrow_lines(tab)
  expect drawn[0].ends_with("It may not be direct, as you also have Worms → Gulls → Van.")
  for _ in 0..2 {
    tab.press_in("Turn round Worms → Van", "space")
    expect turn_message(tab)
      == "Couldn't turn Worms → Van round. "
        + "Causes never form a loop, and that would make one: Van → Worms → Gulls → Van."
    expect arrow_lines(tab) == drawn and tab.is_focused("Turn round Worms → Van")
  }

  tab.click("Turn round Gulls → Van")
  tab.click("Turn round Worms → Van")
  expect arrow_lines(tab) == [
    "Van → Worms Untested",
    "Worms → Gulls Untested",
    "Van → Gulls Untested It may not be direct, as you also have Van → Worms → Gulls.",
  ]
}

test "neither the diagram nor the case goes on saying what the other has undone" {
  tab = open_tab("/")
  at_first = hint(tab)
  for _ in 0..2 { draw_arrow(tab, :van, :gulls) }
  expect hint(tab) == "You already have Van → Gulls."
  tab.click("Turn round Van → Gulls")
  expect hint(tab) == at_first and turn_message(tab) == "Turned Van → Gulls round."
  tab.click("Rub out Gulls → Van")
  expect arrow_lines(tab) == [] and turn_message(tab) == ""
}

test "a tab that hasn't yet heard of another's change turns only what's really there" {
  (elsewhere, left, reason) = each(
    (SavedGame {}, "", "Another tab has changed it."),
    (SavedGame { arrows: [(:gulls, :van)] }, "Gulls → Van", "Another tab has changed it."),
    (
      SavedGame { arrows: [(:van, :gulls), (:van, :rain), (:rain, :gulls)] },
      "Van → Gulls, Van → Rain, Rain → Gulls",
      "Causes never form a loop, and that would make one: Gulls → Van → Rain → Gulls.",
    ),
  )

  tab = open_tab("/")
  draw_arrow(tab, :van, :gulls)
  store_save(tab, save_text(game: elsewhere), is_heard: false)
  tab.click("Turn round Van → Gulls")
  expect turn_message(tab) == "Couldn't turn Van → Gulls round. {reason}"
  tab.reload()
  expect arrow_names(tab).join(", ") == left
}

test "a tap turns an arrow, and a double click turns it there and back" {
  tab = open_window(1280, 800, pointer: :finger)
  draw_arrow(tab, :van, :gulls)
  tab.tap("Turn round Van → Gulls")
  expect arrow_lines(tab) == ["Gulls → Van Untested"]
  tab.double_click("Turn round Gulls → Van")
  expect arrow_lines(tab) == ["Gulls → Van Untested"]
    and turn_message(tab) == "Turned Van → Gulls round."
}

test "on a phone, an arrow is turned while a week plays, and the page says so without scrolling" {
  tab = open_window(360, 740)
  draw_arrow(tab, :van, :gulls)
  tab.click("Watch a week, £20")
  expect_to_turn_in_place(tab, 1)
  expect_message_in_view(tab, 1, 740)
  expect arrow_lines(tab) == ["Gulls → Van Untested"]
    and turn_message(tab) == "Turned Van → Gulls round."
  expect tab.is_disabled("Watch a week, £20")

  wait(3s)
  expect tab.texts(css("figcaption b")) == ["Week 9, Sunday"] and purse(tab) == ["£2,380", "17"]
  expect arrow_lines(tab) == ["Gulls → Van Untested"]
}

// The first arrow would make the longest loop, and the last leaves the longest hint by the diagram.
test "what the case says is in view, even when the button is at the very foot of the window" {
  set_time_limit(2m)
  (width, height) = each((320, 480), (360, 740), (740, 360), (1280, 800))
  tab = open_window(width, height)
  draw_arrow(tab, :rain, :gulls)
  for place in reverse 1..6 { draw_arrow(tab, Factor.all[place - 1], Factor.all[place]) }

  for (line, arrow, start) in [(1, "Rain → Gulls", "Couldn't turn"), (2, "Van → Gulls", "Turned")] {
    button = "Turn round {arrow}"
    tab.focus(button)
    tab.scroll_by(button, 0, bottom(tab.bounding_box(button)) - F64(height) + 2.0)
    wait(1s)
    expect bottom(tab.bounding_box(button)) > F64(height) - 4.0
    expect_to_turn_in_place(tab, line)
    expect_message_in_view(tab, line, height)
    expect turn_message(tab).starts_with("{start} {arrow} round.")
  }

  // The words don't hide a line that the keyboard goes on to.
  for _ in 0..8 {
    tab.press("tab")
    expect not tab.bounding_box(css(":focus")).overlaps(tab.bounding_box(css(".report")))
  }
}

test "a turn that shortens the case at the foot of the page doesn't scroll it" {
  set_time_limit(2m)
  (width, height) = each((360, 740), (1280, 800))
  tab = open_window(width, height)
  run_trials(tab, :worms)
  draw_arrow(tab, :gulls, :worms)
  draw_arrow(tab, :gulls, :van)
  for (arrow, left) in [("Gulls → Worms", 0), ("Worms → Gulls", 2), ("Gulls → Worms", 0)] {
    tab.scroll_by(css(".case"), 0, 3000)
    expect arrow_names(tab)[0] == arrow
    expect_to_turn_in_place(tab, 1)
    expect_message_in_view(tab, 1, height)
    expect loose_ends(tab).size == left
  }
}
