// What the diagram and the case say of the last thing done to an arrow.
import test_tabs { css, open_tab }
import ../helpers/play { draw_arrow, hint, node, watch_week }
import ../helpers/your_case { arrow_lines, arrow_names, turn_message }

with test_tabs

test "neither the diagram nor the case goes on saying what the other has undone" {
  tab = open_tab("/")
  at_first = hint(tab)
  for _ in 0..2 { draw_arrow(tab, :van, :gulls) }
  expect hint(tab) == "You already have Van → Gulls."
  tab.click("Turn round Van → Gulls")
  expect hint(tab) == at_first and turn_message(tab) == "Turned Van → Gulls round."
  tab.click("Rub out Gulls → Van")
  expect arrow_lines(tab) == [] and turn_message(tab) == ""
}

test "the message about a turn outlasts a week, a line and a dialog, but not a refused arrow" {
  tab = open_tab("/")
  draw_arrow(tab, :van, :gulls)
  tab.click("Turn round Van → Gulls")
  watch_week(tab)
  expect turn_message(tab) == "Turned Van → Gulls round."
  for button in [css(".arrows .line"), "Choose a remedy…", "Keep looking"] {
    tab.click(button)
    expect turn_message(tab) == "Turned Van → Gulls round."
  }

  draw_arrow(tab, :van, :gulls)
  expect turn_message(tab) == "" and arrow_names(tab) == ["Gulls → Van"]
  expect hint(tab) == "Causes never form a loop, and that would make one: Van → Gulls → Van."
}

test "a turn leaves a picked factor picked, and the hint goes on asking for its effect" {
  tab = open_tab("/")
  draw_arrow(tab, :van, :gulls)
  tab.click(node(:worms))
  tab.click("Turn round Van → Gulls")
  expect turn_message(tab) == "Turned Van → Gulls round."
  expect hint(tab) == "Now pick something that the worms can change directly."
  tab.click(node(:gulls))
  expect arrow_names(tab) == ["Gulls → Van", "Worms → Gulls"] and turn_message(tab) == ""
}
