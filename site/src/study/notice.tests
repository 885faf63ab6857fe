// What the diagram and the case say of the last thing done to an arrow.
import test_tabs { open_tab }
import ../helpers/play { draw_arrow, hint }
import ../helpers/your_case { arrow_lines, turn_message }

with test_tabs

test "neither the diagram nor the case goes on saying what the other has undone" {
  tab = open_tab("/")
  at_first = hint(tab)
  for _ in 0..2 { draw_arrow(tab, :van, :gulls) }
  expect hint(tab) == "You already have Van → Gulls."
  tab.click("Turn round Van → Gulls")
  expect hint(tab) == at_first and turn_message(tab) == "Turned Van → Gulls round."
  tab.click("Rub out Gulls → Van")
  expect arrow_lines(tab) == [] and turn_message(tab) == ""
}
