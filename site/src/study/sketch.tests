import test_tabs { BrowserTab, css, open_tab }
import ../helpers/play { draw_arrow, has_arrow, hint, node }
import ../helpers/window { open_window }

with test_tabs

fn arrow_count(tab: BrowserTab) -> Int { tab.count(css(".sketch .shaft")) }

test "picking a cause and then an effect draws an arrow, and says what it predicts" {
  tab = open_tab("/")
  draw_arrow(tab, :worms, :gulls)
  tab.click(node(:rain))
  expect hint(tab) == "Now pick something that the rain can change directly."
  tab.click(node(:worms))
  expect has_arrow(tab, :rain, :worms) and has_arrow(tab, :worms, :gulls)
  expect hint(tab).starts_with("If you're right, forcing the rain would reach worms and gulls.")
}

test "an arrow's head is at its effect" {
  tab = open_tab("/")
  draw_arrow(tab, :rain, :gulls)
  expect tab.attribute(css(".shaft"), "transform") == "translate(180 245) rotate(90)"
}

test "a loop is refused and spelled out, and so is an arrow that's already there" {
  tab = open_tab("/")
  draw_arrow(tab, :worms, :gulls)
  draw_arrow(tab, :gulls, :van)
  draw_arrow(tab, :van, :worms)
  expect hint(tab)
    == "Causes never form a loop, and that would make one: Van → Worms → Gulls → Van."
  draw_arrow(tab, :gulls, :van)
  expect hint(tab) == "You already have Gulls → Van."
  expect arrow_count(tab) == 2
}

test "an arrow can be rubbed out, and then drawn the other way" {
  tab = open_tab("/")
  draw_arrow(tab, :van, :gulls)
  tab.click("Rub out Van → Gulls")
  expect hint(tab) == "Rubbed out Van → Gulls."
  draw_arrow(tab, :gulls, :van)
  expect has_arrow(tab, :gulls, :van) and arrow_count(tab) == 1
}

test "the keyboard can draw, give up and rub out" {
  tab = open_tab("/")
  tab.press_in(node(:boats), "enter")
  tab.press("escape")
  tab.press_in(node(:rain), "enter")
  tab.press_in(node(:van), "space")
  expect has_arrow(tab, :rain, :van) and arrow_count(tab) == 1
  tab.press_in("Rub out Rain → Van", "enter")
  expect arrow_count(tab) == 0
}

test "picking the same factor twice draws nothing" {
  tab = open_tab("/")
  draw_arrow(tab, :van, :van)
  expect arrow_count(tab) == 0 and tab.attribute(node(:van), "aria-pressed") == "false"
}

test "a drag draws an arrow, and leaves nothing picked" {
  tab = open_window(1280, 1200)
  tab.click(node(:boats))
  tab.drag(node(:mowing), node(:van))
  expect has_arrow(tab, :mowing, :van) and arrow_count(tab) == 1
  expect tab.count(css(".node[aria-pressed=true]")) == 0
}

test "a drag that ends on nothing, or is given up, draws nothing" {
  tab = open_window(1280, 1200)
  tab.drag(node(:rain), css(".sketch h2"))
  expect arrow_count(tab) == 0

  tab.point_at(node(:rain), 30, 30)
  tab.pointer_down()
  tab.point_at(node(:gulls), 30, 30)
  expect arrow_count(tab) == 1
  tab.press("escape")
  tab.pointer_up()
  expect arrow_count(tab) == 0 and tab.count(css(".node[aria-pressed=true]")) == 0
}

test "a finger can drag, and can tap" {
  tab = open_window(1280, 1200, pointer: :finger)
  tab.finger_down(node(:rain), 30, 30)
  tab.finger_move(node(:worms), 30, 30)
  tab.finger_up()
  tab.tap(node(:worms))
  tab.tap(node(:gulls))
  expect has_arrow(tab, :rain, :worms) and has_arrow(tab, :worms, :gulls) and arrow_count(tab) == 2
}
