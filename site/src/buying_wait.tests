// The one-second wait, in which nothing can be bought.
import test_tabs { BoundingBox, BrowserTab, css, open_tab, role, wait }
import ./helpers/play {
  choose_remedy, draw_arrows, finish, go_to_number, open_list, place_name, purse, run_trials,
}
import ./helpers/saves { save_text, store_save }
import ./helpers/window { Spot, open_window, press_again, press_middle, scroll_to_foot }
import ./helpers/your_case { arrow_names }

with test_tabs

fn is_on_offer(tab: BrowserTab, spot: Spot) -> Bool {
  point = BoundingBox { x: spot.x, y: spot.y, width: 1, height: 1 }
  tab.bounding_boxes(css(".offer button")).any(button => button.overlaps(point))
}

test "a slow second tap on a line of the case buys nothing, and a later one does" {
  set_time_limit(2m)
  tab = open_window(390, 844, pointer: :finger)
  run_trials(tab, :worms)
  draw_arrows(tab, [(:van, :gulls), (:worms, :gulls), (:rain, :worms)])
  scroll_to_foot(tab)
  spot = press_middle(tab, css(".arrows li:first-child .line"), :finger)
  wait(600ms)
  expect is_on_offer(tab, spot)
  press_again(tab, spot, :finger)
  expect tab.texts(css("[role=tab][aria-selected=true]")) == ["Van"]
  expect purse(tab) == ["£1,900", "16"]
  wait(5s)
  expect purse(tab) == ["£1,900", "16"]
  tab.tap("Force on, £100")
  expect purse(tab) == ["£1,800", "15"]
}

test "a slow second click on the way to the next airfield buys nothing, and a reload ends the wait" {
  set_time_limit(2m)
  tab = open_window(1366, 768)
  finish(tab, "Sweep up the worms")
  scroll_to_foot(tab)
  spot = press_middle(tab, "On to the next airfield", :mouse)
  wait(600ms)
  expect is_on_offer(tab, spot)
  press_again(tab, spot, :mouse)
  expect place_name(tab) == "Herring Point" and purse(tab) == ["£2,400", "18"]
  tab.reload()
  tab.click("Watch a week, £20")
  expect purse(tab) == ["£2,380", "17"]
}

type Occasion =
  | arrow_line
  | loose_end
  | next_airfield
  | listed_airfield
  | same_airfield
  | surprise
  | restart
  | close_airfields
  | escape_airfields
  | decline_restart
  | keep_looking
  | escape_remedies
  | remedies_closed_by_other_tab

// The wait is counted from the last step, and not from the one that opened a dialog.
fn bring_about(tab: BrowserTab, occasion: Occasion) {
  match occasion {
    :arrow_line | :loose_end => {}
    :next_airfield => choose_remedy(tab, "Ban the van")
    :keep_looking | :escape_remedies | :remedies_closed_by_other_tab =>
      tab.click("Choose a remedy…")
    else => open_list(tab)
  }

  if occasion is :restart | :decline_restart { tab.click("Start Saltings again") }
  wait(if occasion == :next_airfield { 20s } else { 2s })
  match occasion {
    :arrow_line => tab.click(css(".arrows .line"))
    :loose_end => tab.press_in(css(".loose-ends li:first-child .line"), "enter")
    :next_airfield => tab.click("On to the next airfield")
    :listed_airfield => tab.click(css(".choice", showing: "Kestrel Down"))
    :same_airfield => tab.click(css(".choice", showing: "Saltings"))
    :surprise => tab.click("Surprise me")
    :restart => tab.click("Start again")
    :close_airfields => tab.click("Close")
    :keep_looking => tab.click("Keep looking")
    :escape_airfields | :escape_remedies => tab.press("escape")
    :decline_restart => for _ in 0..2 { tab.press("escape") }
    :remedies_closed_by_other_tab => store_save(tab, save_text(current: 2))
  }
}

fn open_case() -> BrowserTab {
  tab = open_tab("/")
  run_trials(tab, :worms)
  draw_arrows(tab, [(:van, :gulls)])
  tab
}

const buying_buttons = [
  css(".watched .offer button"),
  css(".forced .offer button:first-child"),
  css(".forced .offer button:last-child"),
]

test "whatever begins the wait, no button buys for just one second, and no press is kept" {
  set_time_limit(2m)
  tab = open_case()
  bring_about(tab, each(Occasion.all))
  at_first = purse(tab)
  for delay in [0ms, 600ms, 380ms] {
    wait(delay)
    for button in buying_buttons {
      tab.press_in(button, "enter")
      expect purse(tab) == at_first and tab.is_disabled(button)
    }
  }

  wait(40ms)
  expect purse(tab) == at_first and buying_buttons.all(button => tab.is_enabled(button))
  tab.click("Watch a week, £20")
  expect purse(tab) != at_first
}

test "declining to start again begins no wait, as the list of airfields is still open" {
  tab = open_case()
  open_list(tab)
  tab.click("Start Saltings again")
  tab.click("Cancel")
  expect tab.count(css(".offer [aria-disabled=true]")) == 0
  tab.click("Close")
  expect tab.count(css(".offer [aria-disabled=true]")) == 3
}

test "a line that's pressed during the wait starts it afresh" {
  tab = open_case()
  for _ in 0..3 {
    tab.click(css(".arrows .line"))
    wait(900ms)
    expect tab.is_disabled("Watch a week, £20")
  }
}

test "the wait holds up nothing but buying, and only in its own tab" {
  (tab, other) = (open_case(), open_tab("/"))
  tab.click(css(".arrows .line"))
  tab.click(role(:tab, "Rain"))
  draw_arrows(tab, [(:rain, :boats)])
  tab.click("Turn round Van → Gulls")
  other.click("Watch a week, £20")
  expect tab.is_disabled("Force on, £400") and purse(tab) == ["£1,880", "15"]
  expect arrow_names(tab) == ["Gulls → Van", "Rain → Boats"]
  choose_remedy(tab, "Ban the van")
  expect tab.is_visible("The same season, twice")
}

// Presses the arrow's line, and half a second later puts the mouse button down on "Watch a week".
fn begin_press_during_wait(tab: BrowserTab) {
  tab.click(css(".arrows .line"))
  wait(500ms)
  tab.hover("Watch a week, £20")
  tab.pointer_down()
}

test "a press that begins during the wait buys only if it's let go after the wait" {
  tab = open_tab("/")
  draw_arrows(tab, [(:van, :gulls)])
  begin_press_during_wait(tab)
  wait(200ms)
  tab.pointer_up()
  expect purse(tab) == ["£2,400", "18"]
  wait(3s)
  expect purse(tab) == ["£2,400", "18"]

  begin_press_during_wait(tab)
  wait(800ms)
  expect purse(tab) == ["£2,400", "18"]
  tab.pointer_up()
  expect purse(tab) == ["£2,380", "17"]
}

test "going to an airfield by its number begins the wait" {
  tab = open_tab("/")
  go_to_number(tab, "007")
  wait(500ms)
  tab.press_in("Watch a week, £20", "enter")
  expect purse(tab) == ["£2,400", "18"]
  wait(600ms)
  tab.press_in("Watch a week, £20", "enter")
  expect purse(tab) == ["£2,380", "17"]
}
