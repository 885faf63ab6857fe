// The second in which nothing can be bought, after the page has changed under the player's hand.
import test_tabs { BoundingBox, BrowserTab, css, wait }
import ../helpers {
  Spot, choose_remedy, draw_arrows, open_window, press_again, press_middle, purse, run_trials,
  scroll_to_foot,
}

with test_tabs

fn is_on_offer(tab: BrowserTab, spot: Spot) -> Bool {
  point = BoundingBox { x: spot.x, y: spot.y, width: 1, height: 1 }
  tab.bounding_boxes(css(".offer button")).any(button => button.overlaps(point))
}

test "a slow second tap on a line of the case buys nothing, and a later one does" {
  set_time_limit(2m)
  tab = open_window(390, 844, :finger)
  run_trials(tab, :worms)
  draw_arrows(tab, [(:van, :gulls), (:worms, :gulls), (:rain, :worms)])
  scroll_to_foot(tab)
  spot = press_middle(tab, css(".arrows li:first-child .line"), :finger)
  wait(600ms)
  expect is_on_offer(tab, spot)
  press_again(tab, spot, :finger)
  expect tab.texts(css("[role=tab][aria-selected=true]")) == ["Van"]
  expect purse(tab) == ["£1,900", "16"]
  wait(5s)
  expect purse(tab) == ["£1,900", "16"]
  tab.tap("Force on, £100")
  expect purse(tab) == ["£1,800", "15"]
}

test "a slow second click on the way to the next airfield buys nothing, and a reload ends the wait" {
  set_time_limit(2m)
  tab = open_window(1366, 768, :mouse)
  choose_remedy(tab, "Sweep up the worms")
  tab.click("Skip to the end")
  scroll_to_foot(tab)
  spot = press_middle(tab, "On to the next airfield", :mouse)
  wait(600ms)
  expect is_on_offer(tab, spot)
  press_again(tab, spot, :mouse)
  expect tab.texts(css(".masthead button")) == ["Herring Point"] and purse(tab) == ["£2,400", "18"]
  tab.reload()
  tab.click("Watch a week, £20")
  expect purse(tab) == ["£2,380", "17"]
}
