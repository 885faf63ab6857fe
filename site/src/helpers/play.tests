// Steps of a game, and readings of the page, that the page tests share.
import test_tabs { BrowserTab, css, role, wait }
import ../rules/factor { Factor }
import ../rules/inquiry { trial_price }
import ../words { on_or_off }

// Returns the factors that the scene matched by `selector` is showing.
pub fn pictured(tab: BrowserTab, selector: Str = ".scene") -> List<Factor> {
  Factor.all.filter(factor => tab.is_visible(css("{selector} .actor.{factor.name}")))
}

// Returns the factors that a chart marks on each day of the season, in the lanes that match.
pub fn marked_days(tab: BrowserTab, selector: Str = ".lane") -> List<List<Factor>> {
  paths = Factor.all.map(factor => {
    tab.attribute(css(".lanes[data-factor={factor.name}] {selector} path"), "d") else ""
  })

  List.filled_by(
    182,
    date => Factor.all.filter(factor => paths[Int(factor)].contains("M{date}.5 ")),
  )
}

// A press on a button that only looks disabled would be dropped without a word.
fn buy_and_play(tab: BrowserTab, button: Str) {
  expect tab.is_enabled(button)
  tab.click(button)
  wait(3s)
}

pub fn watch_week(tab: BrowserTab) { buy_and_play(tab, "Watch a week, £20") }

pub fn run_trial(tab: BrowserTab, factor: Factor, is_on: Bool) {
  tab.click(role(:tab, factor.label))
  buy_and_play(tab, "Force {on_or_off(is_on)}, £{trial_price(factor)}")
}

// Buys a week with the factor forced on, and then one with it forced off.
pub fn run_trials(tab: BrowserTab, factor: Factor) {
  run_trial(tab, factor, true)
  run_trial(tab, factor, false)
}

// Returns the budget and the weeks that are left.
pub fn purse(tab: BrowserTab) -> List<Text> { tab.texts(css(".purse dd")) }

pub fn node(factor: Factor) -> Text { css(".node[data-factor={factor.name}]") }

pub fn draw_arrow(tab: BrowserTab, from: Factor, to: Factor) {
  tab.click(node(from))
  tab.click(node(to))
}

pub fn draw_arrows(tab: BrowserTab, arrows: [(Factor, Factor)]) {
  for (from, to) in arrows { draw_arrow(tab, from, to) }
}

pub fn has_arrow(tab: BrowserTab, from: Factor, to: Factor) -> Bool {
  tab.count(css(".drawn[aria-label='Rub out {from.label} → {to.label}']")) == 1
}

// What it says under the diagram.
pub fn hint(tab: BrowserTab) -> Text { tab.texts(css(".sketch [role=status]")).join("") }

pub fn choose_remedy(tab: BrowserTab, measure: Str) {
  tab.click("Choose a remedy…")
  tab.click(role(:radio, measure))
  tab.click("Replay the season")
}

// Chooses the remedy, and skips its replay. Nothing is revealed before the replay's end.
pub fn finish(tab: BrowserTab, measure: Str) {
  choose_remedy(tab, measure)
  expect tab.count(css(".truth, .told")) == 0
  tab.click("Skip to the end")
}

pub fn open_list(tab: BrowserTab) { tab.click(css(".masthead button")) }

pub fn place_name(tab: BrowserTab) -> Text { tab.texts(css(".masthead button")).join("") }

pub const number_field = "Or pick a number. A friend who picks it gets the same puzzle."

pub fn go_to_number(tab: BrowserTab, number: Str) {
  open_list(tab)
  tab.type(number_field, number)
  tab.click("Go")
}
