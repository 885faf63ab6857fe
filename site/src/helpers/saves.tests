// Starts a page test from a saved game. The JSON is spelled out here, and isn't the page's own
// encoding, so these tests fail if the format changes.
import random
import test_tabs { BrowserTab, open_tab }
import ../rules/factor { Factor, Setting }
import ../rules/season { Week }

pub data SavedGame { bought: List<Week> = [], arrows: List<(Factor, Factor)> = [] }

pub fn trial(factor: Factor, is_on: Bool) -> Week { :trial(Setting { factor, is_on }) }

// `game` is at the current airfield. What isn't given is left out, and the page then takes the
// airfield to be Saltings, and no game to have begun.
pub fn save_text(game: SavedGame? = none, current: Int? = none) -> Text {
  var fields = List<Text>()
  if current is some(number) { fields.push(`"current":` + "{number}") }
  if game is some(begun) {
    fields.push(`"inquiries":` + "[[{current else 1},{game_text(begun)}]]")
  }

  `{` + fields.join(",") + `}`
}

fn game_text(game: SavedGame) -> Text {
  bought = game.bought.map(week_text).join(",")
  sketch = game.arrows.map(((from, to)) => arrow_text(from, to)).join(",")
  `{"bought":[` + bought + `],"sketch":[` + sketch + `]}`
}

fn week_text(week: Week) -> Text {
  :trial(setting) = week else return `"watched"`
  `{"trial":{"factor":"` + setting.factor.name + `","is_on":` + "{setting.is_on}" + `}}`
}

fn arrow_text(from: Factor, to: Factor) -> Text {
  `{"from":"` + from.name + `","to":"` + to.name + `"}`
}

// The tab takes this for another tab's save.
pub fn store_save(tab: BrowserTab, text: Str, is_heard: Bool = true) {
  tab.store(:local, "gulls", text, is_heard: is_heard)
}

pub fn load_save(tab: BrowserTab, text: Str) {
  store_save(tab, text)
  tab.reload()
}

pub fn open_airfield(number: Int) -> BrowserTab {
  tab = open_tab("/")
  load_save(tab, save_text(current: number))
  tab
}

// Gives Saltings a tangle of arrows, and trials of the worms and the gulls.
pub fn load_any_case(tab: BrowserTab, edit dice: random.Rng, arrow_count: Size) {
  var order = Factor.all[..].list()
  dice.shuffle(edit order)
  var arrows = List<(Factor, Factor)>()
  for place, to in order {
    for from in order[..place] { arrows.push((from, to)) }
  }

  dice.shuffle(edit arrows)
  bought = [Factor.worms, Factor.gulls].flat_map(it => [trial(it, true), trial(it, false)].list())
  load_save(tab, save_text(game: SavedGame { bought, arrows: arrows[..arrow_count] }))
}
