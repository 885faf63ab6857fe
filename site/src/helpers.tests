// Steps and readings that the page tests share.
import test_tabs { BrowserTab, css }
import ./rules/factor { Factor }

// Returns the factors that the scene matched by `selector` is showing.
pub fn pictured(tab: BrowserTab, selector: Str = ".scene") -> List<Factor> {
  Factor.all.filter(factor => tab.is_visible(css("{selector} .actor.{factor.name}")))
}

// Returns the factors that a chart marks on this date, in the lanes that `selector` matches.
pub fn marked(tab: BrowserTab, date: Int, selector: Str = ".lane") -> List<Factor> {
  Factor.all.filter(factor => {
    tab.count(css(".lanes[data-factor={factor.name}] {selector} rect[x='{date}']")) == 1
  })
}
