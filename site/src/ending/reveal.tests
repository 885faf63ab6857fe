import test_tabs { BrowserTab, css, open_tab }
import ../helpers { choose_remedy, draw_arrow }
import ../rules/airfield { Charted }
import ../rules/factor { Factor, Setting }

with test_tabs

fn finish(tab: BrowserTab, measure: Str) {
  choose_remedy(tab, measure)
  expect tab.count(css(".truth")) == 0
  tab.click("Skip to the end")
}

fn gull_days_with(factor: Factor, is_on: Bool) -> Int {
  Charted.saltings.airfield().season.replay(Setting { factor, is_on }).count(day => day.has(:gulls))
}

test "the truth is told, and each of the player's arrows is marked" {
  tab = open_tab("/")
  draw_arrow(tab, :worms, :gulls)
  draw_arrow(tab, :rain, :gulls)
  draw_arrow(tab, :van, :gulls)
  draw_arrow(tab, :boats, :mowing)
  finish(tab, "Let the grass grow")

  expect tab.texts(css(".truth li b"))
    == ["Rain → Worms", "Mowing → Worms", "Worms → Gulls", "Gulls → Van", "Rain → Boats"]
  expect tab.count(css(".truth .shaft")) == 5 and tab.count(css(".truth .lowers")) == 1
  expect tab.texts(css(".truth li:not(:has(.badge)) b")) == ["Worms → Gulls"]
  expect tab.is_visible("You found 1 of the 5 true arrows.")
  expect tab.texts(css(".marked li")) == [
    "Worms → Gulls Right.",
    "Rain → Gulls Real, but not direct: Rain → Worms → Gulls.",
    "Van → Gulls Backwards. It runs Gulls → Van.",
    "Boats → Mowing Neither of these causes the other.",
  ]
  expect ["right", "indirect", "backwards", "unfounded"].all(
    mark => tab.count(css(".marked .{mark} .shaft")) == 1
  )
  expect tab.texts(css(".medals .won")) == ["Won: Beat the manager"]
}

test "a perfect inquiry wins all three stars" {
  tab = open_tab("/")
  draw_arrow(tab, :gulls, :van)
  draw_arrow(tab, :rain, :boats)
  draw_arrow(tab, :rain, :worms)
  draw_arrow(tab, :mowing, :worms)
  draw_arrow(tab, :worms, :gulls)
  finish(tab, "Sweep up the worms")
  expect tab.count(css(".medals .won")) == 3
}

test "agreeing with the manager wins nothing, and the league shows what would have worked" {
  tab = open_tab("/")
  finish(tab, "Ban the van")
  expect tab.is_visible("You didn't draw any arrows.") and tab.count(css(".medals .won")) == 0
  expect tab.texts(css(".league td:nth-child(1)")) == [
    "Sweep up the worms", "Let the grass grow", "Charter the boats", "Keep the boats in port",
    "Book the van daily", "Ban the van Yours Manager's", "Mow every day", "Scatter worms",
  ]

  expect tab.attribute(css(".league tr:has(.yours) .bar"), "style") == "width: 59%;"
  (swept, grown) = (gull_days_with(:worms, false), gull_days_with(:mowing, false))
  (mown, scattered) = (gull_days_with(:mowing, true), gull_days_with(:worms, true))
  expect tab.texts(css(".league td:nth-child(2)"))
    == [swept, grown, 108, 108, 108, 108, mown, scattered].map(days => "{days}")
  expect tab.texts(css(".league td:nth-child(3)")) == [
    "−{108 - swept}",
    "−{108 - grown}",
    "none",
    "none",
    "none",
    "none",
    "+{mown - 108}",
    "+{scattered - 108}",
  ]
}

test "a made-up airfield's moral and links are its own, and not the player's" {
  tab = open_tab("/")
  tab.store(:local, "gulls", `{"current":544}`)
  tab.reload()
  draw_arrow(tab, :gulls, :van)
  finish(tab, "Keep the boats in port")
  expect tab.texts(css(".verdict > p")) == [
    "The van has no effect on the gulls. They turn up together because both depend on the boats.",
  ]
  expect tab.texts(css(".truth li b"))
    == ["Rain → Mowing", "Mowing → Van", "Boats → Van", "Boats → Gulls", "Gulls → Mowing"]
  expect tab.texts(css(".marked li")) == ["Gulls → Van Real, but not direct: Gulls → Mowing → Van."]
}
