import test_tabs { BrowserTab, css, open_tab }
import ../helpers/play { draw_arrow, finish, run_trial, run_trials, watch_week }
import ../helpers/saves { open_airfield }
import ../rules/airfield { Charted }
import ../rules/factor { Factor, Setting }

with test_tabs

fn gull_days_with(factor: Factor, is_on: Bool) -> Int {
  Charted.saltings.airfield().season.replay(Setting { factor, is_on }).count(day => day.has(:gulls))
}

test "the truth is told, and each of the player's arrows is marked" {
  tab = open_tab("/")
  draw_arrow(tab, :worms, :gulls)
  draw_arrow(tab, :rain, :gulls)
  draw_arrow(tab, :van, :gulls)
  draw_arrow(tab, :boats, :mowing)
  finish(tab, "Let the grass grow")

  expect tab.texts(css(".truth li b"))
    == ["Rain → Worms", "Mowing → Worms", "Worms → Gulls", "Gulls → Van", "Rain → Boats"]
  expect tab.count(css(".truth .shaft")) == 5 and tab.count(css(".truth .lowers")) == 1
  expect tab.texts(css(".truth li:not(:has(.badge)) b")) == ["Worms → Gulls"]
  expect tab.is_visible("You found 1 of the 5 true arrows.")
  expect tab.texts(css(".marked li")) == [
    "Worms → Gulls Right.",
    "Rain → Gulls Real, but not direct: Rain → Worms → Gulls.",
    "Van → Gulls Backwards. It runs Gulls → Van.",
    "Boats → Mowing Neither of these causes the other.",
  ]
  expect ["right", "indirect", "backwards", "unfounded"].all(
    mark => tab.count(css(".marked .{mark} .shaft")) == 1
  )
  expect tab.texts(css(".medals .won")) == ["Won: Beat the manager"]
}

test "a perfect inquiry wins all four stars" {
  tab = open_tab("/")
  run_trials(tab, :worms)
  draw_arrow(tab, :gulls, :van)
  draw_arrow(tab, :rain, :boats)
  draw_arrow(tab, :rain, :worms)
  draw_arrow(tab, :mowing, :worms)
  draw_arrow(tab, :worms, :gulls)
  finish(tab, "Sweep up the worms")
  expect tab.count(css(".medals .won")) == 4
}

fn stars(tab: BrowserTab) -> List<Text> {
  tab.texts(css(".medals .won")).map(star => star.replace("Won: ", ""))
}

test "the best remedy doesn't win the fourth star by watching alone" {
  tab = open_tab("/")
  for _ in 0..2 { watch_week(tab) }
  draw_arrow(tab, :van, :gulls)
  finish(tab, "Sweep up the worms")
  expect stars(tab) == ["Beat the manager", "Found the best remedy"]
  tab.click("All airfields")
  expect tab.texts(css(".choice small"))[0] == "2 of 4 stars"
}

test "a remedy that's shown and beats the manager wins the fourth star, though it isn't the best" {
  tab = open_airfield(3)
  run_trials(tab, :van)
  finish(tab, "Book the van daily")
  expect stars(tab) == ["Beat the manager", "Backed it with trials"]
}

test "a remedy that was shown by a fluke wins no star" {
  tab = open_airfield(14)
  run_trials(tab, :van)
  finish(tab, "Ban the van")
  expect stars(tab) == [] and tab.count(css(".medals li")) == 4
}

test "the fourth star counts the whole of a week that was still playing" {
  tab = open_tab("/")
  run_trial(tab, :worms, true)
  tab.click("Force off, £250")
  finish(tab, "Sweep up the worms")
  expect stars(tab) == ["Beat the manager", "Found the best remedy", "Backed it with trials"]
}

test "agreeing with the manager wins nothing, and the league shows what would have worked" {
  tab = open_tab("/")
  finish(tab, "Ban the van")
  expect tab.is_visible("You didn't draw any arrows.") and tab.count(css(".medals .won")) == 0
  expect tab.texts(css(".league td:nth-child(1)")) == [
    "Sweep up the worms", "Let the grass grow", "Charter the boats", "Keep the boats in port",
    "Book the van daily", "Ban the van Yours Manager's", "Mow every day", "Scatter worms",
  ]

  expect tab.attribute(css(".league tr:has(.yours) .bar"), "style") == "width: 59%;"
  (swept, grown) = (gull_days_with(:worms, false), gull_days_with(:mowing, false))
  (mown, scattered) = (gull_days_with(:mowing, true), gull_days_with(:worms, true))
  expect tab.texts(css(".league td:nth-child(2)"))
    == [swept, grown, 108, 108, 108, 108, mown, scattered].map(days => "{days}")
  expect tab.texts(css(".league td:nth-child(3)")) == [
    "−{108 - swept}",
    "−{108 - grown}",
    "none",
    "none",
    "none",
    "none",
    "+{mown - 108}",
    "+{scattered - 108}",
  ]
}

test "a made-up airfield's moral and links are its own, and not the player's" {
  tab = open_airfield(544)
  draw_arrow(tab, :gulls, :van)
  finish(tab, "Keep the boats in port")
  expect tab.texts(css(".verdict > p")) == [
    "The van has no effect on the gulls. They turn up together because both depend on the boats.",
  ]
  expect tab.texts(css(".truth li b"))
    == ["Rain → Mowing", "Mowing → Van", "Boats → Van", "Boats → Gulls", "Gulls → Mowing"]
  expect tab.texts(css(".marked li")) == ["Gulls → Van Real, but not direct: Gulls → Mowing → Van."]
}

// At Saltings a ban changes nothing, so there the manager's season could pass for the untouched
// one.
test "where a ban does harm, remedies are still measured against leaving things alone" {
  tab = open_airfield(3)
  finish(tab, "Book the van daily")
  booked = Charted.kestrel_down.airfield().season
    .replay(Setting { factor: :van, is_on: true })
    .count(day => day.has(:gulls))
  expect tab.is_visible("Gull days fell from 69 to {booked}")
  expect tab.is_visible("Left alone, there were gulls on 69 of 182 days.")
  expect tab.texts(css(".league tr:has(.yours) td"))
    == ["Book the van daily Yours", "{booked}", "−{69 - booked}"]
  expect tab.texts(css(".league tr:has(.badge:not(.yours)) td"))
    == ["Ban the van Manager's", "100", "+31"]
  expect tab.texts(css(".medals li")) == [
    "Won: Beat the manager",
    "Not won: Found the best remedy",
    "Not won: Drew the true diagram",
    "Not won: Backed it with trials",
  ]
}

// Returns where each of a board's arrows has its head, and which way it points.
fn placings(tab: BrowserTab, board: Str) -> List<Text?> {
  List.filled_by(tab.count(css("{board} .shaft")), index => {
    tab.attribute(css("{board} .board > svg > g:nth-of-type({index + 1}) .shaft"), "transform")
  })
}

test "both of the ending's diagrams point their arrows as the player's sketch did" {
  tab = open_airfield(3)
  for link in Charted.kestrel_down.airfield().links { draw_arrow(tab, link.from, link.to) }
  sketched = placings(tab, ".sketch")
  expect Set.of(sketched).size == 6 and not sketched.has(none)

  finish(tab, "Ban the van")
  expect placings(tab, ".truth") == sketched and placings(tab, ".marked") == sketched
  expect tab.is_visible("You found 6 of the 6 true arrows.")

  // Only Rain → Mowing and Van → Gulls make their effect less likely.
  dashed = List.filled_by(6, index => tab.count(css(".truth g.lowers:nth-of-type({index + 1})")))
  expect dashed == [1, 0, 0, 1, 0, 0]
}

test "a true arrow is missed even if the player drew a longer way round" {
  tab = open_tab("/")
  draw_arrow(tab, :rain, :mowing)
  draw_arrow(tab, :mowing, :worms)
  finish(tab, "Ban the van")
  expect tab.texts(css(".truth li:not(:has(.badge)) b")) == ["Mowing → Worms"]
}
