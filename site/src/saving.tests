// What's saved, which saves open, and what tabs share. An old save opens in ending/trials.tests.
import test_tabs { css, open_tab, wait }
import ./helpers/play {
  choose_remedy, draw_arrow, has_arrow, marked_days, place_name, purse, run_trial, watch_week,
}
import ./helpers/saves { SavedGame, load_save, save_text, trial }
import ./rules/airfield { airfield_numbered }
import ./rules/factor { Factor }
import ./rules/season { Week }

with test_tabs

test "the weeks, the arrows and the remedy all outlast a reload" {
  tab = open_tab("/")
  run_trial(tab, :worms, false)
  watch_week(tab)
  draw_arrow(tab, :worms, :gulls)
  log = marked_days(tab)
  tab.reload()
  expect marked_days(tab) == log and has_arrow(tab, :worms, :gulls)
  expect purse(tab) == ["£2,130", "16"]

  choose_remedy(tab, "Sweep up the worms")
  tab.reload()
  tab.click("Skip to the end")
  expect tab.is_visible("Gull days fell from 108 to 11")
}

test "a reload in the middle of a week loses none of its days" {
  tab = open_tab("/")
  tab.click("Force on, £100")
  tab.reload()
  expect tab.texts(css("figcaption")) == ["Week 9, Sunday · van forced on"]
}

test "two tabs share one budget, and can't draw a loop between them" {
  (one, other) = (open_tab("/"), open_tab("/"))
  one.click("Force on, £100")
  other.click("Watch a week, £20")
  draw_arrow(one, :van, :gulls)
  draw_arrow(other, :gulls, :van)
  wait(3s)
  for tab in [one, other] {
    expect purse(tab) == ["£2,280", "16"]
    expect has_arrow(tab, :van, :gulls) and not has_arrow(tab, :gulls, :van)
  }
}

test "a saved game that breaks the rules isn't loaded" {
  sound = SavedGame { bought: [trial(:rain, true)], arrows: [(:van, :gulls)] }
  tab = open_tab("/")
  load_save(tab, save_text(game: sound))
  expect purse(tab) == ["£2,000", "17"] and tab.count(css(".alert")) == 0

  looped = SavedGame { ..sound, arrows: [(:van, :gulls), (:gulls, :van)] }
  overspent = SavedGame { ..sound, bought: List.filled(7, trial(:rain, true)) }
  overrun = SavedGame { ..sound, bought: List.filled(19, Week.watched) }
  for broken in [looped, overspent, overrun] {
    load_save(tab, save_text(game: broken))
    expect purse(tab) == ["£2,400", "18"]
    expect tab.is_visible("Your saved game couldn't be read, so this is a fresh one.")
  }
}

// The fingerprints in rules/airfield.tests are of native code, and the page runs as JavaScript.
test "a saved game at a made-up airfield opens on the same days as ever" {
  number = each(4, 250, 999)
  saved = SavedGame { bought: [trial(:boats, false), :watched], arrows: [(:rain, :gulls)] }
  tab = open_tab("/")
  load_save(tab, save_text(game: saved, current: number))

  log = airfield_numbered(number).season.log(List.filled(8, Week.watched) + saved.bought)
  expect marked_days(tab)[..70] == log.map(entry => Factor.all.filter(it => entry.day.has(it)))
  expect purse(tab) == ["£2,080", "16"] and has_arrow(tab, :rain, :gulls)
}

test "a save that's cut short is set aside, and the warning goes once a new game has been saved" {
  (cut_short, warning) =
    (`{"current":2,"inq`, "Your saved game couldn't be read, so this is a fresh one.")
  tab = open_tab("/")
  load_save(tab, cut_short)
  expect tab.is_visible(warning) and place_name(tab) == "Saltings"
  expect purse(tab) == ["£2,400", "18"]

  watch_week(tab)
  tab.reload()
  expect not tab.is_visible(warning) and purse(tab) == ["£2,380", "17"]
  expect tab.stored(:local, "gulls.unread") == cut_short
}
