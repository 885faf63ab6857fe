import ./factor { Factor }
import ./outcome { gull_days, rank_remedies, remedies }
import ./season { Week, opening_weeks }
import ./tally { compare }

test "the opening log seems to blame the van, and banning it doesn't help" {
  for place in Charted.all {
    season = place.airfield().season
    log = season.log(List.filled(opening_weeks, Week.watched))
    expect compare(log, :watched, :van, :gulls).verdict() == :more
    expect gull_days(season, managers_remedy) >= gull_days(season, none)
  }
}

test "each airfield has a remedy of its own" {
  best = Charted.all.map(place => rank_remedies(place.airfield().season)[0].remedy)
  expect best.map(remedy => (remedy.factor.name, remedy.is_on))
    == [("worms", false), ("boats", false), ("mowing", false)]
}

test "at Kestrel Down, banning the van makes things worse" {
  season = Charted.kestrel_down.airfield().season
  expect (gull_days(season, none), gull_days(season, managers_remedy)) == (69, 100)
}

test "the first two trials of the van don't accuse it of anything that it hasn't done" {
  for place in Charted.all {
    season = place.airfield().season
    for first in [true, false] {
      trials = [first, not first].map(is_on => Week.trial(Setting { factor: :van, is_on }))
      log = season.log(List.filled(opening_weeks, Week.watched) + trials)
      for effect in Factor.all {
        if season.world.causes.touches(:van, effect) { continue }
        expect compare(log, :forced, :van, effect).verdict() == :could_be_luck
      }
    }
  }
}

expect remedies.size == 8
