import ./outcome { gull_days, rank_remedies, remedies }
import ./season { Week, opening_weeks }
import ./tally { compare }

test "the opening log seems to blame the van, and banning it doesn't help" {
  for place in Charted.all {
    season = place.airfield().season
    log = season.log(List.filled(opening_weeks, Week.watched))
    expect compare(log, :watched, :van, :gulls).verdict() == :more
    expect gull_days(season, managers_remedy) >= gull_days(season, none)
  }
}

test "each airfield has a remedy of its own" {
  best = Charted.all.map(place => rank_remedies(place.airfield().season)[0].remedy)
  expect best.map(remedy => (remedy.factor.name, remedy.is_on))
    == [("worms", false), ("boats", false), ("mowing", false)]
}

test "at Kestrel Down, banning the van makes things worse" {
  season = Charted.kestrel_down.airfield().season
  expect (gull_days(season, none), gull_days(season, managers_remedy)) == (54, 96)
}

expect remedies.size == 8
