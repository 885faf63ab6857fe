import ./airfield { Charted, airfield_numbered, last_number }
import ./factor { Factor }

test "every number gives a puzzle in which the van looks guilty and is innocent" {
  set_time_limit(2m)
  for number in 1..=last_number {
    season = airfield_numbered(number).season
    causes = season.world.causes
    opening = season.log(List.filled(opening_weeks, Week.watched))

    // At 664 the van is away on only three of the opening days.
    expect compare(opening, :watched, :van, :gulls).verdict()
      == if number == 664 { :perhaps_more } else { :more }
    expect Factor.all.any(
      factor => causes.leads_to(factor, :van) and causes.touches(factor, :gulls)
    )
    expect gull_days(season, managers_remedy) >= gull_days(season, none)
    expect rank_remedies(season)[0].gull_days * 2 <= gull_days(season, none)
  }
}

test "every link at a charted airfield can be found" {
  for place in Charted.all {
    expect place.airfield().links.all(link => can_be_found(link, place.airfield().season))
  }
}

test "a number goes on giving the same airfield, since saved games rely on that" {
  made_up = make_up_airfield(42)
  expect (made_up.name, gull_days(made_up.season, none)) == ("Sprat Ness", 70)
  expect made_up.links == [
    :rain_stops_mowing, :rain_raises_worms, :boats_borrow_groundsman, :boats_bring_van,
    :boats_bring_gulls,
  ]
}

test "made-up airfields differ from each other, and between them use every link" {
  puzzles = Set.of(List.filled_by(100, index => make_up_airfield(index + 4).links))
  expect puzzles.size >= 90
  for link in Link.all { expect puzzles.any(links => links.has(link)) }
}
