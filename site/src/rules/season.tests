import ./diagram { Arrow }
import ./world { Influence }

const no_worms = Setting { factor: :worms, is_on: false }

fn wormy_season(seed: Int) -> Season {
  influences = [
    Influence { arrow: Arrow { from: :rain, to: :worms }, points: 80 },
    Influence { arrow: Arrow { from: :worms, to: :gulls }, points: 80 },
  ]
  Season(World.of(influences) else panic("a chain has no loop"), seed)
}

test "a trial forces its own seven days and no others" {
  log = wormy_season(1).log([:watched, :trial(no_worms), :watched])
  expect log.map(entry => entry.forced is not none)
    == List.filled(7, false) + List.filled(7, true) + List.filled(7, false)
}

test "a seed always gives the same season, and another seed gives another" {
  expect wormy_season(1).replay(none) == wormy_season(1).replay(none)
  expect wormy_season(1).replay(none) != wormy_season(2).replay(none)
}

test "factors with no cause in common have separate luck" {
  days = wormy_season(1).replay(none)
  agreeing = days.count(day => day.has(:boats) == day.has(:van))
  expect 70 <= agreeing <= 112
}

test "a remedy upstream of the gulls thins them out" {
  season = wormy_season(1)
  expect count_days(season.replay(no_worms), :gulls) * 3 < count_days(season.replay(none), :gulls)
}
