// How each remedy would have done, over the same season.
import ./factor { settings }
import ./season { Remedy, Season, count_days }

pub data Outcome { remedy: Remedy, gull_days: Size }

pub const remedies: List<Remedy> = settings.filter_map(setting => Remedy.of(setting))

pub fn gull_days(season: Season, remedy: Remedy?) -> Size {
  count_days(season.replay(remedy), :gulls)
}

// Returns every remedy's outcome, best first.
pub fn rank_remedies(season: Season) -> List<Outcome> {
  claim result.size == remedies.size
  claim every outcome in result { outcome.gull_days == gull_days(season, outcome.remedy) }
  claim every place in 1..result.size { result[place - 1].gull_days <= result[place].gull_days }

  remedies
    .map(remedy => Outcome { remedy, gull_days: gull_days(season, remedy) })
    .sorted_by(outcome => outcome.gull_days)
}
