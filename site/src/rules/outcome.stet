// How each remedy would have done, over the same season.
import ./factor { settings }
import ./season { Remedy, Season, count_days, remedies_share_their_luck, season_days }

pub data Outcome { remedy: Remedy, gull_days: Size }

pub const remedies: List<Remedy> = settings.filter_map(setting => Remedy.of(setting))

pub fn gull_days(season: Season, remedy: Remedy?) -> Size {
  claim result == season.replay(remedy).count(day => day.has(:gulls))

  count_days(season.replay(remedy), :gulls)
}

// Returns every remedy's outcome, best first.
pub fn rank_remedies(season: Season) -> List<Outcome> {
  claim result.size == remedies.size
  claim every remedy: Remedy { result.count(outcome => outcome.remedy == remedy) == 1 }
  claim every outcome in result { outcome.gull_days == gull_days(season, outcome.remedy) }
  claim every place in 1..result.size { result[place - 1].gull_days <= result[place].gull_days }
  claim every remedy: Remedy { result[0].gull_days <= gull_days(season, remedy) }

  remedies
    .map(remedy => Outcome { remedy, gull_days: gull_days(season, remedy) })
    .sorted_by(outcome => outcome.gull_days)
}

// A remedy that doesn't reach the gulls can't gain or lose a single day by luck.
pub proof fn idle_remedy_changes_nothing(season: Season, remedy: Remedy) {
  require not season.world.causes.leads_to(remedy.factor, :gulls)
  claim gull_days(season, remedy) == gull_days(season, none)

  prove every date in 0..season_days {
    season.replay(remedy)[date].has(:gulls) == season.replay(none)[date].has(:gulls)
  } by {
    remedies_share_their_luck(season, remedy, date, :gulls)
  }
}
