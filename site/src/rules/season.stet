// A season's luck is rolled once, before anything is chosen. The log and every replay read it.
import json { Json }
import random
import ./factor { Day, Factor, Setting, per_factor }
import ./world { Luck, World, forcing_only_reaches_downstream }

pub const days_per_week = 7
pub const season_weeks = 26
pub const season_days = season_weeks * days_per_week

// The log has this many watched weeks in it when the player arrives.
pub const opening_weeks = 8

pub type Week = watched | trial(Setting)
pub Week is Json

// One day of the log. `forced` is none if the day was only watched.
pub data Entry { day: Day, forced: Setting? }

// Nobody can buy a whole summer's weather, and holding the gulls off directly shuts the runway.
pub type Remedy = Setting where it.factor != :rain and it.factor != :gulls

pub type Season { pub readonly world: World, luck: List<Luck> } where luck.size == season_days

pub fn Season.new(take world: World, seed: Int) -> Season {
  Season { world, luck: List.filled_by(season_days, date => roll_luck(seed, date)) }
}

pub fn Season.without_effects_of(self, cause: Factor) -> Season {
  claim identical(result.world, @world.without_effects_of(cause)) and result.luck == @luck

  Season { ..self, world: @world.without_effects_of(cause) }
}

fn roll_luck(seed: Int, date: Int) -> Luck {
  var dice = random.stream(seed, date)
  Luck { rolls: per_factor(_ => dice.below(100)) }
}

pub fn Week.forced(self) -> Setting? {
  match self {
    :watched => none
    :trial(setting) => setting
  }
}

// Returns the days of these weeks, from the start of the season.
pub fn Season.log(self, weeks: [Week]) -> List<Entry> {
  require weeks.size <= season_weeks
  claim result.size == weeks.size * days_per_week
  claim every date, entry in result { is_day_of(entry, weeks[date / days_per_week], self, date) }

  List.filled_by(weeks.size * days_per_week, date => {
    forced = weeks[date / days_per_week].forced()
    Entry { day: @world.play(@luck[date], forced), forced }
  })
}

// A day is marked as forced just when its week was a trial, and then the factor really was held.
// Either way, it has the luck of its own date.
pub spec fn is_day_of(entry: Entry, week: Week, season: Season, date: Int) -> Bool {
  is_marked_truly = match week {
    :watched => entry.forced is none
    :trial(setting) => entry.forced == setting and entry.day.has(setting.factor) == setting.is_on
  }

  is_marked_truly and entry.day == season.world.play(season.luck[date], entry.forced)
}

// Returns the whole season with a remedy in force on every day, or with nothing done at all.
pub fn Season.replay(self, remedy: Remedy?) -> List<Day> {
  claim result.size == season_days
  claim every date, day in result { day == @world.play(@luck[date], remedy) }

  @luck.map(luck => @world.play(luck, remedy))
}

// How many more of the season's days have `effect` when `cause` is held on than when it's held off.
pub fn Season.sway(self, cause: Factor, effect: Factor) -> Int {
  spec on = Setting { factor: cause, is_on: true }
  spec off = Setting { factor: cause, is_on: false }
  claim result
    == @luck.count(luck => @world.play(luck, on).has(effect))
      - @luck.count(luck => @world.play(luck, off).has(effect))

  @days_with(effect, Setting { factor: cause, is_on: true })
    - @days_with(effect, Setting { factor: cause, is_on: false })
}

fn Season.days_with(self, factor: Factor, forced: Setting) -> Int {
  @luck.count(luck => @world.play(luck, forced).has(factor))
}

pub fn count_days(days: [Day], factor: Factor) -> Size { days.count(day => day.has(factor)) }

pub fn count_changed_days(before: [Day], after: [Day], factor: Factor) -> Size {
  require before.size == after.size
  claim result
    == range_list(0, before.size).count(date => before[date].has(factor) != after[date].has(factor))

  var changed: Size = 0
  for date, day in before {
    if day.has(factor) != after[date].has(factor) { changed += 1 }
  }

  changed
}

// A remedy leaves every day's weather as it was, and all else that isn't downstream of it.
pub proof fn remedies_share_their_luck(season: Season, remedy: Remedy, date: Int, factor: Factor) {
  require 0 <= date < season_days
  require factor == :rain or not season.world.causes.touches(remedy.factor, factor)
  claim season.replay(remedy)[date].has(factor) == season.replay(none)[date].has(factor)

  forcing_only_reaches_downstream(season.world, season.luck[date], remedy, factor)
}

// The season that's replayed is the one that was watched, whichever trials were run in it.
pub proof fn replay_matches_the_log(season: Season, weeks: [Week], date: Int) {
  require weeks.size <= season_weeks and 0 <= date < weeks.size * days_per_week
  require weeks[date / days_per_week] == :watched
  claim season.log(weeks)[date].day == season.replay(none)[date]
}

// On a trial's days, whatever isn't downstream of the forced factor is as it would have been.
pub proof fn trials_only_reach_downstream(
  season: Season,
  weeks: [Week],
  date: Int,
  trial: Setting,
  factor: Factor,
) {
  require weeks.size <= season_weeks and 0 <= date < weeks.size * days_per_week
  require weeks[date / days_per_week] == :trial(trial)
  require not season.world.causes.touches(trial.factor, factor)
  claim season.log(weeks)[date].day.has(factor) == season.replay(none)[date].has(factor)

  forcing_only_reaches_downstream(season.world, season.luck[date], trial, factor)
}
