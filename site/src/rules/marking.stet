// Marks the player's diagram and remedy against the truth.
import ./airfield { managers_remedy }
import ./diagram { Arrow, Diagram }
import ./factor { Factor, Setting }
import ./inquiry { Inquiry }
import ./outcome { gull_days, idle_remedy_changes_nothing, rank_remedies, remedies }
import ./season { Remedy, Season }
import ./standing { remedy_standing }

// An `indirect` arrow skips over something that lies between its ends.
pub type Mark = right | indirect | backwards | unfounded

pub fn mark(arrow: Arrow, truth: Diagram) -> Mark {
  claim (result == :right) == truth.arrows.has(arrow)

  // The player is never told that an arrow is backwards or unfounded if its effect is real.
  claim (result is :right | :indirect) == truth.leads_to(arrow.from, arrow.to)
  claim (result == :backwards) == truth.leads_to(arrow.to, arrow.from)

  if truth.has(arrow.from, arrow.to) { return :right }
  if truth.leads_to(arrow.from, arrow.to) { return :indirect }
  if truth.leads_to(arrow.to, arrow.from) { :backwards } else { :unfounded }
}

pub table Medal    | title: Str {
  beat_the_manager | "Beat the manager"
  best_remedy      | "Found the best remedy"
  true_diagram     | "Drew the true diagram"
  backed_by_trials | "Backed it with trials"
}

pub fn Medal.is_won(self, season: Season, inquiry: Inquiry, remedy: Remedy) -> Bool {
  spec score = gull_days(season, remedy)
  spec ban = Setting { factor: :van, is_on: false }
  spec sketch = inquiry.sketch
  spec truth = season.world.causes
  spec wins_on_days = score < gull_days(season, ban) and score < gull_days(season, none)
  claim result == match self {
    :beat_the_manager => wins_on_days
    :best_remedy => every other: Remedy { score <= gull_days(season, other) }
    :true_diagram => every from: Factor, to: Factor { sketch.has(from, to) == truth.has(from, to) }
    :backed_by_trials => wins_on_days and remedy_standing(inquiry.log(season), remedy) == :shown
  }

  days = gull_days(season, remedy)
  match self {
    :beat_the_manager => days < days_to_beat(season)
    :best_remedy => remedies.all(other => days <= gull_days(season, other))
    :true_diagram => have_same_arrows(inquiry.sketch, season.world.causes)
    :backed_by_trials =>
      days < days_to_beat(season) and remedy_standing(inquiry.log(season), remedy) == :shown
  }
}

// The manager's plan may be worse than doing nothing, and then doing nothing is the one to beat.
fn days_to_beat(season: Season) -> Size {
  min(gull_days(season, managers_remedy), gull_days(season, none))
}

fn have_same_arrows(one: Diagram, other: Diagram) -> Bool {
  claim result == every from: Factor, to: Factor { one.has(from, to) == other.has(from, to) }

  one.arrows.all(arrow => other.arrows.has(arrow))
    and other.arrows.all(arrow => one.arrows.has(arrow))
}

// Nobody beats the manager by a remedy that has nothing to do with the gulls.
pub proof fn luck_never_beats_the_manager(season: Season, inquiry: Inquiry, remedy: Remedy) {
  require not season.world.causes.leads_to(remedy.factor, :gulls)
  claim not Medal.beat_the_manager.is_won(season, inquiry, remedy)

  idle_remedy_changes_nothing(season, remedy)
}

// The star and the ranking, which are shown together, never disagree.
pub proof fn best_remedy_tops_the_ranking(season: Season, inquiry: Inquiry, remedy: Remedy) {
  claim Medal.best_remedy.is_won(season, inquiry, remedy)
    == (gull_days(season, remedy) == rank_remedies(season)[0].gull_days)
}

// However the trials fell, a fluke can't win the fourth star for a remedy that has no effect.
pub proof fn no_fluke_is_rewarded(season: Season, inquiry: Inquiry, remedy: Remedy) {
  require not season.world.causes.leads_to(remedy.factor, :gulls)
  claim not Medal.backed_by_trials.is_won(season, inquiry, remedy)

  idle_remedy_changes_nothing(season, remedy)
}
