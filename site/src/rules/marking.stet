// Marks the player's diagram and remedy against the truth.
import ./airfield { managers_remedy }
import ./diagram { Arrow, Diagram }
import ./factor { Factor }
import ./outcome { gull_days, remedies }
import ./season { Remedy, Season }

// An `indirect` arrow skips over something that lies between its ends.
pub type Mark = right | indirect | backwards | unfounded

pub fn mark(arrow: Arrow, truth: Diagram) -> Mark {
  claim (result == :right) == truth.arrows.has(arrow)

  // The player is never told that an arrow is backwards or unfounded if its effect is real.
  claim (result is :right | :indirect) == truth.leads_to(arrow.from, arrow.to)

  if truth.has(arrow.from, arrow.to) { return :right }
  if truth.leads_to(arrow.from, arrow.to) { return :indirect }
  if truth.leads_to(arrow.to, arrow.from) { :backwards } else { :unfounded }
}

pub table Medal    | title: Str {
  beat_the_manager | "Beat the manager"
  best_remedy      | "Found the best remedy"
  true_diagram     | "Drew the true diagram"
}

pub fn Medal.is_won(self, season: Season, sketch: Diagram, remedy: Remedy) -> Bool {
  days = gull_days(season, remedy)
  match self {
    // The manager's plan may be worse than doing nothing, and then doing nothing is the one to
    // beat.
    :beat_the_manager => days < min(gull_days(season, managers_remedy), gull_days(season, none))
    :best_remedy => remedies.all(other => days <= gull_days(season, other))
    :true_diagram => have_same_arrows(sketch, season.world.causes)
  }
}

fn have_same_arrows(one: Diagram, other: Diagram) -> Bool {
  claim result == every from: Factor, to: Factor { one.has(from, to) == other.has(from, to) }

  one.arrows.all(arrow => other.arrows.has(arrow))
    and other.arrows.all(arrow => one.arrows.has(arrow))
}
