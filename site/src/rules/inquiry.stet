// All that the player has decided at one airfield: the weeks bought, the arrows and the remedy.
import json { Json }
import ./diagram { Arrow, Diagram, has_loop, with_turn }
import ./factor { Factor }
import ./season {
  Entry, Remedy, Season, Week, days_per_week, is_day_of, opening_weeks, season_weeks,
}

// Prices are in pounds. Forcing everything both ways would cost more than the budget.
pub const budget = 2400
pub const watching_price = 20

pub table trial_price(factor: Factor) -> Size {
  :rain   => 400
  :mowing => 150
  :worms  => 250
  :boats  => 300
  :van    => 100
  :gulls  => 200
}

pub fn price(week: Week) -> Size {
  match week {
    :watched => watching_price
    :trial(setting) => trial_price(setting.factor)
  }
}

pub type Obstacle = already_decided | season_over | too_dear

pub type Inquiry {
  pub readonly bought: List<Week>,
  pub readonly sketch: Diagram,
  pub readonly remedy: Remedy?,
} where opening_weeks + bought.size <= season_weeks
  // The player never spends more than the budget.
  claim @bought.sum(price) <= budget
  // Once the truth has been revealed, everything stays as it was handed in.
  claim every method {
    if (old self).remedy is not none { identical(self, old self) }
  }

pub Inquiry is Json

pub fn Inquiry.new() -> Inquiry {
  claim result.bought.is_empty() and result.sketch.arrows.is_empty() and result.remedy is none

  Inquiry { bought: [], sketch: Diagram(), remedy: none }
}

pub fn Inquiry.weeks(self) -> List<Week> {
  claim result.size == opening_weeks + @bought.size
  claim every index in 0..opening_weeks { result[index] == :watched }
  claim every index, week in @bought { result[opening_weeks + index] == week }

  List.filled(opening_weeks, Week.watched) + @bought
}

// Returns the days that the player has seen: the opening weeks, and then those that were bought.
pub fn Inquiry.log(self, season: Season) -> List<Entry> {
  claim result.size == (opening_weeks + @bought.size) * days_per_week
  claim every date, entry in result { is_day_of(entry, week_paid_for(self, date), season, date) }

  season.log(@weeks())
}

spec fn week_paid_for(inquiry: Inquiry, date: Int) -> Week {
  index = date / days_per_week - opening_weeks
  if index < 0 { :watched } else { inquiry.bought[index] }
}

pub fn Inquiry.weeks_left(self) -> Size {
  claim opening_weeks + @bought.size + result == season_weeks

  season_weeks - opening_weeks - @bought.size
}

pub fn Inquiry.funds(self) -> Size {
  claim @bought.sum(price) + result == budget

  budget - @bought.sum(price)
}

pub fn Inquiry.obstacle_to(self, week: Week) -> Obstacle? {
  // The reason on a button that can't be pressed is true.
  claim match result {
    none => @remedy is none and @weeks_left() > 0 and price(week) <= @funds()
    some(:already_decided) => @remedy is not none
    some(:season_over) => @weeks_left() == 0
    some(:too_dear) => price(week) > @funds()
  }

  if @remedy is not none { return :already_decided }
  if @weeks_left() == 0 { return :season_over }
  if price(week) > @funds() { :too_dear } else { none }
}

pub fn Inquiry.buy(edit self, week: Week) {
  spec before = old self
  claim succeeds
    == (before.remedy is none and before.weeks_left() > 0 and price(week) <= before.funds())
  claim if fails { identical(self, before) } else { @bought == before.bought + [week] }
  claim if succeeds { @funds() == before.funds() - price(week) }
  claim identical(@sketch, before.sketch) and @remedy == before.remedy

  if @obstacle_to(week) is some(obstacle) { fail obstacle }
  @bought.push(week)
}

pub fn Inquiry.draw(edit self, arrow: Arrow) {
  spec before = old self
  spec is_repeat_or_loop =
    before.sketch.has(arrow.from, arrow.to) or before.sketch.touches(arrow.to, arrow.from)
  claim fails == (before.remedy is none and is_repeat_or_loop)
  claim if fails or before.remedy is not none {
    identical(self, before)
  } else {
    @sketch.arrows == before.sketch.arrows + [arrow]
  }

  claim @bought == before.bought and @remedy == before.remedy

  if @remedy is none { @sketch.add(arrow) }
}

pub fn Inquiry.rub_out(edit self, arrow: Arrow) {
  spec before = old self
  claim if before.remedy is not none {
    identical(self, before)
  } else {
    @sketch.arrows == before.sketch.arrows.filter(other => other != arrow)
  }

  claim @bought == before.bought and @remedy == before.remedy

  if @remedy is none { @sketch.remove(arrow) }
}

pub fn Inquiry.turn_round(edit self, arrow: Arrow) {
  spec before = old self
  spec wanted = with_turn(before.sketch.arrows, arrow)
  spec is_missing_or_loop = not before.sketch.arrows.has(arrow) or has_loop(wanted)
  claim fails == (before.remedy is none and is_missing_or_loop)
  claim if fails or before.remedy is not none {
    identical(self, before)
  } else {
    @sketch.arrows == wanted
  }

  // The log and the money both go by the weeks that were bought.
  claim @bought == before.bought and @remedy == before.remedy

  if @remedy is none { @sketch.turn_round(arrow) }
}

pub fn Inquiry.decide(edit self, remedy: Remedy) {
  spec before = old self
  claim if before.remedy is none { @remedy == remedy } else { identical(self, before) }
  claim @bought == before.bought and identical(@sketch, before.sketch)

  if @remedy is none { @remedy = remedy }
}

// Paying for a week adds its seven days to the log, and rewrites none that the player has seen.
pub proof fn buying_only_adds_its_own_days(
  before: Inquiry,
  week: Week,
  after: Inquiry,
  season: Season,
) {
  require after.bought == before.bought + [week]

  spec seen = before.log(season)
  claim after.log(season).size == seen.size + days_per_week
  claim every date, entry in after.log(season) {
    if date < seen.size { entry == seen[date] } else { is_day_of(entry, week, season, date) }
  }
}
