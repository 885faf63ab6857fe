// All that the player has decided at one airfield: the weeks bought, the arrows and the remedy.
import json { Json }
import ./diagram { Arrow, Diagram }
import ./factor { Factor }
import ./season { Remedy, Week, opening_weeks, season_weeks }

// Prices are in pounds. Forcing everything both ways would cost more than the budget.
pub const budget = 2400
pub const watching_price = 20

pub table trial_price(factor: Factor) -> Size {
  :rain   => 400
  :mowing => 150
  :worms  => 250
  :boats  => 300
  :van    => 100
  :gulls  => 200
}

pub fn price(week: Week) -> Size {
  match week {
    :watched => watching_price
    :trial(setting) => trial_price(setting.factor)
  }
}

pub type Obstacle = already_decided | season_over | too_dear

pub type Inquiry {
  pub readonly bought: List<Week>,
  pub readonly sketch: Diagram,
  pub readonly remedy: Remedy?,
} where opening_weeks + bought.size <= season_weeks
  // The player never spends more than the budget.
  claim @bought.sum(price) <= budget

pub Inquiry is Json

pub fn Inquiry.new() -> Inquiry { Inquiry { bought: [], sketch: Diagram(), remedy: none } }

pub fn Inquiry.weeks(self) -> List<Week> {
  claim result.size == opening_weeks + @bought.size

  List.filled(opening_weeks, Week.watched) + @bought
}

pub fn Inquiry.weeks_left(self) -> Size { season_weeks - opening_weeks - @bought.size }

pub fn Inquiry.funds(self) -> Size { budget - @bought.sum(price) }

pub fn Inquiry.obstacle_to(self, week: Week) -> Obstacle? {
  if @remedy is not none { return :already_decided }
  if @weeks_left() == 0 { return :season_over }
  if price(week) > @funds() { :too_dear } else { none }
}

pub fn Inquiry.buy(edit self, week: Week) {
  spec before = old self
  claim succeeds
    == (before.remedy is none and before.weeks_left() > 0 and price(week) <= before.funds())
  claim if fails { identical(self, before) } else { @bought == before.bought + [week] }
  claim if succeeds { @funds() == before.funds() - price(week) }

  if @obstacle_to(week) is some(obstacle) { fail obstacle }
  @bought.push(week)
}

// Once the truth has been revealed, the diagram and the remedy stay as they were handed in.
pub fn Inquiry.draw(edit self, arrow: Arrow) {
  claim if old @remedy is not none { identical(self, old self) }

  if @remedy is none { @sketch.add(arrow) }
}

pub fn Inquiry.rub_out(edit self, arrow: Arrow) {
  claim if old @remedy is not none { identical(self, old self) }

  if @remedy is none { @sketch.remove(arrow) }
}

pub fn Inquiry.decide(edit self, remedy: Remedy) {
  claim if old @remedy is none { @remedy == remedy } else { identical(self, old self) }

  if @remedy is none { @remedy = remedy }
}
