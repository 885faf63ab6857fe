import ./airfield { Charted }
import ./factor { Setting }

fn trial_of(factor: Factor) -> Week { :trial(Setting { factor, is_on: true }) }

test "the budget can be spent to the last pound, and no further" {
  var inquiry = Inquiry()
  for _ in 0..6 { inquiry.buy(trial_of(:rain)) }
  expect inquiry.funds() == 0
  expect inquiry.buy(:watched) fails :too_dear
}

test "the season ends after 26 weeks, even with money left" {
  var inquiry = Inquiry()
  for _ in 0..18 { inquiry.buy(:watched) }
  expect (inquiry.weeks().size, inquiry.funds()) == (26, 2040)
  expect inquiry.buy(trial_of(:van)) fails :season_over
}

test "nothing can be bought once a remedy is chosen" {
  var inquiry = Inquiry()
  inquiry.decide(Setting { factor: :worms, is_on: false })
  expect inquiry.buy(:watched) fails :already_decided
}

test "an arrow can be turned with no money left, but not once a remedy is chosen" {
  var inquiry = Inquiry()
  for _ in 0..6 { inquiry.buy(trial_of(:rain)) }
  inquiry.draw(Arrow { from: :van, to: :gulls })
  inquiry.turn_round(Arrow { from: :van, to: :gulls })
  inquiry.decide(Setting { factor: :worms, is_on: false })
  inquiry.turn_round(Arrow { from: :gulls, to: :van })
  expect inquiry.sketch.arrows == [Arrow { from: :gulls, to: :van }]
}

test "the log has 56 watched days, and then each week in the order that it was bought" {
  var inquiry = Inquiry()
  for week in [trial_of(:van), Week.watched, trial_of(:rain)] { inquiry.buy(week) }
  forced =
    inquiry.log(Charted.saltings.airfield().season).map(entry => entry.forced?.factor.name else "")
  expect forced.join("") == "van".repeat(7) + "rain".repeat(7)
  expect (forced.find("van"), forced.find("rain"), forced.size) == (some(56), some(70), 77)
}

expect Factor.all.sum(factor => 2 * trial_price(factor)) > budget
