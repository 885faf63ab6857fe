import ./airfield { Charted, airfield_numbered, last_number }
import ./factor { Setting }
import ./season { Week }

fn medals(season: Season, inquiry: Inquiry, factor: Factor, is_on: Bool) -> List<Medal> {
  Medal.all.filter(medal => medal.is_won(season, inquiry, Setting { factor, is_on }))
}

test "each kind of arrow gets its own mark" {
  truth = Charted.saltings.airfield().season.world.causes
  expect mark(Arrow { from: :worms, to: :gulls }, truth) == :right
  expect mark(Arrow { from: :rain, to: :gulls }, truth) == :indirect
  expect mark(Arrow { from: :van, to: :gulls }, truth) == :backwards
  expect mark(Arrow { from: :boats, to: :gulls }, truth) == :unfounded
}

test "a remedy that does nothing wins nothing, even where the manager's does harm" {
  season = Charted.kestrel_down.airfield().season
  expect medals(season, Inquiry(), :boats, false) == []
  expect medals(season, Inquiry(), :van, true) == [:beat_the_manager]
  expect medals(season, Inquiry(), :mowing, false) == [:beat_the_manager, :best_remedy]
}

test "the true diagram has no arrow missing, and none to spare" {
  season = Charted.saltings.airfield().season
  var inquiry = Inquiry()
  for arrow in season.world.causes.arrows { inquiry.draw(arrow) }
  expect medals(season, inquiry, :van, false) == [:true_diagram]
  inquiry.draw(Arrow { from: :rain, to: :gulls })
  expect medals(season, inquiry, :van, false) == []
}

// Watches some weeks, and then forces the factor on and off in turn, until the money or the season
// runs out. Returns the inquiry as it stood after each trial.
fn trials_after(watched: Int, factor: Factor) -> List<Inquiry> {
  var inquiry = Inquiry(), stages = List<Inquiry>()
  for _ in 0..watched { inquiry.buy(:watched) }
  loop {
    trial = Week.trial(Setting { factor, is_on: stages.size % 2 == 0 })
    if inquiry.obstacle_to(trial) is not none { return stages }
    inquiry.buy(trial)
    stages.push(inquiry)
  }
}

test "the fourth star isn't won by one trial, on the wrong side, or by trials of something else" {
  season = Charted.saltings.airfield().season
  worms = trials_after(0, :worms)
  expect medals(season, worms[0], :worms, false) == [:beat_the_manager, :best_remedy]
  expect medals(season, worms[1], :worms, false)
    == [:beat_the_manager, :best_remedy, :backed_by_trials]
  expect medals(season, worms[1], :worms, true) == []
  expect medals(season, worms[1], :mowing, false) == [:beat_the_manager]
}

test "a hint isn't enough for the fourth star" {
  season = Charted.kestrel_down.airfield().season
  mowing = trials_after(0, :mowing)
  expect remedy_standing(mowing[6].log(season), Setting { factor: :mowing, is_on: false })
    == :hinted
  expect medals(season, mowing[6], :mowing, false) == [:beat_the_manager, :best_remedy]
  expect medals(season, mowing[7], :mowing, false).has(:backed_by_trials)
}

fn can_be_backed(season: Season, remedy: Remedy, watched: Int) -> Bool {
  trials_after(watched, remedy.factor)
    .any(inquiry => Medal.backed_by_trials.is_won(season, inquiry, remedy))
}

// At 282, 297, 432, 770 and 779, trials that start at once meet too much bad luck.
test "the fourth star can be won within the budget at every airfield" {
  set_time_limit(2m)
  for number in 1..=last_number {
    season = airfield_numbered(number).season
    best = rank_remedies(season)[0].remedy
    expect can_be_backed(season, best, 0) or can_be_backed(season, best, 1)
  }
}
