import ./airfield { Charted }
import ./factor { Setting }

fn medals(season: Season, sketch: Diagram, factor: Factor, is_on: Bool) -> List<Medal> {
  Medal.all.filter(medal => medal.is_won(season, sketch, Setting { factor, is_on }))
}

test "each kind of arrow gets its own mark" {
  truth = Charted.saltings.airfield().season.world.causes
  expect mark(Arrow { from: :worms, to: :gulls }, truth) == :right
  expect mark(Arrow { from: :rain, to: :gulls }, truth) == :indirect
  expect mark(Arrow { from: :van, to: :gulls }, truth) == :backwards
  expect mark(Arrow { from: :boats, to: :gulls }, truth) == :unfounded
}

test "a remedy that does nothing wins nothing, even where the manager's does harm" {
  season = Charted.kestrel_down.airfield().season
  expect medals(season, Diagram(), :boats, false) == []
  expect medals(season, Diagram(), :van, true) == [:beat_the_manager]
  expect medals(season, Diagram(), :mowing, false) == [:beat_the_manager, :best_remedy]
}

test "the true diagram has no arrow missing, and none to spare" {
  season = Charted.saltings.airfield().season
  var sketch = copy season.world.causes
  expect medals(season, sketch, :van, false) == [:true_diagram]
  sketch.add(Arrow { from: :rain, to: :gulls })
  expect medals(season, sketch, :van, false) == []
}
