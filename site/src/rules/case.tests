import random
import ./airfield { airfield_numbered }
import ./factor { Setting, settings }
import ./season { Week }
import ./tally { Verdict, compare }

fn diagram_of(arrows: [(Factor, Factor)]) -> Diagram {
  Diagram.of(arrows.map(((from, to)) => Arrow { from, to })) else panic("the arrows have no loop")
}

test "an arrow has a detour just when the other arrows join its ends, in its own direction" {
  direct = Arrow { from: :rain, to: :gulls }
  expect detour(diagram_of([(:rain, :gulls)]), direct) is none
  expect detour(diagram_of([(:rain, :gulls), (:rain, :van), (:gulls, :van)]), direct) is none

  sketch = diagram_of([(:rain, :gulls), (:boats, :gulls), (:rain, :worms), (:worms, :boats)])
  expect detour(sketch, direct) == [:rain, :worms, :boats, :gulls]
  expect sketch.arrows[1..].all(arrow => detour(sketch, arrow) is none)
}

fn reaches(arrows: [Arrow], from: Factor, to: Factor) -> Bool {
  arrows.any(first => first.from == from and (first.to == to or reaches(arrows, first.to, to)))
}

// Reads down the forced tables, as a player would.
fn loose_ends_by_hand(log: [Entry], arrows: [Arrow]) -> List<Arrow> {
  var found = List<Arrow>()
  for words in [[Verdict.more, Verdict.less], [Verdict.perhaps_more, Verdict.perhaps_less]] {
    for from in Factor.all {
      for to in Factor.all {
        if from == to or reaches(arrows, from, to) { continue }
        if words.has(compare(log, :forced, from, to).verdict()) { found.push(Arrow { from, to }) }
      }
    }
  }

  found
}

test "loose ends and flukes agree with a reading of the tables, on any day of any trials" {
  var dice = random.new(7), seen = 0
  for number in 1..=200 {
    season = airfield_numbered(number).season
    weeks = dice.sample(settings + settings, 18).map(setting => Week.trial(setting))
    log = season.log(List.filled(8, Week.watched) + weeks)[..dice.between(56, 182)].list()
    var sketch = Diagram()
    for arrow in dice.sample(pairs, dice.below(12)) {
      sketch.add(arrow) catch _ { continue }
    }

    for diagram in [sketch, season.world.causes] {
      expect unexplained(log, diagram) == loose_ends_by_hand(log, diagram.arrows)
      seen += unexplained(log, diagram).size
    }
  }

  expect seen > 200
}
