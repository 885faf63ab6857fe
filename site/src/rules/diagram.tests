fn arrow(from: Factor, to: Factor) -> Arrow { Arrow { from, to } }

// A slow search of the arrows, to compare with what a diagram remembers.
fn has_path(arrows: [Arrow], from: Factor, to: Factor) -> Bool {
  arrows.any(first => first.from == from and (first.to == to or has_path(arrows, first.to, to)))
}

test "an arrow that would close a loop is refused until the chain is broken" {
  var diagram = Diagram()
  diagram.add(arrow(:rain, :worms))
  diagram.add(arrow(:worms, :gulls))
  expect diagram.chain(:rain, :gulls) == [:rain, :worms, :gulls]
  expect diagram.add(arrow(:gulls, :rain)) fails :makes_loop([:gulls, :rain, :worms, :gulls])
  expect diagram.add(arrow(:van, :van)) fails :makes_loop([:van, :van])
  expect diagram.add(arrow(:rain, :worms)) fails :already_drawn

  diagram.remove(arrow(:rain, :worms))
  diagram.add(arrow(:gulls, :rain))
  expect diagram.arrows == [arrow(:worms, :gulls), arrow(:gulls, :rain)]
}

test "downstream agrees with a search, whatever is drawn and rubbed out" (strokes: List<Arrow>) {
  var diagram = Diagram()
  for stroke in strokes {
    if diagram.arrows.has(stroke) {
      diagram.remove(stroke)
    } else {
      diagram.add(stroke) catch _ {
        expect stroke.from == stroke.to or has_path(diagram.arrows, stroke.to, stroke.from)
      }
    }
  }

  for from in Factor.all {
    for to in Factor.all {
      expect diagram.leads_to(from, to) == has_path(diagram.arrows, from, to)
    }
  }
}

test "an arrow is turned in its place, unless it's missing or the others also lead to its effect" {
  drawn: List<Arrow> = [arrow(:worms, :van), arrow(:worms, :gulls), arrow(:gulls, :van)]
  var diagram = Diagram.of(drawn) else panic("there's no loop")
  expect diagram.turn_round(arrow(:worms, :van)) fails :makes_loop([:van, :worms, :gulls, :van])
  expect diagram.turn_round(arrow(:van, :gulls)) fails NotDrawn {}
  expect diagram.arrows == drawn

  diagram.turn_round(arrow(:worms, :gulls))
  expect diagram.arrows == [arrow(:worms, :van), arrow(:gulls, :worms), arrow(:gulls, :van)]
  expect diagram.leads_to(:gulls, :worms) and not diagram.leads_to(:worms, :gulls)
}

test "turning any arrow agrees with a search, and a second turn undoes it" (strokes: List<Arrow>) {
  var diagram = Diagram()
  for stroke in strokes {
    diagram.add(stroke) catch _ { continue }
  }

  drawn = copy diagram.arrows
  for place, Arrow { from, to } in drawn {
    (before, after) = (drawn[..place], drawn[place + 1..])
    if has_path(before + after, from, to) {
      expect diagram.turn_round(arrow(from, to)) fails :makes_loop(_)
    } else {
      diagram.turn_round(arrow(from, to))
      expect diagram.arrows == before + [arrow(to, from)] + after
      diagram.turn_round(arrow(to, from))
    }

    expect diagram.arrows == drawn
  }
}
