fn arrow(from: Factor, to: Factor) -> Arrow { Arrow { from, to } }

// A slow search of the arrows, to compare with what a diagram remembers.
fn has_path(arrows: [Arrow], from: Factor, to: Factor) -> Bool {
  arrows.any(first => first.from == from and (first.to == to or has_path(arrows, first.to, to)))
}

test "an arrow that would close a loop is refused until the chain is broken" {
  var diagram = Diagram()
  diagram.add(arrow(:rain, :worms))
  diagram.add(arrow(:worms, :gulls))
  expect diagram.chain(:rain, :gulls) == [:rain, :worms, :gulls]
  expect diagram.add(arrow(:gulls, :rain)) fails :makes_loop([:gulls, :rain, :worms, :gulls])
  expect diagram.add(arrow(:van, :van)) fails :makes_loop([:van, :van])
  expect diagram.add(arrow(:rain, :worms)) fails :already_drawn

  diagram.remove(arrow(:rain, :worms))
  diagram.add(arrow(:gulls, :rain))
  expect diagram.arrows == [arrow(:worms, :gulls), arrow(:gulls, :rain)]
}

test "downstream agrees with a search, whatever is drawn and rubbed out" (strokes: List<Arrow>) {
  var diagram = Diagram()
  for stroke in strokes {
    if diagram.arrows.has(stroke) {
      diagram.remove(stroke)
    } else {
      diagram.add(stroke) catch _ {
        expect stroke.from == stroke.to or has_path(diagram.arrows, stroke.to, stroke.from)
      }
    }
  }

  for from in Factor.all {
    for to in Factor.all {
      expect diagram.leads_to(from, to) == has_path(diagram.arrows, from, to)
    }
  }
}
