// Arrows of cause and effect that never form a loop. The player's drawing is a Diagram, and so is
// the truth about each airfield.
import json { Json }
import ./factor { Factor, factor_count, per_factor }

pub data Arrow { from: Factor, to: Factor }
pub Arrow is Json

// `around` goes once round the loop that the arrow would have closed.
pub type Refusal = already_drawn | makes_loop(around: List<Factor>)

// For each pair of factors, `first_steps` has the way to set out from one to reach the other, if
// the arrows allow it. The claims tie it to the arrows.
pub type Diagram {
  pub readonly arrows: List<Arrow>,
  first_steps: [[Factor?; factor_count]; factor_count],
}
  // Nothing lies downstream of itself.
  claim every factor: Factor { not @leads_to(factor, factor) }
  // An arrow leads to what it points at, and so does a chain of them.
  claim every from: Factor, to: Factor {
    if @has(from, to) { @leads_to(from, to) }
  }
  claim every first: Factor, second: Factor, third: Factor {
    if @leads_to(first, second) and @leads_to(second, third) { @leads_to(first, third) }
  }
  // Nothing else counts as downstream.
  claim every from: Factor, to: Factor {
    if @first_step(from, to) is some(next) { @has(from, next) and @touches(next, to) }
  }

pub fn Diagram.new() -> Diagram {
  claim result.arrows.is_empty()
  claim every from: Factor, to: Factor { not result.leads_to(from, to) }

  Diagram { arrows: [], first_steps: [[none; factor_count]; factor_count] }
}

// Returns none if the arrows form a loop, or if one is repeated.
pub fn Diagram.of(arrows: [Arrow]) -> Diagram? {
  claim if result is some(diagram) { diagram.arrows == arrows }

  var diagram = Diagram()
  for arrow in arrows {
    diagram.add(arrow) catch _ { return none }
  }

  diagram
}

pub fn Diagram.has(self, from: Factor, to: Factor) -> Bool { @arrows.has(Arrow { from, to }) }

fn Diagram.first_step(self, from: Factor, to: Factor) -> Factor? {
  @first_steps[Int(from)][Int(to)]
}

// Whether a chain of one or more arrows runs between the two.
pub fn Diagram.leads_to(self, from: Factor, to: Factor) -> Bool {
  @first_step(from, to) is not none
}

// Whether forcing `from` could change `to`, which is so of itself and of what lies downstream.
pub fn Diagram.touches(self, from: Factor, to: Factor) -> Bool { from == to or @leads_to(from, to) }

// Returns the factors along a chain of arrows, with both of its ends.
pub fn Diagram.chain(self, from: Factor, to: Factor) -> List<Factor> {
  require @touches(from, to)

  next = @first_step(from, to) else return [from]
  [from] + @chain(next, to)
}

pub fn Diagram.add(edit self, arrow: Arrow) {
  claim fails == ((old self).has(arrow.from, arrow.to) or (old self).touches(arrow.to, arrow.from))
  claim if fails { identical(self, old self) } else { @arrows == old @arrows + [arrow] }

  if @has(arrow.from, arrow.to) { fail Refusal.already_drawn }
  if @touches(arrow.to, arrow.from) {
    fail Refusal.makes_loop([arrow.from] + @chain(arrow.to, arrow.from))
  }

  spec before = self
  first_steps = per_factor(from => per_factor(to => @first_step_with(arrow, from, to)))
  self = Diagram { arrows: @arrows + [arrow], first_steps }
  prove every from: Factor, to: Factor {
    @has(from, to) == (before.has(from, to) or (from == arrow.from and to == arrow.to))
  }

  prove every from: Factor, to: Factor {
    @first_step(from, to) == before.first_step_with(arrow, from, to)
  }

  prove every from: Factor, to: Factor {
    @leads_to(from, to)
      == (before.leads_to(from, to)
        or (before.touches(from, arrow.from) and before.touches(arrow.to, to)))
  }
}

// With a new arrow, whatever led to its tail also leads to whatever follows its head.
fn Diagram.first_step_with(self, arrow: Arrow, from: Factor, to: Factor) -> Factor? {
  if @leads_to(from, to) or not @touches(arrow.to, to) { return @first_step(from, to) }
  if from == arrow.from { arrow.to } else { @first_step(from, arrow.from) }
}

pub fn Diagram.remove(edit self, arrow: Arrow) {
  claim @arrows == (old @arrows).filter(other => other != arrow)

  rest = @arrows.filter(other => other != arrow)
  self = Diagram.of(rest) else panic("part of a diagram can't have a loop")
}

// A diagram is saved as its arrows. Loading draws them again, and so refuses a loop.
pub Diagram is StandIn {
  fn stand_in(self) -> List<Arrow> { @arrows }

  fn from_stand_in(take arrows: List<Arrow>) -> Diagram? { Diagram.of(arrows) }
}

// However far you follow the arrows, you never come back to where you started.
pub proof fn has_no_loop(diagram: Diagram, walk: [Factor]) {
  require walk.size >= 2
  require every step in 1..walk.size { diagram.has(walk[step - 1], walk[step]) }
  claim diagram.leads_to(walk[0], walk[walk.size - 1])
  claim walk[0] != walk[walk.size - 1]

  if walk.size > 2 { has_no_loop(diagram, walk[1..]) }
}
