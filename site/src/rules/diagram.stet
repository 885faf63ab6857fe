// Arrows of cause and effect that never form a loop. The player's drawing is a Diagram, and so is
// the truth about each airfield.
import json { Json }
import ./factor { Factor, factor_count, per_factor }

pub data Arrow { from: Factor, to: Factor }
pub Arrow is Json

pub fn Arrow.reversed(self) -> Arrow { Arrow { from: @to, to: @from } }

// `around` goes once round the loop that the arrow would have closed.
pub type Refusal = already_drawn | makes_loop(around: List<Factor>)

// The arrow that was to be turned isn't there, as when another tab has just changed it.
pub data NotDrawn {}

// For each pair of factors, `first_steps` has the way to set out from one to reach the other, if
// the arrows allow it. The claims tie it to the arrows.
pub type Diagram {
  pub readonly arrows: List<Arrow>,
  first_steps: [[Factor?; factor_count]; factor_count],
}
  // Nothing lies downstream of itself.
  claim every factor: Factor { not @leads_to(factor, factor) }
  // An arrow leads to what it points at, and so does a chain of them.
  claim every from: Factor, to: Factor {
    if @has(from, to) { @leads_to(from, to) }
  }
  claim every first: Factor, second: Factor, third: Factor {
    if @leads_to(first, second) and @leads_to(second, third) { @leads_to(first, third) }
  }
  // Nothing else counts as downstream.
  claim every from: Factor, to: Factor {
    if @first_step(from, to) is some(next) { @has(from, next) and @touches(next, to) }
  }
  claim has_no_repeats(@arrows)

spec fn has_no_repeats(arrows: [Arrow]) -> Bool {
  every later in 0..arrows.size {
    every earlier in 0..later { arrows[earlier] != arrows[later] }
  }
}

// Whether each step of the walk goes along one of the arrows.
pub spec fn follows(arrows: [Arrow], walk: [Factor]) -> Bool {
  every step in 1..walk.size { arrows.has(Arrow { from: walk[step - 1], to: walk[step] }) }
}

pub spec fn is_loop(arrows: [Arrow], walk: [Factor]) -> Bool {
  walk.size >= 2 and walk[0] == walk[walk.size - 1] and follows(arrows, walk)
}

pub spec fn has_loop(arrows: [Arrow]) -> Bool {
  any walk: List<Factor> { is_loop(arrows, walk) }
}

pub fn Diagram.new() -> Diagram {
  claim result.arrows.is_empty()
  claim every from: Factor, to: Factor { not result.leads_to(from, to) }

  Diagram { arrows: [], first_steps: [[none; factor_count]; factor_count] }
}

// Returns none if the arrows form a loop, or if one is repeated.
pub fn Diagram.of(arrows: [Arrow]) -> Diagram? {
  claim if result is some(diagram) { diagram.arrows == arrows }
  claim (result is none) == (has_loop(arrows) or not has_no_repeats(arrows))

  var diagram = Diagram()
  for arrow in arrows {
    diagram.add(arrow) catch _ { return none }
  }

  proof has_no_loop_among(diagram, arrows)
  diagram
}

pub fn Diagram.has(self, from: Factor, to: Factor) -> Bool { @arrows.has(Arrow { from, to }) }

fn Diagram.first_step(self, from: Factor, to: Factor) -> Factor? {
  @first_steps[Int(from)][Int(to)]
}

// Whether a chain of one or more arrows runs between the two.
pub fn Diagram.leads_to(self, from: Factor, to: Factor) -> Bool {
  @first_step(from, to) is not none
}

// Whether forcing `from` could change `to`, which is so of itself and of what lies downstream.
pub fn Diagram.touches(self, from: Factor, to: Factor) -> Bool { from == to or @leads_to(from, to) }

// Returns the factors along a chain of arrows, with both of its ends.
pub fn Diagram.chain(self, from: Factor, to: Factor) -> List<Factor> {
  require @touches(from, to)
  claim result.first() == from and result.last() == to
  claim follows(@arrows, result)
  claim terminates
  decreases reach(self, from)

  next = @first_step(from, to) else return [from]
  proof arrows_narrow_the_reach(self, from, next)
  [from] + @chain(next, to)
}

// How many factors lie downstream of this one.
spec fn reach(diagram: Diagram, factor: Factor) -> Int {
  Factor.all.count(other => diagram.leads_to(factor, other))
}

proof fn arrows_narrow_the_reach(diagram: Diagram, cause: Factor, effect: Factor) {
  require diagram.has(cause, effect)
  claim reach(diagram, effect) < reach(diagram, cause)
}

pub fn Diagram.add(edit self, arrow: Arrow) {
  claim fails == ((old self).has(arrow.from, arrow.to) or (old self).touches(arrow.to, arrow.from))
  claim if fails { identical(self, old self) } else { @arrows == old @arrows + [arrow] }

  // The reason that the player reads is true.
  claim if fails :already_drawn { @arrows.has(arrow) }
  claim if fails :makes_loop(around) {
    is_loop(@arrows + [arrow], around) and around[0] == arrow.from and around[1] == arrow.to
  }

  if @has(arrow.from, arrow.to) { fail Refusal.already_drawn }
  if @touches(arrow.to, arrow.from) {
    fail Refusal.makes_loop([arrow.from] + @chain(arrow.to, arrow.from))
  }

  spec before = self
  first_steps = per_factor(from => per_factor(to => @first_step_with(arrow, from, to)))
  self = Diagram { arrows: @arrows + [arrow], first_steps }
  prove every from: Factor, to: Factor {
    @has(from, to) == (before.has(from, to) or (from == arrow.from and to == arrow.to))
  }

  prove every from: Factor, to: Factor {
    @first_step(from, to) == before.first_step_with(arrow, from, to)
  }

  prove every from: Factor, to: Factor {
    @leads_to(from, to) == leads_to_with(before, arrow, from, to)
  }

  prove every first: Factor, second: Factor, third: Factor {
    if @leads_to(first, second) and @leads_to(second, third) { @leads_to(first, third) }
  } by {
    chains_still_join(before, arrow, first, second, third)
  }
}

spec fn leads_to_with(diagram: Diagram, arrow: Arrow, from: Factor, to: Factor) -> Bool {
  diagram.leads_to(from, to)
    or (diagram.touches(from, arrow.from) and diagram.touches(arrow.to, to))
}

proof fn chains_still_join(
  diagram: Diagram,
  arrow: Arrow,
  first: Factor,
  second: Factor,
  third: Factor,
) {
  require leads_to_with(diagram, arrow, first, second)
    and leads_to_with(diagram, arrow, second, third)
  claim leads_to_with(diagram, arrow, first, third)
}

// With a new arrow, whatever led to its tail also leads to whatever follows its head.
fn Diagram.first_step_with(self, arrow: Arrow, from: Factor, to: Factor) -> Factor? {
  if @leads_to(from, to) or not @touches(arrow.to, to) { return @first_step(from, to) }
  if from == arrow.from { arrow.to } else { @first_step(from, arrow.from) }
}

pub fn Diagram.remove(edit self, arrow: Arrow) {
  claim @arrows == (old @arrows).filter(other => other != arrow)
  claim never panics except ["deep recursion"]

  rest = @arrows.filter(other => other != arrow)
  proof has_no_loop_among(self, rest)
  self = Diagram.of(rest) else panic("part of a diagram can't have a loop")
}

// The arrow keeps its place among the others.
pub fn Diagram.turn_round(edit self, arrow: Arrow) {
  spec before = old self
  spec wanted = with_turn(before.arrows, arrow)
  claim fails == (not before.arrows.has(arrow) or has_loop(wanted))
  claim if fails { identical(self, before) } else { @arrows == wanted }
  claim never panics except ["deep recursion"]

  // No arrow is added or lost, and no other is changed or moved.
  claim @arrows.size == before.arrows.size
  claim every place, other in before.arrows { other == arrow or @arrows[place] == other }

  // The reason that the player reads is true.
  claim if fails NotDrawn {} { not @arrows.has(arrow) }
  claim if fails :makes_loop(around) { is_loop(wanted, around) }

  if not @arrows.has(arrow) { fail NotDrawn {} }

  // A turn is refused for the same loop as rubbing the arrow out and drawing it afresh.
  var redrawn = copy self
  redrawn.remove(arrow)
  proof turning_is_redrawing(self, arrow, redrawn)
  redrawn.add(arrow.reversed())

  in_place = @arrows.map(other => if other == arrow { arrow.reversed() } else { other })
  proof has_no_loop_among(redrawn, in_place)
  self = Diagram.of(in_place) else panic("the order of the arrows can't make a loop")
}

pub spec fn with_turn(arrows: [Arrow], arrow: Arrow) -> [Arrow] {
  arrows.map(other => if other == arrow { Arrow { from: arrow.to, to: arrow.from } } else { other })
}

proof fn turning_is_redrawing(diagram: Diagram, arrow: Arrow, rest: Diagram) {
  require diagram.arrows.has(arrow)
    and rest.arrows == diagram.arrows.filter(other => other != arrow)

  spec back = Arrow { from: arrow.to, to: arrow.from }
  claim not diagram.arrows.has(back)
  claim every other: Arrow {
    with_turn(diagram.arrows, arrow).has(other) == (rest.arrows + [back]).has(other)
  }

  claim every walk: List<Factor> {
    if is_loop(rest.arrows + [back], walk) { is_loop(with_turn(diagram.arrows, arrow), walk) }
  }
}

// A second press on the same line is never refused, and leaves the arrows as they first were.
pub proof fn turning_twice_changes_nothing(first: Diagram, arrow: Arrow, second: Diagram) {
  require first.arrows.has(arrow) and second.arrows == with_turn(first.arrows, arrow)

  spec back = Arrow { from: arrow.to, to: arrow.from }
  claim second.arrows.has(back) and not has_loop(with_turn(second.arrows, back))
  claim with_turn(second.arrows, back) == first.arrows

  prove with_turn(second.arrows, back) == first.arrows
  has_no_loop_among(first, first.arrows)
}

// A diagram is saved as its arrows. Loading draws them again, and so refuses a loop.
pub Diagram is StandIn {
  fn stand_in(self) -> List<Arrow> { @arrows }

  fn from_stand_in(take arrows: List<Arrow>) -> Diagram? { Diagram.of(arrows) }
}

// However far you follow the arrows, you never come back to where you started.
pub proof fn has_no_loop(diagram: Diagram, walk: [Factor]) {
  require walk.size >= 2
  require every step in 1..walk.size { diagram.has(walk[step - 1], walk[step]) }
  claim diagram.leads_to(walk[0], walk[walk.size - 1])
  claim walk[0] != walk[walk.size - 1]

  if walk.size > 2 { has_no_loop(diagram, walk[1..]) }
}

proof fn has_no_loop_among(diagram: Diagram, arrows: [Arrow]) {
  require every arrow in arrows { diagram.arrows.has(arrow) }
  claim not has_loop(arrows)

  prove every walk: List<Factor> {
    if is_loop(arrows, walk) { false }
  } by {
    has_no_loop(diagram, walk)
  }
}

// Whatever has been drawn can be loaded again.
pub proof fn saved_diagram_loads(diagram: Diagram) {
  claim Diagram.of(diagram.arrows) is some(loaded) and loaded.arrows == diagram.arrows
}
