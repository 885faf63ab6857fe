// Holds a diagram against the trials. Until the ending, the only diagram given is the player's.
import ./diagram { Arrow, Diagram, follows, has_no_loop }
import ./factor { Factor }
import ./season { Entry }
import ./standing { Standing, standing }

// Every pair, by its cause and then by its effect, as the suspects' tabs run.
const pairs: List<Arrow> = Factor.all.flat_map(from => Factor.all.map(to => Arrow { from, to }))

// Returns the pairs that are shown, and then those that are hinted, for which the diagram has no
// chain. By the player's diagram they're loose ends, and by the true one they're flukes.
pub fn unexplained(log: [Entry], diagram: Diagram) -> List<Arrow> {
  claim every pair: Arrow {
    result.has(pair) == (standing(log, pair) is :shown | :hinted and is_unjoined(pair, diagram))
  }

  claim every later in 0..result.size {
    every earlier in 0..later { comes_before(log, result[earlier], result[later]) }
  }

  unexplained_among(pairs, :shown, log, diagram) + unexplained_among(pairs, :hinted, log, diagram)
}

fn unexplained_among(
  listed: [Arrow],
  wanted: Standing,
  log: [Entry],
  diagram: Diagram,
) -> List<Arrow> {
  claim every pair: Arrow {
    result.has(pair)
      == (listed.has(pair) and standing(log, pair) == wanted and is_unjoined(pair, diagram))
  }

  claim if is_in_tab_order(listed) { is_in_tab_order(result) }

  listed.filter(pair => not diagram.touches(pair.from, pair.to) and standing(log, pair) == wanted)
}

spec fn is_unjoined(pair: Arrow, diagram: Diagram) -> Bool {
  pair.from != pair.to and not diagram.leads_to(pair.from, pair.to)
}

spec fn comes_before(log: [Entry], one: Arrow, other: Arrow) -> Bool {
  if standing(log, one) != standing(log, other) { return standing(log, one) == :shown }
  has_earlier_tabs(one, other)
}

spec fn has_earlier_tabs(one: Arrow, other: Arrow) -> Bool {
  if one.from != other.from { Int(one.from) < Int(other.from) } else { Int(one.to) < Int(other.to) }
}

spec fn is_in_tab_order(listed: [Arrow]) -> Bool {
  every later in 0..listed.size {
    every earlier in 0..later { has_earlier_tabs(listed[earlier], listed[later]) }
  }
}

// Returns a chain of the other arrows that also leads from this one's cause to its effect.
pub fn detour(sketch: Diagram, arrow: Arrow) -> List<Factor>? {
  spec rest = sketch.arrows.filter(other => other != arrow)
  claim if result is some(chain) { joins(rest, chain, arrow) }
  claim if result is none {
    every walk: List<Factor> { not joins(rest, walk, arrow) }
  }

  var others = copy sketch
  others.remove(arrow)
  prove every walk: List<Factor> {
    if joins(rest, walk, arrow) { others.leads_to(arrow.from, arrow.to) }
  } by {
    has_no_loop(others, walk)
  }

  if others.leads_to(arrow.from, arrow.to) { others.chain(arrow.from, arrow.to) } else { none }
}

spec fn joins(arrows: [Arrow], walk: [Factor], pair: Arrow) -> Bool {
  walk.size >= 2 and walk.first() == pair.from and walk.last() == pair.to and follows(arrows, walk)
}
