// Holds a diagram against the trials. Until the ending, the only diagram given is the player's.
import ./diagram { Arrow, Diagram }
import ./factor { Factor }
import ./season { Entry }
import ./standing { standing }

// Every pair, by its cause and then by its effect, as the suspects' tabs run.
const pairs: List<Arrow> = Factor.all.flat_map(from => Factor.all.map(to => Arrow { from, to }))

// Returns the pairs that are shown, and then those that are hinted, for which the diagram has no
// chain. By the player's diagram they're loose ends, and by the true one they're flukes.
pub fn unexplained(log: [Entry], diagram: Diagram) -> List<Arrow> {
  unjoined = pairs.filter(pair => not diagram.touches(pair.from, pair.to))
  unjoined.filter(pair => standing(log, pair) == :shown)
    + unjoined.filter(pair => standing(log, pair) == :hinted)
}

// Returns a chain of the other arrows that also leads from this one's cause to its effect.
pub fn detour(sketch: Diagram, arrow: Arrow) -> List<Factor>? {
  var others = copy sketch
  others.remove(arrow)
  if others.leads_to(arrow.from, arrow.to) { others.chain(arrow.from, arrow.to) } else { none }
}
