// What the player last did to their arrows, and all of the words for it. The hint under the diagram
// tells of drawing and rubbing out, and the case's message tells of turning. They share one notice,
// so that neither goes on saying what the other has undone.
import ../rules/diagram { Arrow, Diagram, Refusal }
import ../rules/factor { Factor }
import ../words { describe_arrow, describe_chain, list_factors }

pub type Notice =
  | nothing_yet
  | drew(Arrow)
  | could_not_draw(Arrow, Refusal)
  | rubbed_out(Arrow)
  | pressed_turn(Turn)

// What came of a press on "Turn round". Each has the arrow as it pointed when it was pressed.
pub type Turn = made(Arrow) | refused(Arrow, Refusal) | changed_elsewhere(Arrow)

// Returns none unless a turn was the last thing done.
pub fn Notice.turn(self) -> Turn? {
  if self is :pressed_turn(turn) { turn } else { none }
}

// The hint under the diagram. `picked` is a cause whose effect has yet to be picked.
pub fn hint_for(notice: Notice, picked: Factor?, sketch: Diagram) -> Text {
  if picked is some(cause) {
    return "Now pick something that the {cause.name} can change directly."
  }

  match notice {
    :nothing_yet | :pressed_turn(_) => "Drag from a cause to what it directly makes more or less likely. Or pick one, then the other."
    :drew(arrow) => {
      downstream = Factor.all.filter(effect => sketch.leads_to(arrow.from, effect))
      "If you're right, forcing the {arrow.from.name} would reach {list_factors(downstream)}. Press an arrow to rub it out."
    }
    :could_not_draw(arrow, refusal) => describe_refusal(refusal, arrow)
    :rubbed_out(arrow) => "Rubbed out {describe_arrow(arrow)}."
  }
}

// The case's message about a turn.
pub fn message_for(turn: Turn) -> Text {
  match turn {
    :made(arrow) => "Turned {describe_arrow(arrow)} round."
    :refused(arrow, refusal) => could_not_turn(arrow, describe_refusal(refusal, arrow.reversed()))
    :changed_elsewhere(arrow) => could_not_turn(arrow, "Another tab has changed it.")
  }
}

fn could_not_turn(arrow: Arrow, reason: Str) -> Text {
  "Couldn't turn {describe_arrow(arrow)} round. {reason}"
}

// `wanted` is the arrow that the diagram wouldn't take.
fn describe_refusal(refusal: Refusal, wanted: Arrow) -> Text {
  match refusal {
    :already_drawn => "You already have {describe_arrow(wanted)}."
    :makes_loop(around) =>
      "Causes never form a loop, and that would make one: {describe_chain(around)}."
  }
}
