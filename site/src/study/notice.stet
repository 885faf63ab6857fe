// What the player last did to their arrows. The diagram tells of drawing and rubbing out, and the
// case of turning. They share one notice, so that neither goes on saying what the other has undone.
import ../rules/diagram { Arrow, Refusal }
import ../rules/factor { Factor }
import ../words { describe_arrow, describe_chain }

pub type Notice =
  | how_to_draw
  | drew(Factor)
  | rubbed_out(Arrow)
  | refused(Text)
  | turned(Arrow)
  | not_turned(Arrow, reason: Text)

// The arrow whose "Turn round" was pressed, if that was the last thing done.
pub fn Notice.pressed(self) -> Arrow? {
  match self {
    :turned(arrow) | :not_turned(arrow, _) => arrow
    :how_to_draw | :drew(_) | :rubbed_out(_) | :refused(_) => none
  }
}

pub fn explain(refusal: Refusal, arrow: Arrow) -> Text {
  match refusal {
    :already_drawn => "You already have {describe_arrow(arrow)}."
    :makes_loop(around) =>
      "Causes never form a loop, and that would make one: {describe_chain(around)}."
  }
}

// What the case says, which is nothing unless the last thing done was a turn.
pub fn report(notice: Notice) -> Text {
  match notice {
    :turned(arrow) => "Turned {describe_arrow(arrow)} round."
    :not_turned(arrow, reason) => "Couldn't turn {describe_arrow(arrow)} round. {reason}"
    :how_to_draw | :drew(_) | :rubbed_out(_) | :refused(_) => ""
  }
}
