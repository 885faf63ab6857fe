// Where the case puts its message about a turn. The words are in notice.stet.
import page { Rect }
import ./notice { Turn, message_for }

// In pixels, between the message and the line below it.
const gap = 4.0

// `line` selects the line that the message is about, which it keeps clear of. After a change, the
// message is placed afresh once the page `is_settled`.
pub view TurnMessage(turn: Turn?, line: Text?, is_settled: Bool) {
  var lift = 0.0

  task keep_clear {
    run while turn is not none and is_settled

    loop {
      await next_draw()
      if page.rect(".turn-message") is some(said) {
        @lift = lift_over(page.rect(line else return), Rect { ..said, y: said.y + @lift })
      }

      await Window.wait_for(["scroll", "resize"])
    }
  }

  <p
    class="turn-message"
    class.refused={turn is some(:refused(_, _) | :changed_elsewhere(_))}
    style.translate="0 {-@lift}px"
    role="status"
  >
    {turn.map(message_for) else ""}
  </p>
}

// How far up from its usual place the message has to go. With no room above the line it stays, and
// so leaves the line's name showing.
fn lift_over(line: Rect?, usual: Rect) -> F64 {
  place = line else return 0.0
  if not usual.overlaps(place) or place.y < usual.height { return 0.0 }
  min(usual.y + usual.height + gap - place.y, usual.y)
}
