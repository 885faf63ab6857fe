// What the case says of a turn.
import page { Rect }
import ./foothold { footing }
import ./notice { Notice, report }

// In pixels, between the message and the line below it.
const gap = 4.0

// `line` selects the line that the message is about, which it keeps clear of.
pub view Report(notice: Notice, line: Text?, stance: footing) {
  var lift = 0.0

  task keep_clear {
    run while line is not none
    restart on stance.held_for

    loop {
      await next_draw()
      if page.rect(".report") is some(said) {
        @lift = lift_over(page.rect(line else return), Rect { ..said, y: said.y + @lift })
      }

      await Window.wait_for(["scroll", "resize"])
    }
  }

  <p
    class="report"
    class.refused={notice is :not_turned(_, _)}
    style.translate="0 {-@lift}px"
    role="status"
  >
    {report(notice)}
  </p>
}

// How far up from its usual place the message has to go. With no room above the line it stays, and
// so leaves the line's name showing.
fn lift_over(line: Rect?, usual: Rect) -> F64 {
  place = line else return 0.0
  if not usual.overlaps(place) or place.y < usual.height { return 0.0 }
  min(usual.y + usual.height + gap - place.y, usual.y)
}
