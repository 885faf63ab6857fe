// The manager's note, which sets the puzzle.
import ../rules/airfield { Airfield }

pub view Memo(airfield: Airfield) {
  <aside class="memo" aria-label="The manager's note">
    <h2>"From the manager, {airfield.name}"</h2>
    <blockquote>"“{airfield.memo}”"</blockquote>
  </aside>
}
