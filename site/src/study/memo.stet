// The manager's note, which sets the puzzle, and how to go about solving it.
import icons { Icon }
import ../rules/airfield { Airfield }

pub view Memo(airfield: Airfield) {
  <aside class="memo" aria-label="The manager's note">
    <h2>"From the manager, {airfield.name}"</h2>
    <blockquote>"“{airfield.memo}”"</blockquote>
    <ol aria-label="How to play">
      <li>
        <Icon name={icons.eye} class="watched"/>
        <span><b>"Watch."</b> " The log is cheap, but it only shows what goes together."</span>
      </li>
      <li>
        <Icon name={icons.flask_conical} class="forced"/>
        <span>
          <b>"Force."</b>
          " Pay to hold one thing on or off for a week, and see what follows. Try the van first."
        </span>
      </li>
      <li>
        <Icon name={icons.waypoints}/>
        <span>
          <b>"Draw"</b>
          " what causes what. Then choose a remedy, and see the season replayed with it."
        </span>
      </li>
    </ol>
  </aside>
}
