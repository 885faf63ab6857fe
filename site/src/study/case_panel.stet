// The player's arrows, held against their trials.
import icons { Icon }
import ../parts/finding { Finding }
import ../rules/case { detour, unexplained }
import ../rules/diagram { Arrow, Diagram }
import ../rules/factor { Factor }
import ../rules/season { Entry }
import ../words { describe_arrow, describe_chain }

// `log` has the days shown so far. This file can't see the airfield, and so gives nothing away.
pub view CasePanel(log: [Entry], sketch: Diagram, on.look_up: Factor) {
  live loose_ends = unexplained(log, sketch)

  // The panel takes the focus if the line that had it goes.
  <section class="panel case" aria-label="Your case" tabindex="-1">
    <header>
      <h2>"Your case"</h2>
      <p>
        "“Not shown” doesn't mean no effect, and luck can fool a trial. Press a line to see its tables."
      </p>
    </header>
    <div class="lists">
      <section class="arrows">
        <h3>"Your arrows" " " <small>"What did forcing each cause do?"</small></h3>
        <Lines log={log} sketch={sketch} pairs={sketch.arrows} on.look_up={on.look_up(value)}>
          "You haven't drawn any arrows."
        </Lines>
      </section>
      <section class="loose-ends">
        <h3>
          "Loose ends" " "
          <small>"What did your trials find that your arrows don't explain?"</small>
        </h3>
        <Lines log={log} sketch={sketch} pairs={@loose_ends} on.look_up={on.look_up(value)}>
          "There are no loose ends."
        </Lines>
      </section>
    </div>
  </section>
}

// `children` stands in for an empty list.
view Lines(log: [Entry], sketch: Diagram, pairs: [Arrow], on.look_up: Factor, children: view()) {
  if pairs.is_empty() { <p class="muted">children()</p> }
  <ul>
    for pair in pairs key describe_arrow(pair) {
      <li>
        <button class="plain" on.click={on.look_up(pair.from)}>
          <Finding log={log} pair={pair} remark={remark(pair, sketch)}/>
          <Icon name={icons.table_2} class="muted"/>
        </button>
      </li>
    }
  </ul>
}

// Only one of the player's arrows can have a detour, and only a loose end can run against them.
fn remark(pair: Arrow, sketch: Diagram) -> Text? {
  if detour(sketch, pair) is some(chain) {
    return "It may not be direct, as you also have {describe_chain(chain)}."
  }

  if not sketch.leads_to(pair.to, pair.from) { return none }
  "Your diagram has it the other way round: {describe_chain(sketch.chain(pair.to, pair.from))}."
}
