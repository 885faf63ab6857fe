// The player's arrows, held against their trials.
import icons { Icon }
import ../parts/finding { Finding }
import ../rules/case { detour, unexplained }
import ../rules/diagram { Arrow, Diagram }
import ../rules/factor { Factor }
import ../rules/season { Entry }
import ../words { describe_arrow, describe_chain }
import ./keep_still/line_pin { line_pin }
import ./keep_still/resize { ResizeCleanup }
import ./keep_still/spacer { Spacer, page_spacer }
import ./notice { Turn }
import ./turn_message { TurnMessage }

// `log` has the days shown so far. This file can't see the airfield, and so gives nothing away.
pub view CasePanel(
  log: [Entry],
  sketch: Diagram,
  last_turn: Turn?,
  on.look_up: Factor,
  on.turn: Arrow,
) {
  live loose_ends = unexplained(log, sketch)

  // These keep the page still whenever the days, the arrows or the message change.
  live pinning = line_pin((log.size, sketch.arrows, last_turn))
  live spacer = page_spacer(@pinning.is_settled)

  fn turn(arrow: Arrow) {
    @pinning.pin(line_selector(arrow))
    on.turn(arrow)
  }

  fn forget_measurements() {
    @pinning.reset()
    @spacer.reset()
  }

  // The panel takes the focus if the line that had it goes.
  <section class="panel case" aria-label="Your case" tabindex="-1">
    <header>
      <h2>"Your case"</h2>
      <p>
        "“Not shown” doesn't mean no effect, and luck can fool a trial. Press a line to see its tables."
      </p>
    </header>
    <div class="lists">
      <section class="arrows">
        <h3>"Your arrows" " " <small>"What did forcing each cause do?"</small></h3>
        if sketch.arrows.is_empty() { <p class="muted">"You haven't drawn any arrows."</p> }
        <ul style.padding-top="{@pinning.gap}px">
          for arrow in sketch.arrows key line_id(arrow) {
            <li id={line_id(arrow)}>
              <Line log={log} sketch={sketch} pair={arrow} on.look_up={on.look_up(value)}/>
              <button
                class="small turn"
                aria-label="Turn round {describe_arrow(arrow)}"
                on.click={turn(arrow)}
              >
                "Turn round"
              </button>
            </li>
          }
        </ul>
      </section>
      <section class="loose-ends">
        <h3>
          "Loose ends" " "
          <small>"What did your trials find that your arrows don't explain?"</small>
        </h3>
        if @loose_ends.is_empty() { <p class="muted">"There are no loose ends."</p> }
        <ul>
          for pair in @loose_ends key describe_arrow(pair) {
            <li><Line log={log} sketch={sketch} pair={pair} on.look_up={on.look_up(value)}/></li>
          }
        </ul>
      </section>
    </div>
    <TurnMessage turn={last_turn} line={@pinning.line} is_settled={@pinning.is_settled}/>
  </section>
  <Spacer top={@spacer.top}/>
  <ResizeCleanup on.resize={forget_measurements()}/>
}

// This is the same whichever way the arrow points, so a line that's turned keeps the focus. No two
// arrows share it, as they would make a loop.
fn line_id(arrow: Arrow) -> HtmlName {
  "line-{[arrow.from.name, arrow.to.name].sorted().join("-")}"
}

fn line_selector(arrow: Arrow) -> Text { "#{line_id(arrow)}" }

view Line(log: [Entry], sketch: Diagram, pair: Arrow, on.look_up: Factor) {
  <button class="plain line" on.click={on.look_up(pair.from)}>
    <Finding log={log} pair={pair} remark={remark(pair, sketch)}/>
    <Icon name={icons.table_2} class="muted"/>
  </button>
}

// Only one of the player's arrows can have a detour, and only a loose end can run against them.
fn remark(pair: Arrow, sketch: Diagram) -> Text? {
  if detour(sketch, pair) is some(chain) {
    return "It may not be direct, as you also have {describe_chain(chain)}."
  }

  if not sketch.leads_to(pair.to, pair.from) { return none }
  "Your diagram has it the other way round: {describe_chain(sketch.chain(pair.to, pair.from))}."
}
