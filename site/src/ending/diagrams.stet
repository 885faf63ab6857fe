// The true diagram, beside the player's.
import icons { Icon }
import ../parts/board { ArrowBetween, Board }
import ../parts/factor_icon { FactorName }
import ../rules/diagram { Arrow, Diagram }
import ../rules/link { Link }
import ../rules/marking { Mark, mark }
import ../words { describe_arrow, describe_chain }

pub view TrueDiagram(links: [Link], sketch: Diagram) {
  <section class="panel truth" aria-label="The true diagram">
    <header>
      <h2>"What was really going on"</h2>
      <p>"A dashed arrow makes its effect less likely."</p>
    </header>
    <Board aria-hidden="true">
      view arrows() {
        for link in links key link.name {
          <g class.lowers={link.points < 0}><ArrowBetween arrow={link.arrow()}/></g>
        }
      }
      view node(factor) { <span><FactorName factor={factor}/></span> }
    </Board>
    <ul>
      for link in links key link.name {
        <li>
          <span><b>{describe_arrow(link.arrow())}</b> " {link.story}"</span>
          if not sketch.has(link.from, link.to) { <span class="badge warning">"Missed"</span> }
        </li>
      }
    </ul>
  </section>
}

pub view MarkedDiagram(sketch: Diagram, truth: Diagram) {
  live found = sketch.arrows.count(arrow => mark(arrow, truth) == :right)

  <section class="panel marked" aria-label="Your diagram">
    <header>
      <h2>"What you drew"</h2>
      <p>"You found {@found} of the {truth.arrows.size} true arrows."</p>
    </header>
    <Board aria-hidden="true">
      view arrows() {
        for arrow in sketch.arrows key describe_arrow(arrow) {
          <g class={mark(arrow, truth).name}><ArrowBetween arrow={arrow}/></g>
        }
      }
      view node(factor) { <span><FactorName factor={factor}/></span> }
    </Board>
    if sketch.arrows.is_empty() { <p class="muted">"You didn't draw any arrows."</p> }
    <ul>
      for arrow in sketch.arrows key describe_arrow(arrow) {
        <li>
          <span><b>{describe_arrow(arrow)}</b> " {remark(arrow, truth)}"</span>
          <Icon name={symbol(mark(arrow, truth))} class={mark(arrow, truth).name}/>
        </li>
      }
    </ul>
  </section>
}

fn remark(arrow: Arrow, truth: Diagram) -> Text {
  match mark(arrow, truth) {
    :right => "Right."
    :indirect => "Real, but not direct: {describe_chain(truth.chain(arrow.from, arrow.to))}."
    :backwards => "Backwards. It runs {describe_chain(truth.chain(arrow.to, arrow.from))}."
    :unfounded => "Neither of these causes the other."
  }
}

table symbol(kind: Mark) -> icons.Drawing {
  :right     => icons.check
  :indirect  => icons.route
  :backwards => icons.undo_2
  :unfounded => icons.x
}
