// Where the player draws arrows, by dragging or by picking a cause and then its effect.
import ../game
import ../parts/board { ArrowBetween, Board, Shaft }
import ../parts/factor_icon { FactorName }
import ../parts/geometry { Point, board_height, board_width, centre, factor_at, rim }
import ../rules/diagram { Arrow }
import ../rules/factor { Factor }
import ../words { describe_arrow }
import ./notice { Notice, hint_for }

// A press only becomes a drag once it has left the factor that it began on.
data Press { pointer: Int, from: Factor, dragged_to: Point? = none }

// `children` goes at the foot of the panel.
pub view Sketch(edit notice: Notice, children: view()) {
  var press: Press? = none
  var picked: Factor? = none

  live sketch = game.inquiry.sketch

  fn connect(arrow: Arrow) {
    @picked = none
    @notice = :drew(arrow)
    game.draw(arrow) catch refusal { @notice = :could_not_draw(arrow, refusal) }
  }

  fn rub_out(arrow: Arrow) {
    game.rub_out(arrow)
    (@picked, @notice) = (none, :rubbed_out(arrow))
  }

  fn pick(factor: Factor) {
    match @picked {
      none => @picked = factor
      some(from) if from == factor => @picked = none
      some(from) => connect(Arrow { from, to: factor })
    }
  }

  fn follow(event: PointerEvent) {
    held = @press else return
    point = Point {
      x: event.x * board_width / event.width,
      y: event.y * board_height / event.height,
    }

    if held.pointer != event.id { return }
    if held.dragged_to is none and factor_at(point) == held.from { return }
    (@press, @picked) = (Press { ..held, dragged_to: point }, none)
  }

  fn release(event: PointerEvent) {
    held = @press else return
    if held.pointer != event.id { return }
    @press = none
    point = held.dragged_to else return pick(held.from)
    if factor_at(point) is some(to) and to != held.from { connect(Arrow { from: held.from, to }) }
  }

  <section
    class="panel sketch"
    aria-label="Your diagram"
    tabindex="-1"
    on.keydown.escape={(@press, @picked) = (none, none)}
  >
    <header><h2>"Draw what causes what"</h2></header>
    <Board
      on.pointermove={follow(event)}
      on.pointerup={release(event)}
      on.pointercancel={@press = none}
    >
      view arrows() {
        for arrow in @sketch.arrows key describe_arrow(arrow) {
          <DrawnArrow arrow={arrow} on.rub_out={rub_out(arrow)}/>
        }
        if @press is some(held) and held.dragged_to is some(point) {
          <DraggedArrow from={held.from} point={point}/>
        }
      }
      view node(factor) {
        // A click with no count came from the keyboard, and so had no press to pick it.
        <button
          class="node"
          class.is-target={@press?.dragged_to is some(point) and factor_at(point) == factor}
          aria-pressed={@picked == factor}
          data-factor={factor.name}
          on.pointerdown={
            if event.button == 0 { @press = Press { pointer: event.id, from: factor } }
          }
          on.pointermove={}
          on.click={if event.click_count == 0 { pick(factor) }}
        >
          <FactorName factor={factor}/>
        </button>
      }
    </Board>
    <p role="status" class.refused={@picked is none and @notice is :could_not_draw(_, _)}>
      {hint_for(@notice, @picked, @sketch)}
    </p>
    children()
  </section>
}

// Over another factor, the arrow snaps to where it would be drawn.
view DraggedArrow(from: Factor, point: Point) {
  <g class="dragged">
    if factor_at(point) is some(to) and to != from {
      <ArrowBetween arrow={Arrow { from, to }}/>
    } else {
      <Shaft tail={rim(from, point)} head={point}/>
    }
  </g>
}

view DrawnArrow(arrow: Arrow, on.rub_out) {
  <g
    class="drawn"
    role="button"
    tabindex="0"
    aria-label="Rub out {describe_arrow(arrow)}"
    on.click={on.rub_out()}
    on.keydown.enter={on.rub_out()}
    on.keydown.space.prevent={on.rub_out()}
  >
    <ArrowBetween arrow={arrow}/>
  </g>
}
