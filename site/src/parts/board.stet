// The drawing of a diagram, which the player's sketch and the ending share.
import ../rules/diagram { Arrow }
import ../rules/factor { Factor }
import ./geometry { Point, board_height, board_width, centre, rim }

// `arrows` is drawn in SVG, and `node` in HTML on top of it.
pub view Board(arrows: view(), node: view(Factor), ...div) {
  <div class="board" ...>
    <svg viewBox="0 0 {board_width} {board_height}">arrows()</svg>
    for factor in Factor.all {
      <div
        class="place tint-{factor.name}"
        style.left="{centre(factor).x * 100.0 / board_width}%"
        style.top="{centre(factor).y * 100.0 / board_height}%"
      >
        node(factor)
      </div>
    }
  </div>
}

pub view ArrowBetween(arrow: Arrow) {
  <Shaft tail={rim(arrow.from, centre(arrow.to))} head={rim(arrow.to, centre(arrow.from))}/>
}

// An arrow in the current colour. The wide band under it makes it easy to press.
pub view Shaft(tail: Point, head: Point) {
  length = tail.distance_to(head)

  <g class="shaft" transform="translate({head.x} {head.y}) rotate({tail.degrees_to(head)})">
    <path class="band" d="M{-length} 0H0"/>
    <path class="line" d="M{-length} 0H-10"/>
    <path class="head" d="M0 0l-14-7v14z"/>
  </g>
}
