// Where things go on a diagram. The factors stand in a ring, so no arrow passes through one.
import ../rules/factor { Factor }

pub const board_width = 360.0
pub const board_height = 320.0

const node_radius = 35.0

pub data Point { x: F64, y: F64 }

pub table centre(factor: Factor) -> Point {
  :rain   => Point { x: 180.0, y: 40.0 }
  :mowing => Point { x: 312.0, y: 100.0 }
  :worms  => Point { x: 312.0, y: 220.0 }
  :gulls  => Point { x: 180.0, y: 280.0 }
  :van    => Point { x: 48.0, y: 220.0 }
  :boats  => Point { x: 48.0, y: 100.0 }
}

pub fn Point.distance_to(self, other: Point) -> F64 { (other.x - @x).hypot(other.y - @y) }

pub fn Point.degrees_to(self, other: Point) -> F64 {
  (other.y - @y).atan2(other.x - @x).to_degrees()
}

// Returns the point on a factor's rim that faces `target`.
pub fn rim(factor: Factor, target: Point) -> Point {
  start = centre(factor)
  share = node_radius / max(start.distance_to(target), node_radius)
  Point { x: start.x + (target.x - start.x) * share, y: start.y + (target.y - start.y) * share }
}

// A little way outside the rim still counts, to be kind to fingers.
pub fn factor_at(point: Point) -> Factor? {
  Factor.all.first_where(factor => centre(factor).distance_to(point) <= node_radius + 8.0)
}

expect factor_at(Point { x: 190.0, y: 60.0 }) == :rain
expect factor_at(Point { x: 180.0, y: 160.0 }) is none
expect rim(:rain, centre(:gulls)) == Point { x: 180.0, y: 75.0 }
