// The plain geometry that shapes are built from. Lengths are in pixels, and y grows downward.
import vectors { vec2 }

pub type Point = vectors.Vec2<F64>
pub type Corners = List<Point> where it.size >= 3
pub type Waypoints = List<Point> where it.size >= 2

pub fn pixel_center(column: Int, row: Int) -> Point { vec2(F64(column) + 0.5, F64(row) + 0.5) }

pub fn column_of(x: F64) -> Int { x.floor().to_int() else panic("lengths are finite") }

// How far something reaches along two axes that are at right angles. They may be the paper's own
// axes or leaning ones, and a point has to be measured on the same ones to be compared with it.
pub data Extent { low: Point, high: Point }

pub fn Extent.widened(self, margin: F64) -> Extent {
  Extent { low: @low - vec2(margin, margin), high: @high + vec2(margin, margin) }
}

pub fn Extent.contains(self, point: Point) -> Bool {
  @low.x <= point.x <= @high.x and @low.y <= point.y <= @high.y
}

pub fn Extent.joined(self, other: Extent) -> Extent {
  Extent { low: @low.min(other.low), high: @high.max(other.high) }
}

pub fn Extent.distance_to(self, point: Point) -> F64 {
  (point - point.max(@low).min(@high)).length()
}

// A stretch of a row, from one column up to another. It may go past the paper's sides.
pub data Run { start: Int, end: Int }

pub fn Run.around(left: F64, right: F64) -> Run {
  Run { start: column_of(left), end: column_of(right) + 1 }
}
