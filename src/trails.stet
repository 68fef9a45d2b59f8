// A line of straight pieces, such as an outline or the path of a brush. It's split in halves again
// and again, so that a point is only measured against the few pieces that could matter to it.
import vectors { vec2 }
import ./geometry { Extent, Point, Run }

// One place where the brush touches the paper. Along an outline, the radius is 0.
pub data Dab { center: Point, radius: F64 }

// A rectangle that leans along a direction of length 1, so that it can fit a slanted line as
// closely as an upright one. Its extent is measured along that direction, and across it.
data Frame { along: Point, extent: Extent }

fn turned(point: Point, along: Point) -> Point { vec2(along.dot(point), along.cross(point)) }

// Far more than rounding can move a point as it's turned, and far less than a pixel.
const slack = 1e-6

fn Frame.new(dabs: [Dab], along: Point) -> Frame {
  var low = turned(dabs[0].center, along), high = low
  for dab in dabs {
    place = turned(dab.center, along)
    (low, high) = (low.min(place), high.max(place))
  }

  Frame { along, extent: Extent { low, high }.widened(slack) }
}

fn Frame.size(self) -> Point { @extent.high - @extent.low }

// The least and the most x for which `slope * x` is from low to high. If there's none, they cross.
fn solved(low: F64, high: F64, slope: F64) -> (F64, F64) {
  if slope > 0 { return (low / slope, high / slope) }
  if slope < 0 { return (high / slope, low / slope) }

  most = if low <= 0 <= high { F64.infinity() } else { -F64.infinity() }
  (-most, most)
}

// Where the level line at `y` goes through the frame, once that's widened by the margin.
fn Frame.run_at(self, y: F64, margin: F64) -> Run? {
  Extent { low, high } = @extent.widened(margin)
  (origin, step) = (turned(vec2(0, y), @along), turned(vec2(1, 0), @along))
  lengthwise = solved(low.x - origin.x, high.x - origin.x, step.x)
  crosswise = solved(low.y - origin.y, high.y - origin.y, step.y)
  (left, right) = (max(lengthwise.0, crosswise.0), min(lengthwise.1, crosswise.1))
  if left <= right { Run.around(left, right) } else { none }
}

fn smaller(one: Frame, other: Frame) -> Frame {
  if one.size().x * one.size().y <= other.size().x * other.size().y { one } else { other }
}

pub type Parts = piece(Dab, Dab) | halves(Trail, Trail)

// The frame is around the dabs' centers, and `widest` is their largest radius.
pub type Trail { frame: Frame, widest: F64, ends: (Point, Point), pub readonly parts: Parts }

pub fn Trail.new(dabs: [Dab]) -> Trail {
  require dabs.size >= 2

  ends = (dabs[0].center, dabs[dabs.size - 1].center)
  frame = Frame(dabs, (ends.1 - ends.0).normalize() else vec2(1, 0))
  if dabs is [start, end] {
    return Trail { frame, widest: max(start.radius, end.radius), ends, parts: :piece(start, end) }
  }

  middle = dabs.size / 2
  (first, second) = (Trail(dabs[..middle + 1]), Trail(dabs[middle..]))

  // A curve mostly runs from one end toward the other, but a zigzag runs the way that its halves
  // do.
  Trail {
    frame: smaller(frame, smaller(Frame(dabs, first.frame.along), Frame(dabs, second.frame.along))),
    widest: max(first.widest, second.widest),
    ends,
    parts: :halves(first, second),
  }
}

// How far along a segment, from 0 to 1, its nearest place to the point is.
fn nearest_along(start: Point, end: Point, point: Point) -> F64 {
  along = end - start
  if along.length_squared() == 0 { return 0 }
  ((point - start).dot(along) / along.length_squared()).clamp(0, 1)
}

fn piece_depth(start: Dab, end: Dab, point: Point) -> F64 {
  t = nearest_along(start.center, end.center, point)
  radius = start.radius + (end.radius - start.radius) * t
  radius - (point - start.center.mix(end.center, t)).length()
}

// The point is no deeper than this in any of the pieces.
fn Trail.depth_limit(self, point: Point) -> F64 {
  @widest - @frame.extent.distance_to(turned(point, @frame.along))
}

// How deep the point is in the mark that the dabs make, kept between `least` and `most`.
pub fn Trail.depth(self, point: Point, least: F64, most: F64) -> F64 {
  if least >= most or @depth_limit(point) <= least { return least }

  match @parts {
    :piece(start, end) => piece_depth(start, end, point).clamp(least, most)

    // The likelier half goes first, since what it finds usually rules out the other.
    :halves(first, second) => if first.depth_limit(point) >= second.depth_limit(point) {
      second.depth(point, first.depth(point, least, most), most)
    } else {
      first.depth(point, second.depth(point, least, most), most)
    }
  }
}

// Whether a ray from the point, to the right, crosses the trail an odd number of times.
pub fn Trail.has_odd_crossings(self, point: Point) -> Bool {
  if @parts is :halves(first, second) and @frame.extent.contains(turned(point, @frame.along)) {
    return first.has_odd_crossings(point) != second.has_odd_crossings(point)
  }

  // The trail and the straight line between its ends make a loop. The point is outside that loop,
  // so the ray crosses it an even number of times, and the line can stand in for the trail.
  (start, end) = @ends
  (start.y > point.y) != (end.y > point.y)
    and start.x + (point.y - start.y) / (end.y - start.y) * (end.x - start.x) > point.x
}

// Adds runs, in no order, that hold every place at `y` that's within the margin of the dabs' mark.
pub fn Trail.add_runs(self, y: F64, margin: F64, edit runs: List<Run>) {
  reach = @widest + margin
  run = @frame.run_at(y, reach) else return

  // The halves of a frame that's already narrow wouldn't leave out much more.
  if @parts is :halves(first, second) and min(@frame.size().x, @frame.size().y) > reach + 1 {
    first.add_runs(y, margin, edit runs)
    second.add_runs(y, margin, edit runs)
  } else {
    runs.push(run)
  }
}
