// A line of straight pieces, such as an outline or the path of a brush. It's split in halves again
// and again, so that a point is only measured against the few pieces that could matter to it.
import ./shapes { Bounds, Point }

// One place where the brush touches the paper. Along an outline, the radius is 0.
pub data Dab { center: Point, radius: F64 }

pub type Parts = piece(Dab, Dab) | halves(Trail, Trail)

// The bounds are around the dabs' centers, and `widest` is their largest radius.
pub type Trail { bounds: Bounds, widest: F64, pub readonly parts: Parts }

pub fn Trail.new(dabs: [Dab]) -> Trail {
  require dabs.size >= 2

  if dabs is [start, end] {
    bounds = Bounds { low: start.center.min(end.center), high: start.center.max(end.center) }
    return Trail { bounds, widest: max(start.radius, end.radius), parts: :piece(start, end) }
  }

  middle = dabs.size / 2
  (first, second) = (Trail(dabs[..middle + 1]), Trail(dabs[middle..]))
  Trail {
    bounds: first.bounds.joined(second.bounds),
    widest: max(first.widest, second.widest),
    parts: :halves(first, second),
  }
}

// How far along a segment, from 0 to 1, its nearest place to the point is.
fn nearest_along(start: Point, end: Point, point: Point) -> F64 {
  along = end - start
  if along.length_squared() == 0 { return 0 }
  ((point - start).dot(along) / along.length_squared()).clamp(0, 1)
}

fn piece_depth(start: Dab, end: Dab, point: Point) -> F64 {
  t = nearest_along(start.center, end.center, point)
  radius = start.radius + (end.radius - start.radius) * t
  radius - (point - start.center.mix(end.center, t)).length()
}

// The point is no deeper than this in any of the pieces.
fn Trail.depth_limit(self, point: Point) -> F64 { @widest - @bounds.distance_to(point) }

// How deep the point is in the mark that the dabs make, kept between `least` and `most`.
pub fn Trail.depth(self, point: Point, least: F64, most: F64) -> F64 {
  if least >= most or @depth_limit(point) <= least { return least }

  match @parts {
    :piece(start, end) => piece_depth(start, end, point).clamp(least, most)

    // The likelier half goes first, since what it finds usually rules out the other.
    :halves(first, second) => if first.depth_limit(point) >= second.depth_limit(point) {
      second.depth(point, first.depth(point, least, most), most)
    } else {
      first.depth(point, second.depth(point, least, most), most)
    }
  }
}

// Whether a ray from the point, to the right, crosses the trail an odd number of times.
pub fn Trail.has_odd_crossings(self, point: Point) -> Bool {
  if point.y < @bounds.low.y or point.y >= @bounds.high.y or point.x > @bounds.high.x {
    return false
  }

  match @parts {
    :piece(Dab { center: start, .. }, Dab { center: end, .. }) =>
      start.x + (point.y - start.y) / (end.y - start.y) * (end.x - start.x) > point.x
    :halves(first, second) => first.has_odd_crossings(point) != second.has_odd_crossings(point)
  }
}
