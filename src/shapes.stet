// The shapes of washes and reserves. Each can say how deep inside it a point is, which is all that
// painting needs. Lengths are in pixels, and y grows downward.
import math { pi }
import vectors { vec2 }
import ./splines

pub type Point = vectors.Vec2<F64>
pub type Corners = List<Point> where it.size >= 3
pub type Waypoints = List<Point> where it.size >= 2

// The upright rectangle around a shape.
pub data Bounds { low: Point, high: Point }

data Ellipse { center: Point, radii: Point }

// One place where the brush touches the paper along a stroke.
data Dab { center: Point, radius: F64 }

type Form = ellipse(Ellipse) | outline(List<Point>) | stroke(List<Dab>)

pub type Shape { form: Form, pub readonly bounds: Bounds }

pub fn Bounds.widened(self, margin: F64) -> Bounds {
  Bounds { low: @low - vec2(margin, margin), high: @high + vec2(margin, margin) }
}

pub fn Bounds.contains(self, point: Point) -> Bool {
  @low.x <= point.x <= @high.x and @low.y <= point.y <= @high.y
}

fn bounds_around(points: [Point]) -> Bounds {
  var low = points[0], high = points[0]
  for point in points {
    low = low.min(point)
    high = high.max(point)
  }

  Bounds { low, high }
}

pub fn ellipse(center: Point, radii: Point) -> Shape {
  require radii.x > 0 and radii.y > 0

  Shape {
    form: :ellipse(Ellipse { center, radii }),
    bounds: Bounds { low: center - radii, high: center + radii },
  }
}

pub fn polygon(corners: Corners) -> Shape {
  Shape { form: :outline(corners), bounds: bounds_around(corners) }
}

pub fn rectangle(corner: Point, opposite: Point) -> Shape {
  polygon([corner, vec2(opposite.x, corner.y), opposite, vec2(corner.x, opposite.y)])
}

// A smooth closed curve through the points.
pub fn blob(points: Corners) -> Shape { polygon(splines.closed(points)) }

// The mark of a round brush, which curves through the points and tapers toward both ends.
pub fn stroke(width: F64, points: Waypoints) -> Shape {
  curve = splines.open(points)
  var traveled: List<F64> = [0]
  for at in 1..curve.size {
    traveled.push(traveled[at - 1] + (curve[at] - curve[at - 1]).length())
  }

  length = traveled[curve.size - 1]
  dabs = List.filled_by(curve.size, at => {
    // A stroke that goes nowhere is a dot of the full width.
    pressure = if length == 0 { 1 } else { 0.2 + 0.8 * (pi * traveled[at] / length).sin() }
    Dab { center: curve[at], radius: width / 2 * pressure }
  })

  Shape { form: :stroke(dabs), bounds: bounds_around(curve).widened(width / 2) }
}

// How far along a segment, from 0 to 1, its nearest place to the point is.
fn nearest_along(start: Point, end: Point, point: Point) -> F64 {
  along = end - start
  if along.length_squared() == 0 { return 0 }
  ((point - start).dot(along) / along.length_squared()).clamp(0, 1)
}

// The sign is exact. So is the distance for a circle, and otherwise it's a close estimate.
fn Ellipse.depth(self, point: Point) -> F64 {
  scaled = (point - @center) / @radii
  reach = scaled.length()
  if reach == 0 { return min(@radii.x, @radii.y) }
  estimate = reach * (1 - reach) / (scaled / @radii).length()

  // For a narrow ellipse that's far too deep along its middle and beside its tips. No point can be
  // deeper in an ellipse than in the rectangle around it.
  min(estimate, min(@radii.x - (point.x - @center.x).abs(), @radii.y - (point.y - @center.y).abs()))
}

// Rounding can put a point that's on a slanted side up to about 1e-9 to either side of it. With
// whole-number corners up to a million, a pixel's center that isn't on a side is over 1e-7 from it.
const on_outline = 1e-8

// A point is inside if a ray from it crosses the outline an odd number of times.
fn outline_depth(corners: [Point], point: Point) -> F64 {
  var nearest_squared = F64.infinity(), is_inside = false, start = corners[corners.size - 1]
  for end in corners {
    gap = point - start.mix(end, nearest_along(start, end, point))
    nearest_squared = min(nearest_squared, gap.length_squared())
    if (start.y > point.y) != (end.y > point.y) {
      crossing = start.x + (point.y - start.y) / (end.y - start.y) * (end.x - start.x)
      if crossing > point.x { is_inside = not is_inside }
    }

    start = end
  }

  nearest = nearest_squared.sqrt()
  if nearest < on_outline { 0 } else if is_inside { nearest } else { -nearest }
}

fn stroke_depth(dabs: [Dab], point: Point) -> F64 {
  var deepest = -F64.infinity()
  for at in 1..dabs.size {
    start = dabs[at - 1]
    end = dabs[at]
    t = nearest_along(start.center, end.center, point)
    radius = start.radius + (end.radius - start.radius) * t
    deepest = max(deepest, radius - (point - start.center.mix(end.center, t)).length())
  }

  deepest
}

// The distance from the point to the shape's edge, which is negative outside the shape.
pub fn Shape.depth(self, point: Point) -> F64 {
  match @form {
    :ellipse(oval) => oval.depth(point)
    :outline(corners) => outline_depth(corners, point)
    :stroke(dabs) => stroke_depth(dabs, point)
  }
}

pub fn Shape.covers(self, point: Point) -> Bool { @bounds.contains(point) and @depth(point) >= 0 }
