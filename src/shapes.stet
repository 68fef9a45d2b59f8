// The shapes of washes, reserves and passages. Each can say how deep inside it a point is, for its
// rim or its soft edge, and which pixels it covers. So that far-off pixels can be skipped, it can
// also say which runs of a row are near it.
import math { pi }
import vectors { vec2 }
import ./geometry { Corners, Extent, Point, Run, Waypoints, column_of, pixel_center }
import ./splines
import ./trails { Dab, Trail }

data Ellipse { center: Point, radii: Point }

type Form = ellipse(Ellipse) | outline(Trail) | stroke(Trail)

// Its bounds are the smallest upright rectangle around it. A graded wash runs from their top to
// their bottom.
pub type Shape { form: Form, pub readonly bounds: Extent }

fn bounds_around(dabs: [Dab]) -> Extent {
  var bounds = Extent { low: dabs[0].center, high: dabs[0].center }
  for Dab { center, radius } in dabs {
    bounds = bounds.joined(Extent { low: center, high: center }.widened(radius))
  }

  bounds
}

pub fn ellipse(center: Point, radii: Point) -> Shape {
  require radii.x > 0 and radii.y > 0

  Shape {
    form: :ellipse(Ellipse { center, radii }),
    bounds: Extent { low: center - radii, high: center + radii },
  }
}

pub fn polygon(corners: Corners) -> Shape {
  sides = (corners + [corners[0]]).map(center => Dab { center, radius: 0 })
  Shape { bounds: bounds_around(sides), form: :outline(Trail(sides)) }
}

pub fn rectangle(corner: Point, opposite: Point) -> Shape {
  polygon([corner, vec2(opposite.x, corner.y), opposite, vec2(corner.x, opposite.y)])
}

// A smooth closed curve through the points.
pub fn blob(points: Corners) -> Shape { polygon(splines.closed(points)) }

// Widens the dabs that are under this radius. A piece that passes it is cut there, so that its
// wider part keeps its taper.
fn no_thinner_than(radius: F64, dabs: [Dab]) -> List<Dab> {
  var widened = List<Dab>()
  for at, dab in dabs {
    if dabs.get(at - 1) is some(before) and (before.radius < radius) != (dab.radius < radius) {
      t = (radius - before.radius) / (dab.radius - before.radius)
      widened.push(Dab { center: before.center.mix(dab.center, t), radius })
    }

    widened.push(Dab { center: dab.center, radius: max(dab.radius, radius) })
  }

  widened
}

// The mark of a round brush, which curves through the points and tapers toward both ends. It's
// nowhere narrower than `least_width`.
pub fn stroke(width: F64, points: Waypoints, least_width: F64 = 0) -> Shape {
  curve = splines.open(points, width)
  var traveled: List<F64> = [0]
  for at in 1..curve.size {
    traveled.push(traveled[at - 1] + (curve[at] - curve[at - 1]).length())
  }

  length = traveled[curve.size - 1]
  dabs = List.filled_by(curve.size, at => {
    // A stroke that goes nowhere is a dot of the full width.
    pressure = if length == 0 { 1 } else { 0.2 + 0.8 * (pi * traveled[at] / length).sin() }
    Dab { center: curve[at], radius: width / 2 * pressure }
  })

  mark = no_thinner_than(least_width / 2, dabs)
  Shape { bounds: bounds_around(mark), form: :stroke(Trail(mark)) }
}

// The distance from the edge, of a point at this offset from the center. The nearest place on the
// edge is `radii * toward`, for the one `s` above 0 that gives `toward` a length of 1. Newton's
// method climbs to that `s` from below, and can't pass it.
fn Ellipse.distance(self, offset: Point) -> F64 {
  // Just off the axes, which keeps `s` above 0 and is too little to change the answer.
  stretched = @radii * offset.abs().max(vec2(1e-100, 1e-100))
  narrow = min(@radii.x, @radii.y)
  excess = @radii * @radii - vec2(narrow * narrow, narrow * narrow)
  var s = max(stretched.x - excess.x, stretched.y - excess.y)
  loop {
    divisor = excess + vec2(s, s)
    toward = stretched / divisor
    next = s + (toward.length() - 1) * toward.length_squared() / toward.dot(toward / divisor)
    if not (next > s * (1 + 1e-14)) { return (@radii * toward - offset.abs()).length() }
    s = next
  }
}

fn Ellipse.depth(self, point: Point, reach: F64) -> F64 {
  offset = point - @center

  // This has the depth's sign and is never farther from 0. For a circle, it's the depth.
  estimate = (1 - (offset / @radii).length()) * min(@radii.x, @radii.y)
  if @radii.x == @radii.y or estimate.abs() >= reach { return estimate }
  if estimate >= 0 { @distance(offset) } else { -@distance(offset) }
}

// Rounding can put a point that's on a slanted side up to about 1e-9 to either side of it. With
// whole-number corners up to a million, a pixel's center that isn't on a side is over 1e-7 from it.
const on_outline = 1e-8

// A point is inside if a ray from it crosses the outline an odd number of times.
fn outline_depth(sides: Trail, point: Point, reach: F64) -> F64 {
  nearest = -sides.depth(point, -reach, 0)
  if nearest < on_outline { 0 } else if sides.has_odd_crossings(point) { nearest } else { -nearest }
}

// The distance from the point to the shape's edge, which is negative outside the shape. It stops
// at `reach` either way, and the shorter that is, the less of the edge has to be looked at.
pub fn Shape.depth(self, point: Point, reach: F64 = F64.infinity()) -> F64 {
  match @form {
    :ellipse(oval) => oval.depth(point, reach).clamp(-reach, reach)
    :outline(sides) => outline_depth(sides, point, reach)
    :stroke(mark) => mark.depth(point, -reach, reach)
  }
}

// The parts of the level line at `y` that may be in the shape or within the margin of it, from left
// to right. Work on a shape goes by these, since a thin one that leans has little of its bounds.
pub fn Shape.runs_near(self, y: F64, margin: F64) -> List<Run> {
  Extent { low, high } = @bounds.widened(margin)
  if not (low.y <= y <= high.y) { return [] }

  (:outline(trail) | :stroke(trail)) = @form else return [Run.around(low.x, high.x)]
  var found = List<Run>(), runs = List<Run>()
  trail.add_runs(y, margin, edit found)
  found.sort_by_int(run => run.start)
  for run in found {
    // No side of an outline passes between two runs, so that gap is all inside it or all outside.
    if edit runs.last() is some(last)
        and (run.start <= last.end
          or (@form is :outline(_) and trail.has_odd_crossings(vec2(F64(last.end) + 0.5, y)))) {
      last.end = max(last.end, run.end)
    } else {
      runs.push(run)
    }
  }

  runs
}

// The costly half of `covers`, for a point that's already known to be in one of the runs.
fn Shape.covers_ignoring_runs(self, point: Point) -> Bool {
  @bounds.contains(point) and @depth(point, reach: 1) >= 0
}

// Whether the point is in the shape or on its edge. The runs never change the answer, but only
// tests show that. They're part of this definition so that `flag_covered` can be proved to agree
// with it.
pub fn Shape.covers(self, point: Point) -> Bool {
  column = column_of(point.x)
  @runs_near(point.y, 0).any(run => run.start <= column < run.end) and @covers_ignoring_runs(point)
}

// Flags the pixels of a row whose centers the shape covers, and leaves the rest as they were.
pub fn Shape.flag_covered(self, row: Int, edit flags: [Bool]) {
  claim every column, is_flagged in flags {
    is_flagged == ((old flags)[column] or @covers(pixel_center(column, row)))
  }

  prove every column in 0..flags.size { column_of(F64(column) + 0.5) == column } by {
    center_is_in_column(column)
  }

  runs = @runs_near(F64(row) + 0.5, 0)
  for at, run in runs {
    invariant every other, is_flagged in flags {
      is_flagged
        == ((old flags)[other]
          or (runs[..at].any(done => done.start <= other < done.end)
            and @covers_ignoring_runs(pixel_center(other, row))))
    }

    spec before = flags
    for column in max(run.start, 0)..min(run.end, flags.size) {
      invariant every other, is_flagged in flags {
        is_flagged
          == (before[other]
            or (run.start <= other < min(column, run.end)
              and @covers_ignoring_runs(pixel_center(other, row))))
      }

      if @covers_ignoring_runs(pixel_center(column, row)) { flags[column] = true }
    }
  }
}

proof fn center_is_in_column(column: Int) {
  require 0 <= column < 1 << 48
  claim column_of(F64(column) + 0.5) == column
}
