import ./figures { Figure }
import ./helpers { ink_study, washes_in }
import ./surface { Surface }
import ./sheet

fn point_at(place: (i8, i8)) -> Point { vec2(F64(place.0), F64(place.1)) }

test "a rectangle's depth is the distance to its nearest side" {
  box = each(rectangle(vec2(0, 0), vec2(10, 6)), rectangle(vec2(10, 0), vec2(0, 6)))
  expect box.depth(vec2(5, 2)) == 2
  expect box.depth(vec2(9, 3)) == 1
  expect box.depth(vec2(13, 10)) == -5
  expect box.bounds == Extent { low: vec2(0, 0), high: vec2(10, 6) }
}

test "a circle's depth is its radius less the distance from its center" (place: (i8, i8)) {
  point = point_at(place)
  expect ellipse(vec2(0, 0), vec2(50, 50)).depth(point).is_near(50 - point.length(), 1e-9)
}

test "an ellipse is wide and tall by its own radii" {
  oval = ellipse(vec2(0, 0), vec2(40, 10))
  expect oval.depth(vec2(38, 0)).is_near(2, 1e-9)
  expect oval.depth(vec2(0, 13)).is_near(-3, 1e-9)
  expect oval.depth(vec2(0, 0)) == 10
}

test "the notch of a concave polygon is outside it" {
  arrow = polygon([vec2(0, 0), vec2(10, 5), vec2(0, 10), vec2(4, 5)])
  expect arrow.depth(vec2(1, 5)) < 0
  expect arrow.depth(vec2(6, 5)) > 0
}

test "a blob passes through its points, and bulges between them" {
  points: Corners = [vec2(0, 0), vec2(40, 0), vec2(40, 40), vec2(0, 40)]
  expect points.all(point => blob(points).depth(point) == 0)
  expect blob(points).depth(vec2(20, -5)).is_near(0, 1e-9)
}

test "a stroke has its full width in the middle, and tapers" {
  mark = stroke(10, [vec2(0, 0), vec2(100, 0)])
  expect mark.depth(vec2(50, 0)).is_near(5, 1e-9)
  expect mark.depth(vec2(each(0.0, 100.0), 0)).is_near(1, 1e-9)
}

test "a shape whose points all coincide has no inside" {
  dot = vec2(3.0, 3.0)
  expect each(polygon([dot, dot, dot]), blob([dot, dot, dot])).depth(vec2(6, 7)).is_near(-5, 1e-9)
}

test "nothing outside a shape's bounds is inside it" (places: [(i8, i8); 4], place: (i8, i8)) {
  points: Corners = places.map(point_at)
  point = point_at(place) + vec2(0.5, 0.5)
  for shape in [polygon(points), blob(points), stroke(9, points), ellipse(points[0], vec2(30, 4))] {
    expect shape.depth(point).is_finite()
    expect shape.covers(point) == (shape.depth(point) >= 0)
  }
}

test "the longest side tells a center that's on it from one that's just off it" {
  on_side = polygon([vec2(-999_999, -333_332), vec2(999_999, 333_334), vec2(0, 999_999)])
  for step in 0..1000 {
    expect on_side.covers(vec2(3 * F64(step) + 1.5, F64(step) + 1.5))
  }

  // This side passes 0.5,0.5 about 3.5e-7 away.
  near_side = polygon([vec2(-1_000_000, -999_999), vec2(1_000_000, 999_999), vec2(999_999, 0)])
  expect not near_side.covers(vec2(0.5, 0.5)) and near_side.covers(vec2(-0.5, -0.5))
}

test "a part that an outline encloses twice is outside it" {
  star = polygon([vec2(0, -10), vec2(6, 8), vec2(-10, -3), vec2(10, -3), vec2(-6, 8)])
  expect star.covers(vec2(0, -6)) and not star.covers(vec2(0, 0))
}

test "a narrow ellipse is no deeper than it's narrow, and doesn't reach past its tips" {
  sliver = ellipse(vec2(0, 0), vec2(250, 12))
  expect sliver.depth(vec2(100, 0)) <= 12
  expect sliver.depth(vec2(280, 10)).is_near(-31.6, 2)
}

fn dabs_along(trail: Trail) -> List<Dab> {
  match trail.parts {
    :piece(start, end) => [start, end]
    :halves(first, second) => dabs_along(first) + dabs_along(second)[1..]
  }
}

fn Shape.dabs(self) -> List<Dab> {
  match @form {
    :outline(trail) | :stroke(trail) => dabs_along(trail)
    :ellipse(_) => panic("an ellipse has no dabs")
  }
}

// The places that an outline, or the middle of a stroke, goes through from its start to its end.
fn Shape.path(self) -> List<Point> { @dabs().map(dab => dab.center) }

type Doublings = Int where 0 <= it <= 6

// Neighboring points may be the same, a pixel apart or thousands apart.
fn unevenly_spaced(steps: [(i8, i8, Doublings)]) -> List<Point> {
  var points: List<Point> = [vec2(0, 0)]
  for (across, down, doublings) in steps {
    points.push(points[points.size - 1] + point_at((across, down)) * F64(2.pow(doublings)))
  }

  points
}

// From each point to the next, the path never heads backward or swings wide, and then it ends.
fn expect_no_detours(path: [Point], points: [Point]) {
  var at = 0
  expect path[0] == points[0]
  for next in 1..points.size {
    (start, end) = (points[next - 1], points[next])
    way = end - start
    while path[at] != end {
      at += 1
      expect (path[at] - path[at - 1]).dot(way) >= 0
      expect (path[at] - start).cross(way).abs() <= way.length_squared() / 2
    }
  }

  expect path[at..].all(place => place == points[points.size - 1])
}

test "a curve goes from each point to the next with no detour" (steps: [(i8, i8, Doublings); 5]) {
  points = unevenly_spaced(steps[..each(2..=5)])
  expect_no_detours(stroke(9, points).path(), points)

  // She may or may not close a blob by writing its first point again.
  closed = points + [points[0]]
  expect_no_detours(blob(each(points, closed)).path(), closed)
}

test "writing a point twice, or closing a blob by hand, changes nothing" {
  (a, b, c) = (vec2(0.0, 0.0), vec2(90.0, 10.0), vec2(40.0, 70.0))
  expect blob([a, b, b, c, a]) == blob([a, b, c])
  expect stroke(9, [a, a, b, b, c]) == stroke(9, [a, b, c])
}

test "a stroke tapers at both ends, even if its points are bunched at one" {
  mark = stroke(16, [vec2(40, 0), vec2(60, 0), vec2(80, 0), vec2(720, 0)])
  expect mark.depth(vec2(each(60.0, 700.0), 0)) < 3
  expect mark.depth(vec2(380, 0)) > 7.5
}

type Thousandths = Int where 0 <= it <= 1000

test "points along a straight stroke don't change its mark" (stops: List<Thousandths>) {
  end = each(vec2(1000.0, 0.0), vec2(-600.0, 800.0))
  along = ([0] + stops.sorted() + [1000]).map(stop => end * (F64(stop) / 1000))
  (plain, detailed) = (stroke(16, [vec2(0, 0), end]), stroke(16, along))
  for step in -5..=105 {
    point = end * (F64(step) / 100)
    expect detailed.depth(point).is_near(plain.depth(point), 0.5)
  }
}

expect stroke(10, [vec2(3, 3), vec2(3, 3)]).depth(vec2(3, 7)) == 1

test "a large blob has a rounded top, and not a peak" {
  cloud = blob([vec2(0, 0), vec2(4000, 0), vec2(4000, 4000), vec2(0, 4000)])
  expect cloud.depth(vec2(each(1950.0, 2000.0, 2050.0), -500)).is_near(0, 0.5)
}

// A corner shows if leaving out its dab would move the mark's edge by as much as a pixel.
fn expect_no_corners(dabs: [Dab]) {
  for at in 1..dabs.size - 1 {
    shortcut = Trail([dabs[at - 1], dabs[at + 1]])
    depth = shortcut.depth(dabs[at].center, -F64.infinity(), F64.infinity())
    expect depth > dabs[at].radius - 1
  }
}

test "a curve of any size shows no corners" (steps: [(i8, i8, Doublings); 3], width: u16) {
  points = unevenly_spaced(steps)
  expect_no_corners(blob(points).dabs())
  expect_no_corners(stroke(F64(width) + 1, points[..each(2..=4)]).dabs())
}

test "a narrow ellipse is rounded beyond its tips, and doesn't flare" {
  sliver = ellipse(vec2(0, 0), vec2(250, 6))
  expect sliver.depth(vec2(each(280.0, -280.0), each(40.0, -40.0))).is_near(-50, 0.2)
}

type Radius = Int where 1 <= it <= 300

// Rims and soft edges follow the depth, so it has to be a true distance everywhere.
test "an ellipse's depth is the distance to the nearest place on its edge" (
  across: Radius,
  down: Radius,
  place: (i8, i8),
) {
  (center, radii) = (vec2(7.0, -9.0), vec2(F64(across), F64(down)))
  offset = point_at(place) * each(0.25, 3.0)
  var nearest = F64.infinity()
  for step in 0..10_000 {
    angle = 2 * pi * F64(step) / 10_000
    nearest = min(nearest, (radii * vec2(angle.cos(), angle.sin()) - offset).length())
  }

  expected = if (offset / radii).length() < 1 { nearest } else { -nearest }
  expect ellipse(center, radii).depth(center + offset).is_near(expected, 0.1)
}

test "the longest and narrowest ellipses have true depths too" {
  needle = ellipse(vec2(0, 0), vec2(1_000_000, 1))
  expect needle.depth(vec2(0.5, 10)).is_near(-9, 1e-6)
  expect needle.depth(vec2(1_000_003, 4)).is_near(-5, 1e-6)
  expect needle.depth(vec2(600_000, 0)).is_near(0.8, 1e-6)
}

test "a reach only cuts the depth short" (places: [(i8, i8); 4], place: (i8, i8), reach: Radius) {
  points: Corners = places.map(point_at)
  (point, most) = (point_at(place), F64(reach))
  for shape in [polygon(points), blob(points), stroke(9, points), ellipse(points[0], vec2(30, 4))] {
    expect shape.depth(point, most).is_near(shape.depth(point).clamp(-most, most), 1e-9)
  }
}

type Place = Int where 0 <= it <= 39
type Width = Int where 1 <= it <= 12

// A sheet that has the same stroke as a wash and as a reserve.
fn painted_and_reserved(width: Width, places: [(Place, Place)]) -> sheet.Sheet {
  mark = Figure.stroke(width, places).text()
  ink_study(40, 40, "50 {mark}\nreserve {mark}")
}

test "every pixel that a reserved stroke's middle line crosses is reserved" (
  width: Width,
  places: [(Place, Place); 4],
) {
  study = painted_and_reserved(width, places[..each(2..=4)])
  spots = Surface(study).spots
  path = washes_in(study)[0].shape.path()
  for at in 1..path.size {
    for step in 0..=50 {
      place = path[at - 1].mix(path[at], F64(step) / 50)
      if place.x.floor().to_int(0, 39) is some(x) and place.y.floor().to_int(0, 39) is some(y) {
        expect spots[y * 40 + x].is_reserved
      }
    }
  }
}

test "a reserved stroke is the painted one, widened only where that's under 1.5 pixels" (
  width: Width,
  places: [(Place, Place); 3],
) {
  study = painted_and_reserved(width, places[..each(2..=3)])
  (painted, reserved) = (washes_in(study)[0].shape, study.reserves[0])
  hairline = Trail(painted.path().map(center => Dab { center, radius: 0.75 }))
  for pixel in 0..40 * 40 {
    point = study.paper.center_of(pixel)
    expected = max(painted.depth(point), hairline.depth(point, -F64.infinity(), F64.infinity()))
    expect reserved.depth(point).is_near(expected, 1e-9)
    if expected.abs() > 1e-9 { expect reserved.covers(point) == (expected > 0) }
  }
}

test "a painted stroke tapers to a fifth of its width, however thin" (width: Width) {
  mark = washes_in(painted_and_reserved(width, [(5, 20), (35, 20)]))[0].shape
  expect mark.depth(vec2(5, 20)).is_near(F64(width) / 10, 1e-9)
  expect mark.depth(vec2(20, 20)).is_near(F64(width) / 2, 1e-9)
}

test "a shape keeps every one of its points, however many there are" {
  points: Corners = List.filled_by(each(3, 400, 20_000), at => vec2(F64(at), F64(at * at % 7)))
  closed = points + [points[0]]
  expect polygon(points).path() == closed
  expect_no_detours(blob(points).path(), closed)
  expect_no_detours(stroke(9, points).path(), points)
}

fn shapes_through(places: [(i8, i8)], width: Width) -> List<Shape> {
  points: Corners = places.map(place => point_at(place) / 2)
  [
    polygon(points),
    blob(points),
    stroke(F64(width * width), points),
    ellipse(points[0], vec2(30, 4)),
  ]
}

test "a shape's runs are in order, and hold every point within the margin of it" (
  places: [(i8, i8); 6],
  width: Width,
  row: i8,
  margin: Place,
) {
  y = F64(row / 2) + each(0.0, 0.5)
  for shape in shapes_through(places[..each(3, 6)], width) {
    runs = shape.runs_near(y, F64(margin))
    for at in 1..runs.size { expect runs[at - 1].end < runs[at].start }
    for column in -200..200 {
      if shape.depth(vec2(F64(column) + 0.5, y)) > 1e-9 - F64(margin) {
        expect runs.any(run => run.start <= column < run.end)
      }
    }
  }
}

test "the pixels that a shape flags are just those whose centers aren't outside it" (
  places: [(i8, i8); 6],
  width: Width,
  row: i8,
) {
  for shape in shapes_through(places[..each(3, 6)], width) {
    var flags = List.filled(70, false)
    shape.flag_covered(row / 2, edit flags)
    expect flags == List.filled_by(70, column => shape.depth(pixel_center(column, row / 2)) >= 0)
  }
}

test "a thin stroke's runs hold few more pixels than it does, however it leans or bends" (
  places: [(i8, i8); 3],
) {
  mark = stroke(3, places[..each(2, 3)].map(place => point_at(place) * 10))
  path = mark.path()
  length = List.filled_by(path.size - 1, at => (path[at + 1] - path[at]).length()).sum()
  visited = List
    .filled_by(4000, row => mark.runs_near(F64(row) - 1999.5, 0))
    .sum(runs => runs.sum(run => run.end - run.start))
  expect F64(visited) < 8 * (length + 3)
}
