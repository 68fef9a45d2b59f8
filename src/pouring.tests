import ./figures { Figure }
import ./helpers { ink_study, washes_in }
import ./shapes
import ./sheet { Sheet }

type Order = Int where 0 <= it <= 1000
type Softness = Int where 1 <= it <= 400
type Place = Int where 0 <= it <= 40
type Length = Int where 1 <= it <= 60

fn cells_of(study: Sheet, order: Int = 0) -> List<Cell> {
  pour(washes_in(study)[0], Surface(study), order)
}

// The cells of a wash on paper that's 100 pixels square.
fn poured(wash: Str, order: Int = 0) -> List<Cell> { cells_of(ink_study(100, 100, wash), order) }

// `pour` only visits the pixels near a shape, which mustn't cut the wash short.
fn expect_no_pixel_left_out(study: Sheet, order: Int) {
  (wash, surface) = (washes_in(study)[0], Surface(study))
  expect pour(wash, surface, order)
    == Brush { wash, surface, order }.pour_stretch(0, study.paper.pixel_count())
}

test "each pixel well inside a wash is poured ten grains for each percent of strength" {
  strength = each(1, 37, 100)
  expect poured("{strength} circle 0,0 999").map(cell => Int(cell.grains))
    == List.filled(10_000, 10 * strength)
}

test "a graded wash is poured evenly from its top to its bottom" {
  cells = poured("80 to 20 rectangle -99,-50 199,150")
  expect cells.size == 10_000
  for cell in cells {
    down = (F64(cell.pixel / 100) + 50.5) / 200
    expect F64(cell.grains).is_near(800 - 600 * down, 0.51)
  }
}

// How far from a circle's edge the farthest pixel is that isn't painted as the circle itself says.
fn farthest_stray(order: Order) -> F64 {
  var grains = List.filled(10_000, 0), farthest = 0.0
  for cell in poured("100 circle 50,50 40", order) { grains[cell.pixel] = cell.grains }
  for pixel, amount in grains {
    depth = 40 - vec2(F64(pixel % 100) - 49.5, F64(pixel / 100) - 49.5).length()
    if amount != if depth > 0 { 1000 } else { 0 } { farthest = max(farthest, depth.abs()) }
  }

  farthest
}

// An edge that didn't wander would stray by at most 1.2, from fraying and partly covered pixels.
test "a wash's edge wanders, but only by a few pixels" (order: Order) {
  expect 1.2 < farthest_stray(order) < 4.1
}

expect farthest_stray(595) > 1.2  // This wash happens to wander very little.

test "no pixel that the brush reaches is left out" (order: Order, is_soft: Bool) {
  shape = each("rectangle 20,18 50,40", "stroke 9 20,20 50,40", "ellipse 35,30 17 1")
  soft = if is_soft { "soft 12" } else { "" }
  expect_no_pixel_left_out(ink_study(70, 60, "100 {soft} {shape}"), order)
}

test "no pixel is left out of a wash that leans or bends" (
  places: [(Place, Place); 4],
  width: Length,
  order: Order,
) {
  points = places.map(((x, y)) => (2 * x - 10, 2 * y - 10))
  figure = each(
    Figure.outline(points, is_smooth: false),
    Figure.outline(points, is_smooth: true),
    Figure.stroke(width, points),
  )
  wash = "100 {each("", "soft 1", "soft 7")} {figure.text()}"
  expect_no_pixel_left_out(ink_study(60, 60, wash), order)
}

test "each wash wanders and pools in its own way, and the same way each time" {
  (one, other) = (poured("50 circle 50,50 40", 0), poured("50 circle 50,50 40", 1))
  expect one == poured("50 circle 50,50 40", 0)
  expect one.map(cell => cell.pixel) != other.map(cell => cell.pixel)
  expect poured("50 circle 0,0 999", 0) != poured("50 circle 0,0 999", 1)
}

test "the band behind a rim gives up what the rim gains, so the middle keeps its strength" {
  pulls = List.filled_by(2400, at => edge_pull((F64(at) + 0.5) / 100))
  expect (pulls.sum() / 2400).is_near(1, 0.001)
  expect edge_pull(999).is_near(1, 0.001)
}

// The paint creeps unevenly, so the fade may lie anywhere within its width of the shape's edge.
test "a soft wash of any width is full inside its fade, absent outside it, and never cut short" (
  softness: Softness,
  order: Order,
) {
  shape = each("rectangle -999,-999 500,999", "circle -500,1 1000")
  study = ink_study(1000, 2, "100 soft {softness} {shape}")
  expect_no_pixel_left_out(study, order)

  var grains = List.filled(2000, 0)
  for cell in cells_of(study, order) { grains[cell.pixel] = cell.grains }
  for pixel, amount in grains {
    if pixel % 1000 < 500 - softness - 4 { expect amount == 1000 }
    if pixel % 1000 > 500 + softness + 4 { expect amount == 0 }
  }

  expect grains[..1000].count(amount => 0 < amount < 1000) >= softness / 3
}

test "well inside its edge, a soft wash is graded just as a hard one is" (
  top: Percent,
  bottom: Percent,
  softness: Softness,
) {
  shape = "rectangle -999,{-softness - 5} 999,{100 + softness + 5}"
  soft = poured("{top} to {bottom} soft {softness} {shape}")
  hard = poured("{top} to {bottom} {shape}")
  expect soft.map(cell => (cell.pixel, cell.grains)) == hard.map(cell => (cell.pixel, cell.grains))
}

// How near the shape comes to a level line that's far from it. This goes by its depth alone.
fn gap_to(y: F64, shape: shapes.Shape) -> F64 {
  List.filled_by(60 * 16, step => -shape.depth(vec2(F64(step) / 16 - 10, y))).min()
    else panic("there are steps")
}

test "any graded wash runs between its two strengths over the height of its own shape" (
  strengths: (Percent, Percent),
  places: [(Place, Place); 4],
  size: Length,
  softness: Softness?,
) {
  figure = each(
    Figure.rectangle(places[0], places[1]),
    Figure.circle(places[0], size),
    Figure.ellipse(places[0], 9, size),
    Figure.outline(places, is_smooth: false),
    Figure.outline(places, is_smooth: true),
    Figure.stroke(size, places[..2]),
    Figure.stroke(size, places),
  )
  soft = softness.map(width => "soft {width}") else ""
  study = ink_study(1, 1, "{strengths.0} to {strengths.1} {soft} {figure.text()}")
  (wash, surface) = (washes_in(study)[0], Surface(study))
  (top, bottom) = (gap_to(-9999, wash.shape) - 9999, 9999 - gap_to(9999, wash.shape))
  if bottom - top < 0.9 { return }  // A flat outline has no height to be graded over.

  // The top and the bottom have been found to within a tenth of a pixel.
  range = F64(strengths.1 - strengths.0)
  for down in [0.0, 0.3, 1.0] {
    strength = Brush { wash, surface, order: 0 }.strength_at(vec2(0, top + (bottom - top) * down))
    expect strength.is_near(F64(strengths.0) + range * down, range.abs() * 0.1 / (bottom - top))
  }
}

type Aside = Int where -20 <= it <= 80
type Thickness = Int where 0 <= it <= 2

// These are often too thin to hold a pixel's center, in all or in part, or are off the paper.
type Sliver =
  | rectangle((Aside, Aside), Aside, Thickness)
  | outline((Aside, Aside), (Aside, Aside), Thickness, Bool)
  | ellipse((Aside, Aside), Length)
  | stroke((Aside, Aside), (Aside, Aside))

fn Sliver.figure(self) -> Figure<Int> {
  match self {
    :rectangle((x, y), right, thickness) => :rectangle((x, y), (right, y + thickness))
    :outline(tip, (x, y), thickness, is_smooth) =>
      :outline([tip, (x, y), (x, y + thickness)], is_smooth)
    :ellipse(center, across) => :ellipse(center, across, 1)
    :stroke(start, end) => :stroke(1, [start, end])
  }
}

// The cell of each pixel, under a wash that covers the paper. It's none where that's left bare.
fn flooded(slivers: [Sliver], is_soft: Bool = false) -> List<Cell?> {
  reserves = slivers.map(sliver => "reserve {sliver.figure().text()}").join("\n")
  study = ink_study(60, 40, "50 {if is_soft { "soft 9" } else { "" }} circle 0,0 999\n{reserves}")
  var cells: List<Cell?> = List.filled(60 * 40, none)
  for cell in cells_of(study) { cells[cell.pixel] = cell }
  cells
}

test "reserves dry a rim beside each bare pixel, and none where nothing near is bare" (
  slivers: [Sliver; 2],
  is_soft: Bool,
) {
  (cells, plain) = (flooded(slivers, is_soft), flooded([], is_soft))
  bare = List.filled_by(cells.size, pixel => pixel).filter(pixel => cells[pixel] is none)
  for pixel, found in cells {
    (some(cell), some(even)) = (found, plain[pixel]) else continue
    gap = bare
        .map(other => vec2(F64(other % 60 - pixel % 60), F64(other / 60 - pixel / 60)).length())
        .min()
      else F64.infinity()
    if gap == 1 { expect F64(cell.pull) > 1.5 * F64(even.pull) }
    if gap >= 7 { expect cell.grains == even.grains and cell.pull <= even.pull }

    // By here, the paler band behind a rim has ended too.
    if gap >= 26 { expect cell == even }
  }
}

test "a reserve that leaves no pixel bare changes nothing, even among others" (
  slivers: [Sliver; 4],
) {
  expect flooded(slivers) == flooded(slivers.filter(sliver => flooded([sliver]).has(none)))
}
