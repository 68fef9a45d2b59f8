// Works out which pixels a wash wets, how much pigment the brush leaves on each, and how strongly
// each draws pigment while the wash dries.
import parallel
import vectors { vec2 }
import ./geometry { Point }
import ./sheet { Percent, Wash }
import ./surface { Spot, Surface, edge_reach, first_wash_pattern, noise }

// Pigment is counted in whole grains. This many on one pixel is the paint as it was recorded.
pub const full_strength_grains = 1000

pub type Grains = u16 where 1 <= it <= full_strength_grains

// How strongly a pixel draws the wash's pigment to itself while it dries.
pub type Pull = u16 where 1 <= it <= max_pull

pub const even_pull = 1000
const max_pull = 10 * even_pull

// A pixel that a wash has wetted.
pub data Cell { pixel: u32, grains: Grains, pull: Pull }

pub spec fn avoids_reserves(cells: [Cell], surface: Surface) -> Bool {
  every cell in cells {
    cell.pixel < surface.spots.size and not surface.spots[cell.pixel].is_reserved
  }
}

// The cells go row by row, so no pixel is among them twice.
pub spec fn is_in_order(cells: [Cell]) -> Bool {
  every later in 0..cells.size {
    every earlier in 0..later { cells[earlier].pixel < cells[later].pixel }
  }
}

// A hand-painted edge wanders from its shape by up to this many pixels each way, and is frayed by
// the paper's bumps by up to this many more.
const wander = 2.0
const fray = 0.7

// How far apart the bends of a wandering edge are, in pixels.
const wander_size = 23.0

// One wash on its way onto the paper. Its `order` is how many washes were laid before it.
data Brush { wash: read Wash, surface: read Surface, order: Int }

// What a wash uses each of its patterns of noise for.
type Purpose = wander_across | wander_down | pooling

// Each wash takes the next few patterns, after the paper's and those of the earlier washes. So it
// wanders and pools unlike any of them.
fn Brush.noise(self, point: Point, size: F64, purpose: Purpose) -> F64 {
  noise(point, size, pattern: first_wash_pattern + Purpose.all.size * @order + Int(purpose))
}

// The distance to the edge that the brush really painted, which is negative outside it.
fn Brush.depth(self, point: Point, spot: Spot) -> F64 {
  across = @noise(point, wander_size, :wander_across)
  down = @noise(point, wander_size, :wander_down)
  wandered = point + vec2(across, down) * wander

  // Farther than this from the edge, neither its rim nor its softness shows.
  reach = max(edge_reach, F64(@wash.softness)) + 1
  @wash.shape.depth(wandered, reach) + fray * F64(spot.hollow)
}

// How much of a pixel is inside a hard edge, from 0 to 1.
fn hard_coverage(depth: F64) -> F64 { (depth + 0.5).clamp(0, 1) }

// On wet paper the paint creeps unevenly, and at most `softness` beyond its shape.
fn Brush.soft_coverage(self, point: Point, depth: F64) -> F64 {
  softness = F64(@wash.softness)

  // Broad lobes and finer ones shift the fade by up to half its width between them. They borrow the
  // wander's patterns, at sizes of their own.
  creep = 0.35 * @noise(point, softness * 1.5, :wander_across)
    + 0.15 * @noise(point, softness / 2, :wander_down)
  t = (depth / softness + 0.5 + creep).clamp(0, 1)
  t * t * (3 - 2 * t)
}

fn Brush.strength_at(self, point: Point) -> F64 {
  bounds = @wash.shape.bounds
  down = ((point.y - bounds.low.y) / max(bounds.high.y - bounds.low.y, 1)).clamp(0, 1)
  F64(@wash.strength) + F64(@wash.bottom_strength - @wash.strength) * down
}

// Even the finest paint shows a little of the paper's texture.
fn hollow_pull(granulation: Percent, spot: Spot) -> F64 {
  heaviness = 0.06 + 0.44 * F64(granulation) / 100
  1 + heaviness * F64(spot.hollow)
}

// Water dries fastest at the edge, and the flow that replaces it carries pigment there. The paler
// band behind the rim gives up what the rim gains, so the middle of the wash keeps its strength.
fn edge_pull(depth: F64) -> F64 {
  rim_width = 2.0
  inside = depth.clamp(0, edge_reach)
  rim = (-inside / rim_width).exp()
  band = 3 * rim_width / edge_reach * (1 - inside / edge_reach).powi(2)
  1 + 1.8 * (rim - band)
}

// Damp paper buckles, and the wash pools in its broad dips, and a little in smaller ones.
fn Brush.pooling_pull(self, point: Point) -> F64 {
  1
    + 0.14 * @noise(point, size: 110, purpose: :pooling)
    + 0.06 * @noise(point, size: 31, purpose: :pooling)
}

// Returns none if the pixel gets no pigment.
fn Brush.cell_at(self, pixel: Int) -> Cell? {
  claim if result is some(cell) { cell.pixel == pixel and avoids_reserves([cell], @surface) }

  spot = @surface.spots[pixel]
  if spot.is_reserved { return none }

  point = @surface.paper.center_of(pixel)
  depth = @depth(point, spot)
  clearance = F64(spot.clearance)

  // A reserve is dry, so even a soft wash has a hard edge there.
  (coverage, rim_distance) = if @wash.softness == 0 {
    (hard_coverage(depth), min(depth, clearance))
  } else {
    (@soft_coverage(point, depth), clearance)
  }

  amount = coverage * hard_coverage(clearance) * @strength_at(point) / 100
  grains = (amount * F64(full_strength_grains)).round().to_int(0, full_strength_grains)
    else panic("coverage and strength are at most 1")
  if grains == 0 { return none }

  factor =
    hollow_pull(@wash.paint.granulation, spot) * edge_pull(rim_distance) * @pooling_pull(point)
  pull = (factor * F64(even_pull)).round().to_int(1, max_pull)
    else panic("a pull is within a few times the even one")
  Cell { pixel: u32(pixel), grains: u16(grains), pull: u16(pull) }
}

fn Brush.pour_stretch(self, start: Int, length: Int) -> List<Cell> {
  claim avoids_reserves(result, @surface)
  claim is_in_order(result) and every cell in result { start <= cell.pixel < start + length }

  var cells = List<Cell>()
  for pixel in start..start + length {
    invariant is_in_order(cells) and every cell in cells { start <= cell.pixel < pixel }

    if @cell_at(pixel) is some(cell) { cells.push(cell) }
  }

  cells
}

// A pixel this far from the shape gets no pigment, even if the edge wanders both across and down.
// That's under 1.5 times as far as either way alone, and a hard edge tints half a pixel more.
fn Brush.margin(self) -> F64 { F64(@wash.softness) + 1.5 * wander + fray + 0.5 }

// Only the runs of the row that are near the shape are visited.
fn Brush.pour_row(self, row: Int) -> List<Cell> {
  claim avoids_reserves(result, @surface) and is_in_order(result)
  claim every cell in result {
    row * @surface.paper.width <= cell.pixel < (row + 1) * @surface.paper.width
  }

  width = @surface.paper.width
  var cells = List<Cell>(), done = 0
  for run in @wash.shape.runs_near(F64(row) + 0.5, @margin()) {
    invariant 0 <= done <= width and is_in_order(cells)
    invariant every cell in cells { row * width <= cell.pixel < row * width + done }

    start = run.start.clamp(done, width)
    done = run.end.clamp(start, width)
    cells.extend(@pour_stretch(row * width + start, done - start))
  }

  cells
}

pub fn pour(wash: Wash, surface: Surface, order: Int) -> List<Cell> {
  claim avoids_reserves(result, surface)
  claim is_in_order(result)

  brush = Brush { wash, surface, order }
  paper = surface.paper
  bounds = wash.shape.bounds.widened(brush.margin())
  top = bounds.low.y.to_int_clamped(0, paper.height)
  bottom = bounds.high.y.ceil().to_int_clamped(top, paper.height)
  rows = parallel.filled_by(bottom - top, row => brush.pour_row(top + row))

  var cells = List<Cell>()
  for at, row in rows {
    invariant every cell in cells { cell.pixel < (top + at) * paper.width }

    cells.extend(row)
  }

  cells
}
