// Works out which pixels a wash wets, and how much pigment the brush leaves on each.
import parallel
import ./sheet { Wash }
import ./surface { Spot, Surface }

// Pigment is counted in whole grains. This many on one pixel is the paint as it was recorded.
pub const full_strength_grains = 1000

pub type Grains = u16 where 1 <= it <= full_strength_grains

// How strongly a pixel draws the wash's pigment to itself while it dries.
pub type Pull = u16 where 1 <= it <= max_pull

pub const even_pull = 1000
const max_pull = 10 * even_pull

// A pixel that a wash has wetted.
pub data Cell { pixel: u32, grains: Grains, pull: Pull }

pub spec fn avoids_reserves(cells: [Cell], surface: Surface) -> Bool {
  every cell in cells {
    cell.pixel < surface.spots.size and not surface.spots[cell.pixel].is_reserved
  }
}

// Even the finest paint shows a little of the paper's texture.
fn hollow_pull(wash: Wash, spot: Spot) -> F64 {
  heaviness = 0.06 + 0.54 * F64(wash.paint.granulation) / 100
  1 + heaviness * F64(spot.hollow)
}

// Returns none if the pixel gets no pigment.
fn cell_at(pixel: Int, wash: Wash, surface: Surface) -> Cell? {
  claim if result is some(cell) { avoids_reserves([cell], surface) }

  spot = surface.spots[pixel]
  if spot.is_reserved { return none }

  depth = wash.shape.depth(surface.paper.center_of(pixel))
  coverage = (min(depth, F64(spot.clearance)) + 0.5).clamp(0, 1)
  amount = coverage * F64(wash.strength) / 100
  grains = (amount * F64(full_strength_grains)).round().to_int(0, full_strength_grains)
    else panic("coverage and strength are at most 1")
  if grains == 0 { return none }

  pull = (hollow_pull(wash, spot) * F64(even_pull)).round().to_int(1, max_pull)
    else panic("a pull is within a few times the even one")
  Cell { pixel: u32(pixel), grains: u16(grains), pull: u16(pull) }
}

pub fn pour(wash: Wash, surface: Surface) -> List<Cell> {
  claim avoids_reserves(result, surface)

  paper = surface.paper
  bounds = wash.shape.bounds.widened(1)
  left = bounds.low.x.to_int_clamped(0, paper.width)
  right = bounds.high.x.ceil().to_int_clamped(left, paper.width)
  top = bounds.low.y.to_int_clamped(0, paper.height)
  bottom = bounds.high.y.ceil().to_int_clamped(top, paper.height)
  rows = parallel.filled_by(bottom - top, row => {
    pour_row((top + row) * paper.width + left, right - left, wash, surface)
  })

  var cells = List<Cell>()
  for row in rows { cells.extend(row) }
  cells
}

fn pour_row(start: Int, length: Int, wash: Wash, surface: Surface) -> List<Cell> {
  claim avoids_reserves(result, surface)

  var cells = List<Cell>()
  for pixel in start..start + length {
    if cell_at(pixel, wash, surface) is some(cell) { cells.push(cell) }
  }

  cells
}
