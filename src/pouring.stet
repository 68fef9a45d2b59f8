// Works out which pixels a wash wets, and how much pigment the brush leaves on each.
import parallel
import ./sheet { Wash }
import ./surface { Surface }

// Pigment is counted in whole grains. This many on one pixel is the paint as it was recorded.
pub const full_strength_grains = 1000

pub type Grains = u16 where it <= full_strength_grains

// A pixel that a wash has wetted.
pub data Cell { pixel: u32, grains: Grains }

pub spec fn avoids_reserves(cells: [Cell], surface: Surface) -> Bool {
  every cell in cells {
    cell.pixel < surface.spots.size and not surface.spots[cell.pixel].is_reserved
  }
}

// Returns none if the pixel gets no pigment.
fn cell_at(pixel: Int, wash: Wash, surface: Surface) -> Cell? {
  claim if result is some(cell) { avoids_reserves([cell], surface) }

  spot = surface.spots[pixel]
  if spot.is_reserved { return none }

  depth = wash.shape.depth(surface.paper.center_of(pixel))
  coverage = (min(depth, F64(spot.clearance)) + 0.5).clamp(0, 1)
  amount = coverage * F64(wash.strength) / 100
  grains = (amount * F64(full_strength_grains)).round().to_int(0, full_strength_grains)
    else panic("coverage and strength are at most 1")
  if grains == 0 { return none }
  Cell { pixel: u32(pixel), grains: u16(grains) }
}

pub fn pour(wash: Wash, surface: Surface) -> List<Cell> {
  claim avoids_reserves(result, surface)

  paper = surface.paper
  bounds = wash.shape.bounds.widened(1)
  left = bounds.low.x.to_int_clamped(0, paper.width)
  right = bounds.high.x.ceil().to_int_clamped(left, paper.width)
  top = bounds.low.y.to_int_clamped(0, paper.height)
  bottom = bounds.high.y.ceil().to_int_clamped(top, paper.height)
  rows = parallel.filled_by(bottom - top, row => {
    pour_row((top + row) * paper.width + left, right - left, wash, surface)
  })

  var cells = List<Cell>()
  for row in rows { cells.extend(row) }
  cells
}

fn pour_row(start: Int, length: Int, wash: Wash, surface: Surface) -> List<Cell> {
  claim avoids_reserves(result, surface)

  var cells = List<Cell>()
  for pixel in start..start + length {
    if cell_at(pixel, wash, surface) is some(cell) { cells.push(cell) }
  }

  cells
}
