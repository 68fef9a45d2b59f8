// What a wash meets at each pixel of the paper.
import parallel
import shading
import vectors { vec2 }
import ./sheet { Paper, Sheet }
import ./shapes { Point, Shape }

// Farther than this from an edge, a wash doesn't feel it.
pub const edge_reach = 24.0

pub data Spot {
  is_reserved: Bool,
  hollow: F32,     // From -1 on top of a bump to 1 at the bottom of a hollow.
  clearance: F32,  // The distance to the nearest reserve, up to `edge_reach`.
}

pub data Surface { paper: Paper, spots: List<Spot> } where spots.size == paper.pixel_count()

// Smooth noise from -1 to 1, with bumps about `size` apart. Each `pattern` gives different noise.
pub fn noise(point: Point, size: F64, pattern: Int) -> F64 {
  // Turning each pattern by its own angle hides the square grid that the noise is built on.
  angle = F64(pattern) + 0.5
  turned = (point / size).rotate(vec2(angle.cos(), angle.sin()))
  F64(shading.noise((turned + vec2(F64(pattern % 100) * 17, 0)).to_f32())) * 2 - 1
}

fn hollow_at(point: Point, paper: Paper) -> F64 {
  tooth = F64(paper.tooth)
  bumps =
    noise(point, tooth, 0) + 0.7 * noise(point, tooth / 2, 1) + 0.35 * noise(point, tooth * 2.3, 2)
  bumps.tanh()
}

// Whether a reserve comes within an edge's reach of the level line at `y`.
fn is_near(reserve: Shape, y: F64) -> Bool {
  (top, bottom) = (reserve.bounds.low.y, reserve.bounds.high.y)
  top <= y <= bottom or min((top - y).abs(), (bottom - y).abs()) <= edge_reach
}

// The reserves that matter to a row of pixels. None that covers a pixel in it is left out.
fn reserves_near(row: Int, reserves: [Shape]) -> List<read Shape> {
  claim every x: F64 {
    result.any(reserve => reserve.covers(vec2(x, F64(row) + 0.5)))
      == reserves.any(reserve => reserve.covers(vec2(x, F64(row) + 0.5)))
  }

  y = F64(row) + 0.5
  var near = List<read Shape>()
  for at, reserve in reserves {
    invariant every x: F64 {
      near.any(kept => kept.covers(vec2(x, y)))
        == reserves[..at].any(seen => seen.covers(vec2(x, y)))
    }

    if is_near(reserve, y) { near.push(reserve) }
  }

  near
}

fn clearance_at(point: Point, reserves: [read Shape]) -> F64 {
  var clearance = edge_reach
  for reserve in reserves {
    if reserve.bounds.widened(edge_reach).contains(point) {
      clearance = min(clearance, -reserve.depth(point, edge_reach))
    }
  }

  clearance
}

fn spot_at(pixel: Int, paper: Paper, reserves: [read Shape]) -> Spot {
  claim result.is_reserved == reserves.any(reserve => reserve.covers(paper.center_of(pixel)))

  center = paper.center_of(pixel)
  Spot {
    is_reserved: reserves.any(reserve => reserve.covers(center)),
    hollow: F32(hollow_at(center, paper)),
    clearance: F32(clearance_at(center, reserves)),
  }
}

pub fn Surface.new(sheet: Sheet) -> Surface {
  claim result.paper == sheet.paper
  claim every pixel, spot in result.spots { spot.is_reserved == sheet.is_reserved(pixel) }

  paper = sheet.paper
  by_row = List.filled_by(paper.height, row => reserves_near(row, sheet.reserves))
  spots = parallel.filled_by(
    paper.pixel_count(),
    pixel => spot_at(pixel, paper, by_row[pixel / paper.width]),
  )
  Surface { paper, spots }
}
