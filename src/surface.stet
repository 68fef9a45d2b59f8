// What a wash meets at each pixel of the paper.
import parallel
import ./sheet { Paper, Sheet }
import ./shapes { Point, Shape }

// Farther than this from an edge, a wash doesn't feel it.
pub const edge_reach = 2.0

pub data Spot {
  is_reserved: Bool,
  clearance: F32,  // The distance to the nearest reserve, up to `edge_reach`.
}

pub data Surface { paper: Paper, spots: List<Spot> } where spots.size == paper.pixel_count()

fn clearance_at(point: Point, reserves: [Shape]) -> F64 {
  var clearance = edge_reach
  for reserve in reserves {
    if reserve.bounds.widened(edge_reach).contains(point) {
      clearance = min(clearance, -reserve.depth(point))
    }
  }

  clearance
}

fn spot_at(pixel: Int, sheet: Sheet) -> Spot {
  center = sheet.paper.center_of(pixel)
  Spot {
    is_reserved: sheet.is_reserved(pixel),
    clearance: F32(clearance_at(center, sheet.reserves)),
  }
}

pub fn Surface.new(sheet: Sheet) -> Surface {
  claim result.paper == sheet.paper
  claim every pixel, spot in result.spots { spot.is_reserved == sheet.is_reserved(pixel) }

  spots = parallel.filled_by(sheet.paper.pixel_count(), pixel => spot_at(pixel, sheet))
  Surface { paper: sheet.paper, spots }
}
