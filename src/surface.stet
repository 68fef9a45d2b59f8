// What a wash meets at each pixel of the paper.
import parallel
import shading
import vectors { vec2 }
import ./sheet { Paper, Sheet }
import ./shapes { Point, Shape, pixel_center }

// Farther than this from an edge, a wash doesn't feel it.
pub const edge_reach = 24.0

pub data Spot {
  is_reserved: Bool,
  hollow: F32,     // From -1 on top of a bump to 1 at the bottom of a hollow.
  clearance: F32,  // The distance to the nearest reserve, up to `edge_reach`.
}

pub data Surface { paper: Paper, spots: List<Spot> } where spots.size == paper.pixel_count()

// Smooth noise from -1 to 1, with bumps about `size` apart. Each `pattern` gives different noise.
pub fn noise(point: Point, size: F64, pattern: Int) -> F64 {
  // Turning each pattern by its own angle hides the square grid that the noise is built on.
  angle = F64(pattern) + 0.5
  turned = (point / size).rotate(vec2(angle.cos(), angle.sin()))
  F64(shading.noise((turned + vec2(F64(pattern % 100) * 17, 0)).to_f32())) * 2 - 1
}

fn hollow_at(point: Point, paper: Paper) -> F64 {
  tooth = F64(paper.tooth)
  bumps =
    noise(point, tooth, 0) + 0.7 * noise(point, tooth / 2, 1) + 0.35 * noise(point, tooth * 2.3, 2)
  bumps.tanh()
}

// Whether each pixel of a row is reserved.
fn reserved_in(row: Int, sheet: Sheet) -> List<Bool> {
  claim result.size == sheet.paper.width
  claim every column, is_reserved in result {
    is_reserved == sheet.reserves.any(reserve => reserve.covers(pixel_center(column, row)))
  }

  var marks = List.filled(sheet.paper.width, false)
  for reserve in sheet.reserves { reserve.mark(row, edit marks) }
  marks
}

fn clearances_in(row: Int, sheet: Sheet) -> List<F32> {
  var clearances = List.filled(sheet.paper.width, F32(edge_reach))
  for reserve in sheet.reserves {
    for run in reserve.runs_near(F64(row) + 0.5, edge_reach) {
      for column in max(run.start, 0)..min(run.end, clearances.size) {
        edit nearest = clearances[column]
        if nearest > 0 {
          nearest = F32(-reserve.depth(pixel_center(column, row), F64(nearest)))
        }
      }
    }
  }

  clearances
}

pub fn Surface.new(sheet: Sheet) -> Surface {
  claim result.paper == sheet.paper
  claim every pixel, spot in result.spots { spot.is_reserved == sheet.is_reserved(pixel) }

  paper = sheet.paper
  reserved = parallel.filled_by(paper.height, row => reserved_in(row, sheet))
  clearances = parallel.filled_by(paper.height, row => clearances_in(row, sheet))
  spots = parallel.filled_by(paper.pixel_count(), pixel => {
    (row, column) = (pixel / paper.width, pixel % paper.width)
    Spot {
      is_reserved: reserved[row][column],
      hollow: F32(hollow_at(paper.center_of(pixel), paper)),
      clearance: clearances[row][column],
    }
  })

  Surface { paper, spots }
}
