// What a wash meets at each pixel of the paper.
import parallel
import shading
import vectors { vec2 }
import ./geometry { Point, pixel_center }
import ./shapes { Shape }
import ./sheet { Paper, Sheet }

// Farther than this from an edge, a wash doesn't feel it.
pub const edge_reach = 24.0

pub data Spot {
  is_reserved: Bool,
  hollow: F32,     // From -1 on top of a bump to 1 at the bottom of a hollow.
  clearance: F32,  // The distance to the dry paper of a reserve, up to `edge_reach`.
}

pub data Surface { paper: Paper, spots: List<Spot> } where spots.size == paper.pixel_count()

// Smooth noise from -1 to 1, with bumps about `size` apart. Each `pattern` gives different noise.
pub fn noise(point: Point, size: F64, pattern: Int) -> F64 {
  // Turning each pattern by its own angle hides the square grid that the noise is built on.
  angle = F64(pattern) + 0.5
  turned = (point / size).rotate(vec2(angle.cos(), angle.sin()))
  F64(shading.noise((turned + vec2(F64(pattern % 100) * 17, 0)).to_f32())) * 2 - 1
}

// The paper has bumps of three sizes, and each size's position here is its pattern of noise.
table Bumps | size_in_teeth: F64 | weight: F64 {
  medium    | 1                  | 1
  fine      | 0.5                | 0.7
  broad     | 2.3                | 0.35
}

// The paper uses the patterns below this, and leaves the rest for the washes.
pub const first_wash_pattern = Bumps.all.size

fn Bumps.depth_at(self, point: Point, paper: Paper) -> F64 {
  @weight * noise(point, F64(paper.tooth) * @size_in_teeth, pattern: Int(self))
}

fn hollow_at(point: Point, paper: Paper) -> F64 {
  Bumps.all.sum(bumps => bumps.depth_at(point, paper)).tanh()
}

// Whether each pixel of a row is reserved.
fn reserved_in(row: Int, sheet: Sheet) -> List<Bool> {
  claim result.size == sheet.paper.width
  claim every column, flag in result {
    flag == sheet.reserves.any(reserve => reserve.covers(pixel_center(column, row)))
  }

  var is_reserved = List.filled(sheet.paper.width, false)
  for reserve in sheet.reserves { reserve.flag_covered(row, edit is_reserved) }
  is_reserved
}

fn covers_any_pixel(reserve: Shape, paper: Paper) -> Bool {
  top = reserve.bounds.low.y.to_int_clamped(0, paper.height)
  var is_reserved = List.filled(paper.width, false)
  for row in top..reserve.bounds.high.y.ceil().to_int_clamped(top, paper.height) {
    reserve.flag_covered(row, edit is_reserved)
    if is_reserved.has(true) { return true }
  }

  false
}

// How far a reserve's edge may be from the center of a reserved pixel, and still dry a rim.
const overhang = 2.0

// A reserved pixel that's farther off than this makes no difference to a clearance.
const max_gap = edge_reach + overhang

// How far a pixel is from dry paper, where a wash leaves a rim. Paper counts as dry if it's both
// inside a reserve and within `overhang` of a reserved pixel, so the greater of the two distances
// is the clearance. The exact edge keeps a round or slanted rim smooth. The pixels keep a part
// that's too thin to show from drawing a dark line, and the overhang is enough to keep the whole
// rim of a sharp corner, such as a sail's.
fn clearance_at(column: Int, row: Int, to_edge: F32, gaps: [List<F32>]) -> F32 {
  // Most pixels are out of every edge's reach, and are spared the search.
  if F64(to_edge) >= edge_reach { return to_edge }
  max(to_edge, F32(distance_to_reserved(column, row, gaps) - overhang))
}

// The clearance of each pixel of a row. It reuses the list of distances, which is quicker.
fn clearances_in(row: Int, reserves: [Shape], gaps: [List<F32>]) -> List<F32> {
  var distances = distances_to_edges(row, gaps[row].size, reserves)
  for column, edit distance in distances { distance = clearance_at(column, row, distance, gaps) }
  distances
}

// How far each pixel of a row is from the nearest reserve's exact edge, up to `edge_reach`. Inside
// a reserve it's 0 or less.
fn distances_to_edges(row: Int, width: Int, reserves: [Shape]) -> List<F32> {
  var distances = List.filled(width, F32(edge_reach))
  for reserve in reserves {
    for run in reserve.runs_near(F64(row) + 0.5, edge_reach) {
      for column in max(run.start, 0)..min(run.end, distances.size) {
        edit nearest = distances[column]
        if nearest > 0 {
          nearest = F32(-reserve.depth(pixel_center(column, row), F64(nearest)))
        }
      }
    }
  }

  distances
}

// How far each pixel of a row is from the nearest reserved one in that row, up to `max_gap`.
fn gaps_along(is_reserved: [Bool]) -> List<F32> {
  var gaps = is_reserved.map(flag => if flag { F32(0) } else { F32(max_gap) })
  for at in 1..gaps.size { gaps[at] = min(gaps[at], gaps[at - 1] + 1) }
  for at in reverse 1..gaps.size { gaps[at - 1] = min(gaps[at - 1], gaps[at] + 1) }
  gaps
}

// How far a pixel is from the nearest reserved one, up to `max_gap`, given the gaps along each row.
fn distance_to_reserved(column: Int, row: Int, gaps: [List<F32>]) -> F64 {
  var squared = F64(gaps[row][column]).powi(2), down = 1
  while F64(down * down) < squared {
    for other in [row - down, row + down] {
      if gaps.get(other) is some(along) {
        squared = min(squared, F64(along[column]).powi(2) + F64(down * down))
      }
    }

    down += 1
  }

  squared.sqrt()
}

pub fn Surface.new(sheet: Sheet) -> Surface {
  claim result.paper == sheet.paper
  claim every pixel, spot in result.spots { spot.is_reserved == sheet.is_reserved(pixel) }

  paper = sheet.paper
  is_reserved = parallel.filled_by(paper.height, row => reserved_in(row, sheet))
  gaps = parallel.filled_by(paper.height, row => gaps_along(is_reserved[row]))

  // A reserve that covers no pixel mustn't even widen the rim of another that's close by.
  showing = parallel.filter(sheet.reserves, reserve => covers_any_pixel(reserve, paper))
  clearances = parallel.filled_by(paper.height, row => clearances_in(row, showing, gaps))
  spots = parallel.filled_by(paper.pixel_count(), pixel => {
    (row, column) = (pixel / paper.width, pixel % paper.width)
    Spot {
      is_reserved: is_reserved[row][column],
      hollow: F32(hollow_at(paper.center_of(pixel), paper)),
      clearance: clearances[row][column],
    }
  })

  Surface { paper, spots }
}
