// Finds the pixels of a passage, and their average color.
import colors { Color }
import parallel
import ./painting { Canvas }
import ./pigment
import ./shapes { Shape }
import ./surface { Surface }

fn pixels_in_row(row: Int, shape: Shape, surface: Surface) -> List<u32> {
  var pixels = List<u32>()
  if not (shape.bounds.low.y <= F64(row) + 0.5 <= shape.bounds.high.y) { return pixels }

  paper = surface.paper
  for pixel in row * paper.width..(row + 1) * paper.width {
    if shape.covers(paper.center_of(pixel)) and not surface.spots[pixel].is_reserved {
      pixels.push(u32(pixel))
    }
  }

  pixels
}

// The pixels whose centers are in the shape or on its edge, less those that are reserved.
pub fn pixels_of(shape: Shape, surface: Surface) -> List<u32> {
  rows = parallel.filled_by(surface.paper.height, row => pixels_in_row(row, shape, surface))
  var pixels = List<u32>()
  for row in rows { pixels.extend(row) }
  pixels
}

pub fn average(pixels: [u32], canvas: Canvas) -> Color {
  pigment.average(parallel.map(pixels, pixel => canvas.color_at(pixel)))
}
