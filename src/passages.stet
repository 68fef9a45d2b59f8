// Finds the pixels of a passage, and their average color.
import colors { Color }
import parallel
import ./painting { Canvas, Deposit, color_under }
import ./pigment
import ./shapes { Shape }
import ./surface { Surface }

spec fn is_in_passage(pixel: Int, shape: Shape, surface: Surface) -> Bool {
  surface.spots.get(pixel) is some(spot)
    and shape.covers(surface.paper.center_of(pixel))
    and not spot.is_reserved
}

spec fn pixels_between(start: Int, end: Int, shape: Shape, surface: Surface) -> [Int] {
  range_list(start, end).filter(pixel => is_in_passage(pixel, shape, surface))
}

pub spec fn passage_in(shape: Shape, surface: Surface) -> [Int] {
  pixels_between(0, surface.spots.size, shape, surface)
}

// The passage's average color, if the painting were saved with just these deposits on it.
pub spec fn average_under(deposits: [Deposit], shape: Shape, surface: Surface) -> Color? {
  pigment.average(
    passage_in(shape, surface).map(pixel => color_under(deposits, surface.paper, pixel))
  )
}

fn pixels_in_row(row: Int, shape: Shape, surface: Surface) -> List<u32> {
  require 0 <= row < surface.paper.height
  claim result.map(pixel => Int(pixel))
    == pixels_between(row * surface.paper.width, (row + 1) * surface.paper.width, shape, surface)

  var pixels = List<u32>()
  if shape.runs_near(F64(row) + 0.5, 0).is_empty() {
    prove every pixel in row * surface.paper.width..(row + 1) * surface.paper.width {
      not is_in_passage(pixel, shape, surface)
    } by {
      prove pixel / surface.paper.width == row or pixel < 0
    }

    return pixels
  }

  paper = surface.paper
  var is_covered = List.filled(paper.width, false)
  shape.flag_covered(row, edit is_covered)
  for pixel in row * paper.width..(row + 1) * paper.width {
    invariant pixels.map(found => Int(found))
      == pixels_between(row * paper.width, pixel, shape, surface)

    column = pixel - row * paper.width
    prove pixel / paper.width == row and pixel % paper.width == column
    prove is_covered[column] == shape.covers(paper.center_of(pixel))
    if is_covered[column] and not surface.spots[pixel].is_reserved { pixels.push(u32(pixel)) }
  }

  pixels
}

// The pixels whose centers are in the shape or on its edge, less those that are reserved.
pub fn pixels_of(shape: Shape, surface: Surface) -> List<u32> {
  claim result.map(pixel => Int(pixel)) == passage_in(shape, surface)

  rows = parallel.filled_by(surface.paper.height, row => pixels_in_row(row, shape, surface))
  var pixels = List<u32>()
  for at, row in rows {
    invariant pixels.map(pixel => Int(pixel))
      == pixels_between(0, at * surface.paper.width, shape, surface)

    proof joins_up(0, at * surface.paper.width, (at + 1) * surface.paper.width, shape, surface)
    pixels.extend(row)
  }

  pixels
}

// Returns none if there are no pixels.
pub fn average(pixels: [u32], canvas: Canvas) -> Color? {
  claim pigment.average(
    pixels.map(pixel => color_under(canvas.deposits, canvas.surface.paper, pixel))
  ) == result

  pigment.average(parallel.map(pixels, pixel => canvas.color_at(pixel)))
}

proof fn joins_up(start: Int, middle: Int, end: Int, shape: Shape, surface: Surface) {
  require start <= middle <= end
  claim pixels_between(start, end, shape, surface)
    == pixels_between(start, middle, shape, surface) + pixels_between(middle, end, shape, surface)

  prove range_list(start, end) == range_list(start, middle) + range_list(middle, end)
}

pub proof fn averages_the_passage(
  pixels: [u32],
  deposits: [Deposit],
  shape: Shape,
  surface: Surface,
) {
  require pixels.map(pixel => Int(pixel)) == passage_in(shape, surface)
  claim average_under(deposits, shape, surface)
    == pigment.average(pixels.map(pixel => color_under(deposits, surface.paper, pixel)))

  prove identical(
    passage_in(shape, surface).map(pixel => color_under(deposits, surface.paper, pixel)),
    pixels.map(pixel => color_under(deposits, surface.paper, pixel)),
  )
}
