// Lays a sheet's washes one over another.
import colors { Color }
import parallel
import ./pigment { Reflectance }
import ./pouring { Cell, full_strength_grains }
import ./settling
import ./sheet { Paint, Paper, Sheet }
import ./surface { Surface }

pub data Painting { paper: Paper, pixels: List<Color> }

// A pixel of the canvas is none for as long as it's bare paper.
fn glaze(edit canvas: List<Reflectance?>, paper: Paper, paint: Paint, cells: [Cell]) {
  claim canvas.size == (old canvas).size
  claim every pixel, light in canvas {
    if (old canvas)[pixel] is none and light is not none {
      any cell in cells { cell.pixel == pixel }
    }
  }

  bare = pigment.reflectance_of(paper.color)
  fitted = paint.pigment()
  settled = settling.settle(cells)
  most = settled.max() else return
  layers = List.filled_by(most + 1, grains => fitted.layer(F64(grains) / F64(full_strength_grains)))
  for at, cell in cells {
    canvas[cell.pixel] = layers[settled[at]].over(canvas[cell.pixel] else bare)
  }
}

pub fn paint(sheet: Sheet) -> Painting {
  claim result.paper == sheet.paper and result.pixels.size == sheet.paper.pixel_count()

  // What any one of the reserves covers stays exactly the paper's color. This doesn't go through
  // `Sheet.is_reserved`, so that a slip there can't change the claim along with the code.
  claim every pixel, color in result.pixels {
    every reserve in sheet.reserves {
      if reserve.covers(sheet.paper.center_of(pixel)) { color == sheet.paper.color }
    }
  }

  surface = Surface(sheet)
  var canvas = List<Reflectance?>.filled(sheet.paper.pixel_count(), none)
  for order, wash in sheet.washes {
    invariant every pixel, spot in surface.spots {
      if spot.is_reserved { canvas[pixel] is none }
    }

    glaze(edit canvas, sheet.paper, wash.paint, pouring.pour(wash, surface, pattern: order))
  }

  pixels = parallel.map(canvas, light => light.map(pigment.color_of) else sheet.paper.color)
  Painting { paper: sheet.paper, pixels }
}

// The picture as a binary PPM file.
pub fn Painting.ppm(self) -> List<u8> {
  claim result
    == "P6\n{@paper.width} {@paper.height}\n255\n".bytes
      + @pixels.flat_map(color => [color.red(), color.green(), color.blue()])

  var file = "P6\n{@paper.width} {@paper.height}\n255\n".into_bytes()
  for color in @pixels { file.extend(pigment.channels_of(color)) }
  file
}
