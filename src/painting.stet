// Lays a sheet's washes one over another.
import colors { Color }
import parallel
import ./pigment { Reflectance }
import ./pouring { Cell, full_strength_grains }
import ./settling
import ./sheet { Paint, Paper, Sheet }
import ./surface { Surface }

// What one wash left on the paper: the pixels that it wetted, and the grains that settled on each.
pub data Deposit { paint: Paint, cells: List<Cell>, settled: List<Int> }

pub data Painting { paper: Paper, pixels: List<Color>, deposits: ProofOnly<List<Deposit>> }

// Each wetted pixel has one heap of grains, and the heaps add up to what was poured.
spec fn keeps_every_grain(deposit: Deposit) -> Bool {
  pouring.is_in_order(deposit.cells)
    and deposit.settled.size == deposit.cells.size
    and deposit.settled.sum() == deposit.cells.sum(cell => Int(cell.grains))
    and every grains in deposit.settled { grains >= 0 }
}

// What a pixel sends back under one more deposit. That's one layer of just the grains that settled
// on it, or no change if the wash didn't wet it. None stands for bare paper.
spec fn glazed(pixel: Int, beneath: Reflectance?, paper: Paper, deposit: Deposit) -> Reflectance? {
  at = deposit.cells.find_where(cell => cell.pixel == pixel) else return beneath
  thickness = F64(deposit.settled.get(at) else 0) / F64(full_strength_grains)
  deposit.paint.pigment().layer(thickness).over(beneath else pigment.reflectance_of(paper.color))
}

// What a pixel sends back under all of the deposits, each laid once and in order.
spec fn light_under(deposits: [Deposit], paper: Paper, pixel: Int) -> Reflectance? {
  top = deposits.last() else return none
  glazed(pixel, light_under(deposits[..deposits.size - 1], paper, pixel), paper, top)
}

// A pixel of the canvas is none for as long as it's bare paper.
fn glaze(edit canvas: List<Reflectance?>, paper: Paper, deposit: Deposit) {
  proved require pouring.is_in_order(deposit.cells)
  claim canvas.size == (old canvas).size
  claim every pixel, light in canvas {
    identical(light, glazed(pixel, (old canvas)[pixel], paper, deposit))
  }

  claim every pixel, light in canvas {
    if (old canvas)[pixel] is none and light is not none {
      any cell in deposit.cells { cell.pixel == pixel }
    }
  }

  bare = pigment.reflectance_of(paper.color)
  fitted = deposit.paint.pigment()
  most = deposit.settled.max() else 0
  layers = List.filled_by(most + 1, grains => fitted.layer(F64(grains) / F64(full_strength_grains)))
  for at, cell in deposit.cells {
    invariant every pixel, light in canvas {
      if any done in deposit.cells[..at] { done.pixel == pixel } {
        identical(light, glazed(pixel, (old canvas)[pixel], paper, deposit))
      } else {
        identical(light, (old canvas)[pixel])
      }
    }

    canvas[cell.pixel] = layers[deposit.settled[at]].over(canvas[cell.pixel] else bare)
  }
}

pub fn paint(sheet: Sheet) -> Painting {
  claim result.paper == sheet.paper and result.pixels.size == sheet.paper.pixel_count()

  // What any one of the reserves covers stays exactly the paper's color. This doesn't go through
  // `Sheet.is_reserved`, so that a slip there can't change the claim along with the code.
  claim every pixel, color in result.pixels {
    every reserve in sheet.reserves {
      if reserve.covers(sheet.paper.center_of(pixel)) { color == sheet.paper.color }
    }
  }

  // Each wash deposits its own paint on the pixels that it was poured on, and every grain of it.
  claim result.deposits.size == sheet.washes.size
  claim every order, deposit in result.deposits {
    deposit.paint == sheet.washes[order].paint
      and deposit.cells == pouring.pour(sheet.washes[order], Surface(sheet), pattern: order)
      and deposit.settled == settling.settle(deposit.cells)
  }

  claim every deposit in result.deposits { keeps_every_grain(deposit) }

  // The picture is those deposits on the paper, and nothing else.
  claim every pixel, color in result.pixels {
    if light_under(result.deposits, sheet.paper, pixel) is some(light) {
      color == pigment.color_of(light)
    } else {
      color == sheet.paper.color
    }
  }

  surface = Surface(sheet)
  var canvas = List<Reflectance?>.filled(sheet.paper.pixel_count(), none)
  spec var deposits: List<Deposit> = []
  for order, wash in sheet.washes {
    invariant every pixel, light in canvas {
      identical(light, light_under(deposits, sheet.paper, pixel))
    }

    invariant every pixel, spot in surface.spots {
      if spot.is_reserved { canvas[pixel] is none }
    }

    cells = pouring.pour(wash, surface, pattern: order)
    settled = settling.settle(cells)
    deposit = Deposit { paint: wash.paint, cells, settled }
    glaze(edit canvas, sheet.paper, deposit)
    spec deposits += [deposit]
  }

  pixels = parallel.map(canvas, light => light.map(pigment.color_of) else sheet.paper.color)
  prove every pixel, color in pixels {
    if surface.spots[pixel].is_reserved { color == sheet.paper.color }
  }

  prove every pixel, spot in surface.spots {
    spot.is_reserved
      == any reserve in sheet.reserves { reserve.covers(sheet.paper.center_of(pixel)) }
  }

  Painting { paper: sheet.paper, pixels, deposits: proof_only(deposits) }
}

// The picture as a binary PPM file.
pub fn Painting.ppm(self) -> List<u8> {
  claim result
    == "P6\n{@paper.width} {@paper.height}\n255\n".bytes
      + @pixels.flat_map(color => [color.red(), color.green(), color.blue()])

  var file = "P6\n{@paper.width} {@paper.height}\n255\n".into_bytes()
  for color in @pixels { file.extend(pigment.channels_of(color)) }
  file
}
