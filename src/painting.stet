// Lays washes one over another.
import colors { Color }
import parallel
import ./pigment { Reflectance }
import ./pouring { Cell, full_strength_grains }
import ./settling
import ./sheet { Paper, Sheet, Wash }
import ./surface { Surface }

// What one wash left on the paper: the pixels that it wetted, and the grains that settled on each.
pub data Deposit { wash: Wash, cells: List<Cell>, settled: List<Int> }

pub data Painting { paper: Paper, pixels: List<Color>, deposits: ProofOnly<List<Deposit>> }

// A painting that's under way.
pub type Canvas {
  pub readonly surface: Surface,
  lights: List<Reflectance?>,  // A pixel is none for as long as it's bare paper.
  wash_count: Size = 0,
  pub readonly deposits: ProofOnly<List<Deposit>> = proof_only([]),
}
  claim @lights.size == @surface.spots.size and @deposits.size == @wash_count
  claim every pixel, light in @lights {
    identical(light, light_under(@deposits, @surface.paper, pixel))
  }

  claim every pixel, spot in @surface.spots {
    if spot.is_reserved { @lights[pixel] is none }
  }

  claim every order, deposit in @deposits {
    deposit.cells == pouring.pour(deposit.wash, @surface, order)
      and deposit.settled == settling.settle(deposit.cells)
      and keeps_every_grain(deposit)
  }

// Each wetted pixel has one heap of grains, and the heaps add up to what was poured.
pub spec fn keeps_every_grain(deposit: Deposit) -> Bool {
  pouring.is_in_order(deposit.cells)
    and deposit.settled.size == deposit.cells.size
    and deposit.settled.sum() == deposit.cells.sum(cell => Int(cell.grains))
    and every grains in deposit.settled { grains >= 0 }
}

// What a pixel sends back under one more deposit. That's one layer of just the grains that settled
// on it, or no change if the wash didn't wet it. None stands for bare paper.
spec fn light_after(
  pixel: Int,
  beneath: Reflectance?,
  paper: Paper,
  deposit: Deposit,
) -> Reflectance? {
  at = deposit.cells.find_where(cell => cell.pixel == pixel) else return beneath
  thickness = F64(deposit.settled.get(at) else 0) / F64(full_strength_grains)
  deposit.wash.paint.pigment()
    .layer(thickness)
    .over(beneath else pigment.reflectance_of(paper.color))
}

// What a pixel sends back under all of the deposits, each laid once and in order.
spec fn light_under(deposits: [Deposit], paper: Paper, pixel: Int) -> Reflectance? {
  top = deposits.last() else return none
  light_after(pixel, light_under(deposits[..deposits.size - 1], paper, pixel), paper, top)
}

// A pixel's color, if the painting were saved with just these deposits on it.
pub spec fn color_under(deposits: [Deposit], paper: Paper, pixel: Int) -> Color {
  if light_under(deposits, paper, pixel) is some(light) {
    pigment.color_of(light)
  } else {
    paper.color
  }
}

fn lay_deposit(edit lights: List<Reflectance?>, paper: Paper, deposit: Deposit) {
  proved require pouring.is_in_order(deposit.cells)
  claim lights.size == (old lights).size
  claim every pixel, light in lights {
    identical(light, light_after(pixel, (old lights)[pixel], paper, deposit))
  }

  claim every pixel, light in lights {
    if (old lights)[pixel] is none and light is not none {
      any cell in deposit.cells { cell.pixel == pixel }
    }
  }

  bare = pigment.reflectance_of(paper.color)
  fitted = deposit.wash.paint.pigment()
  most = deposit.settled.max() else 0
  layers = List.filled_by(most + 1, grains => fitted.layer(F64(grains) / F64(full_strength_grains)))
  for at, cell in deposit.cells {
    invariant every pixel, light in lights {
      if any done in deposit.cells[..at] { done.pixel == pixel } {
        identical(light, light_after(pixel, (old lights)[pixel], paper, deposit))
      } else {
        identical(light, (old lights)[pixel])
      }
    }

    lights[cell.pixel] = layers[deposit.settled[at]].over(lights[cell.pixel] else bare)
  }
}

pub fn Canvas.new(sheet: Sheet) -> Canvas {
  Canvas { surface: Surface(sheet), lights: List.filled(sheet.paper.pixel_count(), none) }
}

pub fn Canvas.lay(edit self, wash: Wash) {
  claim identical(@surface, old @surface)
  claim @deposits.size == (old @deposits).size + 1
  claim identical(@deposits[..@deposits.size - 1], old @deposits)
  claim identical(@deposits[@deposits.size - 1].wash, wash)

  cells = pouring.pour(wash, @surface, order: @wash_count)
  settled = settling.settle(cells)
  deposit = Deposit { wash, cells, settled }
  lay_deposit(edit @lights, @surface.paper, deposit)
  @wash_count += 1
  @deposits = proof_only(@deposits + [deposit])
}

// A pixel's color, if the painting were saved now.
pub fn Canvas.color_at(self, pixel: Int) -> Color {
  claim result == color_under(@deposits, @surface.paper, pixel)

  @lights[pixel].map(pigment.color_of) else @surface.paper.color
}

pub fn Canvas.painting(self) -> Painting {
  pixels = parallel.filled_by(@lights.size, pixel => @color_at(pixel))
  Painting { paper: @surface.paper, pixels, deposits: @deposits }
}

// The picture as a binary PPM file.
pub fn Painting.ppm(self) -> List<u8> {
  claim result
    == "P6\n{@paper.width} {@paper.height}\n255\n".bytes
      + @pixels.flat_map(color => [color.red(), color.green(), color.blue()])

  var file = "P6\n{@paper.width} {@paper.height}\n255\n".into_bytes()
  for color in @pixels { file.extend(pigment.channels_of(color)) }
  file
}
