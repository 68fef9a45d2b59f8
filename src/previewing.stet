// Works down a sheet, laying its washes and answering its targets in the order that they're listed.
import ./painting { Canvas, Painting, color_under, keeps_every_grain }
import ./pouring
import ./recipes { Suggestion }
import ./settling
import ./sheet { Sheet, Step, Wash }
import ./surface { Surface }

// There's a suggestion for each target, in the sheet's order.
pub data Preview { painting: Painting, suggestions: List<Suggestion> }

pub fn preview(sheet: Sheet) -> Preview {
  claim result.painting.paper == sheet.paper
  claim result.painting.pixels.size == sheet.paper.pixel_count()

  // What any one of the reserves covers stays exactly the paper's color. This doesn't go through
  // `Sheet.is_reserved`, so that a slip there can't change the claim along with the code.
  claim every pixel, color in result.painting.pixels {
    every reserve in sheet.reserves {
      if reserve.covers(sheet.paper.center_of(pixel)) { color == sheet.paper.color }
    }
  }

  // Each wash deposits its own paint on the pixels that it was poured on, and every grain of it.
  claim identical(result.painting.deposits.map(deposit => deposit.wash), washes_in(sheet.steps))
  claim every order, deposit in result.painting.deposits {
    deposit.cells == pouring.pour(deposit.wash, Surface(sheet), pattern: order)
      and deposit.settled == settling.settle(deposit.cells)
      and keeps_every_grain(deposit)
  }

  // The picture is those deposits on the paper, and nothing else.
  claim every pixel, color in result.painting.pixels {
    color == color_under(result.painting.deposits, sheet.paper, pixel)
  }

  suggestions = recipes.suggest(sheet.paper.color, sheet.paints, sheet.targets())
  var canvas = Canvas(sheet)
  for step in sheet.steps {
    if step is :wash(wash) { canvas.lay(wash) }
  }

  Preview { painting: canvas.painting(), suggestions }
}

spec fn washes_in(steps: [Step]) -> [Wash] {
  steps.filter_map(step => if step is :wash(wash) { wash } else { none })
}
