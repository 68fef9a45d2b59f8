// Works down a sheet, laying its washes and answering its targets in the order that they're listed.
import ./painting { Canvas, Painting, color_under, keeps_every_grain }
import ./passages
import ./pouring
import ./reading { Mistake }
import ./recipes { Suggestion }
import ./settling
import ./sheet { Paint, Passage, Sheet, Step, Target, Wash }
import ./surface { Surface }

// There's a suggestion for each target, in the sheet's order.
pub data Preview { painting: Painting, suggestions: List<Suggestion> }

fn answer(target: Target, passage: Passage, paints: [Paint], canvas: Canvas) -> Suggestion {
  pixels = passages.pixels_of(passage.shape, canvas.surface)
  if pixels.is_empty() {
    fail Mistake {
      line: passage.line,
      message: "this passage has no pixels: its shape is off the paper, too thin or all reserved",
    }
  }

  recipes.suggest(passages.average(pixels, canvas), paints, [target])[0]
}

pub fn preview(sheet: Sheet) -> Preview {
  claim if succeeds {
    result.painting.paper == sheet.paper
      and result.painting.pixels.size == sheet.paper.pixel_count()
  }

  // What any one of the reserves covers stays exactly the paper's color. This doesn't go through
  // `Sheet.is_reserved`, so that a slip there can't change the claim along with the code.
  claim if succeeds {
    every pixel, color in result.painting.pixels {
      every reserve in sheet.reserves {
        if reserve.covers(sheet.paper.center_of(pixel)) { color == sheet.paper.color }
      }
    }
  }

  // Each wash deposits its own paint on the pixels that it was poured on, and every grain of it.
  claim if succeeds {
    identical(result.painting.deposits.map(deposit => deposit.wash), washes_in(sheet.steps))
  }

  claim if succeeds {
    every order, deposit in result.painting.deposits {
      deposit.cells == pouring.pour(deposit.wash, Surface(sheet), pattern: order)
        and deposit.settled == settling.settle(deposit.cells)
        and keeps_every_grain(deposit)
    }
  }

  // The picture is those deposits on the paper, and nothing else.
  claim if succeeds {
    every pixel, color in result.painting.pixels {
      color == color_under(result.painting.deposits, sheet.paper, pixel)
    }
  }

  // The targets for bare paper all share one search.
  plain_targets = sheet.targets().filter(target => target.passage is none)
  on_paper = recipes.suggest(sheet.paper.color, sheet.paints, plain_targets)

  var canvas = Canvas(sheet), suggestions = List<Suggestion>(), plain_count = 0
  for step in sheet.steps {
    match step {
      :wash(wash) => canvas.lay(wash)
      :target(target) => if target.passage is some(passage) {
        suggestions.push(answer(target, passage, sheet.paints, canvas))
      } else {
        suggestions.push(on_paper[plain_count])
        plain_count += 1
      }
    }
  }

  Preview { painting: canvas.painting(), suggestions }
}

spec fn washes_in(steps: [Step]) -> [Wash] {
  steps.filter_map(step => if step is :wash(wash) { wash } else { none })
}
