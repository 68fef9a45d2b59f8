// Works down a sheet, laying its washes and answering its targets in the order that they're listed.
import ./difference
import ./painting { Canvas, Painting, color_under, keeps_every_grain }
import ./passages
import ./pouring
import ./reading { Mistake }
import ./recipes { AsPainted, Coat, Suggestion }
import ./report
import ./settling
import ./sheet { Glaze, Paint, Passage, Sheet, Step, Target, Wash }
import ./surface { Surface }

// There's a suggestion for each target, in the sheet's order.
pub data Preview { painting: Painting, suggestions: List<Suggestion> }

// A glaze's recipe is only ever missing if fewer than three are listed, and so one or none.
fn unlisted(glaze: Glaze, suggestion: Suggestion) -> Text {
  only = suggestion.recipes.first() else return report.no_recipe
  "there's no recipe {glaze.recipe}: the only one is '{report.steps(only, suggestion.target)}'"
}

// Finds the recipes for a passage as it is now. If it's a glaze's, this lays the chosen one.
fn answer(target: Target, passage: Passage, paints: [Paint], edit canvas: Canvas) -> Suggestion {
  pixels = passages.pixels_of(passage.shape, canvas.surface)
  if pixels.is_empty() {
    fail Mistake {
      line: passage.line,
      message: "this passage has no pixels: its shape is off the paper, too thin or all reserved",
    }
  }

  suggestion = recipes.suggest(passages.average(pixels, canvas), paints, [target])[0]
  glaze = passage.glaze else return suggestion
  recipe = suggestion.recipes.get(glaze.recipe - 1)
    else fail Mistake { line: passage.line, message: unlisted(glaze, suggestion) }
  for Coat { paint, strength } in recipe.coats {
    canvas.lay(Wash {
      paint,
      strength,
      bottom_strength: strength,
      softness: glaze.softness,
      shape: copy passage.shape,
    })
  }

  color = passages.average(pixels, canvas)
  miss = difference.tenths_apart(color, target.color)
  Suggestion { ..suggestion, as_painted: AsPainted { recipe: glaze.recipe, color, miss } }
}

pub fn preview(sheet: Sheet) -> Preview {
  claim if succeeds {
    result.painting.paper == sheet.paper
      and result.painting.pixels.size == sheet.paper.pixel_count()
  }

  // What any one of the reserves covers stays exactly the paper's color. This doesn't go through
  // `Sheet.is_reserved`, so that a slip there can't change the claim along with the code.
  claim if succeeds {
    every pixel, color in result.painting.pixels {
      every reserve in sheet.reserves {
        if reserve.covers(sheet.paper.center_of(pixel)) { color == sheet.paper.color }
      }
    }
  }

  // Each wash deposits its own paint on the pixels that it was poured on, and every grain of it.
  claim if succeeds {
    identical(
      result.painting.deposits.map(deposit => deposit.wash),
      written_out(sheet.steps, result.suggestions),
    )
  }

  claim if succeeds {
    every order, deposit in result.painting.deposits {
      deposit.cells == pouring.pour(deposit.wash, Surface(sheet), pattern: order)
        and deposit.settled == settling.settle(deposit.cells)
        and keeps_every_grain(deposit)
    }
  }

  // The picture is those deposits on the paper, and nothing else.
  claim if succeeds {
    every pixel, color in result.painting.pixels {
      color == color_under(result.painting.deposits, sheet.paper, pixel)
    }
  }

  // The targets for bare paper all share one search.
  plain_targets = sheet.targets().filter(target => target.passage is none)
  on_paper = recipes.suggest(sheet.paper.color, sheet.paints, plain_targets)

  var canvas = Canvas(sheet), suggestions = List<Suggestion>(), plain_count = 0
  for step in sheet.steps {
    match step {
      :wash(wash) => canvas.lay(wash)
      :target(target) => if target.passage is some(passage) {
        suggestions.push(answer(target, passage, sheet.paints, edit canvas))
      } else {
        suggestions.push(on_paper[plain_count])
        plain_count += 1
      }
    }
  }

  Preview { painting: canvas.painting(), suggestions }
}

// The washes that she'd write in place of a target. There are none unless it's a glaze.
spec fn washes_for(suggestion: Suggestion) -> [Wash] {
  passage = suggestion.target.passage else return []
  glaze = passage.glaze else return []
  recipe = suggestion.recipes.get(glaze.recipe - 1) else return []
  recipe.coats.map(coat => Wash {
    paint: coat.paint,
    strength: coat.strength,
    bottom_strength: coat.strength,
    softness: glaze.softness,
    shape: passage.shape,
  })
}

// The washes of these steps, with each glaze written out in its place.
spec fn written_out(steps: [Step], suggestions: [Suggestion]) -> [Wash] {
  step = steps.last() else return []
  above = steps[..steps.size - 1]
  if step is :wash(wash) { return written_out(above, suggestions) + [wash] }

  suggestion = suggestions.last() else return []
  written_out(above, suggestions[..suggestions.size - 1]) + washes_for(suggestion)
}
