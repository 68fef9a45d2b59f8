// Works down a sheet, laying its washes and answering its targets in the order that they're listed.
import ./painting { Canvas, Deposit, Painting, color_under, keeps_every_grain }
import ./passages { average_under }
import ./pouring
import ./reading { Mistake }
import ./recipes { AsPainted, Coat, Suggestion }
import ./report
import ./settling
import ./shapes { Shape }
import ./sheet { Glaze, Paint, Passage, Sheet, Step, Target, Wash }
import ./surface { Surface }

// There's a suggestion for each target, in the sheet's order.
pub data Preview { painting: Painting, suggestions: List<Suggestion> }

// A glaze's recipe is only ever missing if fewer than three are listed, and so one or none.
fn unlisted(glaze: Glaze, suggestion: Suggestion) -> Text {
  only = suggestion.recipes.first() else return report.no_recipe
  instructions = report.instructions(only, suggestion.target)
  "there's no recipe {glaze.recipe}: the only one is '{instructions}'"
}

fn lay_coats(coats: [Coat], softness: Size, shape: Shape, edit canvas: Canvas) {
  claim identical(canvas.surface, (old canvas).surface)
  claim are_laid_on((old canvas).deposits, even_washes(coats, softness, shape), canvas.deposits)

  for Coat { paint, strength } in coats {
    canvas.lay(Wash { paint, strength, bottom_strength: strength, softness, shape: copy shape })
  }
}

// Finds the recipes for a passage as it is now. If it's a glaze's, this lays the chosen one.
fn answer(target: Target, passage: Passage, paints: [Paint], edit canvas: Canvas) -> Suggestion {
  proved require identical(target.passage, some(passage))
  claim identical(canvas.surface, (old canvas).surface)
  claim if succeeds {
    identical(result.target, target)
      and result.owned == paints.filter(paint => paint.is_owned)
      and is_measured(result, (old canvas).deposits, canvas.deposits, canvas.surface)
  }

  claim if succeeds {
    are_laid_on((old canvas).deposits, washes_for(result), canvas.deposits)
  }

  pixels = passages.pixels_of(passage.shape, canvas.surface)
  ground = passages.average(pixels, canvas) else fail Mistake {
    line: passage.line,
    message: "this passage has no pixels: its shape is off the paper, too thin or all reserved",
  }

  prove average_under(canvas.deposits, passage.shape, canvas.surface) == some(ground) by {
    passages.averages_the_passage(pixels, canvas.deposits, passage.shape, canvas.surface)
  }

  var suggestion = recipes.suggest(ground, paints, [target])[0]
  glaze = passage.glaze else return suggestion
  recipe = suggestion.recipes.get(glaze.recipe - 1)
    else fail Mistake { line: passage.line, message: unlisted(glaze, suggestion) }
  lay_coats(recipe.coats, glaze.softness, passage.shape, edit canvas)
  color = passages.average(pixels, canvas) else panic("these pixels had a ground")
  prove average_under(canvas.deposits, passage.shape, canvas.surface) == some(color) by {
    passages.averages_the_passage(pixels, canvas.deposits, passage.shape, canvas.surface)
  }

  suggestion.as_painted = AsPainted(glaze.recipe, color, target.color)
  suggestion
}

pub fn preview(sheet: Sheet) -> Preview {
  claim if succeeds {
    result.painting.paper == sheet.paper
      and result.painting.pixels.size == sheet.paper.pixel_count()
  }

  // What any one of the reserves covers stays exactly the paper's color. This doesn't go through
  // `Sheet.is_reserved`, so that a slip there can't change the claim along with the code.
  claim if succeeds {
    every pixel, color in result.painting.pixels {
      every reserve in sheet.reserves {
        if reserve.covers(sheet.paper.center_of(pixel)) { color == sheet.paper.color }
      }
    }
  }

  // Each wash deposits its own paint on the pixels that it was poured on, and every grain of it.
  claim if succeeds {
    identical(
      result.painting.deposits.map(deposit => deposit.wash),
      written_out(sheet.steps, result.suggestions),
    )
  }

  claim if succeeds {
    every order, deposit in result.painting.deposits {
      deposit.cells == pouring.pour(deposit.wash, Surface(sheet), order)
        and deposit.settled == settling.settle(deposit.cells)
        and keeps_every_grain(deposit)
    }
  }

  // The picture is those deposits on the paper, and nothing else.
  claim if succeeds {
    every pixel, color in result.painting.pixels {
      color == color_under(result.painting.deposits, sheet.paper, pixel)
    }
  }

  // Each target is answered in its turn, with the closest recipes over its own ground.
  claim if succeeds {
    are_answered(sheet.steps, result.suggestions, result.painting.deposits, Surface(sheet))
  }

  claim if succeeds {
    every suggestion in result.suggestions {
      suggestion.owned == sheet.paints.filter(paint => paint.is_owned)
    }
  }

  // No glaze uses a paint that she doesn't own.
  claim if succeeds {
    every suggestion in result.suggestions {
      every wash in washes_for(suggestion) { wash.paint.is_owned }
    }
  }

  // Only a passage can be a mistake here.
  claim if every step in sheet.steps {
    if step is :target(target) { target.passage is none }
  } {
    never fails
  }

  // The targets for bare paper all share one search.
  plain_targets = sheet.targets().filter(target => target.passage is none)
  on_paper = recipes.suggest(sheet.paper.color, sheet.paints, plain_targets)

  var canvas = Canvas(sheet), suggestions = List<Suggestion>(), plain_count = 0
  for at, step in sheet.steps {
    invariant identical(canvas.surface, Surface(sheet))
    invariant plain_count == plain_targets_in(sheet.steps[..at]).size
    invariant identical(
      canvas.deposits.map(deposit => deposit.wash),
      written_out(sheet.steps[..at], suggestions),
    )
    invariant are_answered(sheet.steps[..at], suggestions, canvas.deposits, canvas.surface)
    invariant every suggestion in suggestions {
      suggestion.owned == sheet.paints.filter(paint => paint.is_owned)
    }

    match step {
      :wash(wash) => canvas.lay(wash)
      :target(target) => if target.passage is some(passage) {
        suggestions.push(answer(target, passage, sheet.paints, edit canvas))
      } else {
        proof is_next_plain_target(sheet.steps, at, target)
        prove identical(plain_targets[plain_count], target)
        prove identical(on_paper[plain_count].target, target)
        prove is_measured(on_paper[plain_count], canvas.deposits, canvas.deposits, canvas.surface)
        prove washes_for(on_paper[plain_count]).size == 0
        suggestions.push(on_paper[plain_count])
        plain_count += 1
      }
    }
  }

  Preview { painting: canvas.painting(), suggestions }
}

// The rest of this file is the terms of those claims, and a lemma. No code runs it.

spec fn even_washes(coats: [Coat], softness: Size, shape: Shape) -> [Wash] {
  coats.map(coat => Wash {
    paint: coat.paint,
    strength: coat.strength,
    bottom_strength: coat.strength,
    softness,
    shape,
  })
}

// Whether `after` is `before`, and then a deposit from each of the washes.
spec fn are_laid_on(before: [Deposit], washes: [Wash], after: [Deposit]) -> Bool {
  after.size == before.size + washes.size
    and identical(after[..before.size], before)
    and every at, wash in washes { identical(after[before.size + at].wash, wash) }
}

// The washes that she'd write in place of a target. There are none unless it's a glaze.
spec fn washes_for(suggestion: Suggestion) -> [Wash] {
  passage = suggestion.target.passage else return []
  glaze = passage.glaze else return []
  recipe = suggestion.recipes.get(glaze.recipe - 1) else return []
  even_washes(recipe.coats, glaze.softness, passage.shape)
}

// The washes of these steps, with each glaze written out in its place.
spec fn written_out(steps: [Step], suggestions: [Suggestion]) -> [Wash] {
  step = steps.last() else return []
  above = steps[..steps.size - 1]
  if step is :wash(wash) { return written_out(above, suggestions) + [wash] }

  suggestion = suggestions.last() else return []
  written_out(above, suggestions[..suggestions.size - 1]) + washes_for(suggestion)
}

// Whether its ground is what was there before it, and a glaze's last line is what's there after.
spec fn is_measured(
  suggestion: Suggestion,
  before: [Deposit],
  after: [Deposit],
  surface: Surface,
) -> Bool {
  opaque

  passage = suggestion.target.passage
    else return suggestion.ground == surface.paper.color and suggestion.as_painted is none
  average_under(before, passage.shape, surface) == some(suggestion.ground)
    and if passage.glaze is some(glaze) {
      glaze.recipe <= suggestion.recipes.size
        and suggestion.as_painted is some(painted)
        and painted.recipe == glaze.recipe
        and average_under(after, passage.shape, surface) == some(painted.color)
        and painted.target == suggestion.target.color
    } else {
      suggestion.as_painted is none
    }
}

// Whether each target has its suggestion, measured on just the deposits of the steps down to it.
spec fn are_answered(
  steps: [Step],
  suggestions: [Suggestion],
  deposits: [Deposit],
  surface: Surface,
) -> Bool {
  step = steps.last() else return suggestions.is_empty() and deposits.is_empty()
  above = steps[..steps.size - 1]
  :target(target) = step else return deposits.size > 0
    and are_answered(above, suggestions, deposits[..deposits.size - 1], surface)

  suggestion = suggestions.last() else return false
  count_before = deposits.size - washes_for(suggestion).size
  count_before >= 0
    and identical(suggestion.target, target)
    and is_measured(suggestion, deposits[..count_before], deposits, surface)
    and are_answered(above, suggestions[..suggestions.size - 1], deposits[..count_before], surface)
}

spec fn plain_targets_in(steps: [Step]) -> [Target] {
  steps
    .filter_map(step => if step is :target(target) { target } else { none })
    .filter(target => target.passage is none)
}

proof fn is_next_plain_target(steps: [Step], at: Size, target: Target) {
  require at < steps.size
    and steps[at] is :target(found)
    and identical(found, target)
    and target.passage is none
  claim identical(
    plain_targets_in(steps),
    plain_targets_in(steps[..at]) + [target] + plain_targets_in(steps[at + 1..]),
  )
}
