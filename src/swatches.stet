// Draws the recipes as an SVG, with a row for each target.
import colors { Color }
import markup
import ./recipes { AsPainted, Recipe, Suggestion, color_on }
import ./report { heading, hex }

const margin = 24
const row_height = 204

// Labels are in a monospaced font, whose characters are no wider than this.
const character_width = 8

fn patch(x: Int, y: Int, width: Int, height: Int, color: Color) -> Html {
  "<rect x='{x}' y='{y}' width='{width}' height='{height}' fill='{hex(color)}'/>"
}

fn label(x: Int, y: Int, text: Str) -> Html { "<text x='{x}' y='{y}'>{text}</text>" }

// This one is written on the ground, which may be dark.
fn target_label(ground: Color, x: Int, y: Int) -> Html {
  ink = if ground.to_oklab().0 < 0.6 { "#eeeeee" } else { "#555555" }
  "<text x='{x}' y='{y}' fill='{ink}' font-size='11'>target</text>"
}

fn lone_patch(x: Int, y: Int, color: Color) -> Html { patch(x + 48, y + 10, 184, 56, color) }

// Two washes overlap, as she would test them.
fn washes(recipe: Recipe, ground: Color, x: Int, y: Int) -> List<Html> {
  match recipe.coats {
    [] => []
    [_] => [lone_patch(x, y, recipe.color)]
    [first, second] => [
      patch(x + 12, y + 10, 184, 56, color_on(ground, [first])),
      patch(x + 84, y + 20, 184, 56, color_on(ground, [second])),
      patch(x + 84, y + 20, 112, 46, recipe.color),
    ]
    else => panic("a recipe has at most two washes")
  }
}

// The patches are on a scrap of the ground. The target lies against the color that they make with
// no gap, where the eye is best at seeing a difference.
fn scrap(patches: [Html], suggestion: Suggestion, x: Int, y: Int) -> List<Html> {
  [patch(x, y, 280, 116, suggestion.ground)] + patches + [
    patch(x + 104, y + 66, 72, 40, suggestion.target.color),
    target_label(suggestion.ground, x + 182, y + 102),
  ]
}

fn card(recipe: Recipe, suggestion: Suggestion, x: Int, y: Int) -> Html {
  parts = scrap(washes(recipe, suggestion.ground, x, y), suggestion, x, y) + [
    label(x, y + 134, report.instructions(recipe, suggestion.target)),
    label(x, y + 151, report.outcome(recipe.color, recipe.miss)),
  ]
  "<g>{parts}</g>\n"
}

fn painted_card(painted: AsPainted, suggestion: Suggestion, x: Int, y: Int) -> Html {
  parts = scrap([lone_patch(x, y, painted.color)], suggestion, x, y)
    + [label(x, y + 134, report.painted_line(painted))]
  "<g>{parts}</g>\n"
}

fn row(suggestion: Suggestion, y: Int, column_width: Int) -> List<Html> {
  var parts: List<Html> = [
    patch(margin, y, 18, 18, suggestion.target.color),
    "<text x='{margin + 26}' y='{y + 14}' font-weight='bold'>{heading(suggestion)}</text>\n",
  ]
  if suggestion.recipes.is_empty() { parts.push(label(margin, y + 44, report.no_recipe)) }
  for at, recipe in suggestion.recipes {
    parts.push(card(recipe, suggestion, margin + at * column_width, y + 28))
  }

  if suggestion.as_painted is some(painted) {
    x = margin + suggestion.recipes.size * column_width
    parts.push(painted_card(painted, suggestion, x, y + 28))
  }

  parts
}

// Wide enough for the longest label, since names can be of any length.
fn column_width_for(suggestions: [Suggestion]) -> Int {
  var longest = report.no_recipe.size
  for suggestion in suggestions {
    longest = max(longest, heading(suggestion).size + 3)
    for recipe in suggestion.recipes {
      instructions = report.instructions(recipe, suggestion.target)
      longest = max(longest, max(instructions.size, report.outcome(recipe.color, recipe.miss).size))
    }

    if suggestion.as_painted is some(painted) {
      longest = max(longest, report.painted_line(painted).size)
    }
  }

  longest * character_width + margin
}

pub fn svg(suggestions: [Suggestion]) -> Text {
  column_width = column_width_for(suggestions)
  var parts = List<Html>(), columns = 1
  for at, suggestion in suggestions {
    parts.append(row(suggestion, margin + at * row_height, column_width))
    cards = suggestion.recipes.size + if suggestion.as_painted is none { 0 } else { 1 }
    columns = max(columns, cards)
  }

  if suggestions.is_empty() {
    parts.push(label(margin, 2 * margin, "the sheet has no targets"))
  }

  width = margin + columns * column_width
  height = margin + max(suggestions.size, 1) * row_height
  picture: Html = """
    <svg xmlns="http://www.w3.org/2000/svg" width="{width}" height="{height}" viewBox="0 0 {width} {height}" font-family="monospace" font-size="13" fill="#222222">
    <rect width="{width}" height="{height}" fill="#e6e6e6"/>
    {parts}</svg>

    """
  picture.xml()
}
