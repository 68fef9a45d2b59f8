// Draws the recipes as an SVG, with a row for each target.
import colors { Color }
import markup
import ./recipes { AsPainted, Recipe, Suggestion, color_on }
import ./report { heading, hex }

// Lengths are in pixels, and a text is placed by its baseline.
const margin = 24

// Labels are in a monospaced font, whose characters are no wider than this.
const character_width = 8

// A card is a scrap of the ground, with up to two washes on it. Places on it are from its top left.
const padding_x = 12
const padding_y = 10
const wash_width = 184
const wash_height = 56

// The second wash is shifted from the first, so that each also shows alone.
const shift_x = 72
const shift_y = 10
const overlap_width = wash_width - shift_x
const overlap_height = wash_height - shift_y
const scrap_width = wash_width + shift_x + 2 * padding_x

// The target lies against the color that the washes make with no gap, where the eye is best at
// seeing a difference. Its label is just beside its bottom right corner.
const target_width = 72
const target_height = 40
const target_left = (scrap_width - target_width) / 2
const target_top = padding_y + wash_height
const target_label_left = target_left + target_width + 6
const target_label_baseline = target_top + target_height - 4
const scrap_height = target_top + target_height + padding_y

// Under the scrap are two lines of text.
const line_height = 17
const first_baseline = scrap_height + 18
const second_baseline = first_baseline + line_height

// A row has a chip of the target's color beside its heading. Under them are its cards, or a note
// that there are none. Places in it are from its top left.
const chip_size = 18
const heading_left = chip_size + 8
const heading_baseline = chip_size - 4
const cards_top = chip_size + 10
const note_baseline = cards_top + 16
const row_gap = 25
const row_height = cards_top + second_baseline + row_gap

fn patch(x: Int, y: Int, width: Int, height: Int, color: Color) -> Html {
  "<rect x='{x}' y='{y}' width='{width}' height='{height}' fill='{hex(color)}'/>"
}

fn label(x: Int, y: Int, text: Str) -> Html { "<text x='{x}' y='{y}'>{text}</text>" }

// This one is written on the ground, which may be dark.
fn target_label(ground: Color, x: Int, y: Int) -> Html {
  ink = if ground.to_oklab().0 < 0.6 { "#eeeeee" } else { "#555555" }
  "<text x='{x}' y='{y}' fill='{ink}' font-size='11'>target</text>"
}

fn lone_patch(x: Int, y: Int, color: Color) -> Html {
  patch(x + (scrap_width - wash_width) / 2, y + padding_y, wash_width, wash_height, color)
}

// Two washes overlap, as she would test them.
fn washes(recipe: Recipe, ground: Color, x: Int, y: Int) -> List<Html> {
  (left, top) = (x + padding_x, y + padding_y)
  match recipe.coats {
    [] => []
    [_] => [lone_patch(x, y, recipe.color)]
    [first, second] => [
      patch(left, top, wash_width, wash_height, color_on(ground, [first])),
      patch(left + shift_x, top + shift_y, wash_width, wash_height, color_on(ground, [second])),
      patch(left + shift_x, top + shift_y, overlap_width, overlap_height, recipe.color),
    ]
    else => panic("a recipe has at most two washes")
  }
}

// The ground, then these patches of paint, and then the target.
fn scrap(patches: [Html], suggestion: Suggestion, x: Int, y: Int) -> List<Html> {
  [patch(x, y, scrap_width, scrap_height, suggestion.ground)] + patches + [
    patch(x + target_left, y + target_top, target_width, target_height, suggestion.target.color),
    target_label(suggestion.ground, x + target_label_left, y + target_label_baseline),
  ]
}

fn card(recipe: Recipe, suggestion: Suggestion, x: Int, y: Int) -> Html {
  parts = scrap(washes(recipe, suggestion.ground, x, y), suggestion, x, y) + [
    label(x, y + first_baseline, report.instructions(recipe, suggestion.target)),
    label(x, y + second_baseline, report.outcome(recipe.color, recipe.miss)),
  ]
  "<g>{parts}</g>\n"
}

fn painted_card(painted: AsPainted, suggestion: Suggestion, x: Int, y: Int) -> Html {
  parts = scrap([lone_patch(x, y, painted.color)], suggestion, x, y)
    + [label(x, y + first_baseline, report.painted_line(painted))]
  "<g>{parts}</g>\n"
}

fn row(suggestion: Suggestion, y: Int, column_width: Int) -> List<Html> {
  (left, baseline) = (margin + heading_left, y + heading_baseline)
  var parts: List<Html> = [
    patch(margin, y, chip_size, chip_size, suggestion.target.color),
    "<text x='{left}' y='{baseline}' font-weight='bold'>{heading(suggestion)}</text>\n",
  ]
  if suggestion.recipes.is_empty() {
    parts.push(label(margin, y + note_baseline, report.no_recipe))
  }

  for at, recipe in suggestion.recipes {
    parts.push(card(recipe, suggestion, margin + at * column_width, y + cards_top))
  }

  if suggestion.as_painted is some(painted) {
    x = margin + suggestion.recipes.size * column_width
    parts.push(painted_card(painted, suggestion, x, y + cards_top))
  }

  parts
}

// Wide enough for the longest label, since names can be of any length.
fn column_width_for(suggestions: [Suggestion]) -> Int {
  var longest = report.no_recipe.size
  for suggestion in suggestions {
    longest = max(longest, heading(suggestion).size + 3)
    for recipe in suggestion.recipes {
      instructions = report.instructions(recipe, suggestion.target)
      longest = max(longest, max(instructions.size, report.outcome(recipe.color, recipe.miss).size))
    }

    if suggestion.as_painted is some(painted) {
      longest = max(longest, report.painted_line(painted).size)
    }
  }

  longest * character_width + margin
}

pub fn svg(suggestions: [Suggestion]) -> Text {
  column_width = column_width_for(suggestions)
  var parts = List<Html>(), columns = 1
  for at, suggestion in suggestions {
    parts.append(row(suggestion, margin + at * row_height, column_width))
    cards = suggestion.recipes.size + if suggestion.as_painted is none { 0 } else { 1 }
    columns = max(columns, cards)
  }

  if suggestions.is_empty() {
    parts.push(label(margin, 2 * margin, "the sheet has no targets"))
  }

  width = margin + columns * column_width
  height = margin + max(suggestions.size, 1) * row_height
  picture: Html = """
    <svg xmlns="http://www.w3.org/2000/svg" width="{width}" height="{height}" viewBox="0 0 {width} {height}" font-family="monospace" font-size="13" fill="#222222">
    <rect width="{width}" height="{height}" fill="#e6e6e6"/>
    {parts}</svg>

    """
  picture.xml()
}
