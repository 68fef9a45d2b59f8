// Puts recipes into words.
import colors { Color }
import ./pigment
import ./recipes { AsPainted, Recipe, Suggestion }
import ./sheet { Target }

pub const no_recipe = "no recipe: you own none of the sheet's paints"

table verdict(miss_in_tenths: Size) -> Str {
  0       => "exact"
  1..=10  => "hard to tell apart"
  11..=40 => "close"
  else    => "clearly different"
}

pub fn hex(color: Color) -> Text {
  "#" + pigment.channels_of(color).map(level => Int(level).hex(2)).join("")
}

pub fn heading(suggestion: Suggestion) -> Text {
  wanted = "{suggestion.target.name} {hex(suggestion.target.color)}"
  if suggestion.target.passage is none { wanted } else { "{wanted} over {hex(suggestion.ground)}" }
}

pub fn instructions(recipe: Recipe, target: Target) -> Text {
  if recipe.coats.is_empty() {
    return if target.passage is none { "bare paper" } else { "leave as it is" }
  }

  recipe.coats.map(coat => "{coat.paint.name} {coat.strength}").join(", then ")
}

pub fn outcome(color: Color, miss: Size) -> Text {
  "{hex(color)} misses by {miss / 10}.{miss % 10} ({verdict(miss)})"
}

pub fn painted_line(painted: AsPainted) -> Text {
  "recipe {painted.recipe} as painted: {outcome(painted.color, painted.miss)}"
}

// The miss is spelled out here apart from `outcome`, so that the claim says which number is shown.
spec fn outcome_for(color: Color, miss: Size) -> [u8] {
  "{hex(color)} misses by ".bytes
    + signed_decimal(miss / 10)
    + "."
    + signed_decimal(miss % 10)
    + " ({verdict(miss)})\n".bytes
}

spec fn line_for(recipe: Recipe, target: Target) -> [u8] {
  "  {instructions(recipe, target)}: ".bytes + outcome_for(recipe.color, recipe.miss)
}

spec fn lines_for(suggestion: Suggestion) -> [u8] {
  if suggestion.recipes.is_empty() { return "  {no_recipe}\n".bytes }
  suggestion.recipes.flat_map(recipe => line_for(recipe, suggestion.target))
}

spec fn last_line_for(suggestion: Suggestion) -> [u8] {
  painted = suggestion.as_painted else return []
  "  recipe {painted.recipe} as painted: ".bytes + outcome_for(painted.color, painted.miss)
}

spec fn section_for(suggestion: Suggestion) -> [u8] {
  "{heading(suggestion)}\n".bytes + lines_for(suggestion) + last_line_for(suggestion)
}

fn section(suggestion: Suggestion) -> Text {
  claim result.bytes == section_for(suggestion)

  var text = "{heading(suggestion)}\n"
  if suggestion.recipes.is_empty() { text.add("  {no_recipe}\n") }
  spec start = text.bytes
  for at, recipe in suggestion.recipes {
    invariant text.bytes
      == start + suggestion.recipes[..at].flat_map(done => line_for(done, suggestion.target))

    text.add("  {instructions(recipe, suggestion.target)}: {outcome(recipe.color, recipe.miss)}\n")
  }

  prove text.bytes == "{heading(suggestion)}\n".bytes + lines_for(suggestion)
  if suggestion.as_painted is some(painted) { text.add("  {painted_line(painted)}\n") }
  text
}

pub fn report(suggestions: [Suggestion]) -> Text {
  // Every recipe is listed under its target, with its miss, and then how a glaze was painted.
  claim result.bytes == suggestions.flat_map(suggestion => section_for(suggestion))

  var text = ""
  for suggestion in suggestions { text.add(section(suggestion)) }
  text
}
