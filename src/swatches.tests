import ./helpers { madder, preview_of, weld }

const palette = """
  paper 1 1 #fbf7ec
  {madder}
  {weld}
  """

fn suggestions_for(entries: Str) -> List<Suggestion> {
  preview_of("{palette}\n{entries}").suggestions
}

const cream = colors.rgb(0xfb, 0xf7, 0xec)

// The height and the color of each patch on a card, in the order that they're drawn.
fn patches_on(card: Str) -> List<Text> {
  card.cut_text("</g>").0.split_text("<rect").list()[1..].map(element => {
    fill = element.cut_text("fill='").1 else panic("a patch has a color")
    "{number_after(element, "height='")} {fill[..7]}"
  })
}

test "every recipe is drawn beside its target, with just the washes that it names and its miss" {
  suggestions = suggestions_for("target apricot #eea86c\ntarget sky #80c0ff\ntarget snow white")
  cards = svg(suggestions).split_text("<g>").list()[1..].map(text => Text(text))
  all_recipes = suggestions.flat_map(suggestion => suggestion.recipes)
  expect cards.size == 7 and all_recipes.size == 7
  expect Set.of(all_recipes.map(recipe => recipe.coats.size)).size == 3
  for at, recipe in all_recipes {
    var expected: List<Text> = ["116 #fbf7ec"]
    for coat in recipe.coats { expected.push("56 {hex(color_on(cream, [coat]))}") }
    if recipe.coats.size == 2 { expected.push("46 {hex(recipe.color)}") }
    expected.push("40 {hex(recipe.target)}")
    expect patches_on(cards[at]) == expected
    expect cards[at].contains(report.instructions(recipe, suggestions[0].target))
    expect cards[at].contains("misses by {(F64(recipe.miss) / 10).to_fixed(1)} ")
  }
}

test "a name can't add markup" {
  expect svg(suggestions_for("target <b>&co red")).contains("&lt;b&gt;&amp;co #ff0000")
}

test "a long name gets room" {
  expect column_width_for(suggestions_for("target {"x".repeat(200)} red")) > 200 * character_width
}

test "the picture says why it has no swatches" {
  expect svg([]).contains("the sheet has no targets")
  unmixable = preview_of("paper 1 1 white\ntarget rose pink").suggestions
  expect svg(unmixable).contains("no recipe")
}

// A recipe that lay past the picture's edge, or under another, would hide its miss.
test "every miss has its own place inside the picture" {
  picture = svg(suggestions_for("target a tan\ntarget b teal\ntarget c plum"))
  (width, height) = (number_after(picture, "width=\""), number_after(picture, "height=\""))
  var places = List<(Int, Int)>()
  for element in picture.split_text("<text") {
    if not element.contains("misses by") { continue }

    (x, y) = (number_after(element, "x='"), number_after(element, "y='"))
    expect 0 <= x <= width - 280 and 0 <= y <= height
    expect places.all(((left, top)) => (x - left).abs() >= 280 or (y - top).abs() >= 170)
    places.push((x, y))
  }

  expect places.size == 9
}

fn number_after(text: Str, prefix: Str) -> Int {
  rest = text.cut_text(prefix).1 else panic("there's no {prefix}")
  rest[..rest.skip(0, ascii_set("-0123456789"))].to_int() else panic("there's no number")
}

test "a passage's recipes are drawn on its ground, in the words that are printed" {
  suggestions = suggestions_for("""
    wash weld 60 circle 0,0 99
    target apricot #eea86c over circle 0,0 9
    target snow white over circle 0,0 9
    """)
  ground = suggestions[0].ground
  picture = svg(suggestions)
  expect ground != cream and picture.contains(">apricot #eea86c over {hex(ground)}<")

  cards = picture.split_text("<g>").list()[1..].map(text => Text(text))
  expect cards.size == 4 and cards.all(card => patches_on(card)[0] == "116 {hex(ground)}")
  for at, recipe in suggestions[0].recipes {
    for order, coat in recipe.coats {
      expect patches_on(cards[at])[order + 1] == "56 {hex(color_on(ground, [coat]))}"
    }
  }

  expect cards[3].contains(">leave as it is<") and not picture.contains("bare paper")
}

test "a glaze's row ends with the color as painted against the target, and its line" {
  (color, recipe, count) = each(("#eea86c", 2, 3), ("white", 1, 1))
  suggestions =
    suggestions_for("wash weld 20 circle 0,0 99\nglaze a {color} recipe {recipe} circle 0,0 2")
  (glaze, picture) = (suggestions[0], svg(suggestions))
  painted = glaze.as_painted else panic("a glaze says how it was painted")
  cards = picture.split_text("<g>").list()[1..].map(text => Text(text))
  expect cards.size == count + 1
  expect patches_on(cards[count])
    == ["116 {hex(glaze.ground)}", "56 {hex(painted.color)}", "40 {hex(glaze.target.color)}"]

  line = Text(report.report(suggestions).lines()[count + 1].trim())
  expect line.starts_with("recipe {recipe} as painted: ") and cards[count].contains(">{line}<")

  // The line is clear of the last recipe, and inside the picture.
  (before, x) = (number_after(cards[count - 1], "x='"), number_after(cards[count], "x='"))
  expect x - before >= column_width_for(suggestions)
  expect x + line.size * character_width <= number_after(picture, "width=\"")
}
