import codec
import ./painting
import ./reading

const palette = """
  paper 200 200 #fbf7ec
  paint lapis over-white #2440a8 over-black #0a1238 granulation 60
  paint madder over-white #c42a52 over-black #1e050b
  paint weld over-white #f7cf27 over-black #3a3008
  paint viridian over-white #108060 over-black #021a12 unowned
  """

fn sheet_with(entries: Str) -> Sheet { reading.read_sheet("{palette}\n{entries}") }

fn names(recipe: Recipe) -> List<Text> {
  [recipe.first.paint.name, recipe.second.paint.name].sorted()
}

test "a color that two washes make is matched exactly, in the right order" {
  var sheet = sheet_with("")
  (under, over) = each((0, 2), (2, 0))
  coats = [
    Coat { paint: sheet.paints[under], strength: 100 },
    Coat { paint: sheet.paints[over], strength: 37 },
  ]
  sheet.targets.push(Target { name: "moss", color: color_on(sheet.paper.color, coats) })
  best = suggest(sheet)[0].recipes[0]
  expect best.miss == 0 and best.color == sheet.targets[0].color
  expect [best.first.paint, best.second.paint] == [coats[0].paint, coats[1].paint]
}

test "a paint that she doesn't own is left out, though it would be perfect" {
  recipes = suggest(sheet_with("target sea #108060"))[0].recipes
  expect recipes.size == 3
  expect recipes.all(recipe => not names(recipe).has("viridian") and recipe.miss > 20)
}

test "one paint is used twice, and with none there's no recipe" {
  start = "paper 1 1 white\ntarget rose pink\npaint madder over-white #c42a52 over-black #1e050b"
  expect suggest(reading.read_sheet(start))[0].recipes.map(names) == [["madder", "madder"]]
  expect suggest(reading.read_sheet(start + " unowned"))[0].recipes.is_empty()
}

test "of recipes that look the same, the one with the least paint wins" {
  text = "paper 1 1 white\npaint gum over-white white over-black black\ntarget snow white"
  best = suggest(reading.read_sheet(text))[0].recipes[0]
  expect (best.first.strength, best.second.strength, best.miss) == (1, 1, 0)
}

test "the recipes are those that trying everything would find" {
  set_time_limit(120s)
  sheet = sheet_with(
    "target a #6b5b8a\ntarget b #7a8f45\ntarget c #00ffff\ntarget d black\ntarget e white"
  )
  owned = sheet.paints[..3]

  // For each target, the least miss of each pair of paints.
  var least = List.filled(sheet.targets.size, Map<List<Text>, Int>())
  for under in owned {
    for over in owned {
      pair = [under.name, over.name].sorted()
      for strengths in 0..10_000 {
        first = Coat { paint: under, strength: strengths / 100 + 1 }
        second = Coat { paint: over, strength: strengths % 100 + 1 }
        color = color_on(sheet.paper.color, [first, second])
        for at, target in sheet.targets {
          edit miss = least[at].get_or_insert(pair, Int.max_value())
          miss = min(miss, difference.tenths_apart(color, target.color))
        }
      }
    }
  }

  for at, suggestion in suggest(sheet) {
    expect suggestion.recipes.map(recipe => Int(recipe.miss)) == least[at].values().sorted()[..3]
    expect Set.of(suggestion.recipes.map(names)).size == 3
  }
}

test "painting a recipe gives about the color that it promised" {
  target = "target wanted {each("#6b5b8a", "#7a8f45", "#e8a070")}"
  best = suggest(sheet_with(target))[0].recipes[0]
  washes =
    [best.first, best.second].map(coat => "wash {coat.paint.name} {coat.strength} circle 0,0 999")
  pixels = painting.paint(sheet_with(washes.join("\n"))).pixels
  average = colors.rgb(
    u8(pixels.sum(color => Int(color.red())) / pixels.size),
    u8(pixels.sum(color => Int(color.green())) / pixels.size),
    u8(pixels.sum(color => Int(color.blue())) / pixels.size),
  )
  expect difference.tenths_apart(average, best.color) <= 10
}

// One pixel has nowhere for its grains to move to, so it shows the paint without any texture.
test "any paint at full strength looks as it was written, in a swatch and in a painting" (
  one: [u8; 3],
  other: [u8; 3],
  granulation: sheet.Percent,
) {
  light = List.filled_by(3, at => max(one[at], other[at]))
  dark = List.filled_by(3, at => min(one[at], other[at]))
  (paper, levels) = each(("white", light), ("black", dark))
  study = reading.read_sheet("""
    paper 1 1 {paper}
    paint mine over-white #{codec.hex(light)} over-black #{codec.hex(dark)} granulation {granulation}
    wash mine 100 circle 0,0 99
    """)
  recorded = colors.rgb(levels[0], levels[1], levels[2])
  expect color_on(study.paper.color, [Coat { paint: study.paints[0], strength: 100 }]) == recorded
  expect painting.paint(study).pixels == [recorded]
}
