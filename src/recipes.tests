import codec
import ./helpers { ink, lapis, madder, weld }
import ./previewing
import ./reading
import ./sheet { Sheet }

const palette = """
  paper 200 200 #fbf7ec
  {lapis} granulation 60
  {madder}
  {weld}
  paint viridian over-white #108060 over-black #021a12 unowned
  """

fn sheet_with(entries: Str) -> Sheet { reading.read_sheet("{palette}\n{entries}") }

fn suggest_for(sheet: Sheet) -> List<Suggestion> {
  suggest(sheet.paper.color, sheet.paints, sheet.targets())
}

fn names(recipe: Recipe) -> List<Text> { recipe.coats.map(coat => coat.paint.name).sorted() }

test "a color that two washes make is matched exactly, in the right order" {
  var sheet = sheet_with("")
  (under, over) = each((0, 2), (2, 0))
  coats = [
    Coat { paint: sheet.paints[under], strength: 100 },
    Coat { paint: sheet.paints[over], strength: 37 },
  ]
  sheet.steps.push(:target(Target { name: "moss", color: color_on(sheet.paper.color, coats) }))
  best = suggest_for(sheet)[0].recipes[0]
  expect best.miss == 0 and best.color == sheet.targets()[0].color
  expect best.coats.map(coat => coat.paint) == [coats[0].paint, coats[1].paint]
}

test "a paint that she doesn't own is left out, though it would be perfect" {
  recipes = suggest_for(sheet_with("target sea #108060"))[0].recipes
  expect recipes.size == 3
  expect recipes.all(recipe => not names(recipe).has("viridian") and recipe.miss > 20)
}

test "one paint is used once, twice or not at all, and with none there's no recipe" {
  (color, used) = each(("pink", 1), ("#900020", 2), ("white", 0))
  start = "paper 1 1 white\ntarget a {color}\n{madder}"
  expect suggest_for(reading.read_sheet(start))[0].recipes.map(names)
    == [List.filled(used, Text("madder"))]
  expect suggest_for(reading.read_sheet(start + " unowned"))[0].recipes.is_empty()
}

test "bare paper wins a tie with any wash" {
  text = "paper 1 1 white\npaint gum over-white white over-black black\ntarget snow white"
  best = suggest_for(reading.read_sheet(text))[0].recipes[0]
  expect best.coats.is_empty() and best.miss == 0
}

test "of equally close recipes, less paint wins, then one wash, then the paint listed first" {
  // A thick enough wash of either hides the paper, so many recipes are exact.
  study = reading.read_sheet("""
    paper 1 1 white
    {ink}
    paint soot over-white #101010 over-black #101010
    target night #101010
    """)
  recipes = suggest_for(study)[0].recipes
  expect recipes.map(names) == [["ink"], ["soot"], ["ink", "soot"]]
  expect recipes.all(recipe => recipe.miss == 0)

  least = recipes[0].coats[0].strength
  expect recipes.all(recipe => recipe.coats.sum(coat => coat.strength) == least)
  thinner = Coat { paint: study.paints[0], strength: least - 1 }
  expect color_on(study.paper.color, [thinner]) != study.targets()[0].color
}

// Every way to lay a pair of paints. Of those that tie in all else, the earlier one wins.
fn ways_to_lay(one: Paint, other: Paint) -> List<List<Coat>> {
  var ways = List<List<Coat>>()
  for (under, over) in [(one, other), (other, one)] {
    for first in 1..=100 {
      for second in 1..=100 {
        ways.push([Coat { paint: under, strength: first }, Coat { paint: over, strength: second }])
      }
    }

    if one == other {
      for strength in 1..=100 { ways.push([Coat { paint: one, strength }]) }
      break
    }
  }

  ways
}

test "the recipes are those that trying everything would find" {
  set_time_limit(120s)
  sheet = sheet_with("""
    target a #6b5b8a
    target b #7a8f45
    target c #00ffff
    target d black
    target e white
    target f #8fa4d0
    target g #faf5ea
    target h #fbf7e8
    """)
  (paper, owned) = (sheet.paper.color, sheet.paints[..3])
  wanted = sheet.targets().map(target => Oklab(target.color))

  // For each target, the best way to lay each pair of paints, with its distance and its cost.
  var best = List.filled(wanted.size, List<((Int, Int, Int), List<Coat>)>())
  for one in 0..3 {
    for other in one..3 {
      ways = ways_to_lay(owned[one], owned[other])
      looks = ways.map(coats => Oklab(color_on(paper, coats)))
      for at, look in wanted {
        scores = List.filled_by(ways.size, way => {
          (
            Int(looks[way].squared_distance(look)),
            ways[way].sum(coat => Int(coat.strength)),
            Int(ways[way].size),
          )
        })

        way = scores.find_min_by(score => score) else panic("there are ways")
        best[at].push((scores[way], ways[way]))
      }
    }
  }

  for at, suggestion in suggest_for(sheet) {
    few = best[at].sorted_by(((score, _)) => score)[..3]
    is_bare = Oklab(paper).squared_distance(wanted[at]) <= few[0].0.0
    expected: List<List<Coat>> = if is_bare { [[]] } else { few.map(((_, coats)) => coats) }
    expect suggestion.recipes.map(recipe => recipe.coats) == expected
    expect suggestion.recipes.map(recipe => recipe.miss) == expected.map(
      coats => difference.tenths_apart(color_on(paper, coats), sheet.targets()[at].color)
    )
  }
}

test "painting a recipe gives about the color that it promised" {
  target = "target wanted {each("#6b5b8a", "#7a8f45", "#e8a070")}"
  best = suggest_for(sheet_with(target))[0].recipes[0]
  washes = best.coats.map(coat => "wash {coat.paint.name} {coat.strength} circle 0,0 999")
  pixels = previewing.preview(sheet_with(washes.join("\n"))).painting.pixels
  average = pigment.average(pixels) else panic("the paper has pixels")
  expect difference.tenths_apart(average, best.color) <= 10
}

// One pixel has nowhere for its grains to move to, so it shows the paint without any texture.
test "any paint at full strength looks as it was written, in a swatch and in a painting" (
  one: [u8; 3],
  other: [u8; 3],
  granulation: sheet.Percent,
) {
  light = List.filled_by(3, at => max(one[at], other[at]))
  dark = List.filled_by(3, at => min(one[at], other[at]))
  (paper, levels) = each(("white", light), ("black", dark))
  study = reading.read_sheet("""
    paper 1 1 {paper}
    paint mine over-white #{codec.hex(light)} over-black #{codec.hex(dark)} granulation {granulation}
    wash mine 100 circle 0,0 99
    """)
  recorded = colors.rgb(levels[0], levels[1], levels[2])
  expect color_on(study.paper.color, [Coat { paint: study.paints[0], strength: 100 }]) == recorded
  expect previewing.preview(study).painting.pixels == [recorded]
}

test "recipes start from the ground that they're given" {
  sheet = sheet_with("target dusk #6b5b8a")
  yellow = colors.rgb(0xf9, 0xed, 0xa7)
  suggestion = suggest(yellow, sheet.paints, sheet.targets())[0]
  expect suggestion.ground == yellow
  expect suggestion.recipes[0].coats.map(coat => "{coat.paint.name} {coat.strength}")
    == ["madder 19", "lapis 44"]
  expect suggestion.recipes[0].color == colors.rgb(0x67, 0x5d, 0x74)
}
