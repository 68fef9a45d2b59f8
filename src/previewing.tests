import colors { Color }
import ./difference
import ./helpers { cobalt, lapis, preview_of, weld }
import ./pigment
import ./report

const palette = """
  paper 24 16 #fbf7ec
  {lapis} granulation 60
  {weld}
  """

fn previewed(entries: Str) -> Preview { preview_of("{palette}\n{entries}") }

test "a target over a passage paints nothing, and doesn't change the washes below it" {
  (above, below) = ("wash weld 40 circle 9,9 7", "wash lapis 30 circle 14,8 7")
  expect previewed("{above}\ntarget a teal over circle 9,9 9\n{below}").painting.pixels
    == previewed("{above}\n{below}").painting.pixels
}

test "a passage that's still bare has the paper's recipes, in a passage's words" {
  expect report.report(previewed("target a white over circle 9,9 9\ntarget b white").suggestions)
    == """
      a #ffffff over #fbf7ec
        leave as it is: #fbf7ec misses by 2.9 (close)
      b #ffffff
        bare paper: #fbf7ec misses by 2.9 (close)

      """
}

test "with no paint of her own, a target over a passage has no recipe, and isn't a mistake" {
  expect report.report(preview_of("paper 1 1 white\ntarget a red over circle 0,0 9").suggestions)
    == "a #ff0000 over #ffffff\n  {report.no_recipe}\n"
}

// As a reserve, this stroke would be widened, and would cover the rows on both sides of it.
test "a stroke isn't widened for a passage, though the reserve that's taken from it is" {
  expect previewed("target a red over stroke 1 2,8 20,8") fails Mistake { line: 4, .. }
  expect previewed(
    "target a red over rectangle 4,7 18,9\nreserve stroke 1 2,8 20,8"
  ) fails Mistake { line: 4, .. }
  expect previewed("target a red over stroke 2 2,8 20,8") succeeds
}

test "a glaze is a mistake if she owns no paint, or if a passage is best left as it is" {
  expect preview_of("""
    paper 1 1 white
    {cobalt} unowned
    glaze a #1fa8d8 circle 0,0 9
    """) fails Mistake { line: 3, message: "no recipe: you own none of the sheet's paints" }
  number = each(2, 3)
  expect previewed("glaze a white recipe {number} circle 9,9 9") fails Mistake {
    line: 4,
    message: "there's no recipe {number}: the only one is 'leave as it is'",
  }
}

test "a mistake in how a line is written comes first, and otherwise the earliest" {
  (empty, unlisted) = ("glaze a red circle 99,99 1", "glaze b white recipe 2 circle 9,9 9")
  both = each("{empty}\n{unlisted}", "{unlisted}\n{empty}")
  expect previewed(both) fails Mistake { line: 4, .. }
  expect previewed("{both}\nwash ochre 5 circle 1,1 1") fails Mistake { line: 6, .. }
}

test "a glaze that lays nothing doesn't change how the washes below it wander" {
  below = "wash lapis 30 circle 14,8 7"
  expect previewed("glaze a white circle 9,9 9\n{below}").painting.pixels
    == previewed(below).painting.pixels
}

// Its pixels are easy to list, and it always has some that are on the paper and not reserved.
data Patch { left: u8, top: u8, width: u8, height: u8 }

fn Patch.corners(self) -> (Int, Int, Int, Int) {
  (left, top) = (Int(@left) % 20, Int(@top) % 14)
  (left, top, left + 3 + Int(@width) % 24, top + 1 + Int(@height) % 16)
}

fn Patch.text(self) -> Text {
  (left, top, right, bottom) = @corners()
  "rectangle {left},{top} {right},{bottom}"
}

const bare_stripe = "reserve rectangle 10,0 12,16"

// The patch's average, in the painting that these entries would save.
fn Patch.average_in(self, entries: Str) -> Color {
  pixels = previewed("{entries}\n{bare_stripe}").painting.pixels
  (left, top, right, bottom) = @corners()
  var samples = List<Color>()
  for y in top..min(bottom, 16) {
    for x in left..min(right, 24) {
      if x != 10 and x != 11 { samples.push(pixels[24 * y + x]) }
    }
  }

  pigment.average(samples) else panic("a patch has pixels")
}

type Entry =
  | wash(Bool, sheet.Percent, Patch)
  | target([u8; 3], Patch?)
  | glaze([u8; 3], sheet.RecipeNumber, u8, Patch)

// She does each step by hand: she saves the painting so far, measures the patch, asks for recipes
// on a paper of that color, and copies out the one that she chose.
test "any sheet comes out as it would with its glazes worked out by hand" (entries: [Entry; 4]) {
  set_time_limit(120s)
  paints = reading.read_sheet(palette).paints
  var text = "", by_hand = "", expected = List<(Color, List<recipes.Recipe>, (Int, Color, Int)?)>()
  for entry in entries {
    (levels, patch) = match entry {
      :wash(is_blue, strength, area) => {
        wash = "wash {if is_blue { "lapis" } else { "weld" }} {strength} {area.text()}\n"
        text.add(wash)
        by_hand.add(wash)
        continue
      }
      :target(levels, area) => (levels, area)
      :glaze(levels, _, _, area) => (levels, some(area))
    }

    color = colors.rgb(levels[0], levels[1], levels[2])
    ground = patch.map(area => area.average_in(by_hand)) else colors.rgb(0xfb, 0xf7, 0xec)
    listed = recipes.suggest(ground, paints, [Target { name: "a", color }])[0].recipes
    :glaze(_, drawn, softness, area) = entry else {
      over = patch.map(area => "over {area.text()}") else ""
      text.add("target a {report.hex(color)} {over}\n")
      expected.push((ground, listed, none))
      continue
    }

    recipe = min(drawn, listed.size)
    rest = "{if softness == 0 { "" } else { "soft {softness}" }} {area.text()}\n"
    text.add("glaze a {report.hex(color)} recipe {recipe} {rest}")
    for coat in listed[recipe - 1].coats {
      by_hand.add("wash {coat.paint.name} {coat.strength} {rest}")
    }

    real = area.average_in(by_hand)
    miss = difference.tenths_apart(real, color)
    expected.push((ground, listed, (recipe, real, miss)))
  }

  found = previewed(text + bare_stripe)
  expect expected == found.suggestions.map(one => {
    painted = one.as_painted.map(last => (Int(last.recipe), last.color, Int(last.miss)))
    (one.ground, one.recipes, painted)
  })

  expect found.painting.ppm() == previewed(by_hand + bare_stripe).painting.ppm()
  for row in found.painting.pixels.chunks(24) {
    expect row[10] == found.painting.paper.color and row[11] == found.painting.paper.color
  }
}
