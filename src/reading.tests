import colors
import ./helpers { lapis, lapis_over_black, lapis_over_white, washes_in }

const start = "paper 30 20 #fdf8ee\n{lapis}\n"

// The message for a mistake on the third line, without the reminder of the line's form.
fn complaint(line: Str) -> Text {
  _ = read_sheet(start + line) catch mistake {
    expect mistake.line == 3
    return mistake.message.cut_text(" (").0
  }

  "accepted"
}

test "a sheet's entries are read in order" {
  sheet = read_sheet(start + "wash lapis 60 circle 5,-6 7\nwash lapis 0 rectangle 0,0 9,9")
  expect sheet.paper == Paper { width: 30, height: 20, color: colors.rgb(0xfd, 0xf8, 0xee) }
  expect sheet.paints == [
    Paint { name: "lapis", over_white: lapis_over_white, over_black: lapis_over_black, line: 2 },
  ]
  expect washes_in(sheet).map(wash => wash.strength) == [60, 0]
  expect washes_in(sheet)[0].shape.depth(vec2(5, -6)) == 7
}

test "each shape is read" {
  (text, depth) = each(
    ("rectangle 0,0 20,30", 10.0),
    ("circle 10,13 4", 1.0),
    ("ellipse 10,4 20 9", 3.0),
    ("polygon 0,8 90,8 0,90", 2.0),
    ("blob 10,10 50,10 30,40", 0.0),
    ("stroke 6 0,10 20,10", 3.0),
  )
  expect read_sheet(start + "reserve " + text).reserves[0].depth(vec2(10, 10)).is_near(depth, 1e-9)
}

test "comments, blank lines and other editors' habits are allowed" {
  expect read_sheet("\u{feff}// A study\r\n\r\n\tpaper  4 5\twhite // cold press\r\n").paper.height
    == 5
}

test "a mistake says what was expected, and what the line should look like" {
  expect read_sheet(start + "\nreserve circle 1,1") fails Mistake {
    line: 4,
    message: "expected a radius from 1 to 1000000, but the line ends (reserve SHAPE)",
  }
}

test "each kind of mistake is refused" {
  expect complaint("splash").starts_with("expected paper, paint, wash")
  expect complaint("paper 1 1 white") == "a sheet has only one paper"
  expect complaint("wash ochre 5 circle 1,1 1") == "no paint named 'ochre' is listed above"
  expect complaint("wash lapis 101") == "expected a strength from 0 to 100, but found '101'"
  expect complaint("wash lapis 5 star")
    == "expected rectangle, circle, ellipse, polygon, blob or stroke, but found 'star'"
  expect complaint("reserve circle 1,1 1 1") == "expected the end of the line, but found '1'"
  expect complaint("reserve blob 1,1 2,2") == "expected a point such as 120,80, but the line ends"
  expect complaint("reserve circle {each("1", "1,", "1.5,2", "1,1000001")} 1")
    .starts_with("expected a point")
  expect complaint("paint lapis") == "there's already a paint named 'lapis'"
  expect complaint("paint a\u{1b}b").starts_with("expected a printable name")
  expect complaint("paint x over-black #000") == "expected 'over-white', but found 'over-black'"
  expect complaint("paint x over-white #ffffff80").starts_with("expected a solid color")
  expect complaint("paint x over-white #808080 over-black #008100")
    == "a paint can't show more red, green or blue over black than over white"
}

test "a sheet needs a paper of a size that can be painted" {
  text = each("", "// nothing", "reserve circle 1,1 1", "paper 0 5 white", "paper 5 6001 white")
  expect read_sheet(text) fails Mistake { line: 1, .. }
}

test "a paper's tooth and a paint's granulation are read" {
  sheet =
    read_sheet("paper 9 9 white tooth 7\npaint x over-white red over-black black granulation 85")
  expect sheet.paper.tooth == 7 and sheet.paints[0].granulation == 85
  expect complaint("paint x over-white red over-black black granulation 101")
    == "expected a number from 0 to 100, but found '101'"
}

test "targets and unowned paints are read" {
  sheet = read_sheet(start + "paint x over-white red over-black black unowned\ntarget dusk #010203")
  expect sheet.paints.map(paint => paint.is_owned) == [true, false]
  expect sheet.targets() == [Target { name: "dusk", color: colors.rgb(1, 2, 3) }]
  expect complaint("paint x over-white red over-black black unownd")
    == "expected the end of the line, but found 'unownd'"
}

type Line =
  | paint(Bool)
  | wash(u8, sheet.Percent, sheet.Percent, u8)
  | reserve(i8, i8)
  | target(u8)
  | passage(i8)
  | glaze(sheet.RecipeNumber?, u8)
  | comment

// The claims start from a Sheet, so they'd all still hold if reading dropped or changed an entry.
test "every entry is kept as it was written, in any order and number" (lines: List<Line>) {
  var text = Text(start), expected = read_sheet(start)
  for at, line in lines {
    match line {
      :paint(is_owned) => {
        text.add(
          "paint p{at} over-white #f0e0d0 over-black #102030 {if is_owned { "" } else { "unowned" }}"
        )
        (over_white, over_black) = (colors.rgb(0xf0, 0xe0, 0xd0), colors.rgb(0x10, 0x20, 0x30))
        expected.paints.push(Paint {
          name: "p{at}",
          over_white,
          over_black,
          is_owned,
          line: at + 3,
        })
      }
      :wash(which, strength, bottom_strength, softness) => {
        paint = expected.paints[Int(which) % expected.paints.size]
        soft = if softness == 0 { "" } else { "soft {softness}" }
        text.add("wash {paint.name} {strength} to {bottom_strength} {soft} circle 1,2 3")
        shape = shapes.ellipse(vec2(1, 2), vec2(3, 3))
        expected.steps.push(:wash(Wash { paint, strength, bottom_strength, softness, shape }))
      }
      :reserve(x, y) => {
        text.add("reserve ellipse {x},{y} 4 5")
        expected.reserves.push(shapes.ellipse(vec2(F64(x), F64(y)), vec2(4, 5)))
      }
      :target(red) => {
        text.add("target same rgb({red},1,2)")
        expected.steps.push(:target(Target { name: "same", color: colors.rgb(red, 1, 2) }))
      }
      :passage(x) => {
        text.add("target same #010203 over circle {x},2 3")
        passage = Passage { shape: shapes.ellipse(vec2(F64(x), 2), vec2(3, 3)), line: at + 3 }
        expected.steps.push(:target(Target { name: "same", color: colors.rgb(1, 2, 3), passage }))
      }
      :glaze(recipe, softness) => {
        chosen = recipe.map(number => "recipe {number}") else ""
        soft = if softness == 0 { "" } else { "soft {softness}" }
        text.add("glaze same #010203 {chosen} {soft} circle 1,2 3")
        glaze = Glaze { recipe: recipe else 1, softness, wording: "{soft} circle 1,2 3".trim() }
        passage = Passage { shape: shapes.ellipse(vec2(1, 2), vec2(3, 3)), line: at + 3, glaze }
        expected.steps.push(:target(Target { name: "same", color: colors.rgb(1, 2, 3), passage }))
      }
      :comment => text.add("// reserve circle 1,1 1")
    }

    text.add("\n")
  }

  expect read_sheet(text) == expected
}

test "granulation and ownership can both be given" {
  paint =
    read_sheet(start + "paint x over-white red over-black black granulation 40 unowned").paints[1]
  expect paint.granulation == 40 and not paint.is_owned
}

test "a comment doesn't swallow the entries after a lone carriage return" {
  expect read_sheet("paper 9 9 white // cold press\rreserve circle 4,4 2\r") fails Mistake {
    line: 1,
    ..,
  }
}

// These are all of Unicode's other line breaks. Some editors write one for Shift-Return.
test "an entry that an editor shows on its own line is never silently dropped" {
  line_break = each("\r", "\u{b}", "\u{c}", "\u{85}", "\u{2028}", "\u{2029}")
  above = each("// the moon", "target a red // a wish", "target a red")
  expect complaint("{above}{line_break}reserve circle 4,4 2\n")
    == "this line holds an unusual line break; retype it with Return"
}

expect read_sheet("paper 4 5 white // converted twice\r\r\n\u{c}\n").paper.height == 5

// Each place for a number in a color, and the most that it may be. The least is 0.
table Slot         | form: Str              | most: Int {
  red              | "rgb(_,2,3)"           | 255
  green            | "RGB(1,_,3)"           | 255
  blue             | "rgba(1%,2,_,1)"       | 255
  red_share        | "rgba(_%,2%,3%)"       | 100
  green_share      | "rgb(1,_%,3)"          | 100
  blue_share       | "Rgb(1%,2%,_%,100%)"   | 100
  saturation       | "hsl(400,_%,50%)"      | 100
  lightness        | "HSLA(-9deg,50%,_%,1)" | 100
  plain_saturation | "hsla(9,_,50)"         | 100
  plain_lightness  | "hsl(9,50,_)"          | 100
}

fn expect_read_only_if(is_right: Bool, color: Str) {
  (before, entry) = each(
    ("// a study", "paper 9 9 {color}"),
    ("paper 9 9 white", "paint x over-white {color} over-black black"),
    ("paper 9 9 white", "paint x over-white white over-black {color}"),
    ("paper 9 9 white", "target a {color}"),
  )
  if is_right {
    expect read_sheet("{before}\n{entry}") succeeds
  } else {
    expect read_sheet("{before}\n{entry}") fails Mistake { line: 2, .. }
  }
}

test "a color is read only if each of its numbers is in range" (slot: Slot, drawn: i16) {
  tenths = each(Int(drawn), -1, 0, 10 * slot.most, 10 * slot.most + 1)
  number = each("{F64(tenths) / 10}", "{tenths}e-1")
  expect_read_only_if(0 <= tenths <= 10 * slot.most, slot.form.replace("_", number))
}

// Less than that isn't solid, and more is out of range.
test "an opacity has to be just 1, or 100%" (drawn: i16) {
  hundredths = each(Int(drawn), 99, 100, 101)
  opacity = each("{F64(hundredths) / 100}", "{hundredths}%")
  color = each("rgba(1,2,3,{opacity})", "rgb(1,2,3,{opacity})", "hsla(1,2%,3%,{opacity})")
  expect_read_only_if(hundredths == 100, color)
}

test "a hue may be any angle" (hue: i32) {
  expect_read_only_if(true, "hsl({hue}{each("", "deg", "grad", "rad", "turn")},50%,50%)")
}

test "a number that's out of range is named, along with its range" {
  expect complaint("target a rgb(300,42,82)")
    == "expected a number from 0 to 255 in 'rgb(300,42,82)', but found '300'"
  expect complaint("target a hsl(300,42%,820%)")
    == "expected a percentage from 0 to 100 in 'hsl(300,42%,820%)', but found '820%'"
}

// Their ranges aren't checked, so they mustn't start to be read unnoticed.
test "a color's other forms can't be written as one word" {
  function = each("hwb(", "lab(", "lch(", "oklab(", "oklch(", "color(srgb,")
  numbers = each("300,0,0", "300,0%,0%", "300+0+0", "300%0%0%")
  expect complaint("target a {function}{numbers})").starts_with("expected a solid color")
}

test "a target's passage needs both `over` and a shape" {
  expect complaint("target a red circle 1,1 1")
    == "expected the end of the line, but found 'circle'"
  expect complaint("target a red over").ends_with("or stroke, but the line ends")
}

test "a glaze's recipe is 1, 2 or 3, and comes before its softness" {
  number = each(0, 4)
  expect complaint("glaze a red recipe {number} circle 1,1 1")
    == "expected a number from 1 to 3, but found '{number}'"
  expect complaint("glaze a red soft 2 recipe 1 circle 1,1 1").ends_with("but found 'recipe'")
}
