import ./helpers { ink, lapis, madder, preview_of, sienna, weld }

fn plan_of(text: Str) -> Text { plan(text, preview_of(text).suggestions) }

test "her lines are kept as she wrote them, and each ends with LF" {
  lines = ["\u{feff}// A study", "", "\tpaper  4 5\twhite // cold press ", " ", "target a  red"]
  ending = each("\n", "\r\n", "\r\r\n")
  expect plan_of(lines.join(ending) + each("", "\r", ending)) == lines.join("\n") + "\n"
}

expect plan_of("paper 4 5 white\n\n\n") == "paper 4 5 white\n\n\n"

// On this paper, `ink 14` is the only recipe for #909090.
const inked = "paper 8 8 white\n{ink}\n"

fn expect_plan(sheet: Str, expected: Str) {
  expect plan_of(sheet) == expected
  expect preview_of(expected).painting.ppm() == preview_of(sheet).painting.ppm()
  expect plan_of(expected) == expected
}

test "a glaze's washes have her own words, with single spaces and no comment" {
  glaze = " \tglaze  soft #909090\trecipe 1  soft 02   polygon +0,0  008,0\t-0,8// soft 9 "
  expect_plan(inked + glaze, "{inked}// {glaze}\nwash ink 14 soft 02 polygon +0,0 008,0 -0,8\n")
}

test "a glaze that's already a comment stays one" {
  sheet = "{inked}// glaze a #909090 circle 4,4 3\n"
  expect_plan(sheet, sheet)
}

test "a page break before a glaze stays outside its comment, where it would be a mistake" {
  breaks = each("\u{c}", "\r", " \r\t\u{c}")
  glaze = "  glaze a #909090 circle 4,4 3 \u{c}"
  expect_plan(inked + breaks + glaze, "{inked}{breaks}// {glaze}\nwash ink 14 circle 4,4 3\n")
}

test "paints move up in the order that they're listed, to the first glaze that lays them" {
  expect_plan(
    """
      paper 8 8 #fbf7ec
      glaze glare white circle 4,4 9
      // Dusk.
      glaze dusk #6b5b8a circle 4,4 9
      glaze plum #5a3a70 circle 4,4 9
      // Reds.
       paint  madder over-white #c42a52 over-black #1e050b // from roots
      {weld}
      {lapis}
      """,
    """
      paper 8 8 #fbf7ec
      // glaze glare white circle 4,4 9
      // Dusk.
       paint  madder over-white #c42a52 over-black #1e050b // from roots
      {lapis}
      // glaze dusk #6b5b8a circle 4,4 9
      wash lapis 40 circle 4,4 9
      wash madder 27 circle 4,4 9
      // glaze plum #5a3a70 circle 4,4 9
      wash madder 19 circle 4,4 9
      wash lapis 7 circle 4,4 9
      // Reds.
      {weld}

      """,
  )
}

test "a paint that a glaze lays twice moves once" {
  paper = "paper 8 8 #fbf7ec\n"
  (glaze, wash) = ("glaze soot black circle 4,4 9\n", "wash sienna 100 circle 4,4 9\n")
  expect_plan("{paper}{glaze}{sienna}\n", "{paper}{sienna}\n// {glaze}{wash}{wash}")
}

table Indent | text: Str {
  flush      | ""
  spaced     | " \t"
  new_page   | "\u{c} "
  returned   | "\r"
}

table Ending | comment: Str | line_break: Str {
  bare       | ""           | "\n"
  noted      | "// a note " | "\r\n"
  converted  | " "          | "\r\r\n"
}

table Area | text: Str {
  circle   | "circle  8,6 5"
  ribbon   | "soft 03\tstroke 5 1,1 +8,9 15,2"
  blob     | "soft 2 blob 2,2 14,3 8,11"
  corner   | "rectangle -9,-9 7,7"
}

// The paints are named for keywords, to see that the plan isn't confused by them.
const palette: List<Text> = [
  lapis.replace("lapis", "soft") + " granulation 60",
  madder.replace("madder", " glaze"),
  weld.replace("weld", "to"),
]

type Entry = paint | wash(Area) | glaze([u8; 3], Area) | reserve | blank

// Her lines, without their line breaks. Paints that she hasn't listed by the end come last.
fn sheet_lines(entries: [(Indent, Entry, Ending)]) -> List<Text> {
  var lines: List<Text> = ["paper 16 12 ivory"], listed = 0
  for (indent, entry, ending) in entries {
    words = match entry {
      :paint if listed < palette.size => {
        listed += 1
        palette[listed - 1]
      }
      :wash(area) if listed > 0 => "wash soft 30 to 5 {area.text}"
      :glaze([red, green, blue], area) => "glaze soft rgb({red},{green},{blue}) {area.text}"
      :reserve => "reserve circle 8,6 2"
      else => ""
    }

    // A CR that has nothing after it would be part of the line's ending.
    lines.push("{indent.text}{words}{ending.comment}".trim_end_chars("\r"))
  }

  lines + palette[listed..]
}

// She writes the plan by hand, from the top, cutting out each paint that has to move up.
fn plan_by_hand(lines: [Text], suggestions: [Suggestion]) -> Text {
  var below = copy lines, written = "", glaze_count = 0
  while not below.is_empty() {
    line = below.remove(0)
    words = line.cut_text("//").0.words().list()
    if words.first() != "glaze" {
      written.add("{line}\n")
      continue
    }

    coats = suggestions[glaze_count].recipes[0].coats
    glaze_count += 1
    for lower in copy below {
      if lower.words().list() is ["paint", name, ..]
          and coats.any(coat => coat.paint.name == name) {
        written.add("{lower}\n")
        below.retain(other => other != lower)
      }
    }

    start = if line[0] is '\r' | '\u{c}' { 1 } else { 0 }
    written.add("{line[..start]}// {line[start..]}\n")
    for coat in coats {
      written.add("wash {coat.paint.name} {coat.strength} {words[3..].join(" ")}\n")
    }
  }

  written
}

test "any sheet's plan is the one that she'd write, and gives the same painting" (
  entries: [(Indent, Entry, Ending); 6],
) {
  set_time_limit(120s)
  lines = sheet_lines(entries)
  var sheet = ""
  for at, line in lines {
    sheet.add(line + (entries.get(at - 1).map(entry => entry.2.line_break) else "\n"))
  }

  preview = preview_of(sheet)
  written = plan(sheet, preview.suggestions)
  expect written == plan_by_hand(lines, preview.suggestions)

  again = preview_of(written)
  expect again.painting.ppm() == preview.painting.ppm()
  expect plan(written, again.suggestions) == written
}
