import ./helpers { preview_of }

fn plan_of(text: Str) -> Text { plan(text, preview_of(text).suggestions) }

test "her lines are kept as she wrote them, and each ends with LF" {
  lines = ["\u{feff}// A study", "", "\tpaper  4 5\twhite // cold press ", " ", "target a  red"]
  ending = each("\n", "\r\n", "\r\r\n")
  expect plan_of(lines.join(ending) + each("", "\r", ending)) == lines.join("\n") + "\n"
}

expect plan_of("paper 4 5 white\n\n\n") == "paper 4 5 white\n\n\n"

// On this paper, `ink 14` is the only recipe for #909090.
const inked = "paper 8 8 white\npaint ink over-white #101010 over-black #101010\n"

fn expect_plan(sheet: Str, expected: Str) {
  expect plan_of(sheet) == expected
  expect preview_of(expected).painting.ppm() == preview_of(sheet).painting.ppm()
  expect plan_of(expected) == expected
}

test "a glaze's washes have her own words, with single spaces and no comment" {
  glaze = " \tglaze  soft #909090\trecipe 1  soft 02   polygon +0,0  008,0\t-0,8// soft 9 "
  expect_plan(inked + glaze, "{inked}// {glaze}\nwash ink 14 soft 02 polygon +0,0 008,0 -0,8\n")
}

test "a glaze that's already a comment stays one" {
  sheet = "{inked}// glaze a #909090 circle 4,4 3\n"
  expect_plan(sheet, sheet)
}

test "a page break before a glaze stays outside its comment, where it would be a mistake" {
  breaks = each("\u{c}", "\r", " \r\t\u{c}")
  glaze = "  glaze a #909090 circle 4,4 3 \u{c}"
  expect_plan(inked + breaks + glaze, "{inked}{breaks}// {glaze}\nwash ink 14 circle 4,4 3\n")
}

test "paints move up in the order that they're listed, to the first glaze that lays them" {
  expect_plan(
    """
      paper 8 8 #fbf7ec
      glaze glare white circle 4,4 9
      // Dusk.
      glaze dusk #6b5b8a circle 4,4 9
      glaze plum #5a3a70 circle 4,4 9
      // Reds.
       paint  madder over-white #c42a52 over-black #1e050b // from roots
      paint weld over-white #f7cf27 over-black #3a3008
      paint lapis over-white #2440a8 over-black #0a1238
      """,
    """
      paper 8 8 #fbf7ec
      // glaze glare white circle 4,4 9
      // Dusk.
       paint  madder over-white #c42a52 over-black #1e050b // from roots
      paint lapis over-white #2440a8 over-black #0a1238
      // glaze dusk #6b5b8a circle 4,4 9
      wash lapis 40 circle 4,4 9
      wash madder 27 circle 4,4 9
      // glaze plum #5a3a70 circle 4,4 9
      wash madder 19 circle 4,4 9
      wash lapis 7 circle 4,4 9
      // Reds.
      paint weld over-white #f7cf27 over-black #3a3008

      """,
  )
}

test "a paint that a glaze lays twice moves once" {
  (paper, sienna) = ("paper 8 8 #fbf7ec\n", "paint sienna over-white #a8481c over-black #2a1006\n")
  (glaze, wash) = ("glaze soot black circle 4,4 9\n", "wash sienna 100 circle 4,4 9\n")
  expect_plan(paper + glaze + sienna, "{paper}{sienna}// {glaze}{wash}{wash}")
}
