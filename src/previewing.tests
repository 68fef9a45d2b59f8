import ./helpers { preview_of }
import ./report

const palette = """
  paper 24 16 #fbf7ec
  paint lapis over-white #2440a8 over-black #0a1238 granulation 60
  paint weld over-white #f7cf27 over-black #3a3008
  """

fn previewed(entries: Str) -> Preview { preview_of("{palette}\n{entries}") }

test "a target over a passage paints nothing, and doesn't change the washes below it" {
  (above, below) = ("wash weld 40 circle 9,9 7", "wash lapis 30 circle 14,8 7")
  expect previewed("{above}\ntarget a teal over circle 9,9 9\n{below}").painting.pixels
    == previewed("{above}\n{below}").painting.pixels
}

test "a passage that's still bare has the paper's recipes, in a passage's words" {
  expect report.report(previewed("target a white over circle 9,9 9\ntarget b white").suggestions)
    == """
      a #ffffff over #fbf7ec
        leave as it is: #fbf7ec misses by 2.9 (close)
      b #ffffff
        bare paper: #fbf7ec misses by 2.9 (close)

      """
}

test "with no paint of her own, a target over a passage has no recipe, and isn't a mistake" {
  expect report.report(preview_of("paper 1 1 white\ntarget a red over circle 0,0 9").suggestions)
    == "a #ff0000 over #ffffff\n  {report.no_recipe}\n"
}

// As a reserve, this stroke would be widened, and would cover the rows on both sides of it.
test "a stroke isn't widened for a passage, though the reserve that's taken from it is" {
  expect previewed("target a red over stroke 1 2,8 20,8") fails Mistake { line: 4, .. }
  expect previewed(
    "target a red over rectangle 4,7 18,9\nreserve stroke 1 2,8 20,8"
  ) fails Mistake { line: 4, .. }
  expect previewed("target a red over stroke 2 2,8 20,8") succeeds
}

test "a glaze is a mistake if she owns no paint, or if a passage is best left as it is" {
  expect preview_of("""
    paper 1 1 white
    paint cobalt over-white #1fa8d8 over-black #0b3448 unowned
    glaze a #1fa8d8 circle 0,0 9
    """) fails Mistake { line: 3, message: "no recipe: you own none of the sheet's paints" }
  number = each(2, 3)
  expect previewed("glaze a white recipe {number} circle 9,9 9") fails Mistake {
    line: 4,
    message: "there's no recipe {number}: the only one is 'leave as it is'",
  }
}

test "a mistake in how a line is written comes first, and otherwise the earliest" {
  (empty, unlisted) = ("glaze a red circle 99,99 1", "glaze b white recipe 2 circle 9,9 9")
  both = each("{empty}\n{unlisted}", "{unlisted}\n{empty}")
  expect previewed(both) fails Mistake { line: 4, .. }
  expect previewed("{both}\nwash ochre 5 circle 1,1 1") fails Mistake { line: 6, .. }
}

test "a glaze that lays nothing doesn't change how the washes below it wander" {
  below = "wash lapis 30 circle 14,8 7"
  expect previewed("glaze a white circle 9,9 9\n{below}").painting.pixels
    == previewed(below).painting.pixels
}
