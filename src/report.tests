import ./reading

fn report_of(entries: Str) -> Text {
  report(recipes.suggest(reading.read_sheet("paper 1 1 white\n{entries}")))
}

// Clear gum leaves the paper white, so these misses are the targets' own distances from white.
test "every recipe shows its miss, however large or small" {
  expect report_of("""
    paint gum over-white white over-black black
    target snow white
    target soot black
    """)
    == """
      snow #ffffff
        gum 1, then gum 1: #ffffff misses by 0.0 (exact)
      soot #000000
        gum 1, then gum 1: #ffffff misses by 100.0 (clearly different)

      """
}

test "a target says so when there's nothing to mix it from" {
  expect report_of("target dusk #010a0f")
    == "dusk #010a0f\n  no recipe: you own none of the sheet's paints\n"
}

expect report_of("") == ""

expect [1, 10, 11, 40, 41].map(miss => verdict(miss))
  == ["hard to tell apart", "hard to tell apart", "close", "close", "clearly different"]
