import ./difference
import ./helpers { lapis, preview_of }
import ./previewing
import ./reading

fn report_of(entries: Str) -> Text { report(preview_of("paper 1 1 white\n{entries}").suggestions) }

// Clear gum leaves the paper white, so these misses are the targets' own distances from white.
test "every recipe shows its miss, however large or small" {
  expect report_of("""
    paint gum over-white white over-black black
    target snow white
    target soot black
    """)
    == """
      snow #ffffff
        bare paper: #ffffff misses by 0.0 (exact)
      soot #000000
        bare paper: #ffffff misses by 100.0 (clearly different)

      """
}

test "a target says so when there's nothing to mix it from" {
  expect report_of("target dusk #010a0f")
    == "dusk #010a0f\n  no recipe: you own none of the sheet's paints\n"
}

expect report_of("") == ""

expect [1, 10, 11, 40, 41].map(miss => verdict(miss))
  == ["hard to tell apart", "hard to tell apart", "close", "close", "clearly different"]

const evening: [u8] = embed "../examples/evening.txt"

// It has six owned paints, and its later recipes need the last two of them.
test "the evening example gets three recipes for each of its targets" {
  set_time_limit(120s)
  study = reading.read_sheet(evening.utf8_lossy())
  expect report(recipes.suggest(study.paper.color, study.paints, study.targets())) == """
    dusk #6b5b8a
      lapis 40, then madder 27: #6e5993 misses by 1.8 (close)
      lapis 50, then sienna 18: #5c6384 misses by 3.5 (close)
      indigo 39, then madder 19: #6c5d75 misses by 3.7 (close)
    moss #7a8f45
      lapis 34, then weld 62: #868b41 misses by 1.9 (close)
      indigo 31, then weld 46: #868a44 misses by 2.1 (close)
      malachite 38, then sienna 28: #778f61 misses by 3.4 (close)
    apricot #eea86c
      madder 19, then weld 31: #eda86d misses by 0.2 (hard to tell apart)
      weld 9, then sienna 27: #e0ad72 misses by 2.4 (close)
      sienna 31: #dda87c misses by 3.2 (close)
    turquoise #30c0d8
      malachite 29, then lapis 12: #7bb5b4 misses by 6.6 (clearly different)
      malachite 37, then indigo 6: #77b9a5 misses by 7.9 (clearly different)
      malachite 44, then madder 2: #77bea5 misses by 8.1 (clearly different)

    """
}

// Works only from the printed words, as she would, so it checks the names and colors in them too.
test "following a printed recipe gives its printed color and miss" (
  paper: [u8; 3],
  wanted: [u8; 3],
) {
  study = reading.read_sheet("""
    paper 1 1 rgb({paper[0]},{paper[1]},{paper[2]})
    {lapis}
    paint chalk over-white #fffff0 over-black #d0d0c0
    target wanted rgb({wanted[0]},{wanted[1]},{wanted[2]})
    """)
  lines = report(previewing.preview(study).suggestions).lines().map(line => Text(line))
  expect lines.size == if lines[1].starts_with("  bare paper: ") { 2 } else { 4 }
  for line in lines[1..] {
    (named, some(rest)) = line.trim().cut(':') else panic("'{line}' isn't a recipe")
    [color, "misses", "by", miss, ..] = rest.words().list() else panic("'{line}' has no miss")
    var coats = List<recipes.Coat>()
    if named != "bare paper" {
      for step in named.split_text(", then ") {
        [name, strength] = step.words().list() else panic("'{step}' isn't a wash")
        coats.push(recipes.Coat {
          paint: study.paints.first_where(paint => paint.name == name) else panic("no such paint"),
          strength: strength.to_int() else panic("no strength"),
        })
      }
    }

    expect coats.size <= 2
    made = recipes.color_on(study.paper.color, coats)
    expect colors.parse(color) == made
    expect miss == (F64(difference.tenths_apart(made, study.targets()[0].color)) / 10).to_fixed(1)
  }
}
