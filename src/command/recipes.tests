// The recipes that a run prints, for bare paper and for passages.
import server/scenarios { CommandResult, read_file, run_command, write_file }
import ../helpers { cobalt, ink, lapis, madder, sienna, weld }
import ../main { expect_recipes, with_tool }

test "recipes are printed, and saved as swatches" with scenarios {
  with_tool(() => {
    write_file(
      "study.txt",
      """
        paper 1 1 white
        {lapis} unowned
        paint gum over-white white over-black black
        target soot black
        """,
    )
    expect run_command("study.txt out") == CommandResult {
      stdout: "soot #000000\n  bare paper: #ffffff misses by 100.0 (clearly different)\n",
    }

    expect (read_file("out/swatches.svg") else "").contains("misses by 100.0")
  })
}

test "one wash is enough for its own color, and none for the paper's" with scenarios {
  expect_recipes(
    """
      paper 20 20 #fbf7ec
      {lapis} granulation 60
      {madder} granulation 10
      {sienna} granulation 50
      target sky #8fa4d0
      target margin #fbf7ec
      target snow #ffffff
      """,
    """
      sky #8fa4d0
        lapis 30: #8fa4d0 misses by 0.0 (exact)
        lapis 29, then madder 1: #91a4cf misses by 0.3 (hard to tell apart)
        lapis 29, then sienna 1: #91a4cd misses by 0.5 (hard to tell apart)
      margin #fbf7ec
        bare paper: #fbf7ec misses by 0.0 (exact)
      snow #ffffff
        bare paper: #fbf7ec misses by 2.9 (close)
      """,
  )
}

test "lapis at 30 and at 34 make different colors, alone or under weld" with scenarios {
  expect_recipes(
    """
      paper 60 40 #fbf7ec
      {lapis} granulation 60
      {weld} granulation 0
      target olive #868b41
      target lichen #909242
      target sky #849bcd
      target haze #8fa4d0
      """,
    """
      olive #868b41
        lapis 34, then weld 62: #868b41 misses by 0.0 (exact)
        weld 99, then weld 100: #eca409 misses by 18.2 (clearly different)
        lapis 38: #7b93c9 misses by 18.5 (clearly different)
      lichen #909242
        lapis 30, then weld 62: #909242 misses by 0.0 (exact)
        weld 99, then weld 100: #eca409 misses by 15.8 (clearly different)
        lapis 33: #879ecd misses by 18.3 (clearly different)
      sky #849bcd
        lapis 34: #849bcd misses by 0.0 (exact)
        lapis 34, then weld 1: #849bc9 misses by 0.7 (hard to tell apart)
        weld 99, then weld 100: #eca409 misses by 25.1 (clearly different)
      haze #8fa4d0
        lapis 30: #8fa4d0 misses by 0.0 (exact)
        lapis 30, then weld 1: #8fa4cc misses by 0.7 (hard to tell apart)
        weld 99, then weld 100: #eca409 misses by 23.4 (clearly different)
      """,
  )
}

test "a paint is only laid twice where once won't do" with scenarios {
  expect_recipes(
    """
      paper 20 20 #fbf7ec
      {sienna} granulation 50
      {weld} granulation 0 unowned
      target apricot #eea86c
      target soot #000000
      """,
    """
      apricot #eea86c
        sienna 31: #dda87c misses by 3.2 (close)
      soot #000000
        sienna 100, then sienna 100: #701706 misses by 38.0 (clearly different)
      """,
  )
}

test "the paper is left bare where the faintest wash would be too dark" with scenarios {
  expect_recipes(
    """
      paper 20 20 #ffffff
      {ink} granulation 0
      target glare #ffffff
      target mist #fafafa
      target pewter #909090
      """,
    """
      glare #ffffff
        bare paper: #ffffff misses by 0.0 (exact)
      mist #fafafa
        bare paper: #ffffff misses by 1.5 (close)
      pewter #909090
        ink 14: #8f8f8f misses by 0.4 (hard to tell apart)
      """,
  )
}

test "with no paint of her own, even the paper's color has no recipe" with scenarios {
  expect_recipes(
    """
      paper 60 40 #fbf7ec
      {cobalt} granulation 40 unowned
      wash cobalt 30 circle 30,20 15
      target margin #fbf7ec
      target pool #30c0d8 over circle 30,20 8
      """,
    """
      margin #fbf7ec
        no recipe: you own none of the sheet's paints
      pool #30c0d8 over #9ee0e3
        no recipe: you own none of the sheet's paints
      """,
  )
}

test "a passage's ground has just the washes above it, and a plain target's has none"
    with scenarios {
  expect_recipes(
    """
      paper 120 80 #fbf7ec
      {lapis} granulation 60
      {madder} granulation 10
      {weld} granulation 0
      target before #6b5b8a over rectangle 20,20 100,60
      wash weld 20 circle 0,0 999
      target after #6b5b8a over rectangle 20,20 100,60
      target plain #6b5b8a
      wash madder 40 circle 60,40 30
      """,
    """
      before #6b5b8a over #fbf7ec
        lapis 40, then madder 27: #6e5993 misses by 1.8 (close)
        lapis 63, then weld 14: #4e668d misses by 5.0 (clearly different)
        lapis 66: #4764b3 misses by 7.9 (clearly different)
      after #6b5b8a over #f9eda7
        madder 19, then lapis 44: #675d74 misses by 3.9 (close)
        lapis 61: #4d6684 misses by 5.5 (clearly different)
        lapis 61, then weld 1: #4e6682 misses by 5.5 (clearly different)
      plain #6b5b8a
        lapis 40, then madder 27: #6e5993 misses by 1.8 (close)
        lapis 63, then weld 14: #4e668d misses by 5.0 (clearly different)
        lapis 66: #4764b3 misses by 7.9 (clearly different)
      """,
  )
}

test "a ground is averaged as light, without what's reserved or off the paper" with scenarios {
  expect_recipes(
    """
      paper 100 40 #ffffff
      {ink} granulation 0
      wash ink 100 rectangle -50,-50 50,90
      target half #808080 over rectangle -20,10 100,30
      target moon #f0f0f0 over circle 25,20 14
      reserve circle 25,20 8
      """,
    """
      half #808080 over #c5c5c5
        ink 10: #828282 misses by 0.7 (hard to tell apart)
      moon #f0f0f0 over #101010
        leave as it is: #101010 misses by 78.3 (clearly different)
      """,
  )
}
