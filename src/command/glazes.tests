// What a glaze prints and paints.
import server/scenarios
import ../helpers { cobalt, lapis, madder, malachite, sienna, weld }
import ../main { expect_recipes, painting_of, with_tool }

test "glazes save the same painting as their washes do when they're written out" with scenarios {
  set_time_limit(120s)
  glazed = """
    paper 240 160 #fbf7ec
    {lapis} granulation 60
    {madder} granulation 10
    {weld} granulation 0
    {malachite} granulation 100
    wash weld 5 to 30 rectangle 10,10 230,150
    glaze hill #7a8f45 polygon 10,150 90,60 150,110 230,150
    glaze cloud #8a5570 recipe 2 soft 12 ellipse 130,70 70 30
    wash lapis 15 stroke 9 20,130 120,124 220,132
    reserve circle 150,64 10
    """
  glazed_recipes = """
    hill #7a8f45 over #f9eb9a
      lapis 34, then weld 35: #848b46 misses by 1.8 (close)
      malachite 44, then madder 15: #73915e misses by 2.9 (close)
      weld 100, then malachite 49: #6a962d misses by 4.2 (clearly different)
      recipe 1 as painted: #8c904c misses by 2.9 (close)
    cloud #8a5570 over #e8e0a8
      madder 36, then lapis 23: #895768 misses by 1.6 (close)
      malachite 21, then madder 50: #8f5351 misses by 4.8 (clearly different)
      lapis 52, then weld 7: #576c79 misses by 9.7 (clearly different)
      recipe 2 as painted: #975f58 misses by 5.9 (clearly different)
    """
  by_hand = """
    paper 240 160 #fbf7ec
    {lapis} granulation 60
    {madder} granulation 10
    {weld} granulation 0
    {malachite} granulation 100
    wash weld 5 to 30 rectangle 10,10 230,150
    wash lapis 34 polygon 10,150 90,60 150,110 230,150
    wash weld 35 polygon 10,150 90,60 150,110 230,150
    wash malachite 21 soft 12 ellipse 130,70 70 30
    wash madder 50 soft 12 ellipse 130,70 70 30
    wash lapis 15 stroke 9 20,130 120,124 220,132
    reserve circle 150,64 10
    target hill #7a8f45 over polygon 10,150 90,60 150,110 230,150
    """
  recipes_by_hand = """
    hill #7a8f45 over #818346
      weld 2: #818343 misses by 3.5 (close)
      weld 4, then malachite 1: #7f8241 misses by 3.7 (close)
      malachite 2: #7d8245 misses by 3.8 (close)
    """
  with_tool(() => {
    expect painting_of(glazed, glazed_recipes + "\n")
      == painting_of(by_hand, recipes_by_hand + "\n")
  })
}

test "a glaze that leaves a passage as it is paints nothing, and still says how it came out"
    with scenarios {
  sheet = """
    paper 120 80 #fbf7ec
    {lapis} granulation 60
    {madder} granulation 10
    wash lapis 60 circle 0,0 999
    glaze mist #c8d4ec ellipse 60,40 40 20
    """
  printed = """
    mist #c8d4ec over #5470b9
      leave as it is: #5470b9 misses by 32.2 (clearly different)
      recipe 1 as painted: #5470b9 misses by 32.2 (clearly different)
    """
  with_tool(() => {
    expect painting_of(sheet, printed + "\n") == painting_of(sheet.cut_text("glaze").0, "")
  })
}

test "a glaze draws on the paints that she owns, wherever they're listed" with scenarios {
  expect_recipes(
    """
      paper 120 80 #fbf7ec
      {cobalt} granulation 40 unowned
      wash cobalt 25 circle 0,0 999
      glaze reed #8fb070 circle 60,40 30
      {weld} granulation 0
      {sienna} granulation 50
      """,
    """
      reed #8fb070 over #9adfe3
        weld 21, then sienna 16: #90af6f misses by 0.3 (hard to tell apart)
        sienna 22: #8daa90 misses by 5.2 (clearly different)
        weld 26, then weld 100: #99ac15 misses by 7.1 (clearly different)
        recipe 1 as painted: #91b275 misses by 0.8 (hard to tell apart)
      """,
  )
}

// The sheet is as some editors save it, with a byte-order mark and CR LF.
test "a glaze on a star neither measures nor paints its middle, which it encloses twice"
    with scenarios {
  sheet = """
    \u{feff}paper 120 80 ivory
    {lapis} granulation 60
    paint madder over-white rgb(196,42,82) over-black #1e050b granulation 10
    {weld} granulation 0
    wash weld 40 circle 60,42 9
    glaze star hsl(280,30%,40%) recipe 3 polygon 60,5 82,72 24,30 96,30 38,72
    target heart #eea86c over circle 60,42 4

    """
  expect_recipes(sheet.replace("\n", "\r\n"), """
    star #704785 over #fffff0
      madder 43, then lapis 38: #6f4881 misses by 0.8 (hard to tell apart)
      lapis 73, then weld 13: #425c8c misses by 8.6 (clearly different)
      lapis 77: #3a58ae misses by 10.5 (clearly different)
      recipe 3 as painted: #667bba misses by 14.6 (clearly different)
    heart #eea86c over #fdf196
      madder 21, then weld 5: #efa76c misses by 0.3 (hard to tell apart)
      madder 21: #efa976 misses by 1.2 (close)
      lapis 1, then madder 20: #eca977 misses by 1.2 (close)
    """)
}

test "a glaze comes out the same each time that it's run" with scenarios {
  sheet = "paper 60 40 #fbf7ec\n{lapis} granulation 60\nglaze sky #8fa4d0 circle 30,20 15\n"
  printed = """
    sky #8fa4d0 over #fbf7ec
      lapis 30: #8fa4d0 misses by 0.0 (exact)
      recipe 1 as painted: #9caed3 misses by 3.4 (close)

    """
  with_tool(() => {
    first = painting_of(sheet, printed)
    expect painting_of(sheet, printed) == first
  })
}
