// What a saved plan holds. Whether it may be saved is in folders.tests.
import server/scenarios { CommandResult, read_file, read_file_bytes, run_command }
import ../helpers { lapis, madder, malachite, weld }
import ../main { painting_of, with_tool }

// The plan has to give the same painting, and be its own plan.
fn expect_plan(sheet: Str, glazes_printed: Str, targets_printed: Str, plan: Str) {
  painting = painting_of(sheet, "{glazes_printed}\n{targets_printed}\n")
  expect read_file("out/plan.txt") == "{plan}\n"
  expect run_command("out/plan.txt again") == CommandResult { stdout: "{targets_printed}\n" }
  expect read_file_bytes("again/painting.ppm") == painting
  expect read_file("again/plan.txt") == "{plan}\n"
}

test "a plan has a glaze as a comment, and its washes under it" with scenarios {
  set_time_limit(120s)
  above = """
    // A hill at noon.
    paper 120 80 #fbf7ec
    {lapis} granulation 60
    {madder} granulation 10
    {weld} granulation 0
    {malachite} granulation 100

    wash  weld 20 circle 0,0 999
    """
  with_tool(
    () => expect_plan(
      """
        {above}
        glaze hill #7a8f45 recipe 2 soft 8 circle 60,40 30
        target shade #55663f over circle 60,40 30

        """,
      """
        hill #7a8f45 over #f9eda7
          lapis 34, then weld 39: #848b46 misses by 1.8 (close)
          malachite 46, then madder 15: #6f9164 misses by 3.7 (close)
          weld 99, then malachite 51: #66962e misses by 4.4 (clearly different)
          recipe 2 as painted: #7a9668 misses by 4.2 (clearly different)
        """,
      """
        shade #55663f over #7a9668
          lapis 25, then weld 22: #4f6740 misses by 0.9 (hard to tell apart)
          malachite 22, then madder 15: #51684c misses by 1.8 (close)
          lapis 12, then madder 12: #5e6757 misses by 3.9 (close)
        """,
      """
        {above}
        // glaze hill #7a8f45 recipe 2 soft 8 circle 60,40 30
        wash malachite 46 soft 8 circle 60,40 30
        wash madder 15 soft 8 circle 60,40 30
        target shade #55663f over circle 60,40 30
        """,
    )
  )
}

test "a plan has no wash for a passage that's left as it is" with scenarios {
  sheet = """
    paper 120 80 #fbf7ec
    {lapis} granulation 60
    wash lapis 60 circle 0,0 999
    glaze mist #c8d4ec ellipse 70,40 25 15
    target deep #3a55ad over ellipse 70,40 25 15
    """
  with_tool(() => {
    expect run_command("study.txt out") == CommandResult {}
    expect_plan(
      "{sheet}\n",
      """
        mist #c8d4ec over #5672ba
          leave as it is: #5672ba misses by 31.6 (clearly different)
          recipe 1 as painted: #5672ba misses by 31.6 (clearly different)
        """,
      """
        deep #3a55ad over #5672ba
          lapis 21: #3855ab misses by 0.5 (hard to tell apart)
        """,
      sheet.replace("glaze", "// glaze"),
    )
  })
}

test "a plan lists a paint above the first glaze that lays it" with scenarios {
  set_time_limit(120s)
  with_tool(
    () => expect_plan(
      """
        paper 120 80 #fbf7ec
        {lapis} granulation 60
        glaze dusk #6b5b8a rectangle 10,10 110,70  // the sky
        reserve circle 30,30 8
        {madder} granulation 10
        glaze plum #5a3a70 soft 6 ellipse 70,40 25 15
        target night #35305f over rectangle 10,10 110,70

        """,
      """
        dusk #6b5b8a over #fbf7ec
          lapis 40, then madder 27: #6e5993 misses by 1.8 (close)
          lapis 66: #4764b3 misses by 7.9 (clearly different)
          madder 80: #cb3c60 misses by 18.4 (clearly different)
          recipe 1 as painted: #786198 misses by 3.5 (close)
        plum #5a3a70 over #776098
          lapis 12, then madder 20: #5a3873 misses by 0.9 (hard to tell apart)
          madder 31: #6e366b misses by 4.0 (close)
          lapis 25: #49448a misses by 5.4 (clearly different)
          recipe 1 as painted: #5d3c77 misses by 1.4 (close)
        """,
      """
        night #35305f over #735b91
          madder 20, then lapis 33: #392968 misses by 2.7 (close)
          lapis 47: #2d307a misses by 4.9 (clearly different)
          madder 44: #672757 misses by 9.9 (clearly different)
        """,
      """
        paper 120 80 #fbf7ec
        {lapis} granulation 60
        {madder} granulation 10
        // glaze dusk #6b5b8a rectangle 10,10 110,70  // the sky
        wash lapis 40 rectangle 10,10 110,70
        wash madder 27 rectangle 10,10 110,70
        reserve circle 30,30 8
        // glaze plum #5a3a70 soft 6 ellipse 70,40 25 15
        wash lapis 12 soft 6 ellipse 70,40 25 15
        wash madder 20 soft 6 ellipse 70,40 25 15
        target night #35305f over rectangle 10,10 110,70
        """,
    )
  )
}
