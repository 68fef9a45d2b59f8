// These tests run the real main on a simulated machine.
import file_details
import sim
import server/scenarios {
  CommandResult, main_host, read_file, read_file_bytes, remove_file, run_command, write_file,
}

const study = """
  paper 2 1 #fdf8ee
  paint chalk over-white #808080 over-black #808080
  wash chalk 0 circle 1,1 5
  reserve rectangle 0,0 1,1
  """

fn with_tool(scene: fn()) {
  scenarios.run(main, autostart: false, files: [("study.txt", study)], scene)
}

fn refusal(exit_code: u8, message: Str) -> CommandResult {
  CommandResult { exit_code, stderr: "watercolor: {message}\n" }
}

test "the painting is saved in a new folder" with scenarios {
  with_tool(() => {
    expect run_command("study.txt new/out") == CommandResult {}
    pixels: List<u8> = [0xfd, 0xf8, 0xee, 0xfd, 0xf8, 0xee]
    expect read_file_bytes("new/out/painting.ppm") == concat(["P6\n2 1\n255\n", pixels])
  })
}

test "a mistake is reported with its line, and the last painting is kept" with scenarios {
  with_tool(() => {
    write_file("out/painting.ppm", "yesterday's")
    write_file("study.txt", study + "\nreserve circle 1,1 1 1")
    expect run_command("study.txt out")
      == refusal(1, "line 5: expected the end of the line, but found '1' (reserve SHAPE)")
    expect read_file("out/painting.ppm") == "yesterday's"
  })
}

test "the sheet is never overwritten" with scenarios {
  with_tool(() => {
    path = "out/{each("painting.ppm", "swatches.svg")}"
    write_file(path, study)
    expect run_command("{path} ./out") == refusal(2, "a picture would overwrite the sheet")
    expect read_file(path) == study
  })
}

test "files and arguments that can't be used are refused" with scenarios {
  with_tool(() => {
    expect run_command("x out") == refusal(2, "\"x\": no such file or folder")
    expect run_command("study.txt study.txt").exit_code == 2
    expect run_command("study.txt").exit_code == 2
    expect run_command("--help").stdout.contains("SHEET FOLDER")
  })
}

test "a damaged sheet is refused or painted" (position: u16, new_byte: u8?) {
  var input = copy study.bytes
  index = Int(position) % input.size
  if new_byte is some(byte) { input[index] = byte } else { input.truncate(index) }
  sheet = reading.read_sheet(input.utf8_lossy()) catch _ { return }
  expect previewing.preview(sheet).painting.pixels.size == sheet.paper.pixel_count()
}

test "recipes are printed, and saved as swatches" with scenarios {
  with_tool(() => {
    write_file(
      "study.txt",
      """
        paper 1 1 white
        paint lapis over-white #2846aa over-black #080e32 unowned
        paint gum over-white white over-black black
        target soot black
        """,
    )
    expect run_command("study.txt out") == CommandResult {
      stdout: "soot #000000\n  bare paper: #ffffff misses by 100.0 (clearly different)\n",
    }

    expect (read_file("out/swatches.svg") else "").contains("misses by 100.0")
  })
}

test "a line in another encoding is reported like any mistake" with scenarios {
  with_tool(() => {
    latin_e_acute: [u8; 1] = [0xe9]
    write_file("study.txt", concat([study, "\r\n\ntarget caf", latin_e_acute, " tan\n"]))
    expect run_command("study.txt out") == refusal(1, "line 6: this line isn't UTF-8 text")
    expect read_file_bytes("out/painting.ppm") is none
  })
}

test "a mistake on any line is reported with that line, and nothing is saved" with scenarios {
  with_tool(() => {
    var lines = "// A study\n\n{study}\ntarget rose pink".lines().map(line => Text(line))
    at = each(2..7)
    lines[at] += " oops"
    write_file("study.txt", lines.join(each("\n", "\r\n")))
    outcome = run_command("study.txt out")
    expect outcome.exit_code == 1 and outcome.stdout == ""
    expect outcome.stderr.starts_with("watercolor: line {at + 1}: expected")
    expect read_file_bytes("out/painting.ppm") is none and read_file("out/swatches.svg") is none
  })
}

test "both pictures are replaced, even by a sheet with no washes or targets" with scenarios {
  with_tool(() => {
    write_file("out/painting.ppm", "yesterday's")
    write_file("out/swatches.svg", "yesterday's")
    write_file("study.txt", "paper 1 1 #414243")
    expect run_command("study.txt out") == CommandResult {}
    expect read_file("out/painting.ppm") == "P6\n1 1\n255\nABC"
    expect (read_file("out/swatches.svg") else "").contains("the sheet has no targets")
  })
}

test "the swatches are drawn on the sheet's paper" with scenarios {
  with_tool(() => {
    write_file("study.txt", study + "\ntarget rose pink")
    expect run_command("study.txt out").exit_code == 0
    expect (read_file("out/swatches.svg") else "").contains("height='116' fill='#fdf8ee'")
  })
}

fn expect_recipes(sheet: Str, printed: Str) {
  with_tool(() => {
    write_file("study.txt", sheet)
    expect run_command("study.txt out") == CommandResult { stdout: "{printed}\n" }
  })
}

test "one wash is enough for its own color, and none for the paper's" with scenarios {
  expect_recipes(
    """
      paper 20 20 #fbf7ec
      paint lapis over-white #2440a8 over-black #0a1238 granulation 60
      paint madder over-white #c42a52 over-black #1e050b granulation 10
      paint sienna over-white #a8481c over-black #2a1006 granulation 50
      target sky #8fa4d0
      target margin #fbf7ec
      target snow #ffffff
      """,
    """
      sky #8fa4d0
        lapis 30: #8fa4d0 misses by 0.0 (exact)
        lapis 29, then madder 1: #91a4cf misses by 0.3 (hard to tell apart)
        lapis 29, then sienna 1: #91a4cd misses by 0.5 (hard to tell apart)
      margin #fbf7ec
        bare paper: #fbf7ec misses by 0.0 (exact)
      snow #ffffff
        bare paper: #fbf7ec misses by 2.9 (close)
      """,
  )
}

test "a paint is only laid twice where once won't do" with scenarios {
  expect_recipes(
    """
      paper 20 20 #fbf7ec
      paint sienna over-white #a8481c over-black #2a1006 granulation 50
      paint weld over-white #f7cf27 over-black #3a3008 granulation 0 unowned
      target apricot #eea86c
      target soot #000000
      """,
    """
      apricot #eea86c
        sienna 31: #dda87c misses by 3.2 (close)
      soot #000000
        sienna 100, then sienna 100: #701706 misses by 38.0 (clearly different)
      """,
  )
}

test "the paper is left bare where the faintest wash would be too dark" with scenarios {
  expect_recipes(
    """
      paper 20 20 #ffffff
      paint ink over-white #101010 over-black #101010 granulation 0
      target glare #ffffff
      target mist #fafafa
      target pewter #909090
      """,
    """
      glare #ffffff
        bare paper: #ffffff misses by 0.0 (exact)
      mist #fafafa
        bare paper: #ffffff misses by 1.5 (close)
      pewter #909090
        ink 14: #8f8f8f misses by 0.4 (hard to tell apart)
      """,
  )
}

test "a typo in a color is a mistake, and doesn't change the paint" with scenarios {
  with_tool(() => {
    write_file(
      "study.txt",
      """
        paper 20 20 white
        paint madder over-white rgb(300,42,82) over-black #1e050b
        target rose #e8a0b0
        """,
    )
    outcome = run_command("study.txt out")
    expect outcome.exit_code == 1 and outcome.stdout == ""
    expect outcome.stderr.starts_with("watercolor: line 2: expected a number from 0 to 255")
    expect read_file_bytes("out/painting.ppm") is none and read_file("out/swatches.svg") is none
  })
}

test "a passage's ground has just the washes above it, and a plain target's has none"
    with scenarios {
  expect_recipes(
    """
      paper 120 80 #fbf7ec
      paint lapis over-white #2440a8 over-black #0a1238 granulation 60
      paint madder over-white #c42a52 over-black #1e050b granulation 10
      paint weld over-white #f7cf27 over-black #3a3008 granulation 0
      target before #6b5b8a over rectangle 20,20 100,60
      wash weld 20 circle 0,0 999
      target after #6b5b8a over rectangle 20,20 100,60
      target plain #6b5b8a
      wash madder 40 circle 60,40 30
      """,
    """
      before #6b5b8a over #fbf7ec
        lapis 40, then madder 27: #6e5993 misses by 1.8 (close)
        lapis 63, then weld 14: #4e668d misses by 5.0 (clearly different)
        lapis 66: #4764b3 misses by 7.9 (clearly different)
      after #6b5b8a over #f9eda7
        madder 19, then lapis 44: #675d74 misses by 3.9 (close)
        lapis 61: #4d6684 misses by 5.5 (clearly different)
        lapis 61, then weld 1: #4e6682 misses by 5.5 (clearly different)
      plain #6b5b8a
        lapis 40, then madder 27: #6e5993 misses by 1.8 (close)
        lapis 63, then weld 14: #4e668d misses by 5.0 (clearly different)
        lapis 66: #4764b3 misses by 7.9 (clearly different)
      """,
  )
}

test "a ground is averaged as light, without what's reserved or off the paper" with scenarios {
  expect_recipes(
    """
      paper 100 40 #ffffff
      paint ink over-white #101010 over-black #101010 granulation 0
      wash ink 100 rectangle -50,-50 50,90
      target half #808080 over rectangle -20,10 100,30
      target moon #f0f0f0 over circle 25,20 14
      reserve circle 25,20 8
      """,
    """
      half #808080 over #c5c5c5
        ink 10: #828282 misses by 0.7 (hard to tell apart)
      moon #f0f0f0 over #101010
        leave as it is: #101010 misses by 78.3 (clearly different)
      """,
  )
}

fn expect_mistake(sheet: Str, message: Str) {
  with_tool(() => {
    write_file("study.txt", sheet)
    expect run_command("study.txt out") == refusal(1, message)
    expect not main_host().edit_disk(disk => disk.is_folder("out"))
  })
}

const no_pixels = "this passage has no pixels: its shape is off the paper, too thin or all reserved"

test "a passage with no pixels is a mistake, and nothing is printed, made or saved" with scenarios {
  shape = each("circle 9,9 2", "rectangle 0,0 1,1", "rectangle 2,0 2,1")
  expect_mistake("{study}\ntarget a red\ntarget b red over {shape}", "line 6: {no_pixels}")
}

// Returns the painting that's saved.
fn painting_of(sheet: Str, printed: Str) -> List<u8> {
  write_file("study.txt", sheet)
  expect run_command("study.txt out") == CommandResult { stdout: printed }
  read_file_bytes("out/painting.ppm") else panic("no painting was saved")
}

test "a glaze that leaves a passage as it is paints nothing, and still says how it came out"
    with scenarios {
  sheet = """
    paper 120 80 #fbf7ec
    paint lapis over-white #2440a8 over-black #0a1238 granulation 60
    paint madder over-white #c42a52 over-black #1e050b granulation 10
    wash lapis 60 circle 0,0 999
    glaze mist #c8d4ec ellipse 60,40 40 20
    """
  printed = """
    mist #c8d4ec over #5470b9
      leave as it is: #5470b9 misses by 32.2 (clearly different)
      recipe 1 as painted: #5470b9 misses by 32.2 (clearly different)
    """
  with_tool(() => {
    expect painting_of(sheet, printed + "\n") == painting_of(sheet.cut_text("glaze").0, "")
  })
}

test "glazes save the same painting as their washes do when they're written out" with scenarios {
  set_time_limit(120s)
  glazed = """
    paper 240 160 #fbf7ec
    paint lapis over-white #2440a8 over-black #0a1238 granulation 60
    paint madder over-white #c42a52 over-black #1e050b granulation 10
    paint weld over-white #f7cf27 over-black #3a3008 granulation 0
    paint malachite over-white #2f9a78 over-black #124232 granulation 100
    wash weld 5 to 30 rectangle 10,10 230,150
    glaze hill #7a8f45 polygon 10,150 90,60 150,110 230,150
    glaze cloud #8a5570 recipe 2 soft 12 ellipse 130,70 70 30
    wash lapis 15 stroke 9 20,130 120,124 220,132
    reserve circle 150,64 10
    """
  glazed_recipes = """
    hill #7a8f45 over #f9eb9a
      lapis 34, then weld 35: #848b46 misses by 1.8 (close)
      malachite 44, then madder 15: #73915e misses by 2.9 (close)
      weld 100, then malachite 49: #6a962d misses by 4.2 (clearly different)
      recipe 1 as painted: #8c904c misses by 2.9 (close)
    cloud #8a5570 over #e8e0a8
      madder 36, then lapis 23: #895768 misses by 1.6 (close)
      malachite 21, then madder 50: #8f5351 misses by 4.8 (clearly different)
      lapis 52, then weld 7: #576c79 misses by 9.7 (clearly different)
      recipe 2 as painted: #975f58 misses by 5.9 (clearly different)
    """
  by_hand = """
    paper 240 160 #fbf7ec
    paint lapis over-white #2440a8 over-black #0a1238 granulation 60
    paint madder over-white #c42a52 over-black #1e050b granulation 10
    paint weld over-white #f7cf27 over-black #3a3008 granulation 0
    paint malachite over-white #2f9a78 over-black #124232 granulation 100
    wash weld 5 to 30 rectangle 10,10 230,150
    wash lapis 34 polygon 10,150 90,60 150,110 230,150
    wash weld 35 polygon 10,150 90,60 150,110 230,150
    wash malachite 21 soft 12 ellipse 130,70 70 30
    wash madder 50 soft 12 ellipse 130,70 70 30
    wash lapis 15 stroke 9 20,130 120,124 220,132
    reserve circle 150,64 10
    target hill #7a8f45 over polygon 10,150 90,60 150,110 230,150
    """
  recipes_by_hand = """
    hill #7a8f45 over #818346
      weld 2: #818343 misses by 3.5 (close)
      weld 4, then malachite 1: #7f8241 misses by 3.7 (close)
      malachite 2: #7d8245 misses by 3.8 (close)
    """
  with_tool(() => {
    expect painting_of(glazed, glazed_recipes + "\n")
      == painting_of(by_hand, recipes_by_hand + "\n")
  })
}

test "a glaze draws on the paints that she owns, wherever they're listed" with scenarios {
  expect_recipes(
    """
      paper 120 80 #fbf7ec
      paint cobalt over-white #1fa8d8 over-black #0b3448 granulation 40 unowned
      wash cobalt 25 circle 0,0 999
      glaze reed #8fb070 circle 60,40 30
      paint weld over-white #f7cf27 over-black #3a3008 granulation 0
      paint sienna over-white #a8481c over-black #2a1006 granulation 50
      """,
    """
      reed #8fb070 over #9adfe3
        weld 21, then sienna 16: #90af6f misses by 0.3 (hard to tell apart)
        sienna 22: #8daa90 misses by 5.2 (clearly different)
        weld 26, then weld 100: #99ac15 misses by 7.1 (clearly different)
        recipe 1 as painted: #91b275 misses by 0.8 (hard to tell apart)
      """,
  )
}

test "the earlier of two empty passages is reported" with scenarios {
  expect_mistake(
    """
      paper 120 80 #fbf7ec
      paint lapis over-white #2440a8 over-black #0a1238 granulation 60
      target sky #8fa4d0
      target moon #e8e0b0 over circle 60,40 10
      glaze far #6b5b8a rectangle 200,0 300,80
      reserve circle 60,40 20
      """,
    "line 4: {no_pixels}",
  )
}

test "a glaze whose recipe isn't listed is a mistake" with scenarios {
  expect_mistake(
    """
      paper 120 80 #fbf7ec
      paint sienna over-white #a8481c over-black #2a1006 granulation 50
      wash sienna 10 circle 0,0 999
      glaze roof #c07840 recipe 2 rectangle 20,20 100,60
      """,
    "line 4: there's no recipe 2: the only one is 'sienna 49'",
  )
}

test "a plan from an earlier run is replaced, even by a sheet with no glazes" with scenarios {
  with_tool(() => {
    write_file("yesterday.txt", "paper 1 1 white")
    expect run_command("yesterday.txt out") == CommandResult {}
    expect run_command("study.txt out") == CommandResult {}
    expect read_file("out/plan.txt") == "{study}\n"
  })
}

test "after a mistake, no plan is saved, and the last one is kept" with scenarios {
  with_tool(() => {
    write_file(
      "study.txt",
      """
        paper 120 80 #fbf7ec
        paint lapis over-white #2440a8 over-black #0a1238 granulation 60
        glaze sky #8899cc rectangle 10,10 110,70
        glaze lost #8899cc circle 500,500 9
        """,
    )
    expect run_command("study.txt out") == refusal(1, "line 4: {no_pixels}")
    expect run_command("out/plan.txt again")
      == refusal(2, "\"out/plan.txt\": no such file or folder")

    write_file("out/plan.txt", "yesterday's")
    expect run_command("study.txt out") == refusal(1, "line 4: {no_pixels}")
    expect read_file("out/plan.txt") == "yesterday's"
  })
}

test "a plan can be run in its own folder" with scenarios {
  with_tool(() => {
    write_file("out/plan.txt", "paper 1 1 #414243\n")
    expect run_command("out/plan.txt out") == CommandResult {}
    expect read_file("out/plan.txt") == "paper 1 1 #414243\n"
    expect read_file("out/painting.ppm") == "P6\n1 1\n255\nABC"
  })
}

test "a sheet isn't overwritten by a plan that differs from it" with scenarios {
  with_tool(() => {
    sheet = study + each("", "\r\n", "\nglaze dusk gray circle 1,1 5\n")
    write_file("out/plan.txt", sheet)
    expect run_command("out/plan.txt ./out") == refusal(2, "the plan would overwrite the sheet")
    expect read_file("out/plan.txt") == sheet
    expect read_file_bytes("out/painting.ppm") is none and read_file("out/swatches.svg") is none
  })
}

// The plan has to give the same painting, and be its own plan.
fn expect_plan(sheet: Str, glazes_printed: Str, targets_printed: Str, plan: Str) {
  painting = painting_of(sheet, "{glazes_printed}\n{targets_printed}\n")
  expect read_file("out/plan.txt") == "{plan}\n"
  expect run_command("out/plan.txt again") == CommandResult { stdout: "{targets_printed}\n" }
  expect read_file_bytes("again/painting.ppm") == painting
  expect read_file("again/plan.txt") == "{plan}\n"
}

test "a plan has a glaze as a comment, and its washes under it" with scenarios {
  set_time_limit(120s)
  above = """
    // A hill at noon.
    paper 120 80 #fbf7ec
    paint lapis over-white #2440a8 over-black #0a1238 granulation 60
    paint madder over-white #c42a52 over-black #1e050b granulation 10
    paint weld over-white #f7cf27 over-black #3a3008 granulation 0
    paint malachite over-white #2f9a78 over-black #124232 granulation 100

    wash  weld 20 circle 0,0 999
    """
  with_tool(
    () => expect_plan(
      """
        {above}
        glaze hill #7a8f45 recipe 2 soft 8 circle 60,40 30
        target shade #55663f over circle 60,40 30

        """,
      """
        hill #7a8f45 over #f9eda7
          lapis 34, then weld 39: #848b46 misses by 1.8 (close)
          malachite 46, then madder 15: #6f9164 misses by 3.7 (close)
          weld 99, then malachite 51: #66962e misses by 4.4 (clearly different)
          recipe 2 as painted: #7a9668 misses by 4.2 (clearly different)
        """,
      """
        shade #55663f over #7a9668
          lapis 25, then weld 22: #4f6740 misses by 0.9 (hard to tell apart)
          malachite 22, then madder 15: #51684c misses by 1.8 (close)
          lapis 12, then madder 12: #5e6757 misses by 3.9 (close)
        """,
      """
        {above}
        // glaze hill #7a8f45 recipe 2 soft 8 circle 60,40 30
        wash malachite 46 soft 8 circle 60,40 30
        wash madder 15 soft 8 circle 60,40 30
        target shade #55663f over circle 60,40 30
        """,
    )
  )
}

test "a plan has no wash for a passage that's left as it is" with scenarios {
  sheet = """
    paper 120 80 #fbf7ec
    paint lapis over-white #2440a8 over-black #0a1238 granulation 60
    wash lapis 60 circle 0,0 999
    glaze mist #c8d4ec ellipse 70,40 25 15
    target deep #3a55ad over ellipse 70,40 25 15
    """
  with_tool(() => {
    expect run_command("study.txt out") == CommandResult {}
    expect_plan(
      "{sheet}\n",
      """
        mist #c8d4ec over #5672ba
          leave as it is: #5672ba misses by 31.6 (clearly different)
          recipe 1 as painted: #5672ba misses by 31.6 (clearly different)
        """,
      """
        deep #3a55ad over #5672ba
          lapis 21: #3855ab misses by 0.5 (hard to tell apart)
        """,
      sheet.replace("glaze", "// glaze"),
    )
  })
}

test "a plan lists a paint above the first glaze that lays it" with scenarios {
  set_time_limit(120s)
  with_tool(
    () => expect_plan(
      """
        paper 120 80 #fbf7ec
        paint lapis over-white #2440a8 over-black #0a1238 granulation 60
        glaze dusk #6b5b8a rectangle 10,10 110,70  // the sky
        reserve circle 30,30 8
        paint madder over-white #c42a52 over-black #1e050b granulation 10
        glaze plum #5a3a70 soft 6 ellipse 70,40 25 15
        target night #35305f over rectangle 10,10 110,70

        """,
      """
        dusk #6b5b8a over #fbf7ec
          lapis 40, then madder 27: #6e5993 misses by 1.8 (close)
          lapis 66: #4764b3 misses by 7.9 (clearly different)
          madder 80: #cb3c60 misses by 18.4 (clearly different)
          recipe 1 as painted: #786198 misses by 3.5 (close)
        plum #5a3a70 over #776098
          lapis 12, then madder 20: #5a3873 misses by 0.9 (hard to tell apart)
          madder 31: #6e366b misses by 4.0 (close)
          lapis 25: #49448a misses by 5.4 (clearly different)
          recipe 1 as painted: #5d3c77 misses by 1.4 (close)
        """,
      """
        night #35305f over #735b91
          madder 20, then lapis 33: #392968 misses by 2.7 (close)
          lapis 47: #2d307a misses by 4.9 (clearly different)
          madder 44: #672757 misses by 9.9 (clearly different)
        """,
      """
        paper 120 80 #fbf7ec
        paint lapis over-white #2440a8 over-black #0a1238 granulation 60
        paint madder over-white #c42a52 over-black #1e050b granulation 10
        // glaze dusk #6b5b8a rectangle 10,10 110,70  // the sky
        wash lapis 40 rectangle 10,10 110,70
        wash madder 27 rectangle 10,10 110,70
        reserve circle 30,30 8
        // glaze plum #5a3a70 soft 6 ellipse 70,40 25 15
        wash lapis 12 soft 6 ellipse 70,40 25 15
        wash madder 20 soft 6 ellipse 70,40 25 15
        target night #35305f over rectangle 10,10 110,70
        """,
    )
  )
}

const not_ours =
  "plan.txt isn't what a run last saved in this folder: move it, or give another folder"

// Every file on the machine, with what it holds.
fn all_files() -> Map<Text, List<u8>> { main_host().edit_disk(disk => copy disk.files) }

fn expect_refused(command: Str, message: Str) {
  before = all_files()
  expect run_command(command) == refusal(2, message)
  expect all_files() == before
}

test "a plan that she edited is kept, even after it has been run in its own folder" with scenarios {
  above = """
    paper 120 80 white
    paint lapis over-white #2440a8 over-black #0a1238
    paint weld over-white #f7cf27 over-black #3a3008
    """
  moss = """
    moss #7a8f45
      lapis 36, then weld 63: #838b45 misses by 1.7 (close)
      weld 100, then weld 100: #efa909 misses by 20.1 (clearly different)
      lapis 40: #7894d7 misses by 20.6 (clearly different)
    """
  sky = """
    sky #8fa4d0
      lapis 32, then weld 4: #8ca4d0 misses by 0.4 (hard to tell apart)
      lapis 32: #8ca5df misses by 2.2 (close)
      weld 100, then weld 100: #efa909 misses by 23.9 (clearly different)
    """
  edited = """
    {above}
    wash weld 35 circle 60,40 30  // stronger, as I tried it
    target moss #7a8f45
    target sky #8fa4d0

    """
  with_tool(() => {
    write_file("study.txt", "{above}\nwash weld 20 circle 60,40 30\ntarget moss #7a8f45\n")
    expect run_command("study.txt out") == CommandResult { stdout: "{moss}\n" }
    write_file("out/plan.txt", edited)
    expect_refused("study.txt out", not_ours)
    expect run_command("out/plan.txt out") == CommandResult { stdout: "{moss}\n{sky}\n" }
    expect_refused("study.txt out", not_ours)
    expect read_file("out/plan.txt") == edited
  })
}

// There are few sheets, so that she often runs or writes one that has been there before.
type Draft = Int where 1 <= it <= 3

// Each of these is its own plan.
fn draft(number: Draft) -> Text { "paper {number} 1 white\n" }

type Deed = run(Draft) | run_in_place | write(Draft) | annotate | move_away

fn make_link(target: Str, at: Str) {
  main_host().edit_disk(disk => {
    disk.folders["out"] = true
    with Fs, Disk, FileInfo, FileControl = edit disk {
      file_details.make_symlink(system.any_path(target), system.any_path(at)) catch e {
        panic("couldn't make the link: {e}")
      }
    }
  })
}

test "whatever she does in a folder, a run only ever replaces a plan that a run saved" (
  deeds: [Deed; 8],
  is_linked: Bool,
) with scenarios {
  with_tool(() => {
    file = if is_linked { "out/final.txt" } else { "out/plan.txt" }
    if is_linked { make_link("final.txt", "out/plan.txt") }
    var last_saved: Text? = none, plan: Text? = none
    for deed in deeds {
      match deed {
        :run(number) => {
          write_file("study.txt", draft(number))
          if plan is none or plan == last_saved or plan == draft(number) {
            expect run_command("study.txt out") == CommandResult {}
            (last_saved, plan) = (draft(number), draft(number))
          } else {
            expect_refused("study.txt out", not_ours)
          }
        }
        :run_in_place => if plan is not none {
          expect run_command("out/plan.txt out") == CommandResult {}
        }
        :write(number) => {
          write_file(file, draft(number))
          plan = draft(number)
        }
        :annotate => if plan is some(held) {
          write_file(file, "{held}// my note\n")
          plan = "{held}// my note\n"
        }
        :move_away => {
          remove_file(file)
          plan = none
        }
      }

      expect read_file(file) == plan
    }
  })
}

test "a file of hers isn't overwritten by the plan's record" with scenarios {
  with_tool(() => {
    write_file("out/.last-plan", draft(1))
    expect_refused("out/.last-plan out", "the plan's record would overwrite the sheet")
    expect_refused(
      "study.txt out",
      ".last-plan isn't a run's record of its plan: move it, or give another folder",
    )
  })
}

test "two runs into one folder don't take each other's plan for hers" with scenarios {
  with_tool(() => {
    for number in 1..=3 { write_file("{number}.txt", draft(number)) }
    expect run_command("3.txt out") == CommandResult {}
    scenarios.check_concurrent("1.txt out", "2.txt out")
  })
}

test "however a run is cut short, running it again leaves a plan that can be replaced"
    with scenarios {
  with_tool(() => {
    for number in 1..=2 { write_file("{number}.txt", draft(number)) }
    expect run_command("1.txt out") == CommandResult {}
    _ = simulate(() => run_command("2.txt out"))
    expect run_command("2.txt out") == CommandResult {}
    expect run_command("1.txt out") == CommandResult {}
    expect read_file("out/plan.txt") == draft(1)
  })
}

test "an edit that she saves while the pictures are being saved is kept" with scenarios {
  with_tool(() => {
    expect run_command("study.txt out") == CommandResult {}
    swatches = read_file("out/swatches.svg")
    write_file("study.txt", study + "\ntarget rose pink")
    operation = each(1..=120)
    (outcome, is_edited) = sim.pause_at_file_operation(
      operation,
      1m,
      () => run_command("study.txt out"),
      _ => {
        is_early = read_file("out/swatches.svg") == swatches
        if is_early { write_file("out/plan.txt", draft(1)) }
        is_early
      },
    )

    if operation == 120 { expect is_edited != true }  // So no operation was left out.
    if is_edited == true {
      expect outcome == refusal(2, not_ours) and read_file("out/plan.txt") == draft(1)
    }
  })
}

test "a disk with no locks can still be used" with scenarios {
  with_tool(() => {
    main_host().edit_disk(disk => { disk.has_flock = false })
    expect run_command("study.txt out") == CommandResult {}
  })
}

test "the painting isn't lost to swatches that are a link to it" with scenarios {
  with_tool(() => {
    write_file("out/painting.ppm", "yesterday's")
    make_link("painting.ppm", "out/swatches.svg")
    expect_refused("study.txt out", one_file("painting.ppm", "swatches.svg"))
  })
}

fn one_file(first: Str, second: Str) -> Text {
  "{first} and {second} are one file: move one of them, or give another folder"
}

const outputs: List<Text> = ["painting.ppm", "swatches.svg", "plan.txt", ".last-plan"]

// An output is a link to another one, or to a spare name. What it leads to may not exist yet.
test "however the outputs are linked, each is saved in its own file or none is saved"
    with scenarios {
  with_tool(() => {
    expect run_command("study.txt plain") == CommandResult {}
    (one, other) = (each(0..4), each(0..4))
    if one == other { return }

    (is_direct, is_shared, is_there) = (each(true, false), each(true, false), each(true, false))
    end = if is_direct { outputs[other] } else { "spare" }
    if is_there {
      write_file("out/{end}", read_file_bytes("plain/{outputs[other]}") else [])
    }

    if not is_direct { make_link("spare", "out/{outputs[other]}") }
    if is_shared { make_link("../out/{end}", "out/{outputs[one]}") }

    if is_shared {
      expect_refused("study.txt out", one_file(outputs[min(one, other)], outputs[max(one, other)]))
    } else {
      expect run_command("study.txt out") == CommandResult {}
      for at, name in outputs {
        file = if at == other { end } else { name }
        expect read_file_bytes("out/{file}") == read_file_bytes("plain/{name}")
      }
    }
  })
}

test "a graded stroke fades to nothing at its tips" with scenarios {
  set_time_limit(120s)
  expect_recipes(
    """
      paper 600 400 white
      paint lapis over-white #2440a8 over-black #0a1238
      wash lapis 100 to 0 stroke 120 150,60 150,300
      wash lapis 100 to 0 stroke 80 340,250 450,100 560,250
      target tip #ffffff over rectangle 148,304 152,309
      target crown #2440a8 over rectangle 440,66 460,74
      target foot #ffffff over rectangle 338,246 344,252
      """,
    """
      tip #ffffff over #f6f8fd
        leave as it is: #f6f8fd misses by 2.3 (close)
      crown #2440a8 over #3756b7
        lapis 21: #2440a8 misses by 0.0 (exact)
      foot #ffffff over #eff3fb
        leave as it is: #eff3fb misses by 3.9 (close)
      """,
  )
}

test "a reserve that's too thin to leave anything bare draws no line" with scenarios {
  expect_recipes(
    """
      paper 200 40 white
      paint lapis over-white #2440a8 over-black #0a1238
      wash lapis 50 circle 0,0 999
      reserve rectangle 10,20 190,20
      target line #6482cf over rectangle 10,19 190,21
      """,
    """
      line #6482cf over #6482cf
        leave as it is: #6482cf misses by 0.0 (exact)
      """,
  )
}
