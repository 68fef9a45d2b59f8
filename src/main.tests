// These tests run the real main on a simulated machine.
import server/scenarios {
  CommandResult, main_host, read_file, read_file_bytes, run_command, write_file,
}

const study = """
  paper 2 1 #fdf8ee
  paint chalk over-white #808080 over-black #808080
  wash chalk 0 circle 1,1 5
  reserve rectangle 0,0 1,1
  """

fn with_tool(scene: fn()) {
  scenarios.run(main, autostart: false, files: [("study.txt", study)], scene)
}

fn refusal(exit_code: u8, message: Str) -> CommandResult {
  CommandResult { exit_code, stderr: "watercolor: {message}\n" }
}

test "the painting is saved in a new folder" with scenarios {
  with_tool(() => {
    expect run_command("study.txt new/out") == CommandResult {}
    pixels: List<u8> = [0xfd, 0xf8, 0xee, 0xfd, 0xf8, 0xee]
    expect read_file_bytes("new/out/painting.ppm") == concat(["P6\n2 1\n255\n", pixels])
  })
}

test "a mistake is reported with its line, and the last painting is kept" with scenarios {
  with_tool(() => {
    write_file("out/painting.ppm", "yesterday's")
    write_file("study.txt", study + "\nreserve circle 1,1 1 1")
    expect run_command("study.txt out")
      == refusal(1, "line 5: expected the end of the line, but found '1' (reserve SHAPE)")
    expect read_file("out/painting.ppm") == "yesterday's"
  })
}

test "the sheet is never overwritten" with scenarios {
  with_tool(() => {
    path = "out/{each("painting.ppm", "swatches.svg")}"
    write_file(path, study)
    expect run_command("{path} ./out") == refusal(2, "a picture would overwrite the sheet")
    expect read_file(path) == study
  })
}

test "files and arguments that can't be used are refused" with scenarios {
  with_tool(() => {
    expect run_command("x out") == refusal(2, "\"x\": no such file or folder")
    expect run_command("study.txt study.txt").exit_code == 2
    expect run_command("study.txt").exit_code == 2
    expect run_command("--help").stdout.contains("SHEET FOLDER")
  })
}

test "a damaged sheet is refused or painted" (position: u16, new_byte: u8?) {
  var input = copy study.bytes
  index = Int(position) % input.size
  if new_byte is some(byte) { input[index] = byte } else { input.truncate(index) }
  sheet = reading.read_sheet(input.utf8_lossy()) catch _ { return }
  expect previewing.preview(sheet).painting.pixels.size == sheet.paper.pixel_count()
}

test "recipes are printed, and saved as swatches" with scenarios {
  with_tool(() => {
    write_file(
      "study.txt",
      """
        paper 1 1 white
        paint lapis over-white #2846aa over-black #080e32 unowned
        paint gum over-white white over-black black
        target soot black
        """,
    )
    expect run_command("study.txt out") == CommandResult {
      stdout: "soot #000000\n  bare paper: #ffffff misses by 100.0 (clearly different)\n",
    }

    expect (read_file("out/swatches.svg") else "").contains("misses by 100.0")
  })
}

test "a line in another encoding is reported like any mistake" with scenarios {
  with_tool(() => {
    latin_e_acute: [u8; 1] = [0xe9]
    write_file("study.txt", concat([study, "\r\n\ntarget caf", latin_e_acute, " tan\n"]))
    expect run_command("study.txt out") == refusal(1, "line 6: this line isn't UTF-8 text")
    expect read_file_bytes("out/painting.ppm") is none
  })
}

test "a mistake on any line is reported with that line, and nothing is saved" with scenarios {
  with_tool(() => {
    var lines = "// A study\n\n{study}\ntarget rose pink".lines().map(line => Text(line))
    at = each(2..7)
    lines[at] += " oops"
    write_file("study.txt", lines.join(each("\n", "\r\n")))
    outcome = run_command("study.txt out")
    expect outcome.exit_code == 1 and outcome.stdout == ""
    expect outcome.stderr.starts_with("watercolor: line {at + 1}: expected")
    expect read_file_bytes("out/painting.ppm") is none and read_file("out/swatches.svg") is none
  })
}

test "both pictures are replaced, even by a sheet with no washes or targets" with scenarios {
  with_tool(() => {
    write_file("out/painting.ppm", "yesterday's")
    write_file("out/swatches.svg", "yesterday's")
    write_file("study.txt", "paper 1 1 #414243")
    expect run_command("study.txt out") == CommandResult {}
    expect read_file("out/painting.ppm") == "P6\n1 1\n255\nABC"
    expect (read_file("out/swatches.svg") else "").contains("the sheet has no targets")
  })
}

test "the swatches are drawn on the sheet's paper" with scenarios {
  with_tool(() => {
    write_file("study.txt", study + "\ntarget rose pink")
    expect run_command("study.txt out").exit_code == 0
    expect (read_file("out/swatches.svg") else "").contains("height='116' fill='#fdf8ee'")
  })
}

fn expect_recipes(sheet: Str, printed: Str) {
  with_tool(() => {
    write_file("study.txt", sheet)
    expect run_command("study.txt out") == CommandResult { stdout: "{printed}\n" }
  })
}

test "one wash is enough for its own color, and none for the paper's" with scenarios {
  expect_recipes(
    """
      paper 20 20 #fbf7ec
      paint lapis over-white #2440a8 over-black #0a1238 granulation 60
      paint madder over-white #c42a52 over-black #1e050b granulation 10
      paint sienna over-white #a8481c over-black #2a1006 granulation 50
      target sky #8fa4d0
      target margin #fbf7ec
      target snow #ffffff
      """,
    """
      sky #8fa4d0
        lapis 30: #8fa4d0 misses by 0.0 (exact)
        lapis 29, then madder 1: #91a4cf misses by 0.3 (hard to tell apart)
        lapis 29, then sienna 1: #91a4cd misses by 0.5 (hard to tell apart)
      margin #fbf7ec
        bare paper: #fbf7ec misses by 0.0 (exact)
      snow #ffffff
        bare paper: #fbf7ec misses by 2.9 (close)
      """,
  )
}

test "a paint is only laid twice where once won't do" with scenarios {
  expect_recipes(
    """
      paper 20 20 #fbf7ec
      paint sienna over-white #a8481c over-black #2a1006 granulation 50
      paint weld over-white #f7cf27 over-black #3a3008 granulation 0 unowned
      target apricot #eea86c
      target soot #000000
      """,
    """
      apricot #eea86c
        sienna 31: #dda87c misses by 3.2 (close)
      soot #000000
        sienna 100, then sienna 100: #701706 misses by 38.0 (clearly different)
      """,
  )
}

test "the paper is left bare where the faintest wash would be too dark" with scenarios {
  expect_recipes(
    """
      paper 20 20 #ffffff
      paint ink over-white #101010 over-black #101010 granulation 0
      target glare #ffffff
      target mist #fafafa
      target pewter #909090
      """,
    """
      glare #ffffff
        bare paper: #ffffff misses by 0.0 (exact)
      mist #fafafa
        bare paper: #ffffff misses by 1.5 (close)
      pewter #909090
        ink 14: #8f8f8f misses by 0.4 (hard to tell apart)
      """,
  )
}

test "a typo in a color is a mistake, and doesn't change the paint" with scenarios {
  with_tool(() => {
    write_file(
      "study.txt",
      """
        paper 20 20 white
        paint madder over-white rgb(300,42,82) over-black #1e050b
        target rose #e8a0b0
        """,
    )
    outcome = run_command("study.txt out")
    expect outcome.exit_code == 1 and outcome.stdout == ""
    expect outcome.stderr.starts_with("watercolor: line 2: expected a number from 0 to 255")
    expect read_file_bytes("out/painting.ppm") is none and read_file("out/swatches.svg") is none
  })
}

test "a passage's ground has just the washes above it, and a plain target's has none"
    with scenarios {
  expect_recipes(
    """
      paper 120 80 #fbf7ec
      paint lapis over-white #2440a8 over-black #0a1238 granulation 60
      paint madder over-white #c42a52 over-black #1e050b granulation 10
      paint weld over-white #f7cf27 over-black #3a3008 granulation 0
      target before #6b5b8a over rectangle 20,20 100,60
      wash weld 20 circle 0,0 999
      target after #6b5b8a over rectangle 20,20 100,60
      target plain #6b5b8a
      wash madder 40 circle 60,40 30
      """,
    """
      before #6b5b8a over #fbf7ec
        lapis 40, then madder 27: #6e5993 misses by 1.8 (close)
        lapis 63, then weld 14: #4e668d misses by 5.0 (clearly different)
        lapis 66: #4764b3 misses by 7.9 (clearly different)
      after #6b5b8a over #f9eda7
        madder 19, then lapis 44: #675d74 misses by 3.9 (close)
        lapis 61: #4d6684 misses by 5.5 (clearly different)
        lapis 61, then weld 1: #4e6682 misses by 5.5 (clearly different)
      plain #6b5b8a
        lapis 40, then madder 27: #6e5993 misses by 1.8 (close)
        lapis 63, then weld 14: #4e668d misses by 5.0 (clearly different)
        lapis 66: #4764b3 misses by 7.9 (clearly different)
      """,
  )
}

test "a ground is averaged as light, without what's reserved or off the paper" with scenarios {
  expect_recipes(
    """
      paper 100 40 #ffffff
      paint ink over-white #101010 over-black #101010 granulation 0
      wash ink 100 rectangle -50,-50 50,90
      target half #808080 over rectangle -20,10 100,30
      target moon #f0f0f0 over circle 25,20 14
      reserve circle 25,20 8
      """,
    """
      half #808080 over #c5c5c5
        ink 10: #828282 misses by 0.7 (hard to tell apart)
      moon #f0f0f0 over #101010
        leave as it is: #101010 misses by 78.3 (clearly different)
      """,
  )
}

fn expect_mistake(sheet: Str, message: Str) {
  with_tool(() => {
    write_file("study.txt", sheet)
    expect run_command("study.txt out") == refusal(1, message)
    expect not main_host().edit_disk(disk => disk.is_folder("out"))
  })
}

const no_pixels = "this passage has no pixels: its shape is off the paper, too thin or all reserved"

test "a passage with no pixels is a mistake, and nothing is printed, made or saved" with scenarios {
  shape = each("circle 9,9 2", "rectangle 0,0 1,1", "rectangle 2,0 2,1")
  expect_mistake("{study}\ntarget a red\ntarget b red over {shape}", "line 6: {no_pixels}")
}
