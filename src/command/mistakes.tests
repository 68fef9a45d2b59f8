// How a run reports a mistake in the sheet, and what it then leaves alone.
import server/scenarios { main_host, read_file, read_file_bytes, run_command, write_file }
import ../helpers { lapis, sienna }
import ../main { no_pixels, refusal, study, with_tool }
import ../previewing
import ../reading

fn expect_mistake(sheet: Str, message: Str) {
  with_tool(() => {
    write_file("study.txt", sheet)
    expect run_command("study.txt out") == refusal(1, message)
    expect not main_host().edit_disk(disk => disk.is_folder("out"))
  })
}

test "a mistake is reported with its line, and the last painting is kept" with scenarios {
  with_tool(() => {
    write_file("out/painting.ppm", "yesterday's")
    write_file("study.txt", study + "\nreserve circle 1,1 1 1")
    expect run_command("study.txt out")
      == refusal(1, "line 5: expected the end of the line, but found '1' (reserve SHAPE)")
    expect read_file("out/painting.ppm") == "yesterday's"
  })
}

test "a mistake on any line is reported with that line, and nothing is saved" with scenarios {
  with_tool(() => {
    var lines = "// A study\n\n{study}\ntarget rose pink".lines().map(line => Text(line))
    at = each(2..7)
    lines[at] += " oops"
    write_file("study.txt", lines.join(each("\n", "\r\n")))
    outcome = run_command("study.txt out")
    expect outcome.exit_code == 1 and outcome.stdout == ""
    expect outcome.stderr.starts_with("watercolor: line {at + 1}: expected")
    expect read_file_bytes("out/painting.ppm") is none and read_file("out/swatches.svg") is none
  })
}

test "after a mistake, no plan is saved, and the last one is kept" with scenarios {
  with_tool(() => {
    write_file(
      "study.txt",
      """
        paper 120 80 #fbf7ec
        {lapis} granulation 60
        glaze sky #8899cc rectangle 10,10 110,70
        glaze lost #8899cc circle 500,500 9
        """,
    )
    expect run_command("study.txt out") == refusal(1, "line 4: {no_pixels}")
    expect run_command("out/plan.txt again")
      == refusal(2, "\"out/plan.txt\": no such file or folder")

    write_file("out/plan.txt", "yesterday's")
    expect run_command("study.txt out") == refusal(1, "line 4: {no_pixels}")
    expect read_file("out/plan.txt") == "yesterday's"
  })
}

test "a line in another encoding is reported like any mistake" with scenarios {
  with_tool(() => {
    latin_e_acute: [u8; 1] = [0xe9]
    write_file("study.txt", concat([study, "\r\n\ntarget caf", latin_e_acute, " tan\n"]))
    expect run_command("study.txt out") == refusal(1, "line 6: this line isn't UTF-8 text")
    expect read_file_bytes("out/painting.ppm") is none
  })
}

test "a typo in a color is a mistake, and doesn't change the paint" with scenarios {
  with_tool(() => {
    write_file(
      "study.txt",
      """
        paper 20 20 white
        paint madder over-white rgb(300,42,82) over-black #1e050b
        target rose #e8a0b0
        """,
    )
    outcome = run_command("study.txt out")
    expect outcome.exit_code == 1 and outcome.stdout == ""
    expect outcome.stderr.starts_with("watercolor: line 2: expected a number from 0 to 255")
    expect read_file_bytes("out/painting.ppm") is none and read_file("out/swatches.svg") is none
  })
}

test "a damaged sheet is refused or painted" (position: u16, new_byte: u8?) {
  var input = copy study.bytes
  index = Int(position) % input.size
  if new_byte is some(byte) { input[index] = byte } else { input.truncate(index) }
  sheet = reading.read_sheet(input.utf8_lossy()) catch _ { return }
  expect previewing.preview(sheet).painting.pixels.size == sheet.paper.pixel_count()
}

test "a passage with no pixels is a mistake, and nothing is printed, made or saved" with scenarios {
  shape = each("circle 9,9 2", "rectangle 0,0 1,1", "rectangle 2,0 2,1")
  expect_mistake("{study}\ntarget a red\ntarget b red over {shape}", "line 6: {no_pixels}")
}

test "the earlier of two empty passages is reported" with scenarios {
  expect_mistake(
    """
      paper 120 80 #fbf7ec
      {lapis} granulation 60
      target sky #8fa4d0
      target moon #e8e0b0 over circle 60,40 10
      glaze far #6b5b8a rectangle 200,0 300,80
      reserve circle 60,40 20
      """,
    "line 4: {no_pixels}",
  )
}

test "a glaze whose recipe isn't listed is a mistake" with scenarios {
  expect_mistake(
    """
      paper 120 80 #fbf7ec
      {sienna} granulation 50
      wash sienna 10 circle 0,0 999
      glaze roof #c07840 recipe 2 rectangle 20,20 100,60
      """,
    "line 4: there's no recipe 2: the only one is 'sienna 49'",
  )
}

test "a mistake in how a line is written is reported before an empty passage above it"
    with scenarios {
  expect_mistake(
    """
      paper 60 40 #fbf7ec
      {lapis} granulation 60
      target far #8fa4d0 over circle 500,500 9
      glaze sky #8fa4d0 recipe 4 circle 30,20 9
      """,
    "line 4: expected a number from 1 to 3, but found '4' "
      + "(glaze NAME COLOR [recipe N] [soft WIDTH] SHAPE)",
  )
}
