// The painting and the swatches that a run saves.
import server/scenarios { CommandResult, read_file, read_file_bytes, run_command, write_file }
import ../helpers { lapis }
import ../main { expect_recipes, study, with_tool }

test "the painting is saved in a new folder" with scenarios {
  with_tool(() => {
    expect run_command("study.txt new/out") == CommandResult {}
    pixels: List<u8> = [0xfd, 0xf8, 0xee, 0xfd, 0xf8, 0xee]
    expect read_file_bytes("new/out/painting.ppm") == concat(["P6\n2 1\n255\n", pixels])
  })
}

test "both pictures are replaced, even by a sheet with no washes or targets" with scenarios {
  with_tool(() => {
    write_file("out/painting.ppm", "yesterday's")
    write_file("out/swatches.svg", "yesterday's")
    write_file("study.txt", "paper 1 1 #414243")
    expect run_command("study.txt out") == CommandResult {}
    expect read_file("out/painting.ppm") == "P6\n1 1\n255\nABC"
    expect (read_file("out/swatches.svg") else "").contains("the sheet has no targets")
  })
}

test "the swatches are drawn on the sheet's paper" with scenarios {
  with_tool(() => {
    write_file("study.txt", study + "\ntarget rose pink")
    expect run_command("study.txt out").exit_code == 0
    expect (read_file("out/swatches.svg") else "").contains("height='116' fill='#fdf8ee'")
  })
}

test "a graded stroke fades to nothing at its tips" with scenarios {
  set_time_limit(120s)
  expect_recipes(
    """
      paper 600 400 white
      {lapis}
      wash lapis 100 to 0 stroke 120 150,60 150,300
      wash lapis 100 to 0 stroke 80 340,250 450,100 560,250
      target tip #ffffff over rectangle 148,304 152,309
      target crown #2440a8 over rectangle 440,66 460,74
      target foot #ffffff over rectangle 338,246 344,252
      """,
    """
      tip #ffffff over #f6f8fd
        leave as it is: #f6f8fd misses by 2.3 (close)
      crown #2440a8 over #3756b7
        lapis 21: #2440a8 misses by 0.0 (exact)
      foot #ffffff over #eff3fb
        leave as it is: #eff3fb misses by 3.9 (close)
      """,
  )
}

test "a reserve that's too thin to leave anything bare draws no line" with scenarios {
  expect_recipes(
    """
      paper 200 40 white
      {lapis}
      wash lapis 50 circle 0,0 999
      reserve rectangle 10,20 190,20
      target line #6482cf over rectangle 10,19 190,21
      """,
    """
      line #6482cf over #6482cf
        leave as it is: #6482cf misses by 0.0 (exact)
      """,
  )
}
