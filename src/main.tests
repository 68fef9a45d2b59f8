// Runs the real main on a simulated machine. The tests in command/ use these helpers, and have a
// file for each of the command's jobs.
import server/scenarios { CommandResult, read_file_bytes, run_command, write_file }

pub const study = """
  paper 2 1 #fdf8ee
  paint chalk over-white #808080 over-black #808080
  wash chalk 0 circle 1,1 5
  reserve rectangle 0,0 1,1
  """

pub const no_pixels =
  "this passage has no pixels: its shape is off the paper, too thin or all reserved"

// The machine starts with `study` in study.txt.
pub fn with_tool(scene: fn()) {
  scenarios.run(main, autostart: false, files: [("study.txt", study)], scene)
}

pub fn refusal(exit_code: u8, message: Str) -> CommandResult {
  CommandResult { exit_code, stderr: "watercolor: {message}\n" }
}

pub fn expect_recipes(sheet: Str, printed: Str) {
  with_tool(() => {
    write_file("study.txt", sheet)
    expect run_command("study.txt out") == CommandResult { stdout: "{printed}\n" }
  })
}

// Returns the painting that's saved.
pub fn painting_of(sheet: Str, printed: Str) -> List<u8> {
  write_file("study.txt", sheet)
  expect run_command("study.txt out") == CommandResult { stdout: printed }
  read_file_bytes("out/painting.ppm") else panic("no painting was saved")
}

test "files and arguments that can't be used are refused" with scenarios {
  with_tool(() => {
    expect run_command("x out") == refusal(2, "\"x\": no such file or folder")
    expect run_command("study.txt study.txt").exit_code == 2
    expect run_command("study.txt").exit_code == 2
    expect run_command("--help").stdout.contains("SHEET FOLDER")
  })
}
