// A run destroys nothing of hers, whatever it finds in the folder.
import file_details
import sim
import system
import server/scenarios {
  CommandResult, main_host, read_file, read_file_bytes, remove_file, run_command, write_file,
}
import ../helpers { lapis, weld }
import ../helpers { lapis }
import ../main { refusal, study, with_tool }

const outputs: List<Text> = ["painting.ppm", "swatches.svg", "plan.txt", ".last-plan"]

const her_plan =
  "plan.txt isn't what a run last saved in this folder: move it, or give another folder"

const not_a_record = ".last-plan isn't a run's record of its plan: move it, or give another folder"

fn one_file(first: Str, second: Str) -> Text {
  "{first} and {second} are one file: move one of them, or give another folder"
}

// This sheet is its own plan.
const sky_study = """
  paper 60 40 #fbf7ec
  {lapis} granulation 60
  wash lapis 20 circle 30,20 15
  target sky #8fa4d0

  """

const her_notes = "paper 9 9 white\n// my own notes\n"

// There are few sheets, so that she often runs or writes one that has been there before.
type Draft = Int where 1 <= it <= 3

// Each of these is its own plan.
fn draft(number: Draft) -> Text { "paper {number} 1 white\n" }

// Every file on the machine, with what it holds.
fn all_files() -> Map<Text, List<u8>> { main_host().edit_disk(disk => copy disk.files) }

fn expect_refused(command: Str, message: Str) {
  before = all_files()
  expect run_command(command) == refusal(2, message)
  expect all_files() == before
}

fn make_link(target: Str, at: Str) {
  main_host().edit_disk(disk => {
    disk.folders["out"] = true
    with Fs, Disk, FileInfo, FileControl = edit disk {
      file_details.make_symlink(system.any_path(target), system.any_path(at)) catch e {
        panic("couldn't make the link: {e}")
      }
    }
  })
}

// The sheet is one of the outputs.

test "the sheet is never overwritten" with scenarios {
  with_tool(() => {
    path = "out/{each("painting.ppm", "swatches.svg")}"
    write_file(path, study)
    expect run_command("{path} ./out") == refusal(2, "a picture would overwrite the sheet")
    expect read_file(path) == study
  })
}

test "a picture that would overwrite the sheet is reported before a plan of hers" with scenarios {
  with_tool(() => {
    write_file("out/swatches.svg", sky_study)
    write_file("out/plan.txt", her_notes)
    expect_refused("out/swatches.svg out", "a picture would overwrite the sheet")
  })
}

test "a sheet isn't overwritten by a plan that differs from it" with scenarios {
  with_tool(() => {
    sheet = study + each("", "\r\n", "\nglaze dusk gray circle 1,1 5\n")
    write_file("out/plan.txt", sheet)
    expect run_command("out/plan.txt ./out") == refusal(2, "the plan would overwrite the sheet")
    expect read_file("out/plan.txt") == sheet
    expect read_file_bytes("out/painting.ppm") is none and read_file("out/swatches.svg") is none
  })
}

test "a sheet with a glaze isn't overwritten by the washes that it lays" with scenarios {
  with_tool(() => {
    write_file(
      "out/plan.txt",
      "paper 60 40 #fbf7ec\n{lapis} granulation 60\nglaze sky #8fa4d0 circle 30,20 15\n",
    )
    expect_refused("out/plan.txt out", "the plan would overwrite the sheet")
  })
}

test "a plan can be run in its own folder" with scenarios {
  with_tool(() => {
    write_file("out/plan.txt", "paper 1 1 #414243\n")
    expect run_command("out/plan.txt out") == CommandResult {}
    expect read_file("out/plan.txt") == "paper 1 1 #414243\n"
    expect read_file("out/painting.ppm") == "P6\n1 1\n255\nABC"
  })
}

test "a file of hers isn't overwritten by the plan's record" with scenarios {
  with_tool(() => {
    write_file("out/.last-plan", draft(1))
    expect_refused("out/.last-plan out", "the plan's record would overwrite the sheet")
    expect_refused("study.txt out", not_a_record)
  })
}

test "a plan isn't run in its own folder if the record is a link to it" with scenarios {
  with_tool(() => {
    write_file("out/plan.txt", draft(1))
    make_link("plan.txt", "out/.last-plan")
    expect_refused("out/plan.txt out", "the plan's record would overwrite the sheet")
  })
}

// The folder already has a plan or a record.

test "a plan from an earlier run is replaced, even by a sheet with no glazes" with scenarios {
  with_tool(() => {
    write_file("yesterday.txt", "paper 1 1 white")
    expect run_command("yesterday.txt out") == CommandResult {}
    expect run_command("study.txt out") == CommandResult {}
    expect read_file("out/plan.txt") == "{study}\n"
  })
}

test "a plan.txt that already holds the new plan needs no record" with scenarios {
  with_tool(() => {
    write_file("study.txt", sky_study)
    write_file("out/plan.txt", sky_study)
    expect run_command("study.txt out")
      == CommandResult { stdout: "sky #8fa4d0\n  lapis 30: #8fa4d0 misses by 0.0 (exact)\n" }
  })
}

test "notes that she keeps under the record's name are refused, though there's no plan"
    with scenarios {
  with_tool(() => {
    write_file("study.txt", sky_study)
    write_file("out/.last-plan", her_notes)
    expect_refused("study.txt out", not_a_record)
  })
}

test "a plan that she edited is kept, even after it has been run in its own folder" with scenarios {
  above = """
    paper 120 80 white
    {lapis}
    {weld}
    """
  moss = """
    moss #7a8f45
      lapis 36, then weld 63: #838b45 misses by 1.7 (close)
      weld 100, then weld 100: #efa909 misses by 20.1 (clearly different)
      lapis 40: #7894d7 misses by 20.6 (clearly different)
    """
  sky = """
    sky #8fa4d0
      lapis 32, then weld 4: #8ca4d0 misses by 0.4 (hard to tell apart)
      lapis 32: #8ca5df misses by 2.2 (close)
      weld 100, then weld 100: #efa909 misses by 23.9 (clearly different)
    """
  edited = """
    {above}
    wash weld 35 circle 60,40 30  // stronger, as I tried it
    target moss #7a8f45
    target sky #8fa4d0

    """
  with_tool(() => {
    write_file("study.txt", "{above}\nwash weld 20 circle 60,40 30\ntarget moss #7a8f45\n")
    expect run_command("study.txt out") == CommandResult { stdout: "{moss}\n" }
    write_file("out/plan.txt", edited)
    expect_refused("study.txt out", her_plan)
    expect run_command("out/plan.txt out") == CommandResult { stdout: "{moss}\n{sky}\n" }
    expect_refused("study.txt out", her_plan)
    expect read_file("out/plan.txt") == edited
  })
}

type Deed = run(Draft) | run_in_place | write(Draft) | annotate | move_away

test "whatever she does in a folder, a run only ever replaces a plan that a run saved" (
  deeds: [Deed; 8],
  is_linked: Bool,
) with scenarios {
  with_tool(() => {
    file = if is_linked { "out/final.txt" } else { "out/plan.txt" }
    if is_linked { make_link("final.txt", "out/plan.txt") }
    var last_saved: Text? = none, plan: Text? = none
    for deed in deeds {
      match deed {
        :run(number) => {
          write_file("study.txt", draft(number))
          if plan is none or plan == last_saved or plan == draft(number) {
            expect run_command("study.txt out") == CommandResult {}
            (last_saved, plan) = (draft(number), draft(number))
          } else {
            expect_refused("study.txt out", her_plan)
          }
        }
        :run_in_place => if plan is not none {
          expect run_command("out/plan.txt out") == CommandResult {}
        }
        :write(number) => {
          write_file(file, draft(number))
          plan = draft(number)
        }
        :annotate => if plan is some(held) {
          write_file(file, "{held}// my note\n")
          plan = "{held}// my note\n"
        }
        :move_away => {
          remove_file(file)
          plan = none
        }
      }

      expect read_file(file) == plan
    }
  })
}

// Something else happens while a run is saving.

test "two runs into one folder don't take each other's plan for hers" with scenarios {
  with_tool(() => {
    for number in 1..=3 { write_file("{number}.txt", draft(number)) }
    expect run_command("3.txt out") == CommandResult {}
    scenarios.check_concurrent("1.txt out", "2.txt out")
  })
}

test "a disk with no locks can still be used" with scenarios {
  with_tool(() => {
    main_host().edit_disk(disk => { disk.has_flock = false })
    expect run_command("study.txt out") == CommandResult {}
  })
}

test "however a run is cut short, running it again leaves a plan that can be replaced"
    with scenarios {
  with_tool(() => {
    for number in 1..=2 { write_file("{number}.txt", draft(number)) }
    expect run_command("1.txt out") == CommandResult {}
    _ = simulate(() => run_command("2.txt out"))
    expect run_command("2.txt out") == CommandResult {}
    expect run_command("1.txt out") == CommandResult {}
    expect read_file("out/plan.txt") == draft(1)
  })
}

test "an edit that she saves while the pictures are being saved is kept" with scenarios {
  with_tool(() => {
    expect run_command("study.txt out") == CommandResult {}
    swatches = read_file("out/swatches.svg")
    write_file("study.txt", study + "\ntarget rose pink")
    operation = each(1..=120)
    (outcome, is_edited) = sim.pause_at_file_operation(
      operation,
      1m,
      () => run_command("study.txt out"),
      _ => {
        is_early = read_file("out/swatches.svg") == swatches
        if is_early { write_file("out/plan.txt", draft(1)) }
        is_early
      },
    )

    if operation == 120 { expect is_edited != true }  // So no operation was left out.
    if is_edited == true {
      expect outcome == refusal(2, her_plan) and read_file("out/plan.txt") == draft(1)
    }
  })
}

// Two outputs are one file.

test "the painting isn't lost to swatches that are a link to it" with scenarios {
  with_tool(() => {
    write_file("out/painting.ppm", "yesterday's")
    make_link("painting.ppm", "out/swatches.svg")
    expect_refused("study.txt out", one_file("painting.ppm", "swatches.svg"))
  })
}

// An output is a link to another one, or to a spare name. What it leads to may not exist yet.
test "however the outputs are linked, each is saved in its own file or none is saved"
    with scenarios {
  with_tool(() => {
    expect run_command("study.txt plain") == CommandResult {}
    (one, other) = (each(0..4), each(0..4))
    if one == other { return }

    (is_direct, is_shared, is_there) = (each(true, false), each(true, false), each(true, false))
    end = if is_direct { outputs[other] } else { "spare" }
    if is_there {
      write_file("out/{end}", read_file_bytes("plain/{outputs[other]}") else [])
    }

    if not is_direct { make_link("spare", "out/{outputs[other]}") }
    if is_shared { make_link("../out/{end}", "out/{outputs[one]}") }

    if is_shared {
      expect_refused("study.txt out", one_file(outputs[min(one, other)], outputs[max(one, other)]))
    } else {
      expect run_command("study.txt out") == CommandResult {}
      for at, name in outputs {
        file = if at == other { end } else { name }
        expect read_file_bytes("out/{file}") == read_file_bytes("plain/{name}")
      }
    }
  })
}
