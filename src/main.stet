// watercolor SHEET FOLDER
import cli
import file_details
import io
import system
import ./keeping
import ./planning
import ./previewing
import ./reading
import ./report
import ./swatches

// Previews a sheet's washes and glazes, and saves them in a folder as painting.ppm. Prints the
// closest recipes of up to two washes for its target colors, and saves them there as swatches.svg.
// Saves plan.txt too, which is the sheet with each glaze written out as washes.
data Options {
  sheet: cli.File,   // the text file that lists the paper, paints, washes, targets and glazes
  folder: cli.File,  // where to save the pictures and the plan; it's made if it's missing
}

Options is cli.Cli { sheet as "SHEET", folder as "FOLDER" }

data WouldOverwriteSheet { what: Text }
data OneFile { first: Text, second: Text }

fn plan_in(folder: Path) -> Path { "{folder}/plan.txt" }

// Fails if two of these named outputs are one file, or would be once they were saved.
fn check_apart(outputs: [(Str, Path)]) {
  // A save goes through a link even if its file is missing, and `is_same_file` can't see that one.
  ends = outputs.map(((_, path)) => file_details.resolve_link(path))
  for later, end in ends {
    for earlier, other in ends[..later] {
      if io.is_same_file(end, other) or (io.is_within(end, other) and io.is_within(other, end)) {
        fail OneFile { first: outputs[earlier].0, second: outputs[later].0 }
      }
    }
  }
}

// All that the program does to files goes through `run`, whose claims say what that may be.
claim never uses files except [run]

fn run(sheet_path: Path, folder: Path) {
  claim never uses files except [files.read, io.make_folders, io.lock, io.save]

  // Nothing is made or saved until the whole sheet has been read and painted without a mistake.
  claim before io.make_folders(_, _) {
    reading.read_sheet returned _ and previewing.preview returned _
  }

  claim before io.save(_, _, _) {
    reading.read_sheet returned _ and previewing.preview returned _
  }

  // Nor is anything printed.
  claim before io.write_stdout(_) { previewing.preview returned _ }

  // A file is only saved once it has been found not to be the sheet.
  claim before io.save(path, _, _) { io.is_same_file(sheet_path, path) returned false }

  // Nothing is saved until plan.txt has been found not to be hers, unless it's the sheet. Then the
  // claim above keeps it.
  claim before io.save(_, _, _) {
    io.is_same_file(sheet_path, plan_in(folder)) returned true
      or any keeping.check_replaceable(path, _, checked) returned _ {
        path == plan_in(folder) and any planning.plan returned made { checked == made.bytes }
      }
  }

  // A run that succeeds has saved and printed what the other claims are about, from that sheet.
  claim if succeeds {
    any reading.read_sheet(_) returned parsed {
      any io.save(_, file, _) returned _ { file == previewing.preview(parsed).painting.ppm() }
    }
  }

  claim if succeeds {
    any reading.read_sheet(_) returned parsed {
      io.printed() == report.report(previewing.preview(parsed).suggestions).bytes
    }
  }

  // It has also saved that text's plan, unless the sheet is the plan's file and already holds it.
  claim if succeeds {
    any reading.read_sheet(written) returned parsed {
      spec expected = planning.plan(written, previewing.preview(parsed).suggestions)
      (any io.save(_, file, _) returned _ { file == expected.bytes })
        or (written == expected and io.is_same_file returned true)
    }
  }

  text = reading.text_of(io.read(sheet_path))
  sheet = reading.read_sheet(text)
  preview = previewing.preview(sheet)
  plan = planning.plan(text, preview.suggestions)
  painting_path: Path = "{folder}/painting.ppm"
  swatches_path: Path = "{folder}/swatches.svg"
  plan_path = plan_in(folder)
  record_path: Path = "{folder}/.last-plan"
  io.make_folders(folder)

  // Runs take turns, so that one run's plan is never seen with another's record. On a disk with no
  // locks, the worst that comes of that is a needless refusal.
  lock = some(io.lock("{folder}/")) catch io.Error { reason: :unsupported, .. } { none }
  if io.is_same_file(sheet_path, painting_path) or io.is_same_file(sheet_path, swatches_path) {
    fail WouldOverwriteSheet { what: "a picture" }
  }

  if io.is_same_file(sheet_path, record_path) {
    fail WouldOverwriteSheet { what: "the plan's record" }
  }

  // She may run a plan where it was saved. If it's still its own plan, there's nothing to replace.
  is_plan_file = io.is_same_file(sheet_path, plan_path)
  if is_plan_file and plan != text { fail WouldOverwriteSheet { what: "the plan" } }

  check_apart([
    ("painting.ppm", painting_path),
    ("swatches.svg", swatches_path),
    ("plan.txt", plan_path),
    (".last-plan", record_path),
  ])
  if not is_plan_file { keeping.check_replaceable(plan_path, record_path, plan) }

  io.save(painting_path, preview.painting.ppm())
  io.save(swatches_path, swatches.svg(preview.suggestions))
  if not is_plan_file {
    // Large pictures take a while to save, and she may have edited the plan meanwhile.
    keeping.check_replaceable(plan_path, record_path, plan)
    io.save(plan_path, plan)
    io.save(record_path, keeping.record_of(plan))
  }

  _ = take lock
  io.write_stdout(report.report(preview.suggestions))
}

fn complain(exit_code: u8, message: Str) -> u8 {
  io.report(exit_code, "watercolor: {system.unquoted_line(message)}")
}

fn main() -> u8 {
  options = cli.read<Options>("watercolor") catch e { return cli.report(e) }
  run(options.sheet.path(), options.folder.path()) catch e {
    return match e {
      reading.Mistake(mistake) => complain(1, "line {mistake.line}: {mistake.message}")
      WouldOverwriteSheet(clash) => complain(2, "{clash.what} would overwrite the sheet")
      OneFile(pair) => complain(
        2,
        "{pair.first} and {pair.second} are one file: move one of them, or give another folder",
      )
      keeping.NotOurs(file) => complain(2, file.message())
      io.Error(error) => complain(2, "{error}")
    }
  }

  0
}
