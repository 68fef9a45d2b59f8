// watercolor SHEET FOLDER
import cli
import io
import system
import ./keeping { Output }
import ./planning
import ./previewing
import ./reading
import ./report

// Previews a sheet's washes and glazes, and saves them in a folder as painting.ppm. Prints the
// closest recipes of up to two washes for its target colors, and saves them there as swatches.svg.
// Saves plan.txt too, which is the sheet with each glaze written out as washes.
data Options {
  sheet: cli.File,   // the text file that lists the paper, paints, washes, targets and glazes
  folder: cli.File,  // where to save the pictures and the plan; it's made if it's missing
}

Options is cli.Cli { sheet as "SHEET", folder as "FOLDER" }

// All that the program does to files goes through `run`, whose claims say what that may be.
claim never uses files except [run]

fn run(sheet_path: Path, folder: Path) {
  claim never uses files except [files.read, io.make_folders, io.lock, io.save]

  // Nothing is made or saved until the whole sheet has been read and painted without a mistake.
  claim before io.make_folders(_, _) {
    reading.read_sheet returned _ and previewing.preview returned _
  }

  claim before io.save(_, _, _) {
    reading.read_sheet returned _ and previewing.preview returned _
  }

  // Nor is anything printed.
  claim before io.write_stdout(_) { previewing.preview returned _ }

  // A file is only saved once it has been found not to be the sheet.
  claim before io.save(path, _, _) { io.is_same_file(sheet_path, path) returned false }

  // Nothing is saved until plan.txt has been found not to be hers, unless it's the sheet. Then the
  // claim above keeps it.
  claim before io.save(_, _, _) {
    io.is_same_file(sheet_path, Output.plan.path_in(folder)) returned true
      or any keeping.check_replaceable(place, checked) returned _ {
        place == folder and any planning.plan returned made { checked == made.bytes }
      }
  }

  // A run that succeeds has saved and printed what the other claims are about, from that sheet.
  claim if succeeds {
    any reading.read_sheet(_) returned parsed {
      any io.save(_, file, _) returned _ { file == previewing.preview(parsed).painting.ppm() }
    }
  }

  claim if succeeds {
    any reading.read_sheet(_) returned parsed {
      io.printed() == report.report(previewing.preview(parsed).suggestions).bytes
    }
  }

  // It has also saved that text's plan, unless the sheet is the plan's file and already holds it.
  claim if succeeds {
    any reading.read_sheet(written) returned parsed {
      spec expected = planning.plan(written, previewing.preview(parsed).suggestions)
      (any io.save(_, file, _) returned _ { file == expected.bytes })
        or (written == expected and io.is_same_file returned true)
    }
  }

  text = reading.text_of(io.read(sheet_path))
  sheet = reading.read_sheet(text)
  preview = previewing.preview(sheet)
  plan = planning.plan(text, preview.suggestions)
  keeping.save(folder, preview, plan, sheet_path, text)
  io.write_stdout(report.report(preview.suggestions))
}

fn complain(exit_code: u8, message: Str) -> u8 {
  io.report(exit_code, "watercolor: {system.unquoted_line(message)}")
}

fn main() -> u8 {
  options = cli.read<Options>("watercolor") catch e { return cli.report(e) }
  run(options.sheet.path(), options.folder.path()) catch e {
    return match e {
      reading.Mistake(mistake) => complain(1, "line {mistake.line}: {mistake.message}")
      keeping.Refusal(refusal) => complain(2, refusal.message())
      io.Error(error) => complain(2, "{error}")
    }
  }

  0
}
