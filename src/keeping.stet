// Saves a run's outputs in their folder, without destroying anything of hers. To tell a plan that a
// run saved from one that she wrote or edited, each run leaves a record of its plan beside it.
import file_details
import io
import system
import ./previewing { Preview }
import ./swatches

pub table Output | description: Str {
  painting       | "a picture"
  swatches       | "a picture"
  plan           | "the plan"
  record         | "the plan's record"
}

// The names are written into the paths, so that the compiler can check them against the limits.
pub fn Output.path_in(self, folder: Path) -> Path {
  match self {
    :painting => "{folder}/painting.ppm"
    :swatches => "{folder}/swatches.svg"
    :plan => "{folder}/plan.txt"
    :record => "{folder}/.last-plan"
  }
}

// Why saving would lose something.
pub type Refusal =
  | overwrites_sheet(Output)
  | one_file(Path, Path)
  | her_plan(Path)
  | not_a_record(Path)

pub fn Refusal.message(self) -> Text {
  match self {
    :overwrites_sheet(output) => "{output.description} would overwrite the sheet"
    :one_file(first, second) =>
      "{name_of(first)} and {name_of(second)} are one file: {advice("one of them")}"
    :her_plan(path) => "{name_of(path)} isn't what a run last saved in this folder: {advice("it")}"
    :not_a_record(path) => "{name_of(path)} isn't a run's record of its plan: {advice("it")}"
  }
}

fn name_of(path: Path) -> system.FileName { path.name() else panic("each output has a name") }

fn advice(what_to_move: Str) -> Text { "move {what_to_move}, or give another folder" }

// `sheet_text` is what was read from `sheet_path`, and the preview and the plan were made from it.
pub fn save(folder: Path, preview: Preview, plan: Str, sheet_path: Path, sheet_text: Str) {
  io.make_folders(folder)

  // Runs take turns, so that one run's plan is never seen with another's record. On a disk with no
  // locks, the worst that comes of that is a needless refusal.
  _lock = some(io.lock("{folder}/")) catch io.Error { reason: :unsupported, .. } { none }
  match output_that_is(sheet_path, folder) {
    none => {
      check_apart(folder)
      check_replaceable(folder, plan)
      save_pictures(folder, preview)

      // Large pictures take a while to save, and she may have edited the plan meanwhile.
      check_replaceable(folder, plan)
      io.save(Output.plan.path_in(folder), plan)
      io.save(Output.record.path_in(folder), record_of(plan))
    }

    // She may run a plan where it was saved. If it's still its own plan, there's none to replace.
    some(:plan) if plan == sheet_text => {
      check_apart(folder)
      save_pictures(folder, preview)
    }
    some(output) => fail Refusal.overwrites_sheet(output)
  }
}

fn save_pictures(folder: Path, preview: Preview) {
  io.save(Output.painting.path_in(folder), preview.painting.ppm())
  io.save(Output.swatches.path_in(folder), swatches.svg(preview.suggestions))
}

// Which output is the same file as the sheet, if any. The plan is the only one that may be, so it's
// tried last, where it can't hide another.
fn output_that_is(sheet_path: Path, folder: Path) -> Output? {
  for output in [Output.painting, :swatches, :record, :plan] {
    if io.is_same_file(sheet_path, output.path_in(folder)) { return output }
  }

  none
}

// Fails if two outputs are one file, or would be once they were saved.
fn check_apart(folder: Path) {
  paths = Output.all.map(output => output.path_in(folder))

  // A save goes through a link even if its file is missing, and `is_same_file` can't see that one.
  ends = paths.map(path => file_details.resolve_link(path))
  for later, end in ends {
    for earlier, other in ends[..later] {
      if io.is_same_file(end, other) or (io.is_within(end, other) and io.is_within(other, end)) {
        fail Refusal.one_file(paths[earlier], paths[later])
      }
    }
  }
}

// No sheet can begin with this line, so a sheet is never taken for a record.
const heading =
  "This is the plan that watercolor last saved here, so that it can tell if it's edited.\n"

fn record_of(plan: [u8]) -> List<u8> { concat([heading, plan]) }

// Returns none if the file is missing. A pipe is refused, since reading it could wait forever.
fn contents_of(path: Path) -> List<u8>? {
  claim if succeeds {
    if result is some(held) { io.read(path) returned held } else { io.stat(path) returned none }
  }

  stat = try io.stat(path)
  if stat.kind is not :file | :folder { fail io.error(path, :not_file) }
  io.read(path)
}

// Fails if saving this plan and its record would destroy anything of hers.
fn check_replaceable(folder: Path, plan: [u8]) {
  claim if succeeds {
    any contents_of(path) returned found {
      path == Output.plan.path_in(folder)
        and if found is some(held) {
          held == plan or any contents_of(other) returned record {
            other == Output.record.path_in(folder)
              and record is some(kept)
              and kept == heading.bytes + held
          }
        }
    }
  }

  (plan_path, record_path) = (Output.plan.path_in(folder), Output.record.path_in(folder))
  record = contents_of(record_path)
  if contents_of(plan_path) is some(held) and held != plan and record != record_of(held) {
    fail Refusal.her_plan(plan_path)
  }

  if record is some(kept) and not kept.starts_with(heading) {
    fail Refusal.not_a_record(record_path)
  }
}
