// Tells a plan that a run saved from one that she wrote or edited. Beside each plan that it saves,
// a run leaves a record, which is a heading and then a copy of the plan.
import io

// No sheet can begin with this line, so a sheet is never taken for a record.
const heading =
  "This is the plan that watercolor last saved here, so that it can tell if it's edited.\n"

pub type NotOurs = plan | record

pub table NotOurs.message(self) -> Str {
  :plan   => "plan.txt isn't what a run last saved in this folder: move it, or give another folder"
  :record => ".last-plan isn't a run's record of its plan: move it, or give another folder"
}

pub fn record_of(plan: [u8]) -> List<u8> { concat([heading, plan]) }

// Returns none if the file is missing. A pipe is refused, since reading it could wait forever.
fn contents_of(path: Path) -> List<u8>? {
  claim if succeeds {
    if result is some(held) { io.read(path) returned held } else { io.stat(path) returned none }
  }

  stat = try io.stat(path)
  if stat.kind is not :file | :folder { fail io.error(path, :not_file) }
  io.read(path)
}

// Fails if saving this plan and its record would destroy anything of hers.
pub fn check_replaceable(plan_path: Path, record_path: Path, plan: [u8]) {
  claim if succeeds {
    any contents_of(path) returned found {
      path == plan_path
        and if found is some(held) {
          held == plan or any contents_of(other) returned record {
            other == record_path and record is some(kept) and kept == heading.bytes + held
          }
        }
    }
  }

  record = contents_of(record_path)
  if contents_of(plan_path) is some(held) and held != plan and record != record_of(held) {
    fail NotOurs.plan
  }

  if record is some(kept) and not kept.starts_with(heading) { fail NotOurs.record }
}
