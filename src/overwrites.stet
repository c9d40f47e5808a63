// Keeps the report from overwriting the plan, or a band's saved frames. Each check takes the file
// that --report names, if any, and fails with WouldOverwrite, or with an io.Error if it can't tell.
import cli
import file_details
import io
import ./exchange { Outcome }
import ./plan { Plan }
import ./spools { Storage }

pub type WouldOverwrite = plan | saved_file(Path)

pub WouldOverwrite is Shown {
  fn text(self) -> LogLine {
    match self {
      :plan => "it would overwrite the plan"
      :saved_file(path) => "it would overwrite {path}"
    }
  }
}

pub fn check_plan_before_run(report: cli.File?, plan_file: cli.File) {
  file = report else return
  if io.is_same_file(file.path(), plan_file.path()) { fail WouldOverwrite.plan }
}

// No saved file exists yet, so this asks where the report's name leads.
pub fn check_saved_file_before_run(report: cli.File?, saved: Path) {
  file = report else return
  if io.is_within(destination(file.path()), saved) { fail WouldOverwrite.saved_file(saved) }
}

// A link can be made or changed while the run goes on, so this asks again, of the files themselves.
pub fn check_saved_files_after_run(report: Path?, saved: [Path]) {
  file = report else return
  for path in saved {
    if io.is_same_file(file, path) { fail WouldOverwrite.saved_file(path) }
  }
}

// The files in which a run has saved frames.
pub fn saved_files(plan: Plan, outcome: Outcome, storage: Storage?) -> List<Path> {
  place = storage else return []
  var paths = List<Path>()
  for index, band in outcome.bands {
    if band.frames_saved > 0 { paths.push(place.saved_path(plan.bands[index].name)) }
  }

  paths
}

// The file that a save would replace or make. A link that is denied here isn't followed by a save
// either, unless it leads to a standard stream.
fn destination(file: Path) -> Path {
  file_details.resolve_link(file) catch io.Error { reason: :denied, .. } { file }
}
