// Saves a run's files, and never over the motif. A failure here isn't a refusal, since some of the
// files may have been saved by then.
import file_details
import io
import ./collection { Collection }
import ./folders
import ./print_job { PrintJob }
import ./swatch

pub type Problem = no_folder(Path) | is_the_motif(Path) | disk(io.Error) | old_sheet_left(io.Error)

pub fn Problem.message(self) -> Text {
  match self {
    :no_folder(folder) => "{folder}: the folder can't be found"
    :is_the_motif(path) => "{path}: it's the motif, so it wasn't replaced"
    :disk(e) => e.unquoted()
    :old_sheet_left(e) => "{e.unquoted()}. A sheet from an earlier run may still be there, and may not match the new repeat"
  }
}

pub fn save_swatches(collection: Collection, folder: Path, motif_path: Path) {
  make_folder(folder)
  template = swatch.Template(collection.design())
  for index in 0..collection.found.size {
    svg = template.draw(collection.colored(index), collection.title(index))
    save_svg("{folder}/{collection.file_name(index)}", svg, motif_path)
  }
}

// Returns whether the folder already had this scheme's sheet.
pub fn save_prints(job: PrintJob, folder: Path, motif_path: Path) -> Bool {
  make_folder(folder)
  sheet_path: Path = "{folder}/{job.sheet_name}"
  had_sheet = has_file(sheet_path)
  save_svg("{folder}/{job.repeat_name}", job.draw_repeat(), motif_path)
  if job.draw_sheet() is some(svg) {
    save_svg(sheet_path, svg, motif_path) catch :disk(e) {
      fail if had_sheet { Problem.old_sheet_left(e) } else { Problem.disk(e) }
    }
  }

  had_sheet
}

fn make_folder(folder: Path) {
  folders.make(folder) catch e {
    fail if e.reason is :missing { Problem.no_folder(folder) } else { Problem.disk(e) }
  }
}

// A link counts as a file. It isn't followed, since it may lead outside the program's limits.
fn has_file(path: Path) -> Bool {
  found = file_details.metadata(path, follow: false) catch e { fail Problem.disk(e) }
  found is some(entry) and entry.kind != :folder
}

fn save_svg(path: Path, svg: Str, motif_path: Path) {
  {
    if io.is_same_file(path, motif_path) { fail Problem.is_the_motif(path) }
    io.save(path, svg)
  } catch io.Error(e) {
    fail Problem.disk(e)
  }
}
