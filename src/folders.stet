// Makes the output folder without looking outside it.
import file_details
import io

// Makes the folder and any above it. It fails with :missing if `..` follows one that isn't there.
pub fn make(folder: Path) {
  // If a/../b has no `a`, io.make_folders looks at a/.., which the limits deny. Making b alone
  // looks no higher. Any other failure is left for io.make_folders to report.
  if ends_one_below_dot_dot(folder.display()) {
    file_details.make_folder(folder, 0o777, durable: false) catch e {
      if e.reason is :missing { fail e }
    }
  }

  io.make_folders(folder)
}

// A final `.` counts as a name, since b/. can't be made without first making b.
fn ends_one_below_dot_dot(path: Str) -> Bool {
  path.split('/').filter(name => not name.is_empty()).last_items(2) is ["..", _]
}
