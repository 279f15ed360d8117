import cli
import file_details
import io
import system
import ./collection { Collection }
import ./motif { Motif }
import ./options { Options }
import ./print_job { PrintJob }
import ./saving
import ./schemes

// Each case holds the message for the user.
type Failure = bad_input(Text) | write_failed(Text)

fn read_motif(path: Path) -> Motif {
  text = io.read_text(path) catch e { fail Failure.bad_input(e.unquoted()) }
  motif.parse(text) catch e { fail Failure.bad_input("{path}: {e.message()}") }
}

fn run(options: Options) {
  // The designer's drawing is never overwritten.
  claim before io.save(saved, _) {
    last io.is_same_file(saved, options.motif.path()) returned false
  }

  // A request that's refused leaves nothing behind.
  claim if fails Failure.bad_input(_) {
    io.make_folders never called and file_details.make_folder never called and io.save never called
  }

  claim never uses files except [files.read, io.make_folders, file_details.make_folder, io.save]

  palette = options.palette() catch e { fail Failure.bad_input(e.message()) }
  first = options.first_color(palette) catch e { fail Failure.bad_input(e.message()) }
  ordered = options.order() catch e { fail Failure.bad_input(e.message()) }

  motif_path = options.motif.path()
  drawn = read_motif(motif_path)
  pattern = options.group.pattern()
  found = schemes.find(pattern, palette.count())
  collection = Collection { group: options.group, pattern, drawn, palette, first, found }
  if collection.found.is_empty() {
    Console.print(collection.summary())
    return
  }

  folder = options.out.path()
  entries = match ordered {
    some(wanted) => {
      job = PrintJob(collection, wanted) catch e { fail Failure.bad_input(e.message()) }
      had_sheet = saving.save_prints(job, folder, motif_path) catch e {
        fail Failure.write_failed(e.message())
      }

      job.entries(had_sheet)
    }
    none => {
      saving.save_swatches(collection, folder, motif_path) catch e {
        fail Failure.write_failed(e.message())
      }

      collection.swatch_entries()
    }
  }

  // Nothing is printed until all is saved, so that `| head` can't cut the work short.
  Console.print(collection.list(entries))
}

fn report_error(exit_code: u8, message: Str) -> u8 {
  io.report(exit_code, "trade-places: {system.unquoted_line(message)}")
}

fn main() -> u8 {
  options = cli.read<Options>("trade-places") catch e { return cli.report(e) }
  run(options) catch failure {
    return match failure {
      :bad_input(message) => report_error(2, message)
      :write_failed(message) => report_error(3, message)
    }
  }

  0
}
