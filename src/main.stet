import cli
import file_details
import io
import system
import ./coloring { Coloring }
import ./design { Design }
import ./groups { Group, Pattern }
import ./motif { Motif }
import ./options { Options }
import ./order { Order }
import ./palette { Palette }
import ./printing
import ./schemes { Scheme }
import ./swatch
import ./trades { Color }
import ./wording

// Each case holds the message for the user.
type Failure = bad_input(Text) | write_failed(Text)

fn read_motif(path: Path) -> Motif {
  text = io.read_text(path) catch e { fail Failure.bad_input(e.unquoted()) }
  motif.parse(text) catch e { fail Failure.bad_input("{path}: {e.message()}") }
}

fn make_folder(folder: Path) {
  {
    // If a/../b has no `a`, io.make_folders looks at a/.., which the limits deny. Making b alone
    // looks no higher. Any other failure is left for io.make_folders to report.
    if ends_one_below_dot_dot(folder.display()) {
      file_details.make_folder(folder, 0o777, durable: false) catch e {
        if e.reason is :missing { fail e }
      }
    }

    io.make_folders(folder)
  } catch e {
    if e.reason is :missing {
      fail Failure.write_failed("{folder}: the folder can't be found")
    }

    fail Failure.write_failed(e.unquoted())
  }
}

// A final `.` counts as a name, since b/. can't be made without first making b.
fn ends_one_below_dot_dot(path: Str) -> Bool {
  path.split('/').filter(name => not name.is_empty()).last_items(2) is ["..", _]
}

// A link counts as a file. It isn't followed, since it may lead outside the program's limits.
fn has_file(path: Path) -> Bool {
  found = file_details.metadata(path, follow: false) catch e {
    fail Failure.write_failed(e.unquoted())
  }

  found is some(entry) and entry.kind != :folder
}

// The warning is added to the message if the disk fails.
fn save_svg(path: Path, svg: Str, motif_path: Path, warning: Str = "") {
  {
    if io.is_same_file(path, motif_path) {
      fail Failure.write_failed("{path}: it's the motif, so it wasn't replaced")
    }

    io.save(path, svg)
  } catch io.Error(e) {
    fail Failure.write_failed("{e.unquoted()}{warning}")
  }
}

// Holds a run's schemes and all that they're drawn from. A swatch and its print both get their
// coloring and their words from here.
data Collection {
  group: Group,
  pattern: Pattern,
  drawn: Motif,
  palette: Palette,
  first: Color,
  found: List<Scheme>,
}

fn Collection.summary(self) -> Text { wording.summary(@group, @palette.count(), @found.size) }

fn Collection.design(self) -> Design { Design(@drawn, @pattern, @palette) }

fn Collection.colored(self, index: Size) -> Coloring {
  coloring.spread(@pattern, @found[index], @first)
    else panic("a scheme that respects the rules has a coloring")
}

fn Collection.title(self, index: Size) -> Text {
  "{@group.name} in {@palette.count()} colors, scheme {index + 1} of {@found.size}"
}

fn Collection.file_name(self, index: Size, suffix: Str = "") -> Text {
  "{@group.name}-{@palette.count()}-colors-{(index + 1).zero_pad(2)}{suffix}.svg"
}

fn Collection.move_lines(self, index: Size) -> List<Text> {
  wording.scheme_lines(@pattern, @found[index], @palette)
}

// Returns the list's entry for each file.
fn Collection.save_swatches(self, folder: Path, motif_path: Path) -> List<Text> {
  make_folder(folder)
  template = swatch.Template(@design())
  var entries = List<Text>()
  for index in 0..@found.size {
    name = @file_name(index)
    save_svg("{folder}/{name}", template.draw(@colored(index), @title(index)), motif_path)
    entries.push(wording.entry(name, @move_lines(index)))
  }

  entries
}

// Returns the list's entry for each file, and for an old sheet that's left beside the new repeat.
fn Collection.save_prints(self, wanted: Order, folder: Path, motif_path: Path) -> List<Text> {
  if wanted.scheme_number > @found.size {
    fail Failure.bad_input("--print is too large, since {@summary()}")
  }

  index = wanted.scheme_number - 1
  var layout = printing.Layout(@design(), @colored(index), wanted.motif_length)
  if wanted.roller is some(circumference) { layout.fit_roller(circumference) }
  if wanted.sheet is some(size) and not layout.holds_every_color(size) {
    fail Failure.bad_input("the sheet is too small to hold a whole copy of every color")
  }

  make_folder(folder)
  (name, sheet_name) = (@file_name(index, "-repeat"), @file_name(index, "-sheet"))
  has_old_sheet = has_file("{folder}/{sheet_name}")
  save_svg("{folder}/{name}", layout.draw(layout.repeat_size(), @title(index)), motif_path)
  lines = @move_lines(index) + wording.repeat_lines(layout, wanted.roller)
  var entries: List<Text> = [wording.entry(name, lines)]
  if wanted.sheet is some(size) {
    warning = if has_old_sheet { wording.unreplaced_sheet_warning } else { "" }
    save_svg("{folder}/{sheet_name}", layout.draw(size, @title(index)), motif_path, warning)
    entries.push(wording.entry(sheet_name, [wording.sheet_line(size)]))
  } else if has_old_sheet {
    entries.push(wording.entry(sheet_name, [wording.old_sheet_line]))
  }

  entries
}

fn run(options: Options) {
  // The designer's drawing is never overwritten.
  claim before io.save(saved, _) {
    last io.is_same_file(saved, options.motif.path()) returned false
  }

  // A request that's refused leaves nothing behind.
  claim if fails Failure.bad_input(_) {
    io.make_folders never called and file_details.make_folder never called and io.save never called
  }

  claim never uses files except [files.read, io.make_folders, file_details.make_folder, io.save]

  palette = options.palette() catch e { fail Failure.bad_input(e.message()) }
  first = options.first_color(palette) catch e { fail Failure.bad_input(e.message()) }
  ordered = options.order() catch e { fail Failure.bad_input(e.message()) }

  motif_path = options.motif.path()
  drawn = read_motif(motif_path)
  pattern = options.group.pattern()
  found = schemes.find(pattern, palette.count())
  collection = Collection { group: options.group, pattern, drawn, palette, first, found }
  if collection.found.is_empty() {
    Console.print(collection.summary())
    return
  }

  // Nothing is printed until all is saved, so that `| head` can't cut the work short.
  var report: List<Text> = [collection.summary()]
  if collection.drawn.is_symmetric { report.push(wording.askew_notice) }
  folder = options.out.path()
  report += match ordered {
    some(wanted) => collection.save_prints(wanted, folder, motif_path)
    none => collection.save_swatches(folder, motif_path)
  }

  Console.print(report.join("\n"))
}

fn report_error(exit_code: u8, message: Str) -> u8 {
  io.report(exit_code, "trade-places: {system.unquoted_line(message)}")
}

fn main() -> u8 {
  options = cli.read<Options>("trade-places") catch e { return cli.report(e) }
  run(options) catch failure {
    return match failure {
      :bad_input(message) => report_error(2, message)
      :write_failed(message) => report_error(3, message)
    }
  }

  0
}
