import cli
import io
import system
import ./coloring
import ./groups { Group }
import ./motif { Motif }
import ./palette { Palette }
import ./schemes
import ./swatch
import ./trades { Color }
import ./wording

// Repeats a motif under a wallpaper group, and saves an SVG swatch for each scheme in which every
// turn, slide or reflection trades the colors consistently.
data Options {
  motif: cli.File,     // a text file with the polygon's corners, as in 0,0 4,0 0,2
  group: Group,        // p1 p2 pm pg cm pmm pmg pgg cmm p4 p4m p4g p3 p3m1 p31m p6 or p6m
  colors: List<Text>,  // two to four CSS colors, such as teal or '#e4572e'
  out: cli.File,       // the folder for the swatches
  first: Text?,        // the first copy's color, which is one of the COLORs (default: the first)
}

Options is cli.Cli {
  motif as "MOTIF",
  group as "GROUP",
  colors as "COLOR",
  out as "-o --out FOLDER",
  first as "--first COLOR"
}

// Each case holds the message for the user.
type Failure = bad_input(Text) | write_failed(Text)

fn read_motif(path: Path) -> Motif {
  text = io.read_text(path) catch e { fail Failure.bad_input(e.unquoted()) }
  motif.parse(text) catch e { fail Failure.bad_input("{path}: {e.message()}") }
}

fn first_color(options: Options, inks: Palette) -> Color {
  if options.first is some(name) { inks.find(name) } else { 0 }
}

fn save_swatch(path: Path, svg: Str, motif_path: Path) {
  is_motif = io.is_same_file(path, motif_path) catch e { fail Failure.write_failed(e.unquoted()) }
  if is_motif {
    fail Failure.write_failed("{path}: it's the motif, so it wasn't replaced")
  }

  io.save(path, svg) catch e { fail Failure.write_failed(e.unquoted()) }
}

fn run(options: Options) {
  // The designer's drawing is never overwritten.
  claim before io.save(saved, _) {
    last io.is_same_file(saved, options.motif.path()) returned false
  }

  claim never uses files except [files.read, io.make_folders, io.save]

  inks = palette.parse(options.colors) catch e { fail Failure.bad_input(e.message()) }
  first = first_color(options, inks) catch e { fail Failure.bad_input(e.message()) }
  motif_path = options.motif.path()
  drawn = read_motif(motif_path)
  pattern = options.group.pattern()
  found = schemes.find(pattern, inks.count())
  if found.is_empty() {
    Console.print(wording.summary(options.group, inks.count(), 0))
    return
  }

  folder = options.out.path()
  io.make_folders(folder) catch e { fail Failure.write_failed(e.unquoted()) }
  design = swatch.Design(drawn, pattern, inks)

  // Nothing is printed until all is saved, so that `| head` can't cut the work short.
  var report: List<Text> = [wording.summary(options.group, inks.count(), found.size)]
  if drawn.is_symmetric { report.push(wording.askew_notice) }
  for index, scheme in found {
    colored = coloring.spread(pattern, scheme, first)
      else panic("a scheme that respects the rules has a coloring")
    title = "{options.group.name} in {inks.count()} colors, scheme {index + 1} of {found.size}"
    name = "{options.group.name}-{inks.count()}-colors-{(index + 1).zero_pad(2)}.svg"
    save_swatch("{folder}/{name}", design.draw(colored, title), motif_path)

    report.push("\n{name}")
    for line in wording.scheme_lines(pattern, scheme, inks) { report.push("  {line}") }
  }

  Console.print(report.join("\n"))
}

fn report_error(exit_code: u8, message: Str) -> u8 {
  io.report(exit_code, "trade-places: {system.unquoted_line(message)}")
}

fn main() -> u8 {
  options = cli.read<Options>("trade-places") catch e { return cli.report(e) }
  run(options) catch failure {
    return match failure {
      :bad_input(message) => report_error(2, message)
      :write_failed(message) => report_error(3, message)
    }
  }

  0
}
