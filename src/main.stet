import cli
import io
import system
import ./groups { Group }
import ./palette
import ./schemes
import ./wording

// Finds every coloring of a wallpaper group in which each turn, slide or reflection trades the
// colors consistently.
data Options {
  group: Group,        // p1 p2 pm pg cm pmm pmg pgg cmm p4 p4m p4g p3 p3m1 p31m p6 or p6m
  colors: List<Text>,  // two to four CSS colors, such as teal or '#e4572e'
}

Options is cli.Cli { group as "GROUP", colors as "COLOR" }

// Each case holds the message for the user.
type Failure = bad_input(Text)

fn run(options: Options) {
  inks = palette.parse(options.colors) catch e { fail Failure.bad_input(e.message()) }
  pattern = options.group.pattern()
  found = schemes.find(pattern, inks.count())
  Console.print(wording.summary(options.group, inks.count(), found.size))
  for index, scheme in found {
    Console.print("\nScheme {index + 1}")
    for line in wording.scheme_lines(pattern, scheme, inks) { Console.print("  {line}") }
  }
}

fn report_error(exit_code: u8, message: Str) -> u8 {
  io.report(exit_code, "trade-places: {system.unquoted_line(message)}")
}

fn main() -> u8 {
  options = cli.read<Options>("trade-places") catch e { return cli.report(e) }
  run(options) catch failure {
    return match failure {
      :bad_input(message) => report_error(2, message)
    }
  }

  0
}
