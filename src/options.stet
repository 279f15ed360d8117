// The command line. The comments on Options are the text of --help.
import cli
import colors
import ./groups { Group }
import ./order { Order }
import ./palette { Palette }
import ./trades { Color }

// Repeats a motif under a wallpaper group, and saves an SVG swatch for each scheme in which every
// turn, slide or reflection trades the colors consistently.
pub data Options {
  motif: cli.File,     // a text file with the polygon's corners, as in 0,0 4,0 0,2
  group: Group,        // p1 p2 pm pg cm pmm pmg pgg cmm p4 p4m p4g p3 p3m1 p31m p6 or p6m
  colors: List<Text>,  // two to four CSS colors, such as teal or '#e4572e'
  out: cli.File,       // the folder for the SVG files
  first: Text?,        // the first copy's color, which is one of the COLORs (default: the first)
  paper: Text?,        // the CSS color behind the copies (default: one that suits the COLORs)
  print: Text?,        // save this scheme's repeat for the printer, in place of the swatches
  size: Text?,         // the printed motif's length, from 10 to 500 millimeters
  roller: Text?,       // rescale so that whole repeats fit this circumference, from 100 to 2000
  sheet: Text?,        // also save a whole sheet, with each side from 50 to 2000
}

pub Options is cli.Cli {
  motif as "MOTIF",
  group as "GROUP",
  colors as "COLOR",
  out as "-o --out FOLDER",
  first as "--first COLOR",
  paper as "--paper COLOR",
  print as "--print N",
  size as "--size MM",
  roller as "--roller MM",
  sheet as "--sheet WIDTHxHEIGHT"
}

pub fn Options.palette(self) -> Palette {
  claim if succeeds and @paper is some(name) { result.paper() == colors.parse(name) }

  var chosen = palette.parse(@colors)
  if @paper is some(name) { chosen.name_paper(name) }
  chosen
}

pub fn Options.first_color(self, palette: Palette) -> Color {
  if @first is some(name) { palette.find(name) } else { 0 }
}

// Returns none if swatches are wanted.
pub fn Options.order(self) -> Order? { order.parse(@print, @size, @roller, @sheet) }
