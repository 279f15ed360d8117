// The schemes that a run found, and what it calls them.
import ./coloring { Coloring }
import ./design { Design }
import ./groups { Group, Pattern }
import ./motif { Motif }
import ./palette { Palette }
import ./schemes { Scheme }
import ./trades { Color }
import ./wording

// Holds a run's schemes and all that they're drawn from. A swatch and its print both get their
// coloring and their words from here.
pub data Collection {
  group: Group,
  pattern: Pattern,
  drawn: Motif,
  palette: Palette,
  first: Color,
  found: List<Scheme>,
}

pub fn Collection.summary(self) -> Text { wording.summary(@group, @palette.count(), @found.size) }

pub fn Collection.design(self) -> Design { Design(@drawn, @pattern, @palette) }

pub fn Collection.colored(self, index: Size) -> Coloring {
  coloring.spread(@pattern, @found[index], @first)
    else panic("a scheme that respects the rules has a coloring")
}

pub fn Collection.title(self, index: Size) -> Text {
  "{@group.name} in {@palette.count()} colors, scheme {index + 1} of {@found.size}"
}

pub fn Collection.file_name(self, index: Size, suffix: Str = "") -> Text {
  "{@group.name}-{@palette.count()}-colors-{(index + 1).zero_pad(2)}{suffix}.svg"
}

pub fn Collection.move_lines(self, index: Size) -> List<Text> {
  wording.scheme_lines(@pattern, @found[index], @palette)
}

// Returns the list's entry for each swatch.
pub fn Collection.swatch_entries(self) -> List<Text> {
  List.filled_by(@found.size, index => wording.entry(@file_name(index), @move_lines(index)))
}

// Returns what the command prints once it has saved these entries' files.
pub fn Collection.list(self, entries: [Text]) -> Text {
  var lines: List<Text> = [@summary()]
  if @drawn.is_symmetric { lines.push(wording.askew_notice) }
  lines.extend(entries)
  lines.join("\n")
}
