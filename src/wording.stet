// Describes schemes in words.
import ./geometry { Spot }
import ./groups { Group, Pattern }
import ./palette { Palette }
import ./printing { Layout }
import ./trades { ColorCount, Trade }

pub fn summary(group: Group, count: ColorCount, scheme_count: Size) -> Text {
  if scheme_count == 0 {
    return "No scheme exists for {group.name} with {count} colors."
  }

  "{group.name} has {scheme_count.with_noun("scheme", "schemes")} with {count} colors."
}

pub const askew_notice = "The motif is symmetric, so it's set askew in its tile."

// Returns a file's part of the list, which begins with a blank line.
pub fn entry(file_name: Str, lines: [Text]) -> Text { "\n{file_name}\n  {lines.join("\n  ")}" }

// Returns a line for each basic move.
pub fn scheme_lines(pattern: Pattern, scheme: [Trade], palette: Palette) -> List<Text> {
  List.filled_by(scheme.size, i => "{pattern.moves[i].name}: {trade_text(scheme[i], palette)}")
}

fn trade_text(trade: Trade, palette: Palette) -> Text {
  parts = trades.cycles(trade).map(cycle => {
    names = cycle.map(color => palette.name(color))
    if names.size == 2 { names.join(" <-> ") } else { "{names.join(" -> ")} -> {names[0]}" }
  })

  if parts.is_empty() { "no change" } else { parts.join(", ") }
}

pub fn repeat_lines(layout: Layout, roller: F64?) -> List<Text> {
  copies = layout.copies_of_each_color().with_noun("copy", "copies")
  var lines: List<Text> = [
    "motif: {length_text(layout.motif_length())} mm long",
    "repeat: {size_text(layout.repeat_size())}, with {copies} of each color",
  ]

  if roller is some(circumference) {
    repeats = layout.repeats_around(circumference).with_noun("repeat", "repeats")
    lines.push("roller: {repeats} around {length_text(circumference)} mm")
  }

  lines
}

pub fn sheet_line(size: Spot) -> Text { "sheet: {size_text(size)}" }

pub const old_sheet_line = "from an earlier run: it may not match this repeat"

fn size_text(size: Spot) -> Text { "{length_text(size.x)} x {length_text(size.y)} mm" }

fn length_text(length: F64) -> Text {
  tenths = printing.round_half_up(10.0 * length)
  "{tenths / 10}.{tenths % 10}"
}

test length_text {
  38.0    => "38.0"
  42.1499 => "42.1"
  42.15   => "42.2"
  99.95   => "100.0"
}

test "a trade is described by its cycles" {
  chosen = palette.parse(["red", "gold", "teal", "navy"])
  expect trade_text([0, 1, 2, 3], chosen) == "no change"
  expect trade_text([2, 3, 0, 1], chosen) == "red <-> teal, gold <-> navy"
  expect trade_text([0, 3, 1, 2], chosen) == "gold -> navy -> teal -> gold"
}
