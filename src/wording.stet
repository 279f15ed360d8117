// Describes schemes in words.
import ./groups { Group, Pattern }
import ./palette { Palette }
import ./trades { ColorCount, Trade }

pub fn summary(group: Group, count: ColorCount, scheme_count: Size) -> Text {
  if scheme_count == 0 {
    return "No scheme exists for {group.name} with {count} colors."
  }

  "{group.name} has {scheme_count.with_noun("scheme", "schemes")} with {count} colors."
}

pub const askew_notice = "The motif is symmetric, so it's set askew in its tile."

// Returns a line for each basic move.
pub fn scheme_lines(pattern: Pattern, scheme: [Trade], inks: Palette) -> List<Text> {
  List.filled_by(scheme.size, i => "{pattern.moves[i].name}: {trade_text(scheme[i], inks)}")
}

fn trade_text(trade: Trade, inks: Palette) -> Text {
  parts = trades.cycles(trade).map(cycle => {
    names = cycle.map(color => inks.name(color))
    if names.size == 2 { names.join(" <-> ") } else { "{names.join(" -> ")} -> {names[0]}" }
  })

  if parts.is_empty() { "no change" } else { parts.join(", ") }
}

test "a trade is described by its cycles" {
  inks = palette.parse(["red", "gold", "teal", "navy"])
  expect trade_text([0, 1, 2, 3], inks) == "no change"
  expect trade_text([2, 3, 0, 1], inks) == "red <-> teal, gold <-> navy"
  expect trade_text([0, 3, 1, 2], inks) == "gold -> navy -> teal -> gold"
}
