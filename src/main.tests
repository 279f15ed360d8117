// These tests are of a run as a whole. Each rule's own tests are beside its module, or in a file
// that's named for it, and the helpers that they share are in testing/.
import server/scenarios { CommandResult, read_file }
import ./groups { Group }
import ./motion
import ./tiling { Tiling }
import ./trades
import ./testing/command { expect_list, run_tool, saved, usual_colors, usual_fills, with_motif }
import ./testing/picture
import ./testing/shapes { wedge }

test "saves a swatch for each scheme, and lists how it trades the colors" with scenarios {
  expected = """
    p6 has 2 schemes with 3 colors.

    p6-3-colors-01.svg
      sixth turn: gold <-> teal
      lower third turn: red -> gold -> teal -> red

    p6-3-colors-02.svg
      sixth turn: red -> gold -> teal -> red
      lower third turn: red -> teal -> gold -> red

    """
  with_motif(wedge, () => {
    expect run_tool("p6 red gold teal", "new/out") == CommandResult { stdout: expected }
    for number in 1..=2 {
      svg = saved("new/out/p6-3-colors-0{number}.svg")
      expect svg.contains("<title>p6 in 3 colors, scheme {number} of 2</title>")
      expect ["#ff0000", "#ffd700", "#008080"].all(color => svg.contains("fill=\"{color}\""))
    }

    expect read_file("new/out/p6-3-colors-03.svg") is none
  })
}

// Reads a printed trade, such as "red <-> teal, gold <-> navy".
fn read_trade(text: Str) -> trades.Trade {
  var trade: trades.Trade = [0, 1, 2, 3]
  if text == "no change" { return trade }

  for ring in text.split_text(", ") {
    words = ring.words().list()
    for at in 1..words.size by 2 {
      from = usual_colors.find(words[at - 1]) else panic("{ring} has an unknown color")
      to = usual_colors.find(words[at + 1]) else panic("{ring} has an unknown color")
      trade[from] = to
      if words[at] == "<->" { trade[to] = from }
    }
  }

  trade
}

test "each saved swatch and its key show the scheme that's printed under its name" with scenarios {
  run_as_written()  // The shorter tests try the same command with damaged inputs.
  set_time_limit(120s)

  group = each(Group.all)
  count = each(2..=4)
  first = each(0..count)
  pattern = group.pattern()
  tiling = Tiling(pattern)
  with_motif(wedge, () => {
    result =
      run_tool("{group.name} {usual_colors[..count].join(" ")} --first {usual_colors[first]}")
    expect result.exit_code == 0 and result.stderr == ""

    sections = result.stdout.split_text("\n\n")[1..].map(section => section.lines())
    printed =
      sections.map(lines => lines[1..].map(line => read_trade(line.cut_text(": ").1 else "")))
    expect printed == schemes.find(pattern, count)

    summary = match printed.size {
      0 => "No scheme exists for {group.name}"
      1 => "{group.name} has 1 scheme"
      else => "{group.name} has {printed.size} schemes"
    }

    expect result.stdout.lines()[0] == "{summary} with {count} colors."

    for number, lines in sections {
      shown = picture.parse(saved("out/{lines[0]}"))
      expect shown.title == "{group.name} in {count} colors, scheme {number + 1} of {printed.size}"
      expect shown.heading == shown.title
      expect shown.color_of(tiling.transform(motion.stay)) == usual_fills[first]
      for index, move in pattern.moves {
        arrows = List.filled_by(
          count,
          color => (usual_fills[color], usual_fills[printed[number][index][color]]),
        )
        expect lines[index + 1].starts_with("  {move.name}: ")
        expect shown.panels[index].name == move.name and shown.panels[index].arrows == arrows
        expect Set.of(shown.color_pairs(tiling.transform(move.motion))) == Set.of(arrows)
      }
    }
  })
}

test "says so when no scheme exists" with scenarios {
  with_motif(wedge, () => {
    expect_list("p3 red gold", "No scheme exists for p3 with 2 colors.\n")
    expect read_file("out/p3-2-colors-01.svg") is none
  })
}

test "refuses a wrong group" with scenarios {
  with_motif(wedge, () => { expect run_tool("p5 red gold").exit_code == 2 })
}
