// These tests run the real main on a simulated machine.
import vectors { vec2 }
import server/scenarios { CommandResult, read_file }
import ./groups { Group }
import ./motion
import ./tiling { Tiling }
import ./trades
import ./testing/command {
  expect_list, expect_refused, refusal, run_tool, saved, usual_colors, usual_fills, with_motif,
}
import ./testing/picture
import ./testing/shapes { Shape, fin, flag, wedge }

test "saves a swatch for each scheme, and lists how it trades the colors" with scenarios {
  expected = """
    p6 has 2 schemes with 3 colors.

    p6-3-colors-01.svg
      sixth turn: gold <-> teal
      lower third turn: red -> gold -> teal -> red

    p6-3-colors-02.svg
      sixth turn: red -> gold -> teal -> red
      lower third turn: red -> teal -> gold -> red

    """
  with_motif(wedge, () => {
    expect run_tool("p6 red gold teal", "new/out") == CommandResult { stdout: expected }
    for number in 1..=2 {
      svg = saved("new/out/p6-3-colors-0{number}.svg")
      expect svg.contains("<title>p6 in 3 colors, scheme {number} of 2</title>")
      expect ["#ff0000", "#ffd700", "#008080"].all(color => svg.contains("fill=\"{color}\""))
    }

    expect read_file("new/out/p6-3-colors-03.svg") is none
  })
}

// Reads a printed trade, such as "red <-> teal, gold <-> navy".
fn read_trade(text: Str) -> trades.Trade {
  var trade: trades.Trade = [0, 1, 2, 3]
  if text == "no change" { return trade }

  for ring in text.split_text(", ") {
    words = ring.words().list()
    for at in 1..words.size by 2 {
      from = usual_colors.find(words[at - 1]) else panic("{ring} has an unknown color")
      to = usual_colors.find(words[at + 1]) else panic("{ring} has an unknown color")
      trade[from] = to
      if words[at] == "<->" { trade[to] = from }
    }
  }

  trade
}

test "each saved swatch and its key show the scheme that's printed under its name" with scenarios {
  run_as_written()  // The shorter tests try the same command with damaged inputs.
  set_time_limit(120s)

  group = each(Group.all)
  count = each(2..=4)
  first = each(0..count)
  pattern = group.pattern()
  tiling = Tiling(pattern)
  with_motif(wedge, () => {
    result =
      run_tool("{group.name} {usual_colors[..count].join(" ")} --first {usual_colors[first]}")
    expect result.exit_code == 0 and result.stderr == ""

    sections = result.stdout.split_text("\n\n")[1..].map(section => section.lines())
    printed =
      sections.map(lines => lines[1..].map(line => read_trade(line.cut_text(": ").1 else "")))
    expect printed == schemes.find(pattern, count)

    summary = match printed.size {
      0 => "No scheme exists for {group.name}"
      1 => "{group.name} has 1 scheme"
      else => "{group.name} has {printed.size} schemes"
    }

    expect result.stdout.lines()[0] == "{summary} with {count} colors."

    for number, lines in sections {
      shown = picture.parse(saved("out/{lines[0]}"))
      expect shown.title == "{group.name} in {count} colors, scheme {number + 1} of {printed.size}"
      expect shown.heading == shown.title
      expect shown.color_of(tiling.transform(motion.stay)) == usual_fills[first]
      for index, move in pattern.moves {
        arrows = List.filled_by(
          count,
          color => (usual_fills[color], usual_fills[printed[number][index][color]]),
        )
        expect lines[index + 1].starts_with("  {move.name}: ")
        expect shown.panels[index].name == move.name and shown.panels[index].arrows == arrows
        expect Set.of(shown.color_pairs(tiling.transform(move.motion))) == Set.of(arrows)
      }
    }
  })
}

test "says so when no scheme exists" with scenarios {
  with_motif(wedge, () => {
    expect_list("p3 red gold", "No scheme exists for p3 with 2 colors.\n")
    expect read_file("out/p3-2-colors-01.svg") is none
  })
}

test "--print saves one scheme's repeat in place of the swatches" with scenarios {
  expected = """
    p1 has 3 schemes with 2 colors.

    p1-2-colors-02-repeat.svg
      slide right: red <-> teal
      slide down and right: no change
      motif: 38.0 mm long
      repeat: 80.0 x 160.0 mm, with 4 copies of each color

    """
  with_motif(fin, () => {
    expect_list("p1 red teal --print 2 --size 38", expected)
    expect saved("out/p1-2-colors-02-repeat.svg").contains(` width="80mm" height="160mm" `)
    for other in ["01", "02", "03", "01-repeat", "03-repeat", "02-sheet"] {
      expect read_file("out/p1-2-colors-{other}.svg") is none
    }
  })
}

test "a repeat may have just one copy of each color" with scenarios {
  with_motif(wedge, () => {
    result = run_tool("pm red teal --print 6 --size 38")
    expect result.stdout.ends_with(" mm, with 1 copy of each color\n")
  })
}

test "a repeat is the swatch of the same number, at the size that's listed" with scenarios {
  run_as_written()
  set_time_limit(120s)

  group = each(Group.all)
  count = each(2..=4)
  arguments = "{group.name} {usual_colors[..count].join(" ")} --first gold"
  with_motif(wedge, () => {
    sections = run_tool(arguments).stdout.trim().split_text("\n\n").map(part => "{part}")
    for index, section in sections[1..] {
      (name, some(moves)) = section.cut_text(".svg") else panic("an entry names a file")
      result = run_tool("{arguments} --print {index + 1} --size 61.3")
      repeat = picture.parse_print(saved("out/{name}-repeat.svg"))
      repeat.expect_swatch(picture.parse(saved("out/{name}.svg")))
      expect (repeat.motif_length() - 61.3).abs() < 1e-6

      size = "{repeat.size.x.to_fixed(1)} x {repeat.size.y.to_fixed(1)} mm"
      entry = "{name}-repeat.svg{moves}\n  motif: 61.3 mm long\n  repeat: {size}, with "
      expect result.stdout.starts_with("{sections[0]}\n\n{entry}")
    }
  })
}

test "a roller of two and a half repeats takes three" with scenarios {
  expected = """
    pg has 2 schemes with 3 colors.

    pg-3-colors-01-repeat.svg
      slide right: no change
      glide down: red -> gold -> teal -> red
      motif: 31.7 mm long
      repeat: 33.3 x 200.0 mm, with 2 copies of each color
      roller: 3 repeats around 600.0 mm

    """
  with_motif(fin, () => expect_list("pg red gold teal --print 1 --size 38 --roller 600", expected))
}

test "a roller of less than half a repeat takes one" with scenarios {
  expected = """
    p4g has 7 schemes with 4 colors.

    p4g-4-colors-02-repeat.svg
      quarter turn: red <-> gold, teal <-> navy
      diagonal mirror: gold <-> teal
      motif: 98.4 mm long
      repeat: 450.0 x 450.0 mm, with 8 copies of each color
      roller: 1 repeat around 450.0 mm

    """
  with_motif(
    flag,
    () => expect_list("p4g red gold teal navy --print 2 --size 200 --roller 450", expected),
  )
}

test "--sheet also saves a sheet of the same swatch" with scenarios {
  expected = """
    p6 has 2 schemes with 3 colors.

    p6-3-colors-01-repeat.svg
      sixth turn: gold <-> teal
      lower third turn: red -> gold -> teal -> red
      motif: 42.5 mm long
      repeat: 279.4 x 161.3 mm, with 12 copies of each color

    p6-3-colors-01-sheet.svg
      sheet: 700.0 x 500.0 mm

    """
  arguments = "p6 red gold teal --first teal"
  with_motif(flag, () => {
    expect_list("{arguments} --print 1 --size 42.5 --sheet 700x500", expected)
    expect run_tool(arguments).exit_code == 0

    sheet = picture.parse_print(saved("out/p6-3-colors-01-sheet.svg"))
    sheet.expect_swatch(picture.parse(saved("out/p6-3-colors-01.svg")))
    expect sheet.size == vec2(700.0, 500.0) and (sheet.motif_length() - 42.5).abs() < 1e-6
  })
}

test "a roller rescales both the repeat and the sheet" with scenarios {
  expected = """
    pm has 7 schemes with 2 colors.
    The motif is symmetric, so it's set askew in its tile.

    pm-2-colors-04-repeat.svg
      left mirror: red <-> teal
      right mirror: no change
      slide down: no change
      motif: 29.4 mm long
      repeat: 160.0 x 40.0 mm, with 2 copies of each color
      roller: 16 repeats around 640.0 mm

    pm-2-colors-04-sheet.svg
      sheet: 500.0 x 700.0 mm

    """
  with_motif(Shape.heart.points, () => {
    expect_list("pm red teal --print 4 --size 30 --roller 640 --sheet 500x700", expected)

    repeat = picture.parse_print(saved("out/pm-2-colors-04-repeat.svg"))
    sheet = picture.parse_print(saved("out/pm-2-colors-04-sheet.svg"))
    expect repeat.size == vec2(160.0, 40.0) and sheet.size == vec2(500.0, 700.0)
    expect repeat.motif_length().to_fixed(1) == "29.4" and sheet.motif == repeat.motif
    expect repeat.copies.all(drawn => sheet.copies.has(drawn))
  })
}

test "refuses a wrong scheme number or length" with scenarios {
  too_large = "--print is too large, since p6 has 2 schemes with 3 colors."
  bad_size = "--size has to be a length from 10 to 500, in millimeters and with no unit"
  bad_roller = "--roller has to be a length from 100 to 2000, in millimeters and with no unit"
  bad_sheet =
    "--sheet has to be WIDTHxHEIGHT, each from 50 to 2000, in millimeters and with no unit"
  (options, message) = each(
    ("--print 3 --size 40", too_large),
    ("--print 99999999999999999999 --size 40", too_large),
    ("--print 0 --size 40", "--print has to be a scheme's number, such as 1"),
    ("--print 1 --size -40", bad_size),
    ("--print 1", "--print needs --size"),
    ("--size 40", "--size needs --print"),
    ("--roller 640", "--roller needs --print"),
    ("--print 1 --size 40 --roller 99", bad_roller),
    ("--sheet 700x500", "--sheet needs --print"),
    ("--print 1 --size 40 --sheet 700", bad_sheet),
  )
  with_motif(flag, () => expect_refused("p6 red gold teal {options}", message))
}

const small_sheet = "the sheet is too small to hold a whole copy of every color"

test "refuses a sheet that cuts every copy of a color" with scenarios {
  with_motif(
    fin,
    () => expect_refused("pg red gold teal --print 1 --size 38 --sheet 700x100", small_sheet),
  )
}

test "a sheet is judged at the roller's scale" with scenarios {
  arguments = "pg red gold teal --print 1 --size 38"
  with_motif(fin, () => {
    expect run_tool("{arguments} --sheet 700x100 --roller 600").exit_code == 0
    expect run_tool("{arguments} --sheet 700x110").exit_code == 0
    expect run_tool("{arguments} --sheet 700x110 --roller 590") == refusal(small_sheet)
  })
}

test "with no scheme, a request to print only has to be well-formed" with scenarios {
  with_motif(wedge, () => {
    options = "--print {each(1, 9)} --size 40 --sheet 700x500"
    expect_list("p4 red gold teal {options}", "No scheme exists for p4 with 3 colors.\n")
    expect_refused("p4 red gold teal --print 1", "--print needs --size")
  })
}

test "refuses a wrong group" with scenarios {
  with_motif(wedge, () => { expect run_tool("p5 red gold").exit_code == 2 })
}
