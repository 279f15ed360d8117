import server/scenarios
import ./motif
import ./palette
import ./testing/contrast_model { channels_of, is_easy_to_see }
import ./testing/command {
  expect_list, expect_refused, listed_files, run_tool, saved, usual_colors, with_motif,
}
import ./testing/shapes { Shape, flag, wedge }
import ./testing/samples { first_swatch }
import ./testing/picture { Picture }
import ./groups { Group }

test "a paper that shows every ink is used as it's named" {
  (ink, paper) = each(
    ("pink", "white"),
    ("#ddd", "white"),
    ("#dedede", "white"),
    ("#eaeaea", "white"),
    ("crimson", "firebrick"),
    ("navy", "black"),
    ("#000040", "black"),
    ("black", "#000040"),
    ("#1a1a1a", "black"),
  )
  var chosen = palette.parse(["teal", ink])
  chosen.name_paper(paper)
  expect chosen.paper() == colors.parse(paper)
}

test "a paper that would hide an ink is refused" {
  (ink, paper) = each(
    ("white", "#fff"),
    ("ivory", "white"),
    ("#ebebeb", "white"),
    ("#040404", "black"),
    ("black", "#131313"),
    ("#191919", "black"),
    ("#140000", "black"),
    ("black", "#001400"),
    ("#000014", "black"),
    ("#00003f", "black"),
  )
  var names: List<Text> = ["teal", "gold", "blue"]
  names.insert(each(0..=3), ink)
  var chosen = palette.parse(names)
  expect chosen.name_paper(paper) fails palette.Problem.hidden(_, _)
}

fn hex_of(channels: [Int]) -> Text { "#{channels.map(channel => channel.hex(2)).join("")}" }

// Each ink is only a little way from the paper, since that's where the limit is.
test "any paper is drawn as it's named, unless it hides a color" (
  paper_channels: [u8; 3],
  offsets: [i8; 3],
) {
  dimming = each(1, 8)
  behind = paper_channels.map(channel => Int(channel) / dimming)
  near = List.filled_by(3, i => (behind[i] + offsets[i] / 3).clamp(0, 255))
  (paper_name, ink) = (hex_of(behind), hex_of(near))
  names: List<Text> = [hex_of(behind.map(channel => (channel + 128) % 256)), ink]
  is_clear = names.all(name => is_easy_to_see(name, paper_name))

  drawn = motif.parse(wedge)
  if not is_clear {
    expect first_swatch(drawn, :p1, names, paper_name) fails palette.Problem.hidden(_, _)
    return
  }

  // Whatever the rule says, a color that's all but the paper's own mustn't be drawn.
  expect [0, 1, 2].any(i => (near[i] - behind[i]).abs() > 10)

  shown = picture.parse(first_swatch(drawn, :p1, names, paper_name))
  plain = picture.parse(first_swatch(drawn, :p1, names))
  expect shown == Picture { ..plain, paper: paper_name, pen: shown.pen }

  // A middle gray is about this far from both pens.
  expect contrast_model.oklab_distance(shown.pen, paper_name) >= 0.3
}

// Generated colors seldom land on both sides of a limit, so this walks through each one.
test "a paper is accepted just when the color is easy to see on it" {
  paper_name = each("black", "#0a0a18", "#00003f", "#400000", "gray", "#f3e2c7", "white")
  varied = each(1..8)  // This has a bit for each channel.
  behind = channels_of(paper_name)
  for level in 0..256 {
    ink = hex_of(List.filled_by(3, i => if (varied >> i) & 1 == 1 { level } else { behind[i] }))
    var chosen = palette.parse([ink, "#1fd12b"])
    is_accepted = {
      chosen.name_paper(paper_name)
      true
    } catch :hidden(_, _) {
      false
    }

    expect is_accepted == is_easy_to_see(ink, paper_name)
  }
}

const dark_pen = "#2b2b33"
const light_pen = "#f4f1ea"

fn expect_swatches_on(files: [Str], paper: Str, pen: Str) {
  for name in files {
    shown = picture.parse(saved("out/{name}"))
    expect shown.paper == paper and shown.pen == pen
  }
}

test "--paper gives the paper of every swatch" with scenarios {
  expected = """
    p6 has 2 schemes with 3 colors.

    p6-3-colors-01.svg
      sixth turn: black <-> gold
      lower third turn: white -> black -> gold -> white

    p6-3-colors-02.svg
      sixth turn: white -> black -> gold -> white
      lower third turn: white -> gold -> black -> white

    """
  with_motif(flag, () => {
    expect_list("p6 white black gold --paper firebrick", expected)
    expect_swatches_on(listed_files(expected), "#b22222", light_pen)
  })
}

test "a white paper stays white, and its key is dark" with scenarios {
  expected = """
    p3 has 4 schemes with 3 colors.
    The motif is symmetric, so it's set askew in its tile.

    p3-3-colors-01.svg
      left third turn: no change
      lower third turn: crimson -> darkgreen -> navy -> crimson

    p3-3-colors-02.svg
      left third turn: crimson -> darkgreen -> navy -> crimson
      lower third turn: no change

    p3-3-colors-03.svg
      left third turn: crimson -> darkgreen -> navy -> crimson
      lower third turn: crimson -> darkgreen -> navy -> crimson

    p3-3-colors-04.svg
      left third turn: crimson -> darkgreen -> navy -> crimson
      lower third turn: crimson -> navy -> darkgreen -> crimson

    """
  arguments = "p3 crimson darkgreen navy --paper #ffffff"
  with_motif(Shape.heart.points, () => {
    expect_list(arguments, expected)
    expect_swatches_on(listed_files(expected), "#ffffff", dark_pen)
  })
}

test "--paper gives the paper of the repeat and the sheet" with scenarios {
  expected = """
    p6 has 2 schemes with 3 colors.

    p6-3-colors-02-repeat.svg
      sixth turn: red -> gold -> white -> red
      lower third turn: red -> white -> gold -> red
      motif: 42.2 mm long
      repeat: 92.4 x 160.0 mm, with 4 copies of each color
      roller: 4 repeats around 640.0 mm

    p6-3-colors-02-sheet.svg
      sheet: 700.0 x 500.0 mm

    """
  options =
    "--first white --paper 'rgb(20 30 70)' --print 2 --size 42.5 --roller 640 --sheet 700x500"
  with_motif(flag, () => {
    expect_list("p6 red gold white {options}", expected)
    for name in listed_files(expected) {
      expect picture.parse_print(saved("out/{name}")).paper == "#141e46"
    }
  })
}

test "a named paper changes nothing but the paper and the key's pen" with scenarios {
  run_as_written()
  set_time_limit(120s)

  group = each(Group.all)
  count = each(2..=4)
  printed = each("", "--print 1 --size 20 --roller 300 --sheet 400x400")
  arguments = "{group.name} {usual_colors[..count].join(" ")} --first gold {printed}"
  with_motif(wedge, () => {
    plain = run_tool(arguments, "plain")
    expect plain.exit_code == 0
    expect run_tool("{arguments} --paper #030201", "named") == plain
    for name in listed_files(plain.stdout) {
      recolored = saved("plain/{name}").replace("#fbf6ea", "#030201").replace(dark_pen, light_pen)
      expect saved("named/{name}") == recolored and recolored.count("#030201") == 1
    }
  })
}

test "the paper doesn't count as a fifth color" with scenarios {
  expected = """
    p4 has 7 schemes with 4 colors.

    p4-4-colors-01.svg
      upper quarter turn: white <-> limegreen
      lower quarter turn: crimson -> white -> pink -> limegreen -> crimson

    p4-4-colors-02.svg
      upper quarter turn: crimson <-> pink, white <-> limegreen
      lower quarter turn: crimson -> pink -> white -> limegreen -> crimson

    p4-4-colors-03.svg
      upper quarter turn: crimson <-> pink, white <-> limegreen
      lower quarter turn: crimson <-> white, pink <-> limegreen

    p4-4-colors-04.svg
      upper quarter turn: crimson -> pink -> white -> limegreen -> crimson
      lower quarter turn: pink <-> limegreen

    p4-4-colors-05.svg
      upper quarter turn: crimson -> pink -> white -> limegreen -> crimson
      lower quarter turn: crimson <-> pink, white <-> limegreen

    p4-4-colors-06.svg
      upper quarter turn: crimson -> pink -> white -> limegreen -> crimson
      lower quarter turn: crimson -> pink -> white -> limegreen -> crimson

    p4-4-colors-07.svg
      upper quarter turn: crimson -> pink -> white -> limegreen -> crimson
      lower quarter turn: crimson -> limegreen -> white -> pink -> crimson

    """
  arguments = "p4 crimson pink white limegreen --paper black"
  with_motif(flag, () => {
    expect_list(arguments, expected)
    expect_swatches_on(listed_files(expected), "#000000", light_pen)
  })
}

test "the paper isn't one of the colors" with scenarios {
  with_motif(flag, () => {
    expect_refused("p1 red --paper navy", "expected two to four colors, but got 1")
    expect_refused(
      "p1 red gold --paper navy --first navy",
      "navy isn't one of the colors that you listed",
    )
  })
}

test "refuses a paper that it can't use, even when no scheme exists" with scenarios {
  (name, message) = each(
    ("bleu", "bleu isn't a color. Use a CSS color, such as teal or '#e4572e'"),
    ("#00008080", "#00008080 isn't opaque"),
    ("transparent", "transparent isn't opaque"),
    ("#f00", "red wouldn't stand out on #f00 paper. Change one of them"),
    ("darkcyan", "teal wouldn't stand out on darkcyan paper. Change one of them"),
  )
  options = "--paper {name} {each("", "--print 1 --size 40")}"
  with_motif(flag, () => expect_refused("{each("p6", "p4")} red gold teal {options}", message))
}

test "refuses a dark paper on which a dark color can barely be found" with scenarios {
  (arguments, ink, paper_name) = each(
    ("p6 #000014 gold crimson", "#000014", "black"),
    ("p6 black gold crimson", "black", "#0a0a18"),
    ("p4 gold black crimson", "black", "#00003f"),
  )
  message = "{ink} wouldn't stand out on {paper_name} paper. Change one of them"
  with_motif(flag, () => expect_refused("{arguments} --paper {paper_name}", message))
}

test "accepts tone on tone that's easy to see" with scenarios {
  (first, second, paper_name) = each(
    ("white", "pink", "#f3e2c7"),
    ("lavender", "teal", "white"),
    ("#000040", "#1a1a1a", "black"),
  )
  expected = """
    p6 has 1 scheme with 2 colors.

    p6-2-colors-01.svg
      sixth turn: {first} <-> {second}
      lower third turn: no change

    """
  with_motif(flag, () => expect_list("p6 {first} {second} --paper {paper_name}", expected))
}

test "a good paper doesn't change that no scheme exists" with scenarios {
  with_motif(
    flag,
    () => expect_list("p4 red gold teal --paper black", "No scheme exists for p4 with 3 colors.\n"),
  )
}
