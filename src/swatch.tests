// These tests read the finished pictures back, and judge them only by what's drawn.
import vectors { vec3 }
import ./geometry { Spot }
import ./groups { Group }
import ./motif
import ./testing/extra_moves { flips, turns, turns_but_the_half_turn }
import ./testing/picture { Picture, are_alike, are_close, is_one_to_one }
import ./testing/samples { first_picture, first_swatch, inks, pictures }
import ./testing/shapes { Rosette, Shape, wedge }

test "moving the picture onto itself trades its colors in the same way everywhere" {
  count = each(2..=4)
  for shown in pictures(each(Group.all), count, each(0..count)) {
    // The moves that reach the copies near the middle include all the basic ones.
    for move in shown.copies.filter(
      drawn => drawn.transform.apply(shown.middle()).length() < 220.0
    ) {
      pairs = shown.color_pairs(move.transform)
      expect pairs.size > 50 and is_one_to_one(pairs)
    }
  }
}

test "every swatch shows all the colors, well inside its edges" {
  count = each(2..=4)
  for shown in pictures(each(Group.all), count, each(0..count)) {
    middle = shown.middle()
    inner = shown.copies.filter(drawn => drawn.transform.apply(middle).max_abs_component() < 360.0)
    expect Set.of(inner.map(drawn => drawn.fill)) == Set.of(inks[..count])
  }
}

test "no two swatches differ only by color names" {
  count = each(2..=4)
  swatches = pictures(each(Group.all), count, each(0..count)).map(shown => shown.copies)
  for i, first in swatches {
    for second in swatches[..i] {
      expect first.map(drawn => drawn.transform) == second.map(drawn => drawn.transform)
      expect not is_one_to_one(List.filled_by(first.size, k => (first[k].fill, second[k].fill)))
    }
  }
}

test "no swatch of a heart or a star is an earlier one, slid sideways and renamed" {
  set_time_limit(120s)

  swatches = pictures(each(Group.all), each(2..=4), points: each(Shape.heart, :six_star).points)
  for i, shown in swatches {
    expect swatches.find_where(other => shown.repeats(other)) == i
  }
}

// Returns how different two colors look, where black and white are 1 apart.
fn oklab_distance(a: Str, b: Str) -> F64 {
  first = (colors.parse(a) else panic("{a} isn't a color")).to_oklab()
  second = (colors.parse(b) else panic("{b} isn't a color")).to_oklab()
  vec3(first.0 - second.0, first.1 - second.1, first.2 - second.2).length()
}

fn channels_of(name: Str) -> List<Int> {
  color = colors.parse(name) else panic("{name} isn't a color")
  [color.red(), color.green(), color.blue()]
}

// This follows the text of WCAG 2.0.
fn contrast_ratio(a: Str, b: Str) -> F64 {
  lights = [a, b].map(name => {
    linear = channels_of(name).map(channel => {
      share = F64(channel) / 255.0
      if share <= 0.03928 { share / 12.92 } else { ((share + 0.055) / 1.055).pow(2.4) }
    })

    0.2126 * linear[0] + 0.7152 * linear[1] + 0.0722 * linear[2]
  })

  (max(lights[0], lights[1]) + 0.05) / (min(lights[0], lights[1]) + 0.05)
}

expect (contrast_ratio("black", "white") - 21.0).abs() < 1e-9
expect contrast_ratio("white", "#f3e2c7").to_fixed(2) == "1.27"

// This is the designer's rule for a paper that she names.
fn is_easy_to_see(ink: Str, paper_name: Str) -> Bool {
  if contrast_ratio(ink, paper_name) >= 1.2 { return true }
  oklab_distance(ink, paper_name) >= 0.1
    and (channels_of(ink) + channels_of(paper_name)).any(channel => channel >= 64)
}

const papers: List<Text> = ["#fbf6ea", "#161a26", "#7d6245", "#9fb4c4", "#2f3fb0"]

fn expect_all_visible(names: [Text]) {
  shown = picture.parse(first_swatch(motif.parse(wedge), :p1, names))
  expect Set.of(shown.copies.map(drawn => drawn.fill)) == Set.of(names)
  expect shown.copies.all(drawn => drawn.stroke == drawn.fill)
  expect names.all(name => oklab_distance(name, shown.paper) >= 0.1)
  expect oklab_distance(shown.pen, shown.paper) >= 0.4

  expect papers.has(shown.paper)
  expect (shown.paper == papers[0]) == names.all(name => oklab_distance(name, papers[0]) >= 0.1)

  // The designer may also name the paper that was picked for her. Only on the darkest can a color
  // miss her rule for a named paper.
  drawn = motif.parse(wedge)
  if shown.paper == papers[1] and not names.all(name => is_easy_to_see(name, papers[1])) {
    expect first_swatch(drawn, :p1, names, shown.paper) fails palette.Problem.hidden(_, _)
  } else {
    expect picture.parse(first_swatch(drawn, :p1, names, shown.paper)) == shown
  }
}

test "the command may pick a paper that it would refuse by name" {
  names: List<Text> = ["#ffffff", "#8e8b84", "#2f3fb0", "#000014"]
  expect hex(palette.parse(names).paper()) == papers[1]
  expect not is_easy_to_see("#000014", papers[1])
  expect_all_visible(names)
}

test "every color shows on the paper, even if the colors are those of the papers" {
  names = papers.filter(_ => each(false, true))
  if 2 <= names.size <= 4 { expect_all_visible(names) }
}

type Channels = List<(u8, u8, u8)> where 1 <= it.size <= 3

// Generated colors are seldom close to cream, so the first color is chosen by hand.
test "any colors show on the paper" (others: Channels) {
  var names: List<Text> = [each("#fbf6ea", "#ffffff", "#e8dcc0", "#d1495b")]
  for (red, green, blue) in others { _ = names.push_unique(hex(colors.rgb(red, green, blue))) }
  if names.size >= 2 { expect_all_visible(names) }
}

// Each ink is only a little way from the paper, since that's where the limit is.
test "any paper is drawn as it's named, unless it hides a color" (
  paper_channels: [u8; 3],
  offsets: [i8; 3],
) {
  dimming = each(1, 8)
  behind = paper_channels.map(channel => Int(channel) / dimming)
  near = List.filled_by(3, i => (behind[i] + offsets[i] / 3).clamp(0, 255))
  (paper_name, ink) = (hex_of(behind), hex_of(near))
  names: List<Text> = [hex_of(behind.map(channel => (channel + 128) % 256)), ink]
  is_clear = names.all(name => is_easy_to_see(name, paper_name))

  drawn = motif.parse(wedge)
  if not is_clear {
    expect first_swatch(drawn, :p1, names, paper_name) fails palette.Problem.hidden(_, _)
    return
  }

  // Whatever the rule says, a color that's all but the paper's own mustn't be drawn.
  expect [0, 1, 2].any(i => (near[i] - behind[i]).abs() > 10)

  shown = picture.parse(first_swatch(drawn, :p1, names, paper_name))
  plain = picture.parse(first_swatch(drawn, :p1, names))
  expect shown == Picture { ..plain, paper: paper_name, pen: shown.pen }

  // A middle gray is about this far from both pens.
  expect oklab_distance(shown.pen, paper_name) >= 0.3
}

// Generated colors seldom land on both sides of a limit, so this walks through each one.
test "a paper is accepted just when the color is easy to see on it" {
  paper_name = each("black", "#0a0a18", "#00003f", "#400000", "gray", "#f3e2c7", "white")
  varied = each(1..8)  // This has a bit for each channel.
  behind = channels_of(paper_name)
  for level in 0..256 {
    ink = hex_of(List.filled_by(3, i => if (varied >> i) & 1 == 1 { level } else { behind[i] }))
    var chosen = palette.parse([ink, "#1fd12b"])
    is_accepted = {
      chosen.name_paper(paper_name)
      true
    } catch :hidden(_, _) {
      false
    }

    expect is_accepted == is_easy_to_see(ink, paper_name)
  }
}

fn hex_of(channels: [Int]) -> Text { "#{channels.map(channel => channel.hex(2)).join("")}" }

// The other tests read numbers and colors from the SVG, and take for granted what's checked here:
// that each copy is the motif, on top of the paper, with nothing to cover it, move it or cut it
// off.
test "the copies are drawn on the paper, in a square above the key" {
  svg = first_swatch(motif.parse("0,0 4,0 0,2"), :p1, ["red", "navy"])
  lines = svg.lines()
  expected_start = """
    <svg xmlns="http://www.w3.org/2000/svg" xmlns:xlink="http://www.w3.org/1999/xlink" width="960" height="1170" viewBox="0 0 960 1170">
    <title>A title</title>
    <defs>
    <polygon id="motif" points="2,21 78,21 2,59" stroke-linejoin="round"/>
    <clipPath id="edge"><rect x="-480" y="-480" width="960" height="960"/></clipPath>
    </defs>
    <rect width="100%" height="100%" fill="#fbf6ea"/>
    <g id="swatch" transform="translate(480 480)" clip-path="url(#edge)">
    <use xlink:href="#motif" transform="matrix(1,0 0,1 0,0)" fill="#ff0000" stroke="#ff0000"/>
    """
  expect lines[..9].join("\n") == expected_start

  end = lines.find("</g>") else panic("the swatch has no end")
  expect lines[8..end].all(line => line.starts_with(`<use xlink:href="#motif" `))
  expect lines[end + 1].starts_with(`<g id="key" transform="translate(24 960)" `)
}

test "the named shapes' pattern misses every other move by 4 pixels" {
  set_time_limit(120s)

  (shape, group) = (each(Shape.all), each(Group.all))
  drawn = motif.parse(shapes.text(shapes.turned(shape.corners(), each(0.0, -10.0, 45.0))))
  other_turns: List<extra_moves.Moves> = if group == :p1 and shape.has_half_turn {
    turns_but_the_half_turn
  } else {
    [turns]
  }

  expect extra_moves.find(first_picture(drawn, group), other_turns + [flips], 4.0) is none
}

// Whether a rosette reaches nearly as far in every direction.
fn is_nearly_round(corners: [Spot]) -> Bool {
  reaches = List.filled_by(360, degrees => {
    shapes.turned(corners, F64(degrees)).map(corner => corner.x).max() else panic("no corners")
  })

  widest = reaches.max() else panic("no directions")
  reaches.all(reach => reach > 0.9 * widest)
}

test "no symmetric motif adds a move to its group" (rosette: Rosette, group: Group) {
  drawn = shapes.usable_motif(rosette.corners()) else return
  shown = first_picture(drawn, group)
  expect extra_moves.find(shown, extra_moves.slides(shown), 4.0) is none
  if is_nearly_round(rosette.corners()) { return }

  other_turns: List<extra_moves.Moves> = if group == :p1 {
    turns_but_the_half_turn
  } else {
    [turns]
  }

  expect extra_moves.find(shown, other_turns + [flips], 1.0) is none
}

test "even a round motif adds no slide" {
  drawn = motif.parse(shapes.text(shapes.ring([vec2(1.0, 0.0)], each(8, 12, 60))))
  shown = first_picture(drawn, each(Group.all))
  expect extra_moves.find(shown, extra_moves.slides(shown), 4.0) is none
}

test "the search for other moves finds those that can't be helped" {
  zed = first_picture(motif.parse(Shape.zed.points), :p1)
  half_turn = extra_moves.find(zed, [turns], 0.1) else panic("the half turn wasn't found")
  expect (half_turn.degrees - 180.0).abs() < 0.5

  disc = first_picture(motif.parse(shapes.text(shapes.ring([vec2(1.0, 0.0)], 60))), :pg)
  expect extra_moves.find(disc, [flips], 0.1) is not none
}

// tiling.tests shows that these tiles cover the swatch once.
test "each tile on the swatch has one copy, which is moved as the tile is" {
  group = each(Group.all)
  tiling = Tiling(group.pattern())
  tiles = tiling.visible_tiles(group.pattern())
  copies = first_picture(motif.parse(wedge), group).copies
  expect copies.size == tiles.size
  for tile in tiles {
    expect copies.count(drawn => are_alike(drawn.transform, tiling.transform(tile))) == 1
  }
}

test "the key names each move, and shows its trade" {
  shown = pictures(:p6, 3)[0]
  expect shown.heading == "A title"
  expect shown.panels.map(panel => panel.name) == ["sixth turn", "lower third turn"]

  (a, b, c) = (inks[0], inks[1], inks[2])
  expect shown.panels[0].arrows == [(a, a), (b, c), (c, b)]
  expect shown.panels[1].arrows == [(a, b), (b, c), (c, a)]
}

test "a sketch shows the first copy and the moved one, as they are on the swatch" {
  group = each(Group.all)
  count = each(2..=4)
  pattern = group.pattern()
  tiling = Tiling(pattern)
  tile = tiling.outline(pattern.tile)
  for shown in pictures(group, count, count - 1) {
    expect shown.panels.map(panel => panel.name) == pattern.moves.map(move => move.name)
    for index, panel in shown.panels {
      move = tiling.transform(pattern.moves[index].motion)
      expect are_close(panel.sketch.first_tile, tile)
      expect are_close(panel.sketch.moved_tile, tile.map(corner => move.apply(corner)))

      [first, moved] = panel.sketch.copies else panic("a sketch has two copies")
      expect are_alike(first.transform, tiling.transform(motion.stay))
      expect are_alike(moved.transform, move)
      expect first.fill == shown.color_of(first.transform)
      expect moved.fill == shown.color_of(move)
      expect panel.arrows.has((first.fill, moved.fill))
    }
  }
}

test "the sketches lie side by side, below the swatch and inside the picture" {
  group = each(Group.all)
  shown = pictures(group, 4)[0]
  var previous_right = 0.0
  for panel in shown.panels {
    corners = panel.sketch.first_tile + panel.sketch.moved_tile
    (low, high) = geometry.bounds(corners.map(corner => panel.sketch.placement.apply(corner)))
    expect previous_right < low.x and high.x < 960.0 and 960.0 < low.y and high.y < 1170.0
    expect (high - low).max_abs_component() > 100.0
    previous_right = high.x
  }
}
