// These tests read the finished pictures back, and judge them only by what's drawn.
import ./geometry { Spot }
import ./groups { Group }
import ./motif
import ./tiling { Tiling }
import ./testing/extra_moves { flips, turns, turns_but_the_half_turn }
import ./testing/picture { Picture, are_alike, are_close, is_one_to_one }
import ./testing/samples { first_picture, first_swatch, inks, pictures }
import ./testing/shapes { Rosette, Shape, wedge }

test "moving the picture onto itself trades its colors in the same way everywhere" {
  count = each(2..=4)
  for shown in pictures(each(Group.all), count, each(0..count)) {
    // The moves that reach the copies near the middle include all the basic ones.
    for move in shown.copies.filter(
      drawn => drawn.transform.apply(shown.middle()).length() < 220.0
    ) {
      pairs = shown.color_pairs(move.transform)
      expect pairs.size > 50 and is_one_to_one(pairs)
    }
  }
}

test "every swatch shows all the colors, well inside its edges" {
  count = each(2..=4)
  for shown in pictures(each(Group.all), count, each(0..count)) {
    middle = shown.middle()
    inner = shown.copies.filter(drawn => drawn.transform.apply(middle).max_abs_component() < 360.0)
    expect Set.of(inner.map(drawn => drawn.fill)) == Set.of(inks[..count])
  }
}

test "no two swatches differ only by color names" {
  count = each(2..=4)
  swatches = pictures(each(Group.all), count, each(0..count)).map(shown => shown.copies)
  for i, first in swatches {
    for second in swatches[..i] {
      expect first.map(drawn => drawn.transform) == second.map(drawn => drawn.transform)
      expect not is_one_to_one(List.filled_by(first.size, k => (first[k].fill, second[k].fill)))
    }
  }
}

test "no swatch of a heart or a star is an earlier one, slid sideways and renamed" {
  set_time_limit(120s)

  swatches = pictures(each(Group.all), each(2..=4), points: each(Shape.heart, :six_star).points)
  for i, shown in swatches {
    expect swatches.find_where(other => shown.repeats(other)) == i
  }
}

// The other tests read numbers and colors from the SVG, and take for granted what's checked here:
// that each copy is the motif, on top of the paper, with nothing to cover it, move it or cut it
// off.
test "the copies are drawn on the paper, in a square above the key" {
  svg = first_swatch(motif.parse("0,0 4,0 0,2"), :p1, ["red", "navy"])
  lines = svg.lines()
  expected_start = """
    <svg xmlns="http://www.w3.org/2000/svg" xmlns:xlink="http://www.w3.org/1999/xlink" width="960" height="1170" viewBox="0 0 960 1170">
    <title>A title</title>
    <defs>
    <polygon id="motif" points="2,21 78,21 2,59" stroke-linejoin="round"/>
    <clipPath id="edge"><rect x="-480" y="-480" width="960" height="960"/></clipPath>
    </defs>
    <rect width="100%" height="100%" fill="#fbf6ea"/>
    <g id="swatch" transform="translate(480 480)" clip-path="url(#edge)">
    <use xlink:href="#motif" transform="matrix(1,0 0,1 0,0)" fill="#ff0000" stroke="#ff0000"/>
    """
  expect lines[..9].join("\n") == expected_start

  end = lines.find("</g>") else panic("the swatch has no end")
  expect lines[8..end].all(line => line.starts_with(`<use xlink:href="#motif" `))
  expect lines[end + 1].starts_with(`<g id="key" transform="translate(24 960)" `)
}

test "the named shapes' pattern misses every other move by 4 pixels" {
  set_time_limit(120s)

  (shape, group) = (each(Shape.all), each(Group.all))
  drawn = motif.parse(shapes.text(shapes.turned(shape.corners(), each(0.0, -10.0, 45.0))))
  other_turns: List<extra_moves.Moves> = if group == :p1 and shape.has_half_turn {
    turns_but_the_half_turn
  } else {
    [turns]
  }

  expect extra_moves.find(first_picture(drawn, group), other_turns + [flips], 4.0) is none
}

// Whether a rosette reaches nearly as far in every direction.
fn is_nearly_round(corners: [Spot]) -> Bool {
  reaches = List.filled_by(360, degrees => {
    shapes.turned(corners, F64(degrees)).map(corner => corner.x).max() else panic("no corners")
  })

  widest = reaches.max() else panic("no directions")
  reaches.all(reach => reach > 0.9 * widest)
}

test "no symmetric motif adds a move to its group" (rosette: Rosette, group: Group) {
  drawn = shapes.usable_motif(rosette.corners()) else return
  shown = first_picture(drawn, group)
  expect extra_moves.find(shown, extra_moves.slides(shown), 4.0) is none
  if is_nearly_round(rosette.corners()) { return }

  other_turns: List<extra_moves.Moves> = if group == :p1 {
    turns_but_the_half_turn
  } else {
    [turns]
  }

  expect extra_moves.find(shown, other_turns + [flips], 1.0) is none
}

test "even a round motif adds no slide" {
  drawn = motif.parse(shapes.text(shapes.ring([vec2(1.0, 0.0)], each(8, 12, 60))))
  shown = first_picture(drawn, each(Group.all))
  expect extra_moves.find(shown, extra_moves.slides(shown), 4.0) is none
}

test "the search for other moves finds those that can't be helped" {
  zed = first_picture(motif.parse(Shape.zed.points), :p1)
  half_turn = extra_moves.find(zed, [turns], 0.1) else panic("the half turn wasn't found")
  expect (half_turn.degrees - 180.0).abs() < 0.5

  disc = first_picture(motif.parse(shapes.text(shapes.ring([vec2(1.0, 0.0)], 60))), :pg)
  expect extra_moves.find(disc, [flips], 0.1) is not none
}

// tiling.tests shows that these tiles cover the swatch once.
test "each tile on the swatch has one copy, which is moved as the tile is" {
  group = each(Group.all)
  tiling = Tiling(group.pattern())
  tiles = tiling.visible_tiles(group.pattern())
  copies = first_picture(motif.parse(wedge), group).copies
  expect copies.size == tiles.size
  for tile in tiles {
    expect copies.count(drawn => are_alike(drawn.transform, tiling.transform(tile))) == 1
  }
}

test "the key names each move, and shows its trade" {
  shown = pictures(:p6, 3)[0]
  expect shown.heading == "A title"
  expect shown.panels.map(panel => panel.name) == ["sixth turn", "lower third turn"]

  (a, b, c) = (inks[0], inks[1], inks[2])
  expect shown.panels[0].arrows == [(a, a), (b, c), (c, b)]
  expect shown.panels[1].arrows == [(a, b), (b, c), (c, a)]
}

test "a sketch shows the first copy and the moved one, as they are on the swatch" {
  group = each(Group.all)
  count = each(2..=4)
  pattern = group.pattern()
  tiling = Tiling(pattern)
  tile = tiling.outline(pattern.tile)
  for shown in pictures(group, count, count - 1) {
    expect shown.panels.map(panel => panel.name) == pattern.moves.map(move => move.name)
    for index, panel in shown.panels {
      move = tiling.transform(pattern.moves[index].motion)
      expect are_close(panel.sketch.first_tile, tile)
      expect are_close(panel.sketch.moved_tile, tile.map(corner => move.apply(corner)))

      [first, moved] = panel.sketch.copies else panic("a sketch has two copies")
      expect are_alike(first.transform, tiling.transform(motion.stay))
      expect are_alike(moved.transform, move)
      expect first.fill == shown.color_of(first.transform)
      expect moved.fill == shown.color_of(move)
      expect panel.arrows.has((first.fill, moved.fill))
    }
  }
}

test "the sketches lie side by side, below the swatch and inside the picture" {
  group = each(Group.all)
  shown = pictures(group, 4)[0]
  var previous_right = 0.0
  for panel in shown.panels {
    corners = panel.sketch.first_tile + panel.sketch.moved_tile
    (low, high) = geometry.bounds(corners.map(corner => panel.sketch.placement.apply(corner)))
    expect previous_right < low.x and high.x < 960.0 and 960.0 < low.y and high.y < 1170.0
    expect (high - low).max_abs_component() > 100.0
    previous_right = high.x
  }
}
