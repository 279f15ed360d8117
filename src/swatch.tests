// These tests read the finished pictures back, and judge them only by what's drawn.
import ./groups { Group }
import ./motif
import ./picture { Picture, are_alike, are_close }
import ./schemes

const inks: List<Text> = ["#d1495b", "#edae49", "#00798c", "#00065e"]

fn pictures(group: Group, count: Int, first: Color = 0) -> List<Picture> {
  pattern = group.pattern()
  design = Design(motif.parse("0,0 4,1 1,3"), pattern, palette.parse(inks[..count]))
  schemes.find(pattern, count).map(scheme => {
    colored = coloring.spread(pattern, scheme, first) else panic("there's no coloring")
    picture.parse(design.draw(colored, "A title"))
  })
}

// Whether the pairs never match one color with two others, in either direction.
fn is_one_to_one(pairs: [(Text, Text)]) -> Bool {
  distinct = Set.of(pairs).keys()
  distinct.all(a => distinct.all(b => (a.0 == b.0) == (a.1 == b.1)))
}

test "moving the picture onto itself trades its colors in the same way everywhere" {
  count = each(2..=4)
  for shown in pictures(each(Group.all), count, each(0..count)) {
    // The moves that reach the copies near the middle include all the basic ones.
    for move in shown.copies.filter(
      drawn => drawn.transform.apply(shown.middle()).length() < 220.0
    ) {
      pairs = shown.color_pairs(move.transform)
      expect pairs.size > 50 and is_one_to_one(pairs)
    }
  }
}

test "every swatch shows all the colors, well inside its edges" {
  count = each(2..=4)
  for shown in pictures(each(Group.all), count, each(0..count)) {
    middle = shown.middle()
    inner = shown.copies.filter(drawn => drawn.transform.apply(middle).max_abs_component() < 360.0)
    expect Set.of(inner.map(drawn => drawn.fill)) == Set.of(inks[..count])
  }
}

test "no two swatches differ only by color names" {
  count = each(2..=4)
  swatches = pictures(each(Group.all), count, each(0..count)).map(shown => shown.copies)
  for i, first in swatches {
    for second in swatches[..i] {
      expect first.map(drawn => drawn.transform) == second.map(drawn => drawn.transform)
      expect not is_one_to_one(List.filled_by(first.size, k => (first[k].fill, second[k].fill)))
    }
  }
}

test "the key names each move, and shows its trade" {
  shown = pictures(:p6, 3)[0]
  expect shown.heading == "A title"
  expect shown.panels.map(panel => panel.name) == ["sixth turn", "lower third turn"]

  (a, b, c) = (inks[0], inks[1], inks[2])
  expect shown.panels[0].arrows == [(a, a), (b, c), (c, b)]
  expect shown.panels[1].arrows == [(a, b), (b, c), (c, a)]
}

test "a sketch shows the first copy and the moved one, as they are on the swatch" {
  group = each(Group.all)
  count = each(2..=4)
  pattern = group.pattern()
  sheet = Paper(pattern)
  tile = sheet.outline(pattern.tile)
  for shown in pictures(group, count, count - 1) {
    expect shown.panels.map(panel => panel.name) == pattern.moves.map(move => move.name)
    for index, panel in shown.panels {
      move = sheet.transform(pattern.moves[index].motion)
      expect are_close(panel.sketch.first_tile, tile)
      expect are_close(panel.sketch.moved_tile, tile.map(corner => move.apply(corner)))

      [first, moved] = panel.sketch.copies else panic("a sketch has two copies")
      expect are_alike(first.transform, sheet.transform(motion.stay))
      expect are_alike(moved.transform, move)
      expect first.fill == shown.color_of(first.transform)
      expect moved.fill == shown.color_of(move)
      expect panel.arrows.has((first.fill, moved.fill))
    }
  }
}

test "the sketches lie side by side, below the swatch and inside the picture" {
  group = each(Group.all)
  shown = pictures(group, 4)[0]
  var previous_right = 0.0
  for panel in shown.panels {
    corners = panel.sketch.first_tile + panel.sketch.moved_tile
    (low, high) = paper.bounds(corners.map(corner => panel.sketch.placement.apply(corner)))
    expect previous_right < low.x and high.x < 960.0 and 960.0 < low.y and high.y < 1170.0
    expect (high - low).max_abs_component() > 100.0
    previous_right = high.x
  }
}
