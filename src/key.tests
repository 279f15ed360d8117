import ./groups { Group }
import ./tiling { Tiling }
import ./testing/picture { are_alike, are_close }
import ./testing/samples { inks, pictures }

test "the key names each move, and shows its trade" {
  shown = pictures(:p6, 3)[0]
  expect shown.heading == "A title"
  expect shown.panels.map(panel => panel.name) == ["sixth turn", "lower third turn"]

  (a, b, c) = (inks[0], inks[1], inks[2])
  expect shown.panels[0].arrows == [(a, a), (b, c), (c, b)]
  expect shown.panels[1].arrows == [(a, b), (b, c), (c, a)]
}

test "a sketch shows the first copy and the moved one, as they are on the swatch" {
  group = each(Group.all)
  count = each(2..=4)
  pattern = group.pattern()
  tiling = Tiling(pattern)
  tile = tiling.outline(pattern.tile)
  for shown in pictures(group, count, count - 1) {
    expect shown.panels.map(panel => panel.name) == pattern.moves.map(move => move.name)
    for index, panel in shown.panels {
      move = tiling.transform(pattern.moves[index].motion)
      expect are_close(panel.sketch.first_tile, tile)
      expect are_close(panel.sketch.moved_tile, tile.map(corner => move.apply(corner)))

      [first, moved] = panel.sketch.copies else panic("a sketch has two copies")
      expect are_alike(first.transform, tiling.transform(motion.stay))
      expect are_alike(moved.transform, move)
      expect first.fill == shown.color_of(first.transform)
      expect moved.fill == shown.color_of(move)
      expect panel.arrows.has((first.fill, moved.fill))
    }
  }
}

test "the sketches lie side by side, below the swatch and inside the picture" {
  group = each(Group.all)
  shown = pictures(group, 4)[0]
  var previous_right = 0.0
  for panel in shown.panels {
    corners = panel.sketch.first_tile + panel.sketch.moved_tile
    (low, high) = geometry.bounds(corners.map(corner => panel.sketch.placement.apply(corner)))
    expect previous_right < low.x and high.x < 960.0 and 960.0 < low.y and high.y < 1170.0
    expect (high - low).max_abs_component() > 100.0
    previous_right = high.x
  }
}
