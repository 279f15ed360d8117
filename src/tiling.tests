import random
import ./coloring
import ./groups { Group }

fn is_inside(spot: Spot, corners: [Spot]) -> Bool {
  turns = List.filled_by(corners.size, i => {
    (corners[(i + 1) % corners.size] - corners[i]).cross(spot - corners[i])
  })

  turns.all(turn => turn > 0.0) or turns.all(turn => turn < 0.0)
}

test "every spot on the swatch is in exactly one tile" {
  pattern = each(Group.all).pattern()
  tiling = Tiling(pattern)
  tiles = tiling.visible_tiles(pattern).map(tile => {
    tiling.outline(pattern.tile).map(corner => tiling.transform(tile).apply(corner))
  })

  var rng = random.new(1)
  for _ in 0..2000 {
    (x, y) = ((rng.float() - 0.5) * side, (rng.float() - 0.5) * side)
    edge = side / 2.0 - 0.01
    for spot in [vec2(x, y), vec2(x, edge), vec2(x, -edge), vec2(edge, y), vec2(-edge, y)] {
      expect tiles.count(tile => is_inside(spot, tile)) == 1
    }
  }
}

test "no copy is stretched or skewed" {
  pattern = each(Group.all).pattern()
  tiling = Tiling(pattern)
  for tile in tiling.visible_tiles(pattern) {
    Transform { x_axis, y_axis, .. } = tiling.transform(tile)
    expect (x_axis.length() - 1.0).abs() < 1e-9 and (y_axis.length() - 1.0).abs() < 1e-9
    expect x_axis.dot(y_axis).abs() < 1e-9
  }
}

test "a motion does the same on the page as on the grid" (x: i8, y: i8) {
  pattern = each(Group.all).pattern()
  tiling = Tiling(pattern)
  start = motion.point(x, y)
  for step in pattern.motions_both_ways() {
    on_page = tiling.transform(step).apply(tiling.spot(start))
    expect (on_page - tiling.spot(step.apply(start))).length() < 1e-9
  }
}

test "the first tile has the anchor inside it" {
  pattern = each(Group.all).pattern()
  tiling = Tiling(pattern)
  expect is_inside(tiling.spot(coloring.anchor), tiling.outline(pattern.tile))
}
