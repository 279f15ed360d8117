import ./groups { Group }

fn expect_fit(drawn: Motif, group: Group) {
  pattern = group.pattern()
  tile = Paper(pattern).outline(pattern.tile)
  placed = place(drawn, pattern)

  // It keeps clear of every edge, and comes right up to at least two.
  gaps = List.filled_by(tile.size, i => {
    edge = tile[(i + 1) % tile.size] - tile[i]
    placed.map(corner => edge.cross(corner - tile[i]) / edge.length()).min()
      else panic("no corners")
  })

  expect gaps.all(gap => gap > 1.999)
  expect gaps.count(gap => gap < 2.001) >= 2

  // It has the same shape, and isn't mirrored.
  scale = spread(placed) / spread(drawn.corners)
  expect scale > 15.0
  for i in 0..placed.size {
    for j in 0..i {
      (a, b) = (drawn.corners[i] - drawn.corners[0], drawn.corners[j] - drawn.corners[0])
      (placed_a, placed_b) = (placed[i] - placed[0], placed[j] - placed[0])
      expect ((placed_a - placed_b).length() - scale * (a - b).length()).abs() < 1e-6
      expect (placed_a.cross(placed_b) - scale * scale * a.cross(b)).abs() < 1e-6
    }
  }
}

fn spread(corners: [Spot]) -> F64 { corners.sum(corner => (corner - corners[0]).length()) }

test "any motif fills its tile, and keeps its shape" (group: Group, points: List<(i8, i8)>) {
  drawn = motif.parse(points.map(((x, y)) => "{x},{y}").join(" ")) catch _ { return }
  expect_fit(drawn, group)
}

test "squares and slivers fit in every group" {
  text = each("0,0 1,0 1,1 0,1", "0,0 1,0 0,1e-8", "0,0 0,1 1e-7,0", "0,0 1,1 1,1.00000001")
  expect_fit(motif.parse(text), each(Group.all))
}

test "in a square tile, the motif is upright and centered" {
  placed = place(motif.parse("0,0 4,0 0,2"), Group.p1.pattern())
  for i, expected in [vec2(2.0, 21.0), vec2(78.0, 21.0), vec2(2.0, 59.0)] {
    expect (placed[i] - expected).length() < 1e-9
  }
}

test "in a triangle, the motif is turned to make it larger" {
  // This is the tile's own shape, but upside down. The tile's short sides are 113 pixels long.
  placed = place(motif.parse("1,1 0,1 1,0"), Group.p4g.pattern())
  expect (placed[1] - placed[0]).length() > 106.0
}

test "in a tile that isn't square, the motif is as large whichever way up it's drawn" {
  pattern = each(Group.p4m, :p4g, :p3, :p3m1, :p31m, :p6, :p6m).pattern()
  upright = place(motif.parse("0,0 4,1 1,3"), pattern)
  on_its_side = place(motif.parse("0,0 -1,4 -3,1"), pattern)
  expect (spread(upright) - spread(on_its_side)).abs() < 1e-4
}
