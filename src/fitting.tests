import ./groups { Group }
import ./testing/samples { first_picture }
import ./testing/shapes { Shape, wedge }

pub fn expect_fit(drawn: Motif, group: Group) {
  pattern = group.pattern()
  tile = Tiling(pattern).outline(pattern.tile)
  (largest, placed) = (fill_tile(drawn, pattern), place(drawn, pattern))

  // At its largest, it keeps clear of every edge, and comes right up to at least two.
  expect gaps(largest, tile).all(gap => gap > 1.999)
  expect gaps(largest, tile).count(gap => gap < 2.001) >= 2
  expect_same_shape(drawn, largest)

  if drawn.is_symmetric {
    expect_same_shape(drawn, placed)
    expect_askew(largest, placed, tile)
  } else {
    expect placed == largest
  }
}

pub fn expect_askew(largest: [Spot], placed: [Spot], tile: [Spot]) {
  expect gaps(placed, tile).all(gap => gap > 1.999)
  expect spread(placed) >= spread(largest) * 2.0 / 3.0
  expect (Hull(placed).middle - average(tile)).length() > 3.999

  far = largest.find_max_by(corner => (corner - largest[0]).length()) else panic("no corners")
  (before, after) = (largest[far] - largest[0], placed[far] - placed[0])
  expect 4.999 < before.cross(after).atan2(before.dot(after)).to_degrees().abs() <= 20.0
}

// Returns how far the corners keep from each of the tile's edges.
fn gaps(corners: [Spot], tile: [Spot]) -> List<F64> {
  List.filled_by(tile.size, i => {
    edge = tile[(i + 1) % tile.size] - tile[i]
    corners.map(corner => edge.cross(corner - tile[i]) / edge.length()).min()
      else panic("no corners")
  })
}

// It mustn't be mirrored either.
fn expect_same_shape(drawn: Motif, placed: [Spot]) {
  scale = spread(placed) / spread(drawn.corners)
  expect scale > 15.0
  for i in 0..placed.size {
    for j in 0..i {
      (a, b) = (drawn.corners[i] - drawn.corners[0], drawn.corners[j] - drawn.corners[0])
      (placed_a, placed_b) = (placed[i] - placed[0], placed[j] - placed[0])
      expect ((placed_a - placed_b).length() - scale * (a - b).length()).abs() < 1e-6
      expect (placed_a.cross(placed_b) - scale * scale * a.cross(b)).abs() < 1e-6
    }
  }
}

fn spread(corners: [Spot]) -> F64 { corners.sum(corner => (corner - corners[0]).length()) }

test "any motif fills its tile or is set askew, and keeps its shape" (
  group: Group,
  points: List<(i8, i8)>,
) {
  drawn = shapes.usable_motif(shapes.polygon_of(points)) else return
  expect_fit(drawn, group)
}

test "squares and slivers fit in every group" {
  text = each("0,0 1,0 1,1 0,1", "0,0 1,0 0,1e-8", "0,0 0,1 1e-7,0", "0,0 1,1 1,1.00000001")
  expect_fit(motif.parse(text), each(Group.all))
}

test "in a square tile, the motif is upright and centered" {
  placed = place(motif.parse("0,0 4,0 0,2"), Group.p1.pattern())
  for i, expected in [vec2(2.0, 21.0), vec2(78.0, 21.0), vec2(2.0, 59.0)] {
    expect (placed[i] - expected).length() < 1e-9
  }
}

test "in a triangle, the motif is turned to make it larger" {
  // This is the tile's own shape, but upside down. The tile's short sides are 113 pixels long.
  placed = fill_tile(motif.parse("1,1 0,1 1,0"), Group.p4g.pattern())
  expect (placed[1] - placed[0]).length() > 106.0
}

test "in a tile that isn't square, the motif is as large whichever way up it's drawn" {
  pattern = each(Group.p4m, :p4g, :p3, :p3m1, :p31m, :p6, :p6m).pattern()
  upright = place(motif.parse(wedge), pattern)
  on_its_side = place(motif.parse("0,0 -1,4 -3,1"), pattern)
  expect (spread(upright) - spread(on_its_side)).abs() < 1e-4
}

const upright_groups: List<Group> = [:p1, :p2, :pm, :pg, :cm, :pmm, :pmg, :pgg, :cmm, :p4]

fn expect_motif_shown(polygon: [Spot], drawn: Motif, group: Group) {
  shown = first_picture(drawn, group)
  degrees = shown.expect_shape(polygon)

  // It keeps clear of each edge of the tile that the key draws.
  margins = gaps(shown.motif, shown.panels[0].sketch.first_tile)
  expect margins.all(gap => gap > 1.999)
  if drawn.is_symmetric {
    if upright_groups.has(group) { expect 4.99 < degrees.abs() <= 20.0 }
    return
  }

  // Any other motif is upright or turned to fit, and comes right up to at least two edges.
  allowed = if upright_groups.has(group) { 0.0 } else { (degrees / 5.0).round() * 5.0 }
  expect (degrees - allowed).abs() < 0.01
  expect margins.count(gap => gap < 2.001) >= 2
}

test "the swatch shows the designer's polygon, undistorted and inside its tile" {
  polygon: List<Spot> = each(
    [vec2(0.0, 0.0), vec2(4.0, 1.0), vec2(1.0, 3.0)],
    // It crosses itself.
    [vec2(-7.5, 100.0), vec2(-6.0, 109.0), vec2(-7.0, 109.5), vec2(-6.25, 101.0)],
    [vec2(0.0, 0.0), vec2(1.0, 0.0), vec2(0.0, 1e-8)],
    Shape.heart.corners(),
  )
  expect_motif_shown(polygon, motif.parse(shapes.text(polygon)), each(Group.all))
}

test "the swatch shows any polygon that way" (group: Group, points: List<(i8, i8)>) {
  polygon = shapes.polygon_of(points)
  drawn = shapes.usable_motif(polygon) else return
  expect_motif_shown(polygon, drawn, group)
}
