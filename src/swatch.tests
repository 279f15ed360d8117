// These tests read the finished pictures back, and judge them only by what's drawn.
import ./groups { Group }
import ./motif
import ./paper { Spot }
import ./picture { Picture, are_alike, are_close }
import ./schemes

const inks: List<Text> = ["#d1495b", "#edae49", "#00798c", "#00065e"]

fn pictures(group: Group, count: Int, first: Color = 0) -> List<Picture> {
  pattern = group.pattern()
  design = Design(motif.parse("0,0 4,1 1,3"), pattern, palette.parse(inks[..count]))
  schemes.find(pattern, count).map(scheme => {
    colored = coloring.spread(pattern, scheme, first) else panic("there's no coloring")
    picture.parse(design.draw(colored, "A title"))
  })
}

// Returns the first swatch that has the fewest colors.
fn first_picture(drawn: Motif, group: Group) -> Picture {
  pattern = group.pattern()
  count = if group == :p3 { 3 } else { 2 }
  colored =
    coloring.spread(pattern, schemes.find(pattern, count)[0], 0) else panic("there's no coloring")
  picture.parse(Design(drawn, pattern, palette.parse(inks[..count])).draw(colored, "A title"))
}

// Whether the pairs never match one color with two others, in either direction.
fn is_one_to_one(pairs: [(Text, Text)]) -> Bool {
  distinct = Set.of(pairs).keys()
  distinct.all(a => distinct.all(b => (a.0 == b.0) == (a.1 == b.1)))
}

test "moving the picture onto itself trades its colors in the same way everywhere" {
  count = each(2..=4)
  for shown in pictures(each(Group.all), count, each(0..count)) {
    // The moves that reach the copies near the middle include all the basic ones.
    for move in shown.copies.filter(
      drawn => drawn.transform.apply(shown.middle()).length() < 220.0
    ) {
      pairs = shown.color_pairs(move.transform)
      expect pairs.size > 50 and is_one_to_one(pairs)
    }
  }
}

test "every swatch shows all the colors, well inside its edges" {
  count = each(2..=4)
  for shown in pictures(each(Group.all), count, each(0..count)) {
    middle = shown.middle()
    inner = shown.copies.filter(drawn => drawn.transform.apply(middle).max_abs_component() < 360.0)
    expect Set.of(inner.map(drawn => drawn.fill)) == Set.of(inks[..count])
  }
}

test "no two swatches differ only by color names" {
  count = each(2..=4)
  swatches = pictures(each(Group.all), count, each(0..count)).map(shown => shown.copies)
  for i, first in swatches {
    for second in swatches[..i] {
      expect first.map(drawn => drawn.transform) == second.map(drawn => drawn.transform)
      expect not is_one_to_one(List.filled_by(first.size, k => (first[k].fill, second[k].fill)))
    }
  }
}

const upright_groups: List<Group> = [:p1, :p2, :pm, :pg, :cm, :pmm, :pmg, :pgg, :cmm, :p4]

fn expect_motif_shown(polygon: [Spot], drawn: Motif, group: Group) {
  shown = first_picture(drawn, group)
  degrees = shown.expect_shape(polygon)
  allowed = if upright_groups.has(group) { 0.0 } else { (degrees / 5.0).round() * 5.0 }
  expect (degrees - allowed).abs() < 0.01

  // It keeps clear of each edge of the tile that the key draws, and comes right up to at least two.
  tile = shown.panels[0].sketch.first_tile
  gaps = List.filled_by(tile.size, i => {
    edge = tile[(i + 1) % tile.size] - tile[i]
    shown.motif.map(corner => edge.cross(corner - tile[i]) / edge.length()).min()
      else panic("no corners")
  })

  expect gaps.all(gap => gap > 1.999)
  expect gaps.count(gap => gap < 2.001) >= 2
}

fn motif_text(polygon: [Spot]) -> Text { polygon.map(corner => "{corner.x},{corner.y}").join(" ") }

test "the swatch shows the designer's polygon, undistorted and inside its tile" {
  polygon: List<Spot> = each(
    [vec2(0.0, 0.0), vec2(4.0, 1.0), vec2(1.0, 3.0)],
    // It crosses itself.
    [vec2(-7.5, 100.0), vec2(-6.0, 109.0), vec2(-7.0, 109.5), vec2(-6.25, 101.0)],
    [vec2(0.0, 0.0), vec2(1.0, 0.0), vec2(0.0, 1e-8)],
  )
  expect_motif_shown(polygon, motif.parse(motif_text(polygon)), each(Group.all))
}

test "the swatch shows any polygon that way" (group: Group, points: List<(i8, i8)>) {
  polygon = points.map(((x, y)) => vec2(F64(x), F64(y)))
  drawn = motif.parse(motif_text(polygon)) catch :too_few_points | :flat { return }
  expect_motif_shown(polygon, drawn, group)
}

// paper.tests shows that these tiles cover the swatch once.
test "each tile on the swatch has one copy, which is moved as the tile is" {
  group = each(Group.all)
  sheet = Paper(group.pattern())
  tiles = sheet.visible_tiles(group.pattern())
  copies = first_picture(motif.parse("0,0 4,1 1,3"), group).copies
  expect copies.size == tiles.size
  for tile in tiles {
    expect copies.count(drawn => are_alike(drawn.transform, sheet.transform(tile))) == 1
  }
}

test "the key names each move, and shows its trade" {
  shown = pictures(:p6, 3)[0]
  expect shown.heading == "A title"
  expect shown.panels.map(panel => panel.name) == ["sixth turn", "lower third turn"]

  (a, b, c) = (inks[0], inks[1], inks[2])
  expect shown.panels[0].arrows == [(a, a), (b, c), (c, b)]
  expect shown.panels[1].arrows == [(a, b), (b, c), (c, a)]
}

test "a sketch shows the first copy and the moved one, as they are on the swatch" {
  group = each(Group.all)
  count = each(2..=4)
  pattern = group.pattern()
  sheet = Paper(pattern)
  tile = sheet.outline(pattern.tile)
  for shown in pictures(group, count, count - 1) {
    expect shown.panels.map(panel => panel.name) == pattern.moves.map(move => move.name)
    for index, panel in shown.panels {
      move = sheet.transform(pattern.moves[index].motion)
      expect are_close(panel.sketch.first_tile, tile)
      expect are_close(panel.sketch.moved_tile, tile.map(corner => move.apply(corner)))

      [first, moved] = panel.sketch.copies else panic("a sketch has two copies")
      expect are_alike(first.transform, sheet.transform(motion.stay))
      expect are_alike(moved.transform, move)
      expect first.fill == shown.color_of(first.transform)
      expect moved.fill == shown.color_of(move)
      expect panel.arrows.has((first.fill, moved.fill))
    }
  }
}

test "the sketches lie side by side, below the swatch and inside the picture" {
  group = each(Group.all)
  shown = pictures(group, 4)[0]
  var previous_right = 0.0
  for panel in shown.panels {
    corners = panel.sketch.first_tile + panel.sketch.moved_tile
    (low, high) = paper.bounds(corners.map(corner => panel.sketch.placement.apply(corner)))
    expect previous_right < low.x and high.x < 960.0 and 960.0 < low.y and high.y < 1170.0
    expect (high - low).max_abs_component() > 100.0
    previous_right = high.x
  }
}
