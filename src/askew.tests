import server/scenarios
import ./groups { Group }
import ./testing/command { run_tool, saved, with_motif }
import ./testing/extra_moves { flips, turns, turns_and_flips }
import ./testing/picture
import ./testing/samples { first_picture, pictures }
import ./testing/shapes { Rosette, Shape }

test "any symmetric motif is set askew in its tile" (group: Group, rosette: Rosette) {
  drawn = shapes.usable_motif(rosette.corners()) else return
  expect drawn.is_symmetric
  expect_fit(drawn, group)
}

test "the named shapes are set askew in every group" {
  expect_fit(motif.parse(each(Shape.all).points), each(Group.all))
}

// No motif has less room to lean and to move than one that leaves none of its tile empty.
test "even a motif of the tile's own shape can be set askew" {
  pattern = each(Group.all).pattern()
  tile = Tiling(pattern).outline(pattern.tile)
  largest = fill_tile(motif.parse(shapes.text(tile)), pattern)
  expect_askew(largest, set_askew(largest, pattern), tile)
}

test "a symmetric motif gets the same placing however its corners are listed" {
  pattern = each(Group.all).pattern()
  placed = place(motif.parse("0,0 2,0 2,2 0,2"), pattern)
  relisted = place(motif.parse("2,2 2,0 0,0 0,2 1,2"), pattern)
  for i, j in [2, 1, 0, 3] { expect (relisted[i] - placed[j]).length() < 1e-6 }
}

test "a symmetric motif has one placing, whatever the colors and the scheme" with scenarios {
  run_as_written()
  with_motif(Shape.heart.points, () => {
    expect run_tool("p6 red gold").exit_code == 0
    expect run_tool("p6 navy teal gold --first gold").exit_code == 0

    placed = picture.parse(saved("out/p6-2-colors-01.svg")).motif
    for number in 1..=2 {
      expect picture.parse(saved("out/p6-3-colors-0{number}.svg")).motif == placed
    }
  })
}

test "the named shapes' pattern misses every other move by 4 pixels" {
  set_time_limit(120s)

  (shape, group) = (each(Shape.all), each(Group.all))
  drawn = motif.parse(shapes.text(shapes.turned(shape.corners(), each(0.0, -10.0, 45.0))))
  forbidden = turns_and_flips(except_half_turn: group == :p1 and shape.has_half_turn)
  expect extra_moves.find(first_picture(drawn, group), forbidden, 4.0) is none
}

// Whether a rosette reaches nearly as far in every direction.
fn is_nearly_round(corners: [Spot]) -> Bool {
  reaches = List.filled_by(360, degrees => {
    shapes.turned(corners, F64(degrees)).map(corner => corner.x).max() else panic("no corners")
  })

  widest = reaches.max() else panic("no directions")
  reaches.all(reach => reach > 0.9 * widest)
}

test "no symmetric motif adds a move to its group" (rosette: Rosette, group: Group) {
  drawn = shapes.usable_motif(rosette.corners()) else return
  shown = first_picture(drawn, group)
  expect extra_moves.find(shown, extra_moves.slides(shown), 4.0) is none
  if is_nearly_round(rosette.corners()) { return }

  expect extra_moves.find(shown, turns_and_flips(except_half_turn: group == :p1), 1.0) is none
}

test "even a round motif adds no slide" {
  drawn = motif.parse(shapes.text(shapes.ring([vec2(1.0, 0.0)], each(8, 12, 60))))
  shown = first_picture(drawn, each(Group.all))
  expect extra_moves.find(shown, extra_moves.slides(shown), 4.0) is none
}

test "the search for other moves finds those that can't be helped" {
  zed = first_picture(motif.parse(Shape.zed.points), :p1)
  half_turn = extra_moves.find(zed, [turns], 0.1) else panic("the half turn wasn't found")
  expect (half_turn.degrees - 180.0).abs() < 0.5

  disc = first_picture(motif.parse(shapes.text(shapes.ring([vec2(1.0, 0.0)], 60))), :pg)
  expect extra_moves.find(disc, [flips], 0.1) is not none
}

test "no swatch of a heart or a star is an earlier one, slid sideways and renamed" {
  set_time_limit(120s)

  swatches = pictures(each(Group.all), each(2..=4), points: each(Shape.heart, :six_star).points)
  for i, shown in swatches {
    expect swatches.find_where(other => shown.repeats(other)) == i
  }
}

test "a heart in pm gives seven different swatches" with scenarios {
  run_as_written()
  with_motif(Shape.heart.points, () => {
    expect run_tool("pm red teal").exit_code == 0

    swatches = List.filled_by(7, i => picture.parse(saved("out/pm-2-colors-0{i + 1}.svg")))
    firsts = swatches.map(shown => swatches.find_where(other => shown.repeats(other)))
    expect firsts == [0, 1, 2, 3, 4, 5, 6]
  })
}
