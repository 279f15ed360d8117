import server/scenarios
import ./motif
import ./testing/command { expect_list, with_motif }
import ./testing/shapes { Rosette, Shape, flag, wedge }

fn is_symmetric_text(points: Str) -> Bool { motif.parse(points).is_symmetric }

test "the named shapes are symmetric at any angle" {
  expect is_symmetric(shapes.turned(each(Shape.all).corners(), each(0.0, 12.3, 45.0, 101.87)))
}

test "any outline with a mirror or a turn is symmetric, however it's listed" (
  rosette: Rosette,
  start: u8,
  is_backward: Bool,
  spares: List<(u8, u8)>,
) {
  var corners = rosette.corners()
  for (edge, share) in spares {
    at = Int(edge) % corners.size
    corners.insert(at + 1, corners[at].mix(corners[(at + 1) % corners.size], F64(share) / 255.0))
  }

  if is_backward { corners.reverse() }
  listed = List.filled_by(corners.size, i => corners[(i + Int(start)) % corners.size])
  drawn = shapes.usable_motif(listed) else return
  expect drawn.is_symmetric
}

// Moving each corner by an eighth of a percent spoils a mirror or a turn by a quarter at most, and
// can take the middle off it.
test "any outline within a quarter of a percent of a mirror or a turn is symmetric" (
  rosette: Rosette,
  slips: [u8; 7],
) {
  exact = shapes.usable_motif(rosette.corners()) else return
  slip = 2.0 * 0.00124  // The longer side is 2, and may shrink a little.
  expect is_symmetric(List.filled_by(exact.corners.size, i => {
    exact.corners[i] + geometry.direction(F64(slips[i % slips.size]) * 360.0 / 256.0).scale(slip)
  }))
}

test "a half turn that's off the middle may be missed, though it's within a hundredth" {
  // This Z misses by 0.74% about the middle of its box, but by 1.17% about its Steiner point.
  expect not is_symmetric_text("-1,-1 299,0 300,51 101,250 301,250 301,299 0,301 1,250 200,50 1,49")

  // With a third of those slips, it's within the limit that always holds.
  expect is_symmetric_text("-1,-1 899,0 900,151 301,750 901,750 901,899 0,901 1,750 600,150 1,149")
}

test "a saw blade has a turn, whatever its number of teeth" {
  tooth = [vec2(1.0, 0.0), vec2(0.5, 0.0), vec2(0.6, 0.1)]
  expect is_symmetric(shapes.ring(tooth, each(2, 3, 5, 7, 11, 13, 23)))
}

const dove: [u8] = embed "../motifs/bird.txt"

test "other outlines aren't symmetric" {
  points = each(
    dove.utf8_lossy(),
    flag,
    wedge,
    "0,0 9,0 9,9 0,9 0,3 4,2 0,1",  // It's a square from outside.
    "0,0 9,0 4,2 9,9 0,9 2,4 7,4 5,7",
    "0,0 3,0 3,1 1,0 2,1 0,1 1,1 2,0",  // Its corners are symmetric, but not its edges.
  )
  expect not is_symmetric(shapes.turned(motif.parse(points).corners, each(0.0, 33.3)))
}

test "the limit is about a hundredth of the longer side" {
  // The two dents are mirror images, but for their depths.
  (depth, expected) = each((30.0, true), (31.0, true), (31.4, false), (40.0, false))
  points = "0,0 100,0 100,10 {100.0 - depth},20 100,30 100,60 0,60 0,30 30,20 0,10"
  expect is_symmetric_text(points) == expected
}

expect is_symmetric_text("4,-3 2.02,-4 0,-2 -2,-4 -4,-3 -4,-1 -3,0 0,3 4,-1")  // A traced heart
expect is_symmetric_text("0,0 3,1 7,7 1,3")  // A kite, whose mirror is a diagonal
expect is_symmetric_text("0,0 4,0 1,0 5,0 5,3 0,3")  // Its pen goes back along an edge.
expect is_symmetric_text("0,0 1,0 0,1e-8")  // It looks like a line.

test "says that a heart is set askew, and lists its schemes as usual" with scenarios {
  expected = """
    pm has 7 schemes with 2 colors.
    The motif is symmetric, so it's set askew in its tile.

    pm-2-colors-01.svg
      left mirror: no change
      right mirror: no change
      slide down: red <-> teal

    pm-2-colors-02.svg
      left mirror: no change
      right mirror: red <-> teal
      slide down: no change

    pm-2-colors-03.svg
      left mirror: no change
      right mirror: red <-> teal
      slide down: red <-> teal

    pm-2-colors-04.svg
      left mirror: red <-> teal
      right mirror: no change
      slide down: no change

    pm-2-colors-05.svg
      left mirror: red <-> teal
      right mirror: no change
      slide down: red <-> teal

    pm-2-colors-06.svg
      left mirror: red <-> teal
      right mirror: red <-> teal
      slide down: no change

    pm-2-colors-07.svg
      left mirror: red <-> teal
      right mirror: red <-> teal
      slide down: red <-> teal

    """
  with_motif(Shape.heart.points, () => expect_list("pm red teal", expected))
}

test "a tree that lies on its side is symmetric" with scenarios {
  expected = """
    p1 has 3 schemes with 2 colors.
    The motif is symmetric, so it's set askew in its tile.

    p1-2-colors-01.svg
      slide right: no change
      slide down and right: green <-> gold

    p1-2-colors-02.svg
      slide right: green <-> gold
      slide down and right: no change

    p1-2-colors-03.svg
      slide right: green <-> gold
      slide down and right: green <-> gold

    """
  with_motif(
    "0,0 4,3 4,1 8,4 8,1 10,1 10,-1 8,-1 8,-4 4,-1 4,-3\n",
    () => expect_list("p1 green gold", expected),
  )
}

test "a Z is symmetric, though it has no mirror" with scenarios {
  expected = """
    p4 has 3 schemes with 2 colors.
    The motif is symmetric, so it's set askew in its tile.

    p4-2-colors-01.svg
      upper quarter turn: no change
      lower quarter turn: red <-> teal

    p4-2-colors-02.svg
      upper quarter turn: red <-> teal
      lower quarter turn: no change

    p4-2-colors-03.svg
      upper quarter turn: red <-> teal
      lower quarter turn: red <-> teal

    """
  with_motif(Shape.zed.points, () => expect_list("p4 red teal", expected))
}

test "a heart that's traced with a small slip is symmetric" with scenarios {
  expected = """
    p6 has 2 schemes with 3 colors.
    The motif is symmetric, so it's set askew in its tile.

    p6-3-colors-01.svg
      sixth turn: gold <-> teal
      lower third turn: red -> gold -> teal -> red

    p6-3-colors-02.svg
      sixth turn: red -> gold -> teal -> red
      lower third turn: red -> teal -> gold -> red

    """
  with_motif(
    "4,-3 2.02,-4 0,-2 -2,-4 -4,-3 -4,-1 -3,0 0,3 4,-1\n",
    () => expect_list("p6 red gold teal", expected),
  )
}

test "a kite whose mirror is a diagonal is symmetric" with scenarios {
  expected = """
    p4g has 3 schemes with 2 colors.
    The motif is symmetric, so it's set askew in its tile.

    p4g-2-colors-01.svg
      quarter turn: no change
      diagonal mirror: red <-> teal

    p4g-2-colors-02.svg
      quarter turn: red <-> teal
      diagonal mirror: no change

    p4g-2-colors-03.svg
      quarter turn: red <-> teal
      diagonal mirror: red <-> teal

    """
  with_motif("0,0 3,1 7,7 1,3\n", () => expect_list("p4g red teal", expected))
}

test "nothing is said of a motif that isn't symmetric" with scenarios {
  expected = """
    p4 has 3 schemes with 2 colors.

    p4-2-colors-01.svg
      upper quarter turn: no change
      lower quarter turn: red <-> teal

    p4-2-colors-02.svg
      upper quarter turn: red <-> teal
      lower quarter turn: no change

    p4-2-colors-03.svg
      upper quarter turn: red <-> teal
      lower quarter turn: red <-> teal

    """
  with_motif(flag, () => expect_list("p4 red teal", expected))
}

test "with no scheme, nothing is said of a symmetric motif" with scenarios {
  with_motif(
    Shape.heart.points,
    () => expect_list("p3 red teal", "No scheme exists for p3 with 2 colors.\n"),
  )
}
