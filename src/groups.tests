import math { tau }
import vectors { vec2 }
import ./geometry { Spot, Transform, average }
import ./motion { stay }
import ./tiling { Tiling }
import ./testing/picture { are_close }

// Returns the motion that a sequence of these moves comes to.
pub fn effect(moves: [Motion], sequence: [Size]) -> Motion {
  var total = stay
  for index in sequence { total = total.then(moves[index]) }
  total
}

test "every rule is true of the moves themselves" {
  pattern = each(Group.all).pattern()
  moves = pattern.moves.map(basic => basic.motion)
  for rule in pattern.rules { expect effect(moves, rule.left) == effect(moves, rule.right) }
}

// Returns every motion that takes at most eight moves.
fn nearby_motions(pattern: Pattern) -> List<Motion> {
  var found = Set.of([stay])
  for _ in 0..8 {
    for known in found.keys() {
      for step in pattern.motions_both_ways() { found.add(known.then(step)) }
    }
  }

  found.keys()
}

fn is_flipped(m: Motion) -> Bool { m.xx * m.yy - m.xy * m.yx < 0 }

fn is_mirror(m: Motion) -> Bool { is_flipped(m) and m.then(m) == stay }

// Returns how many times a turn goes into a full circle, or 1 if the motion isn't a turn.
fn turn_order(m: Motion) -> Int {
  if is_flipped(m) { return 1 }
  match m.xx + m.yy {
    -2 => 2
    -1 => 3
    0 => 4
    1 => 6
    else => 1
  }
}

// Names a group by the usual flow chart, which asks only about its turns, mirrors and glides.
fn identify(motions: [Motion]) -> Group {
  order = motions.map(turn_order).max() else panic("there are no motions")
  mirrors = motions.filter(is_mirror)
  directions = Set.of(mirrors.map(m => (m.xx, m.xy, m.yx, m.yy))).size
  has_glide = motions.any(is_flipped)

  // A center is on two mirrors if its turn is one of them followed by the other.
  products = Set.of(mirrors.flat_map(a => mirrors.map(b => a.then(b))))
  are_centers_on_mirrors = motions.all(m => turn_order(m) == 1 or not is_near(m) or products.has(m))

  // A glide is off the mirrors if its square is that of no mirror followed by a slide along it.
  slides = motions.filter(m => m.xx + m.yy == 2)
  slide_squares = Set.of(slides.map(m => m.then(m)))
  has_glide_off_mirrors =
    motions.any(m => is_flipped(m) and is_near(m) and not slide_squares.has(m.then(m)))

  match (order, directions) {
    (1, 0) => if has_glide { :pg } else { :p1 }
    (1, _) => if has_glide_off_mirrors { :cm } else { :pm }
    (2, 0) => if has_glide { :pgg } else { :p2 }
    (2, 1) => :pmg
    (2, _) => if are_centers_on_mirrors { :pmm } else { :cmm }
    (3, 0) => :p3
    (3, _) => if are_centers_on_mirrors { :p3m1 } else { :p31m }
    (4, 0) => :p4
    (4, _) => if directions == 4 { :p4m } else { :p4g }
    (_, 0) => :p6
    else => :p6m
  }
}

// The mirrors and slides that explain a motion from farther away may take more than eight moves.
fn is_near(m: Motion) -> Bool { m.shift.x.abs() <= 12 and m.shift.y.abs() <= 12 }

test "each group's moves make the group of that name" {
  group = each(Group.all)
  expect identify(nearby_motions(group.pattern())) == group
}

expect Group.all.size == 17

// Whether a name is true of a motion as the designer sees it, on the page, from the first tile.
fn describes(name: Str, move: Transform, tile: [Spot]) -> Bool {
  axes = [move.x_axis, move.y_axis]
  is_next_door = tile.any(corner => is_within(move.apply(corner), tile))
  is_next_door and match name.words().list() {
    ["slide", ..] => are_close(axes, turned_axes(1)) and name == "slide {direction(move.shift)}"
    ["glide", "down"] => {
      are_close(axes, [vec2(-1.0, 0.0), vec2(0.0, 1.0)])
        and direction(move.apply(average(tile)) - average(tile)) == "down"
    }
    ["diagonal", "mirror"] => is_edge_mirror(move, tile) and move.x_axis.x.abs() < 1e-9
    [side, "mirror"] => is_edge_mirror(move, tile) and is_on(side, pivot(move, 2, tile), tile)
    [.., fraction, "turn"] => {
      times = turns_in_circle(fraction)
      center = pivot(move, times, tile)
      words = name.words().list()
      are_close(axes, turned_axes(times))
        and is_within(center, tile)
        and is_at(words[..words.size - 2], center, tile)
    }
    else => panic("this test doesn't know what {name} means")
  }
}

// The tile's edges count as part of it.
fn is_within(spot: Spot, tile: [Spot]) -> Bool {
  List
    .filled_by(tile.size, i => (tile[(i + 1) % tile.size] - tile[i]).cross(spot - tile[i]))
    .all(turn => turn > -1e-6)
}

fn turns_in_circle(fraction: Str) -> Int {
  match fraction {
    "half" => 2
    "third" => 3
    "quarter" => 4
    "sixth" => 6
    else => panic("this test doesn't know a {fraction} turn")
  }
}

// Returns the x and y axes after a clockwise turn that goes so many times into a circle.
fn turned_axes(times: Int) -> [Spot; 2] {
  angle = tau / F64(times)
  [vec2(angle.cos(), angle.sin()), vec2(-angle.sin(), angle.cos())]
}

fn direction(shift: Spot) -> Text {
  var words = List<Str>()
  if shift.y.abs() > 1e-9 {
    words.push(if shift.y > 0.0 { "down" } else { "up" })
  }

  if shift.x.abs() > 1e-9 {
    words.push(if shift.x > 0.0 { "right" } else { "left" })
  }

  words.join(" and ")
}

fn is_edge_mirror(move: Transform, tile: [Spot]) -> Bool {
  move.x_axis.cross(move.y_axis) < 0.0
    and tile.count(corner => are_close([move.apply(corner)], [corner])) == 2
    and are_close(tile.map(corner => move.apply(move.apply(corner))), tile)
}

// Returns a turn's center, or the spot on a mirror that's nearest to the middle of the tile.
fn pivot(move: Transform, times: Int, tile: [Spot]) -> Spot {
  var visited: List<Spot> = [average(tile)]
  for i in 1..times { visited.push(move.apply(visited[i - 1])) }
  average(visited)
}

// A side by itself means the middle of that side, and two sides mean the corner where they meet.
fn is_at(sides: [Str], center: Spot, tile: [Spot]) -> Bool {
  offset = center - average(tile)
  sides.all(side => is_on(side, center, tile)) and match sides {
    ["left" | "right"] => offset.y.abs() < 1e-9
    ["top" | "bottom"] => offset.x.abs() < 1e-9
    else => true
  }
}

fn is_on(side: Str, spot: Spot, tile: [Spot]) -> Bool {
  (low, high) = geometry.bounds(tile)
  match side {
    "left" => (spot.x - low.x).abs() < 1e-9
    "right" => (spot.x - high.x).abs() < 1e-9
    "top" => (spot.y - low.y).abs() < 1e-9
    "bottom" => (spot.y - high.y).abs() < 1e-9
    "upper" => spot.y < average(tile).y - 1.0
    "lower" => spot.y > average(tile).y + 1.0
    else => panic("this test doesn't know where {side} is")
  }
}

test "a move's name says what it does and where, and fits no other move of its group" {
  pattern = each(Group.all).pattern()
  tiling = Tiling(pattern)
  tile = tiling.outline(pattern.tile)
  motions = nearby_motions(pattern)
  for named in pattern.moves {
    fitting = motions.filter(other => describes(named.name, tiling.transform(other), tile))
    expect fitting == [named.motion]
  }
}

// It has a half turn at each corner of its tile, and with four colors they make different trades.
expect Group.pgg.pattern().moves[0].name == "bottom right half turn"
