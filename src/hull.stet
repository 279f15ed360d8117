// Measures a shape from outside, as a rubber band around it would.
import vectors { vec2 }
import ./geometry { Spot }

pub type Hull {
  // This is the Steiner point. Every mirror or turn of the shape leaves it in place, and unlike an
  // average of the corners, it doesn't depend on how they're listed.
  pub readonly middle: Spot,
  reaches: List<F64>,  // These are from the middle, in the direction of each whole degree.
}

const directions: List<Spot> = List.filled_by(360, degrees => geometry.direction(F64(degrees)))

pub fn Hull.new(spots: [Spot]) -> Hull {
  var reaches = directions.map(outward => reach(spots, outward)), middle = vec2(0.0, 0.0)
  for i, outward in directions { middle += outward.scale(reaches[i] / 180.0) }
  for i, outward in directions { reaches[i] -= outward.dot(middle) }
  Hull { middle, reaches }
}

// Returns how far the hull sticks out of itself after a mirror or a turn at its middle, which is
// given by where it takes each direction. The shape inside misses by at least as much.
pub fn Hull.miss(self, moved_degrees: fn(Int) -> Int) -> F64 {
  var most = 0.0
  for degrees, before in @reaches {
    most = max(most, before - @reaches[moved_degrees(degrees).floor_mod(360)])
  }

  most
}

// Returns how far the spots reach in a direction.
pub fn reach(spots: [Spot], outward: Spot) -> F64 {
  var farthest = -F64.infinity()
  for spot in spots { farthest = max(farthest, outward.dot(spot)) }
  farthest
}

// Returns the distance between the two spots that are farthest apart. A traced outline has too many
// to try every pair, so this rolls the hull between two parallel lines, and tries those that they
// touch together. The second line's side is turned by half, so that both are walked the same way.
pub fn diameter(spots: [Spot]) -> F64 {
  (near, far) = (top_side(spots), top_side(spots.map(spot => -spot)))
  var i: Size = 0, j: Size = 0, longest = 0.0
  loop {
    longest = max(longest, (near[i] + far[j]).length())
    match (i + 1 < near.size, j + 1 < far.size) {
      (false, false) => return longest
      (true, false) => i += 1
      (true, true) if (near[i + 1] - near[i]).cross(far[j + 1] - far[j]) > 0.0 => i += 1
      else => j += 1
    }
  }
}

// Returns the corners along the top of the hull, from left to right.
fn top_side(spots: [Spot]) -> List<Spot> {
  var side = List<Spot>()
  for spot in spots.sorted_by(spot => (spot.x, spot.y)) {
    while side.last_items(2) is [a, b] and (b - a).cross(spot - b) <= 0.0 { _ = side.pop() }
    side.push(spot)
  }

  side
}

type FewPlaces = Int where -4 <= it <= 4

// On so small a grid, spots often coincide or line up, and sides are often parallel.
test "the diameter is the longest distance of any pair" (points: List<(FewPlaces, FewPlaces)>) {
  turn = geometry.direction(each(0.0, 35.0, 45.0, 90.0))
  thickness = each(1.0, 1e-9)
  spots = ([(0, 0)] + points).map(((x, y)) => vec2(F64(x), F64(y) * thickness).rotate(turn))
  longest = spots.flat_map(a => spots.map(b => (a - b).length())).max() else panic("no spots")
  expect (diameter(spots) - longest).abs() < 1e-12
}

test "the middle of a rectangle is its center, whatever else is listed inside it" {
  spots = [vec2(1.0, 2.0), vec2(2.0, 2.0), vec2(7.0, 2.0), vec2(7.0, 4.0), vec2(1.0, 4.0)]
  expect (Hull(spots).middle - vec2(4.0, 3.0)).length() < 1e-9
}

test "a rectangle lies on itself only after its own mirrors and turns" {
  box = Hull([vec2(1.0, 2.0), vec2(7.0, 2.0), vec2(7.0, 4.0), vec2(1.0, 4.0)])
  expect box.miss(degrees => degrees + 180) < 1e-9 and box.miss(degrees => -degrees) < 1e-9
  expect (box.miss(degrees => degrees + 90) - 2.0).abs() < 1e-9
}
