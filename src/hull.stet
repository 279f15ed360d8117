// Measures a shape from outside, as a rubber band around it would.
import vectors { vec2 }
import ./paper { Spot }

pub type Hull {
  // This is the Steiner point. Every mirror or turn of the shape leaves it in place, and unlike an
  // average of the corners, it doesn't depend on how they're listed.
  pub readonly middle: Spot,
}

pub fn Hull.new(spots: [Spot]) -> Hull {
  var middle = vec2(0.0, 0.0)
  for degrees in 0..360 {
    outward = paper.direction(F64(degrees))
    middle += outward.scale(reach(spots, outward) / 180.0)
  }

  Hull { middle }
}

// Returns how far the spots reach in a direction.
pub fn reach(spots: [Spot], outward: Spot) -> F64 {
  var farthest = -F64.infinity()
  for spot in spots { farthest = max(farthest, outward.dot(spot)) }
  farthest
}

test "the middle of a rectangle is its center, whatever else is listed inside it" {
  spots = [vec2(1.0, 2.0), vec2(2.0, 2.0), vec2(7.0, 2.0), vec2(7.0, 4.0), vec2(1.0, 4.0)]
  expect (Hull(spots).middle - vec2(4.0, 3.0)).length() < 1e-9
}
