// Plain geometry on the page, where y runs down.
import vectors { Vec2, vec2 }

pub type Spot = Vec2<F64>

// A motion on the page, which takes (x, y) to x * x_axis + y * y_axis + shift.
pub data Transform { x_axis: Spot, y_axis: Spot, shift: Spot }

pub fn Transform.apply(self, spot: Spot) -> Spot {
  @x_axis.scale(spot.x) + @y_axis.scale(spot.y) + @shift
}

// Returns the spot that's 1 from the origin, at this angle clockwise from the x axis.
pub fn direction(degrees: F64) -> Spot {
  angle = degrees.to_radians()
  vec2(angle.cos(), angle.sin())
}

pub fn turn(center: Spot, degrees: F64) -> Transform {
  x_axis = direction(degrees)
  keeping(center, x_axis, x_axis.perpendicular())
}

// Returns the reflection in the line that runs through a spot in this direction.
pub fn mirror(through: Spot, degrees: F64) -> Transform {
  x_axis = direction(2.0 * degrees)
  keeping(through, x_axis, -x_axis.perpendicular())
}

fn keeping(fixed: Spot, x_axis: Spot, y_axis: Spot) -> Transform {
  Transform { x_axis, y_axis, shift: fixed - x_axis.scale(fixed.x) - y_axis.scale(fixed.y) }
}

pub fn area(corners: [Spot]) -> F64 {
  var doubled = 0.0
  for i, corner in corners { doubled += corner.cross(corners[(i + 1) % corners.size]) }
  doubled / 2.0
}

// Returns the top left and bottom right corners of the box around some spots.
pub fn bounds(spots: [Spot]) -> (Spot, Spot) {
  var low = spots[0], high = spots[0]
  for spot in spots {
    low = low.min(spot)
    high = high.max(spot)
  }

  (low, high)
}

pub fn average(spots: [Spot]) -> Spot {
  vec2(spots.sum(spot => spot.x), spots.sum(spot => spot.y)).scale(1.0 / F64(spots.size))
}

test "a turn is clockwise about its center, and a mirror lies along its line" {
  expect (turn(vec2(1.0, 2.0), 90.0).apply(vec2(4.0, 3.0)) - vec2(0.0, 5.0)).length() < 1e-9
  expect (mirror(vec2(1.0, 2.0), 45.0).apply(vec2(4.0, 3.0)) - vec2(2.0, 5.0)).length() < 1e-9
}
