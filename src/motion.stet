// Slides, turns and reflections of a grid. They use whole numbers, so that it's exact whether two
// sequences of moves end in the same place.

// x runs to the right, and y down the page. On a hexagonal grid, y also leans 30° to the right.
pub data Point { x: Int, y: Int }

// A turn or a reflection that maps a grid onto itself needs no other factors.
pub type Factor = Int where -1 <= it <= 1

// Takes (x, y) to (xx * x + xy * y, yx * x + yy * y) + shift.
pub data Motion { xx: Factor, xy: Factor, yx: Factor, yy: Factor, shift: Point }

pub const stay = linear(1, 0, 0, 1)

pub fn point(x: Int, y: Int) -> Point { Point { x, y } }

// Returns a motion that leaves the origin in place.
pub fn linear(xx: Factor, xy: Factor, yx: Factor, yy: Factor) -> Motion {
  Motion { xx, xy, yx, yy, shift: point(0, 0) }
}

pub fn slide(x: Int, y: Int) -> Motion { Motion { ..stay, shift: point(x, y) } }

pub fn Motion.apply(self, p: Point) -> Point {
  claim place_of(result) == moved(self, place_of(p))

  point(@xx * p.x + @xy * p.y + @shift.x, @yx * p.x + @yy * p.y + @shift.y)
}

// Both motions have to belong to the same grid.
pub fn Motion.then(self, next: Motion) -> Motion {
  claim every place: Place { moved(result, place) == moved(next, moved(self, place)) }

  Motion {
    xx: next.xx * @xx + next.xy * @yx,
    xy: next.xx * @xy + next.xy * @yy,
    yx: next.yx * @xx + next.yy * @yx,
    yy: next.yx * @xy + next.yy * @yy,
    shift: next.apply(@shift),
  }
}

pub fn Motion.inverse(self) -> Motion {
  require (@xx * @yy - @xy * @yx).abs() == 1  // A slide, a turn or a reflection keeps areas.
  claim are_opposite(self, result)

  sign = @xx * @yy - @xy * @yx  // This is 1 or -1, so multiplying by it also divides by it.
  slide(-@shift.x, -@shift.y).then(linear(sign * @yy, -sign * @xy, -sign * @yx, sign * @xx))
}

// Returns the same turn about (x, y), or the reflection in a parallel line through it.
pub fn Motion.at(self, x: Int, y: Int) -> Motion { slide(-x, -y).then(self).then(slide(x, y)) }

// A point on the endless plane, whose coordinates have no limit.
pub spec data Place { x: Int, y: Int }

pub spec fn place_of(p: Point) -> Place { Place { x: p.x, y: p.y } }

pub spec fn moved(m: Motion, place: Place) -> Place {
  Place {
    x: m.xx * place.x + m.xy * place.y + m.shift.x,
    y: m.yx * place.x + m.yy * place.y + m.shift.y,
  }
}

// Whether each of two motions brings every place back from where the other took it.
pub spec fn are_opposite(a: Motion, b: Motion) -> Bool {
  every place: Place {
    moved(b, moved(a, place)) == place and moved(a, moved(b, place)) == place
  }
}

expect linear(0, -1, 1, 0).at(6, 6).apply(point(7, 6)) == point(6, 7)
expect slide(1, 0).then(linear(-1, 0, 0, 1)).apply(point(2, 5)) == point(-3, 5)

test "a motion is undone by its inverse" (x: i16, y: i16) {
  motion = each(stay, linear(0, -1, 1, 1), linear(1, 1, 0, -1)).then(slide(x, y))
  expect motion.then(motion.inverse()) == stay
  expect motion.inverse().then(motion) == stay
}
