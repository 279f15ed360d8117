// Tells whether a mirror or a turn lays an outline on itself.
import vectors { vec2 }
import ./geometry { Spot, Transform }
import ./hull { Hull }

// The outline is traced on a grid, which has this many cells along the outline's longer side.
const cells_per_side = 1000

// A dot may land this many cells from the outline. That's a little over a hundredth of the longer
// side, because a traced outline's best mirror or turn isn't quite at its middle.
//
// README.md promises to find any mirror or turn that misses by 2.5 cells, wherever it lies. Such a
// move shifts the Steiner point by at most 4 / pi times its miss, so the same move about the middle
// misses by 5.7. At worst, the nearest angle adds 2.1 to that, finding the middle from the dots
// 1.8, and rounding to dots and cells 2.0, which comes to 11.6.
const allowed_miss = 12

const steps_per_degree = 4

// Lengths are in cells.
type Tracing {
  dots: List<Spot>,  // There's one in each cell that the outline passes through.
  has_dot: List<Bool>,
}

// Tries mirrors through the outline's middle, and turns about it.
pub fn is_symmetric(corners: [Spot]) -> Bool {
  var tracing = Tracing(corners)
  middle = Hull(tracing.dots).middle
  for step in 0..360 * steps_per_degree {
    degrees = F64(step) / F64(steps_per_degree)
    if tracing.lands_on_itself(geometry.mirror(middle, degrees / 2.0)) { return true }

    // A slight turn would pass for any outline. Repeating a real one leads into this range.
    if 120.0 <= degrees <= 180.0 and tracing.lands_on_itself(geometry.turn(middle, degrees)) {
      return true
    }
  }

  false
}

fn Tracing.new(corners: [Spot]) -> Tracing {
  (low, high) = geometry.bounds(corners)
  scale = F64(cells_per_side) / (high - low).max_abs_component()
  var dots = List<Spot>(), has_dot = List.filled((cells_per_side + 1).pow(2), false)
  for i, corner in corners {
    from = (corner - low).scale(scale)
    edge = (corners[(i + 1) % corners.size] - corner).scale(scale)
    steps = edge.length().ceil().to_int() else panic("an edge is on the grid")
    for step in 0..steps {
      dot = from + edge.scale(F64(step) / F64(steps))
      cell = cell_at(dot) else panic("the outline is on the grid")
      if not replace(edit has_dot[cell], true) { dots.push(dot) }
    }
  }

  Tracing { dots, has_dot }
}

// Returns none for a spot that's off the grid.
fn cell_at(spot: Spot) -> Size? {
  column = try spot.x.round().to_int(0, cells_per_side)
  row = try spot.y.round().to_int(0, cells_per_side)
  row * (cells_per_side + 1) + column
}

// A dot that misses goes to the front, since it's likely to miss at the next angle too.
fn Tracing.lands_on_itself(edit self, move: Transform) -> Bool {
  stray = @dots.find_where(dot => not @is_near(move.apply(dot))) else return true
  @dots.swap(0, stray)
  false
}

fn Tracing.is_near(self, spot: Spot) -> Bool {
  allowed_offsets.any(offset => cell_at(spot + offset) is some(cell) and @has_dot[cell])
}

const allowed_offsets: List<Spot> = offsets_within(allowed_miss)

// The shortest come first, which makes a dot that lands well quick to check.
fn offsets_within(radius: Int) -> List<Spot> {
  var offsets = List<Spot>()
  for x in -radius..=radius {
    for y in -radius..=radius {
      if x * x + y * y <= radius * radius { offsets.push(vec2(F64(x), F64(y))) }
    }
  }

  offsets.sorted_by(offset => offset.length())
}
