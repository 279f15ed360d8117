// Lays a pattern's grid and its tiles on the page. Lengths are in pixels, from the middle of the
// swatch, with y down.
import vectors { vec2 }
import ./geometry { Spot, Transform }
import ./groups { Pattern }
import ./motion { Motion, Point }

// The swatch is a square with this side.
pub const side = 960.0

// Every tile has the area of a square with this side, whatever its shape.
pub const tile_side = 80.0

// Says where one step along each of the grid's axes leads.
pub type Tiling { across: Spot, down: Spot }

pub fn Tiling.new(pattern: Pattern) -> Tiling {
  down = match pattern.grid {
    :square => vec2(0.0, 1.0)
    :hexagonal => vec2(0.5, 0.75.sqrt())
  }

  unit = Tiling { across: vec2(1.0, 0.0), down }
  scale = tile_side / geometry.area(unit.outline(pattern.tile)).sqrt()
  Tiling { across: unit.across.scale(scale), down: down.scale(scale) }
}

pub fn Tiling.spot(self, point: Point) -> Spot {
  @across.scale(F64(point.x)) + @down.scale(F64(point.y))
}

pub fn Tiling.outline(self, points: [Point]) -> List<Spot> { points.map(point => @spot(point)) }

pub fn Tiling.transform(self, m: Motion) -> Transform {
  moved_across = @spot(motion.point(m.xx, m.yx))
  moved_down = @spot(motion.point(m.xy, m.yy))

  // `across` lies along the x axis, and the y axis is `down` without its lean.
  x_axis = moved_across.scale(1.0 / @across.x)
  y_axis = (moved_down - x_axis.scale(@down.x)).scale(1.0 / @down.y)
  Transform { x_axis, y_axis, shift: @spot(m.shift) }
}

// Returns the motion that leads from the first tile to each tile that may show on the swatch.
pub fn Tiling.visible_tiles(self, pattern: Pattern) -> List<Motion> {
  corner = vec2(side / 2.0, side / 2.0)
  @tiles_between(pattern, -corner, corner)
}

// Does the same for any rectangle that has the middle in it or on its edge.
pub fn Tiling.tiles_between(self, pattern: Pattern, low: Spot, high: Spot) -> List<Motion> {
  // The way to a tile at the edge may lead through tiles that are outside.
  detour = vec2(3.0 * tile_side, 3.0 * tile_side)
  steps = pattern.motions_both_ways()
  var found = Set<Motion>(), pending: List<Motion> = [motion.stay]
  while pending.pop() is some(tile) {
    if found.has(tile) or not @overlaps(pattern, tile, low - detour, high + detour) { continue }
    found.add(tile)

    // The step comes first, so that it leads to one of this tile's own neighbors.
    for step in steps { pending.push(step.then(tile)) }
  }

  found.keys().filter(tile => @overlaps(pattern, tile, low, high))
}

// Whether the box around a tile overlaps the rectangle between two corners.
fn Tiling.overlaps(self, pattern: Pattern, tile: Motion, low: Spot, high: Spot) -> Bool {
  (from, to) = geometry.bounds(pattern.tile.map(corner => @spot(tile.apply(corner))))
  from.x < high.x and from.y < high.y and to.x > low.x and to.y > low.y
}
