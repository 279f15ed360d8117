// Puts the motif in the first tile. Tiles don't overlap, so then no two copies can.
part askew

import vectors { vec2, vec3 }
import ./geometry { Spot, Transform, average }
import ./groups { Pattern }
import ./hull { Hull }
import ./motif { Motif }
import ./tiling { Tiling }

// The space between the motif and its tile's edges, in pixels.
const margin = 2.0

// Sizes that differ by less than this are a tie.
const tolerance = 1e-7

const degrees_between_turns = 5

data Fit { center: Spot, scale: F64 }

// One edge of the tile allows a fit if outward.dot(center) + extent * scale <= distance.
data Limit { outward: Spot, extent: F64, distance: F64 }

// Returns the motif's corners on the page.
pub fn place(drawn: Motif, pattern: Pattern) -> List<Spot> {
  largest = fill_tile(drawn, pattern)
  if drawn.is_symmetric { set_askew(largest, pattern) } else { largest }
}

// Makes the motif as large as the tile allows. In a square tile it stays upright. The other tiles'
// groups turn it every way in any case, so there it's turned to fit.
fn fill_tile(drawn: Motif, pattern: Pattern) -> List<Spot> {
  tile = Tiling(pattern).outline(pattern.tile)
  var corners = drawn.corners, best = largest_fit(corners, tile)
  if not pattern.has_square_tile() {
    for degrees in degrees_between_turns..360 by degrees_between_turns {
      turn = geometry.direction(F64(degrees))
      turned = drawn.corners.map(corner => corner.rotate(turn))
      fit = largest_fit(turned, tile)
      if fit.scale > best.scale + tolerance {
        corners = turned
        best = fit
      }
    }
  }

  corners.map(corner => best.center + corner.scale(best.scale))
}

// A fit has three unknowns, so the largest touches three edges. If several are as large, the motif
// can slide between them, and it goes in the middle.
fn largest_fit(corners: [Spot], tile: [Spot]) -> Fit {
  limits = edge_limits(corners, tile)
  var fits = List<Fit>()
  for i in 0..limits.size {
    for j in 0..i {
      for k in 0..j {
        fit = touching(limits[i], limits[j], limits[k]) else continue
        if limits.all(limit => limit.allows(fit)) { fits.push(fit) }
      }
    }
  }

  largest = fits.max_by(fit => fit.scale) else panic("every motif fits some way")
  ties = fits.filter(fit => fit.scale >= largest.scale - tolerance)
  var sum = vec2(0.0, 0.0)
  for fit in ties { sum += fit.center }
  Fit { center: sum.scale(1.0 / F64(ties.size)), scale: largest.scale }
}

fn edge_limits(corners: [Spot], tile: [Spot]) -> List<Limit> {
  List.filled_by(tile.size, i => edge_limit(corners, tile[i], tile[(i + 1) % tile.size]))
}

fn edge_limit(corners: [Spot], from: Spot, to: Spot) -> Limit {
  outward = (from - to).perpendicular().normalize() else panic("a tile's corners are apart")
  Limit { outward, extent: hull.reach(corners, outward), distance: outward.dot(from) - margin }
}

fn Limit.allows(self, fit: Fit) -> Bool {
  @outward.dot(fit.center) + @extent * fit.scale <= @distance + tolerance
}

// Solves for the fit that touches three edges, by Cramer's rule. Returns none if they don't
// settle it.
fn touching(a: Limit, b: Limit, c: Limit) -> Fit? {
  xs = vec3(a.outward.x, b.outward.x, c.outward.x)
  ys = vec3(a.outward.y, b.outward.y, c.outward.y)
  extents = vec3(a.extent, b.extent, c.extent)
  distances = vec3(a.distance, b.distance, c.distance)
  determinant = xs.cross(ys).dot(extents)
  if determinant.abs() < tolerance { return none }

  center = vec2(distances.cross(ys).dot(extents), xs.cross(distances).dot(extents))
  Fit { center: center.scale(1.0 / determinant), scale: xs.cross(ys).dot(distances) / determinant }
}
