// Tilts a symmetric motif and sets it off center, so that the pattern has only its group's moves.
//
// Any other move of the pattern, followed by one of the group's, is a mirror or a turn that lays
// the first copy on itself and the others on each other. So each of those has to be spoiled, either
// by the way that the motif leans or by where its neighbors stand.
part of fitting

// The motif shrinks to this share of its length, which leaves it room to lean and to move.
const askew_scale = 0.75

// These are in degrees, to either side.
const least_lean = 5
const most_lean = 19

// These are in pixels.
const least_offset = 4.0
const pixels_between_places = 2

// A tile is the first one's neighbor if their centers are this close.
const neighborhood = 125.0

// A turn by so many degrees, or a mirror that lies at that angle.
type Suspect = turn(Int) | mirror(Int)

// These are the turns and mirrors of both grids. No others could keep a pattern's slides.
const suspects: List<Suspect> = List.filled_by(11, i => Suspect.turn(30 * (i + 1)))
  + List.filled_by(12, i => Suspect.mirror(15 * i))

// Each miss is how far a suspect is from laying the leaning motif on itself.
data Lean { degrees: Int, limits: List<Limit>, misses: List<F64> }

// Takes the motif as it fills its tile, and tries it at each lean and in each place.
fn set_askew(largest: [Spot], pattern: Pattern) -> List<Spot> {
  tile = Tiling(pattern).outline(pattern.tile)
  tile_center = average(tile)
  shape = Hull(largest)
  centered = largest.map(corner => corner - shape.middle)
  leans = leans_of(centered, shape, tile)
  copies = Surroundings(pattern, tile_center)

  var best: (Lean, Spot)? = none, least_doubt = F64.infinity()
  for center in places_around(tile) {
    fit = Fit { center, scale: askew_scale }
    fitting = leans.filter(lean => lean.limits.all(limit => limit.allows(fit)))
    if fitting.is_empty() or (center - tile_center).length() < least_offset { continue }

    misses = copies.misses(center)
    for lean in fitting {
      found = doubt(lean.misses, misses)
      if found < least_doubt - tolerance {
        best = (lean, center)
        least_doubt = found
      }
    }
  }

  (lean, center) = best else panic("the least lean leaves room in every tile")
  leaning(centered, lean.degrees).map(corner => center + corner.scale(askew_scale))
}

// Returns how nearly the pattern has other moves. The closest misses count the most, but one that
// can't be helped only adds the same to every placing, so the others are still spoiled.
fn doubt(by_lean: [F64], by_place: [F64]) -> F64 {
  var sum = 0.0
  for i in 0..suspects.size { sum += 1.0 / (1.0 + max(by_lean[i], by_place[i])).powi(2) }
  sum
}

fn leans_of(centered: [Spot], shape: Hull, tile: [Spot]) -> List<Lean> {
  var leans = List<Lean>()
  for size in least_lean..=most_lean {
    for degrees in [size, -size] {
      misses = suspects.map(
        suspect => askew_scale * match suspect {
          :turn(angle) => shape.miss(direction => direction + angle)
          :mirror(angle) => shape.miss(direction => 2 * (angle - degrees) - direction)
        }
      )

      leans.push(Lean { degrees, limits: edge_limits(leaning(centered, degrees), tile), misses })
    }
  }

  leans
}

fn leaning(corners: [Spot], degrees: Int) -> List<Spot> {
  turn = geometry.direction(F64(degrees))
  corners.map(corner => corner.rotate(turn))
}

// Returns a grid of spots that covers the tile.
fn places_around(tile: [Spot]) -> List<Spot> {
  (low, high) = geometry.bounds(tile)
  side = (high - low).max_abs_component().ceil().to_int() else panic("a tile is finite")
  var places = List<Spot>()
  for y in 0..side by pixels_between_places {
    for x in 0..side by pixels_between_places { places.push(low + vec2(F64(x), F64(y))) }
  }

  places
}

// The moves to the first tile's neighbors, and to all the tiles that a suspect may lay them on.
type Surroundings { neighbors: List<Transform>, targets: List<Transform> }

fn Surroundings.new(pattern: Pattern, tile_center: Spot) -> Surroundings {
  tiling = Tiling(pattern)
  moves = tiling.visible_tiles(pattern).map(tile => tiling.transform(tile))
  Surroundings {
    neighbors: moves.filter(
      move => (move.apply(tile_center) - tile_center).length() < neighborhood
    ),
    targets: moves.filter(
      move => (move.apply(tile_center) - tile_center).length() < 2.0 * neighborhood
    ),
  }
}

// Returns how far each suspect is from laying the neighbors' middles on copies' middles, if the
// first copy has its own at this spot.
fn Surroundings.misses(self, middle: Spot) -> List<F64> {
  targets = @targets.map(move => move.apply(middle))
  suspects.map(suspect => {
    move = match suspect {
      :turn(angle) => geometry.turn(middle, F64(angle))
      :mirror(angle) => geometry.mirror(middle, F64(angle))
    }

    var most = 0.0
    for neighbor in @neighbors {
      moved = move.apply(neighbor.apply(middle))
      var least = F64.infinity()
      for target in targets { least = min(least, (target - moved).length_squared()) }
      most = max(most, least)
    }

    most.sqrt()
  })
}
