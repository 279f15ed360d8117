// Searches a finished picture for a mirror, glide, turn or slide that isn't its group's.
//
// Such a move takes the first copy onto some copy, and a move of the group brings that one back. So
// it's enough to search the moves that flip or turn the first copy onto itself.
import vectors { vec2 }
import ../geometry { Spot }
import ./picture { Picture, box_center, distance_to }

// The nearby copies have their centers this close to the first one's, which is about two tiles.
const nearby = 170.0

// Stands for every move that may flip y, then turns about the first copy's center, then slides.
pub data Moves {
  is_flipped: Bool,
  degrees: F64,
  degrees_either_way: F64,
  slide: Spot = vec2(0.0, 0.0),
  pixels_either_way: F64 = 64.0,  // This is along each axis, and is more than half of any copy.
}

// A slighter turn of the first copy is a move of the group, made carelessly.
pub const turns = Moves { is_flipped: false, degrees: 180.0, degrees_either_way: 170.0 }
pub const flips = Moves { is_flipped: true, degrees: 180.0, degrees_either_way: 180.0 }

const turns_but_the_half_turn: List<Moves> = [
  Moves { is_flipped: false, degrees: 90.0, degrees_either_way: 80.0 },
  Moves { is_flipped: false, degrees: 270.0, degrees_either_way: 80.0 },
]

pub fn turns_and_flips(except_half_turn: Bool) -> List<Moves> {
  if except_half_turn { turns_but_the_half_turn + [flips] } else { [turns, flips] }
}

// An extra slide would lay the first copy on one that the group has flipped or turned.
pub fn slides(shown: Picture) -> List<Moves> {
  var found = List<Moves>()
  for drawn in shown.copies {
    x_axis = drawn.transform.x_axis
    is_flipped = x_axis.cross(drawn.transform.y_axis) < 0.0
    degrees = x_axis.y.atan2(x_axis.x).to_degrees().round()
    if is_flipped or degrees != 0.0 {
      _ = found.push_unique(Moves { is_flipped, degrees, degrees_either_way: 0.0 })
    }
  }

  found
}

// Lengths are from the first copy's center.
data Copy { outline: List<Spot>, center: Spot, radius: F64 }

// Returns one of these moves that lays each nearby copy on some copy, with no corner so many pixels
// outside it. Returns none only if there is none, since it rules out whole ranges.
pub fn find(shown: Picture, among: [Moves], pixels: F64) -> Moves? {
  origin = box_center(shown.motif)
  copies = shown.outlines()
    .map(outline => copy_of(outline.map(corner => corner - origin)))
    .filter(other => other.center.length() < 2.0 * nearby)
    .sorted_by(other => other.center.length())
  neighbors = copies[1..].filter(other => other.center.length() < nearby)

  var pending = copy among
  while pending.pop() is some(moves) {
    if moves.all_miss(copies[0], copies[0], pixels) { continue }
    if neighbors.any(from => copies.all(to => moves.all_miss(from, to, pixels))) { continue }
    if moves.leeway(nearby) < 0.05 { return moves }
    pending.extend(moves.split())
  }

  none
}

fn copy_of(outline: [Spot]) -> Copy {
  center = box_center(outline)
  radius = outline.map(corner => (corner - center).length()).max() else panic("no corners")
  Copy { outline, center, radius }
}

// Returns how far these moves can take a spot from where the middle one takes it.
fn Moves.leeway(self, radius: F64) -> F64 {
  @pixels_either_way * 2.0.sqrt() + @degrees_either_way.to_radians() * radius
}

// Whether all these moves leave a corner of one copy at least so many pixels from another's ink.
fn Moves.all_miss(self, from: Copy, to: Copy, pixels: F64) -> Bool {
  angle = @degrees.to_radians()
  turn = vec2(angle.cos(), angle.sin())
  from.outline.any(corner => {
    moved = (if @is_flipped { vec2(corner.x, -corner.y) } else { corner }).rotate(turn) + @slide
    gap = pixels + @leeway(corner.length())
    (moved - to.center).length() >= to.radius + gap
      or (distance_to(to.outline, moved) >= gap and not is_filled(to.outline, moved))
  })
}

// SVG fills a spot if the outline winds around it.
fn is_filled(outline: [Spot], spot: Spot) -> Bool {
  var windings = 0, from = outline[outline.size - 1]
  for to in outline {
    side = (to - from).cross(spot - from)
    if from.y <= spot.y < to.y and side > 0.0 { windings += 1 }
    if to.y <= spot.y < from.y and side < 0.0 { windings -= 1 }
    from = to
  }

  windings != 0
}

fn Moves.split(self) -> List<Moves> {
  if @degrees_either_way > @pixels_either_way {
    half = @degrees_either_way / 2.0
    return [-half, half].map(by => Moves {
      ..self,
      degrees: @degrees + by,
      degrees_either_way: half,
    })
  }

  half = @pixels_either_way / 2.0
  [vec2(-half, -half), vec2(-half, half), vec2(half, -half), vec2(half, half)].map(step => {
    Moves { ..self, slide: @slide + step, pixels_either_way: half }
  })
}
