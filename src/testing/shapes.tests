// Motifs for the tests.
import vectors { vec2 }
import ../geometry { Spot }
import ../motif { Motif }

// These have no mirror and no turn.
pub const wedge = "0,0 4,1 1,3"
pub const fin = "0,0 10,0 3,4"
pub const flag = "0,0 6,2 1,4 1,9 0,9"

// These are the symmetric shapes that the designer named.
pub table Shape | points: Text                                         | has_half_turn: Bool {
  heart         | "0,3 -4,-1 -4,-3 -2,-4 0,-2 2,-4 4,-3 4,-1"          | false
  tree          | "0,0 3,4 1,4 4,8 1,8 1,10 -1,10 -1,8 -4,8 -1,4 -3,4" | false
  five_star     | text(ring([vec2(0.0, -1.0), vec2(0.2245, -0.309)], 5)) | false
  six_star      | text(ring([vec2(0.0, -1.0), vec2(0.288675, -0.5)], 6)) | true
  triangle      | text(ring([vec2(0.0, -1.0)], 3))                     | false
  square        | "0,0 1,0 1,1 0,1"                                    | true
  diamond       | "0,-3 2,0 0,3 -2,0"                                  | true
  zed           | "0,0 2,0 2,2 3,2 3,3 1,3 1,1 0,1"                    | true
}

pub fn Shape.corners(self) -> List<Spot> { parsed(@points).corners }

// Repeats an arm around the origin.
pub fn ring(arm: [Spot], arms: Size) -> List<Spot> {
  List.filled_by(arms, i => turned(arm, 360.0 * F64(i) / F64(arms))).flat_map(part => part)
}

pub fn turned(corners: [Spot], degrees: F64) -> List<Spot> {
  angle = degrees.to_radians()
  corners.map(corner => corner.rotate(vec2(angle.cos(), angle.sin())))
}

pub fn text(corners: [Spot]) -> Text { corners.map(corner => "{corner.x},{corner.y}").join(" ") }

pub fn polygon_of(points: [(i8, i8)]) -> List<Spot> { points.map(((x, y)) => vec2(F64(x), F64(y))) }

// Returns none if a generated outline is too slight to be a motif. Any other refusal is a failure.
pub fn usable_motif(corners: [Spot]) -> Motif? {
  motif.parse(text(corners)) catch :too_few_points | :flat | :empty { none }
}

fn parsed(points: Str) -> Motif {
  motif.parse(points) catch e { panic("{e.message()}") }
}

type Arm = List<(i8, i8)> where 1 <= it.size <= 5
type ArmCount = Int where 1 <= it <= 8

// Any outline with turns, mirrors or both, at any angle. It may cross itself, or be flat.
pub data Rosette { arm: Arm, arms: ArmCount, has_mirror: Bool, tenths_of_degree: u16 }

pub fn Rosette.corners(self) -> List<Spot> {
  var arm = polygon_of(@arm)
  if @has_mirror or @arms == 1 {
    arm += arm.reversed().map(corner => vec2(corner.x, -corner.y))
  }

  turned(ring(arm, @arms), F64(@tenths_of_degree) / 10.0)
}
