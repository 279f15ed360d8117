// The seventeen wallpaper groups: each one's basic moves, and the rules by which they combine.
import ./motion { Motion, Point, linear, point, slide }

pub type Group =
  | p1
  | p2
  | pm
  | pg
  | cm
  | pmm
  | pmg
  | pgg
  | cmm
  | p4
  | p4m
  | p4g
  | p3
  | p3m1
  | p31m
  | p6
  | p6m

// Each column has the shortest stride on the grid that leads straight that way on the page.
pub table Grid | right: Point | down: Point {
  square       | point(1, 0)  | point(0, 1)
  hexagonal    | point(1, 0)  | point(-1, 2)
}

// A name says where the move is, as seen from the first tile.
pub data Move { name: Text, motion: Motion }

// Two sequences of moves that have the same effect. A move is given by its position in the pattern.
pub data Rule { left: List<Size>, right: List<Size> }

pub data Pattern {
  grid: Grid,
  tile: List<Point>,  // Convex and clockwise. The group's copies of it cover the plane once.
  moves: List<Move>,
  rules: List<Rule>,  // Every other way in which the moves combine follows from these.
}

// In a rule, a is the first move, b is the second, and so on.
fn same(left: Str, right: Str) -> Rule {
  Rule { left: left.bytes.map(move_index), right: right.bytes.map(move_index) }
}

fn move_index(letter: u8) -> Size { Size(letter - 'a') }

// Says that making these moves so many times brings everything back to where it was.
fn cycle(moves: Str, times: Size) -> Rule { same(moves.repeat(times), "") }

fn move(name: Str, motion: Motion) -> Move { Move { name, motion } }

const half_turn = linear(-1, 0, 0, -1)

// These are for the square grid.
const quarter_turn = linear(0, -1, 1, 0)
const flip_x = linear(-1, 0, 0, 1)
const flip_y = linear(1, 0, 0, -1)
const square: List<Point> = [point(0, 0), point(6, 0), point(6, 6), point(0, 6)]
const slide_right = move("slide right", slide(6, 0))
const slide_down = move("slide down", slide(0, 6))
const glide_down = move("glide down", flip_x.then(slide(6, 6)))
const left_mirror = move("left mirror", flip_x)
const right_mirror = move("right mirror", flip_x.at(6, 0))
const top_mirror = move("top mirror", flip_y)
const right_half_turn = move("right half turn", half_turn.at(6, 3))

// These are for the hexagonal grid.
const sixth_turn = linear(0, -1, 1, 1)
const third_turn = sixth_turn.then(sixth_turn)
const kite: List<Point> = [point(0, 0), point(6, 0), point(4, 4), point(0, 6)]
const lower_third_turn = move("lower third turn", third_turn.at(4, 4))
const hexagonal_top_mirror = move("top mirror", linear(1, 1, 0, -1))
const hexagonal_right_mirror = move("right mirror", linear(-1, -1, 0, 1).at(6, 0))

// This one is the same on both grids.
const lower_mirror = move("lower mirror", linear(0, 1, 1, 0))

pub fn Group.pattern(self) -> Pattern {
  match self {
    :p1 => Pattern {
      grid: :square,
      tile: square,
      moves: [slide_right, move("slide down and right", slide(3, 6))],
      rules: [same("ab", "ba")],
    }
    :p2 => Pattern {
      grid: :square,
      tile: square,
      moves: [move("left half turn", half_turn.at(0, 3)), right_half_turn, slide_down],
      rules: [cycle("a", 2), cycle("b", 2), cycle("ac", 2), cycle("bc", 2)],
    }
    :pm => Pattern {
      grid: :square,
      tile: square,
      moves: [left_mirror, right_mirror, slide_down],
      rules: [cycle("a", 2), cycle("b", 2), same("ac", "ca"), same("bc", "cb")],
    }
    :pg => Pattern {
      grid: :square,
      tile: square,
      moves: [slide_right, glide_down],
      rules: [same("aba", "b")],
    }
    :cm => Pattern {
      grid: :square,
      tile: square,
      moves: [left_mirror, glide_down],
      rules: [cycle("a", 2), same("abb", "bba")],
    }
    :pmm => Pattern {
      grid: :square,
      tile: square,
      moves: [left_mirror, right_mirror, top_mirror, move("bottom mirror", flip_y.at(0, 6))],
      rules: [
        cycle("a", 2),
        cycle("b", 2),
        cycle("c", 2),
        cycle("d", 2),
        cycle("ac", 2),
        cycle("ad", 2),
        cycle("bc", 2),
        cycle("bd", 2),
      ],
    }
    :pmg => Pattern {
      grid: :square,
      tile: square,
      moves: [
        left_mirror,
        move("top half turn", half_turn.at(3, 0)),
        move("bottom half turn", half_turn.at(3, 6)),
      ],
      rules: [cycle("a", 2), cycle("b", 2), cycle("c", 2), same("abc", "bca")],
    }
    :pgg => Pattern {
      grid: :square,
      tile: square,
      moves: [move("bottom right half turn", half_turn.at(6, 6)), glide_down],
      rules: [cycle("a", 2), cycle("abb", 2)],
    }
    :cmm => Pattern {
      grid: :square,
      tile: square,
      moves: [left_mirror, top_mirror, right_half_turn],
      rules: [cycle("a", 2), cycle("b", 2), cycle("c", 2), cycle("ab", 2), cycle("acbc", 2)],
    }
    :p4 => Pattern {
      grid: :square,
      tile: square,
      moves: [
        move("upper quarter turn", quarter_turn),
        move("lower quarter turn", quarter_turn.at(6, 6)),
      ],
      rules: [cycle("a", 4), cycle("b", 4), cycle("ab", 2)],
    }
    :p4m => Pattern {
      grid: :square,
      tile: [point(0, 0), point(6, 0), point(6, 6)],
      moves: [top_mirror, right_mirror, lower_mirror],
      rules: mirror_triangle(2, 4, 4),
    }
    :p4g => Pattern {
      grid: :square,
      tile: [point(0, 0), point(6, 0), point(0, 6)],
      moves: [
        move("quarter turn", quarter_turn),
        move("diagonal mirror", linear(0, -1, -1, 0).at(6, 0)),
      ],
      rules: [cycle("a", 4), cycle("b", 2), cycle("abaaab", 2)],
    }
    :p3 => Pattern {
      grid: :hexagonal,
      tile: [point(0, 0), point(4, -4), point(8, -4), point(8, 0), point(4, 4), point(0, 4)],
      moves: [move("left third turn", third_turn), lower_third_turn],
      rules: [cycle("a", 3), cycle("b", 3), cycle("ab", 3)],
    }
    :p3m1 => Pattern {
      grid: :hexagonal,
      tile: [point(0, 0), point(8, -4), point(4, 4)],
      moves: [move("upper mirror", linear(1, 0, -1, -1)), hexagonal_right_mirror, lower_mirror],
      rules: mirror_triangle(3, 3, 3),
    }
    :p31m => Pattern {
      grid: :hexagonal,
      tile: kite,
      moves: [lower_third_turn, hexagonal_top_mirror],
      rules: [cycle("a", 3), cycle("b", 2), cycle("abaab", 3)],
    }
    :p6 => Pattern {
      grid: :hexagonal,
      tile: kite,
      moves: [move("sixth turn", sixth_turn), lower_third_turn],
      rules: [cycle("a", 6), cycle("b", 3), cycle("ab", 2)],
    }
    :p6m => Pattern {
      grid: :hexagonal,
      tile: [point(0, 0), point(6, 0), point(4, 4)],
      moves: [hexagonal_top_mirror, hexagonal_right_mirror, lower_mirror],
      rules: mirror_triangle(2, 3, 6),
    }
  }
}

// Returns the rules of three mirrors that meet at 180° / ab, 180° / bc and 180° / ca.
fn mirror_triangle(ab: Size, bc: Size, ca: Size) -> List<Rule> {
  [cycle("a", 2), cycle("b", 2), cycle("c", 2), cycle("ab", ab), cycle("bc", bc), cycle("ca", ca)]
}

// Returns the basic moves, and the moves that undo them.
pub fn Pattern.motions_both_ways(self) -> List<Motion> {
  @moves.map(basic => basic.motion) + @moves.map(basic => basic.motion.inverse())
}

pub fn Pattern.has_square_tile(self) -> Bool { @tile == square }
