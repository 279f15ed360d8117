// Lays out prints without running the command, and checks them against a model of the pattern.
import vectors { vec2 }
import ../design { Design }
import ../geometry { Spot, Transform }
import ../groups { Group }
import ../motif { Motif }
import ../motion { Motion }
import ../palette
import ../printing { Layout }
import ../schemes { Scheme }
import ../tiling { Tiling }
import ../trades { Color }
import ./picture { Drawn, Print, are_alike }
import ./samples { coloring_of }
import ./shapes { fin }

pub const print_inks: List<Text> = ["#d1495b", "#edae49", "#ffffff", "#00065e"]

// A motif's length, in tenths of a millimeter.
pub type Tenths = Int where 100 <= it <= 5000

pub data Choice { group: Group, count: Int, scheme: Scheme, first: Color }

pub fn choices(group: Group, count: Int, first: Color) -> List<Choice> {
  schemes.find(group.pattern(), count).map(scheme => Choice { group, count, scheme, first })
}

pub fn Choice.layout(self, drawn: Motif, length: F64) -> Layout {
  colored = coloring_of(@group, @scheme, @first)
  Layout(Design(drawn, @group.pattern(), palette.parse(print_inks[..@count])), colored, length)
}

// The motif is 76 pixels long, and its repeat is 80 x 480. Each row of tiles has the next color.
pub fn fin_layout(length: F64) -> Layout { choices(:pg, 3, 0)[0].layout(motif.parse(fin), length) }

pub fn read_back(layout: Layout, size: Spot) -> Print {
  picture.parse_print(layout.draw(size, "A title"))
}

// This is a slow model of the endless pattern, which makes the scheme's moves and trades one by
// one. It returns the copies on a print and for some way around it.
fn Choice.copies_around(self, print: Print) -> List<Drawn> {
  pattern = @group.pattern()
  tiling = Tiling(pattern)
  scale = print.stroke_width  // A swatch's stroke is a pixel wide.
  var colors = Map<Motion, Color>(), pending: List<(Motion, Color)> = [(motion.stay, @first)]
  while pending.pop() is some((tile, color)) {
    is_far = tiling.spot(tile.shift).length() > print.size.length() / scale + 400.0
    if is_far or colors.has(tile) { continue }

    colors[tile] = color
    for index, move in pattern.moves {
      pending.push((tile.then(move.motion), @scheme[index][color]))
      pending.push((tile.then(move.motion.inverse()), trades.inverse(@scheme[index])[color]))
    }
  }

  colors.map((tile, color) => {
    move = tiling.transform(tile)
    transform = Transform { ..move, shift: move.shift.scale(scale) }
    Drawn { transform, fill: print_inks[color], stroke: print_inks[color] }
  })
}

pub fn ink_bounds(print: Print, drawn: Drawn) -> (Spot, Spot) {
  (low, high) = geometry.bounds(print.motif.map(corner => drawn.transform.apply(corner)))
  rim = vec2(print.stroke_width, print.stroke_width).scale(0.5)
  (low - rim, high + rim)
}

pub fn may_show(print: Print, drawn: Drawn) -> Bool {
  (low, high) = ink_bounds(print, drawn)
  high.x > 0.0 and high.y > 0.0 and low.x < print.size.x and low.y < print.size.y
}

pub fn count_of(copies: [Drawn], wanted: Drawn) -> Int {
  copies.count(drawn => {
    (drawn.transform.shift.x - wanted.transform.shift.x).abs() < 1.0  // This only saves time.
      and drawn.fill == wanted.fill
      and drawn.stroke == wanted.stroke
      and are_alike(drawn.transform, wanted.transform)
  })
}

pub fn Choice.expect_endless_pattern(self, print: Print) {
  expected = @copies_around(print)
  for drawn in print.copies { expect count_of(expected, drawn) == 1 }
  for drawn in expected {
    if may_show(print, drawn) { expect count_of(print.copies, drawn) == 1 }
  }
}
