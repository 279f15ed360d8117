// The search for color schemes.
import ./groups { Pattern, Rule }
import ./trades { Color, ColorCount, Trade, max_colors }

// Says how each of a pattern's basic moves trades the colors.
pub type Scheme = List<Trade>

// Returns one scheme for each way of trading the colors. Of those that differ only by color names,
// it keeps the first in dictionary order.
pub fn find(pattern: Pattern, count: ColorCount) -> List<Scheme> {
  permutations = trades.all(count)
  var found = List<Scheme>()
  for candidate in assignments(permutations, pattern.moves.size) {
    if respects(candidate, pattern.rules) and uses_every_color(candidate, count) {
      if not found.any(known => is_renaming(known, candidate, permutations)) {
        found.push(candidate)
      }
    }
  }

  found
}

// Returns every way to give each move one of the choices. No group has more than four moves, so
// there are at most 331,776.
fn assignments(choices: [Trade], move_count: Size) -> List<Scheme> {
  if move_count == 0 { return [[]] }
  assignments(choices, move_count - 1).flat_map(first => choices.map(last => first + [last]))
}

fn color_after(scheme: [Trade], moves: [Size], start: Color) -> Color {
  var color = start
  for move in moves { color = scheme[move][color] }
  color
}

fn respects(scheme: [Trade], rules: [Rule]) -> Bool {
  for rule in rules {
    for color in 0..max_colors {
      if color_after(scheme, rule.left, color) != color_after(scheme, rule.right, color) {
        return false
      }
    }
  }

  true
}

// Whether some sequence of moves turns the first color into each of the others.
fn uses_every_color(scheme: [Trade], count: ColorCount) -> Bool {
  var reached: List<Color> = [0], next = 0
  while next < reached.size {
    for trade in scheme { _ = reached.push_unique(trade[reached[next]]) }
    next += 1
  }

  reached.size == count
}

fn is_renaming(a: [Trade], b: [Trade], renamings: [Trade]) -> Bool {
  renamings.any(names => renames(names, a, b))
}

// Whether calling each color c by the name names[c] turns scheme a into scheme b.
fn renames(names: Trade, a: [Trade], b: [Trade]) -> Bool {
  for move in 0..a.size {
    for color in 0..max_colors {
      if names[a[move][color]] != b[move][names[color]] { return false }
    }
  }

  true
}
