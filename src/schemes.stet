// The search for color schemes.
import ./groups { Pattern, Rule }
import ./trades { Color, ColorCount, Trade, max_colors, permutes }

// Says how each of a pattern's basic moves trades the colors.
pub type Scheme = List<Trade>

// Returns one scheme for each way of trading the colors. Of those that differ only by color names,
// it keeps the first in dictionary order.
pub fn find(pattern: Pattern, count: ColorCount) -> List<Scheme> {
  claim every scheme in result { is_valid(scheme, pattern, count) }
  claim every later in 0..result.size {
    every earlier in 0..later {
      not differ_only_by_names(result[earlier], result[later], count)
    }
  }

  claim every scheme: Scheme {
    if is_valid(scheme, pattern, count) {
      any known in result { differ_only_by_names(known, scheme, count) }
    }
  }

  permutations = trades.all(count)
  var found = List<Scheme>()
  candidates = assignments(permutations, pattern.moves.size)
  for at, candidate in candidates {
    invariant every tried in candidates[..at] {
      if is_valid(tried, pattern, count) {
        any known in found { differ_only_by_names(known, tried, count) }
      }
    }

    prove is_renamed([0, 1, 2, 3], candidate, candidate) and permutes([0, 1, 2, 3], count)
    if respects(candidate, pattern.rules) and uses_every_color(candidate, count) {
      if not found.any(known => is_renaming(known, candidate, permutations)) {
        found.push(candidate)
      }
    }
  }

  found
}

// Returns every way to give each move one of the choices. No group has more than four moves, so
// there are at most 331,776.
fn assignments(choices: [Trade], move_count: Size) -> List<Scheme> {
  claim every scheme: Scheme {
    result.has(scheme)
      == (scheme.size == move_count and every trade in scheme { choices.has(trade) })
  }

  if move_count == 0 { return [[]] }
  shorter = assignments(choices, move_count - 1)
  longer = shorter.flat_map(first => choices.map(last => first + [last]))
  prove every scheme: Scheme {
    if scheme.size == move_count and every trade in scheme { choices.has(trade) } {
      longer.has(scheme)
    }
  } by {
    prove shorter.has(scheme[..move_count - 1])
    prove scheme == scheme[..move_count - 1] + [scheme[move_count - 1]]
  }

  longer
}

fn color_after(scheme: [Trade], moves: [Size], start: Color) -> Color {
  claim result == traded(scheme, moves, start)

  var color = start
  for move in moves { color = scheme[move][color] }
  color
}

fn respects(scheme: [Trade], rules: [Rule]) -> Bool {
  claim result == obeys(scheme, rules)

  for rule in rules {
    for color in 0..max_colors {
      if color_after(scheme, rule.left, color) != color_after(scheme, rule.right, color) {
        return false
      }
    }
  }

  true
}

fn uses_every_color(scheme: [Trade], count: ColorCount) -> Bool {
  claim result == reaches_every_color(scheme, count)

  proof route_reaches(scheme, Sequence { moves: [] })
  var reached: List<Color> = [0], next: Size = 0
  while next < reached.size {
    invariant reached.has(0) and every color in reached { reaches(scheme, color) }
    invariant next <= reached.size and leads_into(scheme, reached[..next], reached)

    from = reached[next]
    spec before = reached
    for move, trade in scheme {
      invariant reached.starts_with(before) and every color in reached { reaches(scheme, color) }
      invariant every done in 0..move { reached.has(scheme[done][from]) }

      proof one_more_move(scheme, from, move)
      _ = reached.push_unique(trade[from])
    }

    next += 1
  }

  prove every sequence: Sequence { reached.has(traded(scheme, sequence.moves, 0)) } by {
    no_route_leaves(scheme, reached, sequence.moves)
  }

  for color in 0..count {
    if not reached.has(color) { return false }
  }

  true
}

fn is_renaming(a: [Trade], b: [Trade], renamings: [Trade]) -> Bool {
  renamings.any(names => renames(names, a, b))
}

fn renames(names: Trade, a: [Trade], b: [Trade]) -> Bool {
  require a.size == b.size
  claim result == is_renamed(names, a, b)

  for move in 0..a.size {
    for color in 0..max_colors {
      if names[a[move][color]] != b[move][names[color]] { return false }
    }
  }

  true
}

// The rest of this file says what the claims above mean.

pub spec fn is_valid(scheme: [Trade], pattern: Pattern, count: ColorCount) -> Bool {
  scheme.size == pattern.moves.size
    and (every trade in scheme { permutes(trade, count) })
    and obeys(scheme, pattern.rules)
    and reaches_every_color(scheme, count)
}

// Returns what a color becomes after a sequence of moves.
pub spec fn traded(scheme: [Trade], moves: [Size], start: Color) -> Color {
  last = moves.last() else return start
  before = traded(scheme, moves[..moves.size - 1], start)
  if last < scheme.size { scheme[last][before] } else { before }
}

spec fn obeys(scheme: [Trade], rules: [Rule]) -> Bool {
  every rule in rules {
    every color in 0..max_colors {
      traded(scheme, rule.left, color) == traded(scheme, rule.right, color)
    }
  }
}

// Unlike a plain list, this has no limit on its length.
pub spec data Sequence { moves: List<Size> }

spec fn reaches(scheme: [Trade], color: Int) -> Bool {
  any sequence: Sequence { traded(scheme, sequence.moves, 0) == color }
}

spec fn reaches_every_color(scheme: [Trade], count: ColorCount) -> Bool {
  every color in 0..count { reaches(scheme, color) }
}

// Whether calling each color c by the name names[c] turns scheme a into scheme b.
pub spec fn is_renamed(names: Trade, a: [Trade], b: [Trade]) -> Bool {
  a.size == b.size and every move in 0..a.size {
    every color in 0..max_colors { names[a[move][color]] == b[move][names[color]] }
  }
}

pub spec fn differ_only_by_names(a: [Trade], b: [Trade], count: ColorCount) -> Bool {
  any names: Trade { permutes(names, count) and is_renamed(names, a, b) }
}

spec fn leads_into(scheme: [Trade], from: [Color], to: [Color]) -> Bool {
  every color in from {
    every trade in scheme { to.has(trade[color]) }
  }
}

proof fn route_reaches(scheme: [Trade], sequence: Sequence) {
  claim reaches(scheme, traded(scheme, sequence.moves, 0))
}

proof fn one_more_move(scheme: [Trade], color: Color, move: Size) {
  require reaches(scheme, color), move < scheme.size
  claim reaches(scheme, scheme[move][color])

  prove every sequence: Sequence {
    if traded(scheme, sequence.moves, 0) == color { reaches(scheme, scheme[move][color]) }
  } by {
    route_reaches(scheme, Sequence { moves: sequence.moves + [move] })
  }
}

proof fn no_route_leaves(scheme: [Trade], colors: [Color], moves: [Size]) {
  require colors.has(0), leads_into(scheme, colors, colors)
  claim colors.has(traded(scheme, moves, 0))

  if moves.size > 0 { no_route_leaves(scheme, colors, moves[..moves.size - 1]) }
}
