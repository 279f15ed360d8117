// Permutations of two to four colors.

pub const max_colors = 4

pub type ColorCount = Int where 2 <= it <= max_colors

// A color's position in the designer's list.
pub type Color = Int where 0 <= it < max_colors

// Color c becomes trade[c]. Positions past the end of the designer's list stay as they are.
pub type Trade = [Color; 4]

pub spec fn permutes(trade: Trade, count: ColorCount) -> Bool {
  every a in 0..max_colors {
    (a < count or trade[a] == a) and every b in 0..a { trade[a] != trade[b] }
  }
}

fn is_permutation_of(trade: Trade, count: ColorCount) -> Bool {
  claim result == permutes(trade, count)

  for color in 0..max_colors {
    if color >= count and trade[color] != color { return false }
    if trade[..color].has(trade[color]) { return false }
  }

  true
}

// Returns every permutation of the first `count` colors, in dictionary order.
pub fn all(count: ColorCount) -> List<Trade> {
  claim every trade: Trade { result.has(trade) == permutes(trade, count) }

  candidates = List.filled_by(256, from_digits)
  prove every trade: Trade { candidates.has(trade) } by {
    prove candidates[trade[0] * 64 + trade[1] * 16 + trade[2] * 4 + trade[3]] == trade
  }

  candidates.filter(trade => is_permutation_of(trade, count))
}

// Reads a number's last four digits in base 4 as colors.
fn from_digits(number: Size) -> Trade {
  [number / 64 % 4, number / 16 % 4, number / 4 % 4, number % 4]
}

// Whether each of two trades gives every color back after the other.
pub spec fn are_opposite(a: Trade, b: Trade) -> Bool {
  every color in 0..max_colors { b[a[color]] == color and a[b[color]] == color }
}

pub fn inverse(trade: Trade) -> Trade {
  require is_permutation_of(trade, max_colors)
  claim are_opposite(trade, result)

  var undone: Trade = [0; 4]
  for color, traded in trade { undone[traded] = color }
  undone
}

// Returns the rings of colors that a permutation sends around, each in the order that it does so.
// A color that stays the same is in none of them.
pub fn cycles(trade: Trade) -> List<List<Color>> {
  var found = List<List<Color>>()
  for first in 0..max_colors {
    if trade[first] == first or found.any(cycle => cycle.has(first)) { continue }

    var cycle = List<Color>(), color: Color = first
    while not cycle.has(color) {
      cycle.push(color)
      color = trade[color]
    }

    found.push(cycle)
  }

  found
}

expect all(2) == [[0, 1, 2, 3], [1, 0, 2, 3]]
expect all(3).size == 6 and all(4).size == 24
expect inverse([1, 2, 3, 0]) == [3, 0, 1, 2]
