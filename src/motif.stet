// Reads the designer's polygon.
import vectors { vec2 }
import ./geometry { Spot }
import ./symmetry

// The corners are centered on the origin, and scaled so that the longer side runs from -1 to 1.
pub type Motif { pub readonly corners: List<Spot>, pub readonly is_symmetric: Bool }

pub type Problem = not_a_number(line: Size, word: Text) | missing_y | too_few_points | flat | empty

pub fn Problem.message(self) -> Text {
  match self {
    :not_a_number(line, word) => "line {line}: expected a number, but got {word}"
    :missing_y => "the last point has an x but no y"
    :too_few_points => "a motif needs at least three points"
    :flat => "the points are all on one line"
    :empty => "the outline encloses nothing"
  }
}

const separators = ascii_set(", \t")

// Reads x,y pairs, as in an SVG polygon's `points`. A # begins a comment.
pub fn parse(text: Str) -> Motif {
  numbers = read_numbers(text.trim_prefix("\u{feff}"))
  if numbers.size % 2 == 1 { fail Problem.missing_y }
  if numbers.size < 6 { fail Problem.too_few_points }

  points = List.filled_by(numbers.size / 2, i => vec2(numbers[2 * i], numbers[2 * i + 1]))
  corners = normalized(points) else fail Problem.flat
  if is_flat(corners) { fail Problem.flat }
  if not encloses_something(corners) { fail Problem.empty }
  Motif { corners, is_symmetric: symmetry.is_symmetric(corners) }
}

fn read_numbers(text: Str) -> List<F64> {
  var numbers = List<F64>()
  for index, line in with_plain_line_ends(text).lines() {
    for word in line.cut('#').0.split_in(separators) {
      if word.is_empty() { continue }
      for piece in split_before_minus_signs(word) {
        numbers.push(piece.to_float() else fail Problem.not_a_number(index + 1, word))
      }
    }
  }

  numbers
}

// CR LF comes before CR, so that it ends only one line.
const other_line_ends = ["\r\n", "\r", "\u{b}", "\u{c}", "\u{85}", "\u{2028}", "\u{2029}"]

// Ends each line with LF, so that a comment stops wherever an editor may show a new line.
fn with_plain_line_ends(text: Str) -> Text {
  var plain: Text = text
  for end in other_line_ends { plain = plain.replace(end, "\n") }
  plain
}

// SVG needs no comma before a negative number, so 4-1 is two numbers. But 4e-1 is one.
fn split_before_minus_signs(word: Str) -> List<Str> {
  var pieces = List<Str>(), start: Size = 0
  for at in 1..word.size {
    if word[at] == '-' and word[at - 1].lower_ascii() != 'e' {
      pieces.push(word[start..at])
      start = at
    }
  }

  pieces.push(word[start..])
  pieces
}

// Returns none if the points are all in one place.
fn normalized(points: [Spot]) -> List<Spot>? {
  (low, high) = geometry.bounds(points)

  // Halving comes first, so that the largest numbers don't overflow.
  center = low.scale(0.5) + high.scale(0.5)
  radius = (high.scale(0.5) - low.scale(0.5)).max_abs_component()
  if radius == 0.0 { return none }
  points.map(point => (point - center).map(offset => offset / radius))
}

// The tolerance covers the rounding of decimal points that are meant to be in line.
fn is_flat(corners: [Spot]) -> Bool {
  first = corners[0]
  farthest = corners.max_by(corner => (corner - first).length()) else panic("there are no corners")
  corners.all(corner => (farthest - first).cross(corner - first).abs() < 1e-9)
}

const level_lines = 1000

// This is a billionth of the longer side, which covers the rounding of decimal points.
const least_fill = 2e-9

// Looks for some fill along level lines. They're set off by an irrational share of their spacing,
// so that none runs along an edge, where a rounding error could pass for a wide fill.
fn encloses_something(corners: [Spot]) -> Bool {
  (low, high) = geometry.bounds(corners)
  spacing = (high.y - low.y) / F64(level_lines)
  for line in 0..level_lines {
    if has_fill_at(corners, low.y + (F64(line) + 0.5.sqrt()) * spacing) { return true }
  }

  false
}

// SVG fills a spot unless the outline passes to its left as often upward as downward. So a level
// line has no fill just when those two kinds of crossing pair off.
fn has_fill_at(corners: [Spot], y: F64) -> Bool {
  var downward = List<F64>(), upward = List<F64>()
  for i, from in corners {
    to = corners[(i + 1) % corners.size]
    if (from.y <= y) == (to.y <= y) { continue }

    x = from.x + (to.x - from.x) * (y - from.y) / (to.y - from.y)
    if from.y < to.y { downward.push(x) } else { upward.push(x) }
  }

  downward.sort()
  upward.sort()
  for i, x in downward {
    if (x - upward[i]).abs() > least_fill { return true }
  }

  false
}
