// Gives every copy in the endless pattern its color.
import ./groups { Pattern }
import ./motion { Motion, Point, point }
import ./trades { Color, Trade }

// This point is inside every group's first tile, so a copy is known by where it has its anchor.
pub const anchor = point(4, 1)

// Every group has slides of 24 along both axes, and a permutation of up to four colors that's done
// 12 times changes nothing. So every coloring repeats after this distance.
const period = 24 * 12

// A basic move or its inverse, and what it does to the colors.
pub data Step { motion: Motion, trade: Trade }

pub type Coloring {
  pub readonly scheme: List<Trade>,
  pub readonly steps: List<Step>,
  colors: Map<Point, Color>,  // This has one period of the pattern, by each copy's anchor.
}

// Colors the first copy with `start`, and spreads the colors from there by the scheme's trades.
// Returns none if two sequences of moves would give one copy different colors.
pub fn spread(pattern: Pattern, scheme: [Trade], start: Color) -> Coloring? {
  require scheme.size == pattern.moves.size

  var steps = List<Step>()
  for index, move in pattern.moves {
    steps.push(Step { motion: move.motion, trade: scheme[index] })
    steps.push(Step { motion: move.motion.inverse(), trade: trades.inverse(scheme[index]) })
  }

  colors = first_colors(steps, start)
  if not is_consistent(colors, steps) { return none }
  Coloring { scheme, steps, colors }
}

// Returns none if no copy has its anchor there.
pub fn Coloring.color_at(self, place: Point) -> Color? { @colors.get(wrap(place)) }

fn wrap(place: Point) -> Point { point(place.x.floor_mod(period), place.y.floor_mod(period)) }

// Gives each copy its color from the first sequence of steps that's found to reach it.
fn first_colors(steps: [Step], start: Color) -> Map<Point, Color> {
  var colors = Map<Point, Color>(), pending: List<(Point, Color)> = [(anchor, start)]
  while pending.pop() is some((place, color)) {
    if colors.has(place) { continue }
    colors[place] = color
    for step in steps {
      pending.push((wrap(step.motion.apply(place)), step.trade[color]))
    }
  }

  colors
}

// Whether every step takes every copy to one that has the traded color.
fn is_consistent(colors: Map<Point, Color>, steps: [Step]) -> Bool {
  colors.all((place, color) => {
    steps.all(step => colors.get(wrap(step.motion.apply(place))) == step.trade[color])
  })
}
