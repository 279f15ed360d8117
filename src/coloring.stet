// Gives every copy in the endless pattern its color.
part proofs/coloring

import ./groups { Pattern }
import ./motion { Motion, Place, Point, moved, place_of, point }
import ./schemes { differ_only_by_names, is_valid, traded }
import ./trades { Color, ColorCount, Trade, permutes }

// This point is inside every group's first tile, so a copy is known by where it has its anchor.
pub const anchor = point(4, 1)

// Every group has slides of 24 along both axes, and a permutation of up to four colors that's done
// 12 times changes nothing. So every coloring repeats after this distance.
const period = 24 * 12

// A basic move or its inverse, and what it does to the colors.
pub data Step { motion: Motion, trade: Trade }

pub type Coloring {
  pub readonly scheme: List<Trade>,
  pub readonly steps: List<Step>,
  colors: Map<Point, Color>,  // This has one period of the pattern, by each copy's anchor.
}
  claim agrees(@colors, @steps)
  claim goes_both_ways(@steps, @scheme)

// Colors the first copy with `start`, and spreads the colors from there by the scheme's trades.
// Returns none if two sequences of moves would give one copy different colors.
pub fn spread(pattern: Pattern, scheme: [Trade], start: Color) -> Coloring? {
  require scheme.size == pattern.moves.size
  claim if result is some(colored) { is_spread_from(colored, pattern, scheme, start) }

  var steps = List<Step>()
  for index, move in pattern.moves {
    steps.push(Step { motion: move.motion, trade: scheme[index] })
    steps.push(Step { motion: move.motion.inverse(), trade: trades.inverse(scheme[index]) })
  }

  colors = first_colors(steps, start)
  if not is_consistent(colors, steps) { return none }
  Coloring { scheme, steps, colors }
}

// Returns none if no copy has its anchor there.
pub fn Coloring.color_at(self, place: Point) -> Color? {
  claim result == color_in(@colors, place_of(place))

  @colors.get(wrap(place))
}

// Returns the fewest strides that slide every copy onto a copy of the same color.
pub fn Coloring.strides_to_repeat(self, stride: Point) -> Int {
  claim result >= 1 and repeats_after(@colors, result * stride.x, result * stride.y)
  claim every fewer in 1..result {
    not repeats_after(@colors, fewer * stride.x, fewer * stride.y)
  }

  for count in 1..period {
    if @is_kept_by_slide(count * stride.x, count * stride.y) { return count }
  }

  period
}

fn Coloring.is_kept_by_slide(self, x: Int, y: Int) -> Bool {
  claim result == repeats_after(@colors, x, y)

  @colors.all((place, _) => {
    @color_at(point(place.x + x, place.y + y)) == @color_at(place)
      and @color_at(point(place.x - x, place.y - y)) == @color_at(place)
  })
}

fn wrap(place: Point) -> Point { point(place.x.floor_mod(period), place.y.floor_mod(period)) }

// Gives each copy its color from the first sequence of steps that's found to reach it.
fn first_colors(steps: [Step], start: Color) -> Map<Point, Color> {
  claim result.get(anchor) == start

  var colors = Map<Point, Color>(), pending: List<(Point, Color)> = [(anchor, start)]
  colors[anchor] = start
  while pending.pop() is some((place, color)) {
    for step in steps {
      next = wrap(step.motion.apply(place))
      if colors.has(next) { continue }
      colors[next] = step.trade[color]
      pending.push((next, step.trade[color]))
    }
  }

  colors
}

fn is_consistent(colors: Map<Point, Color>, steps: [Step]) -> Bool {
  claim result == agrees(colors, steps)

  colors.all((place, color) => {
    steps.all(step => colors.get(wrap(step.motion.apply(place))) == step.trade[color])
  })
}

// The rest of this file is about the endless plane, where coordinates have no limit.

spec fn color_in(colors: Map<Point, Color>, place: Place) -> Color? {
  colors.get(Point { x: place.x.floor_mod(period), y: place.y.floor_mod(period) })
}

// Whether a slide lays each anchor on one of the same color, and each bare place on a bare one.
spec fn repeats_after(colors: Map<Point, Color>, x: Int, y: Int) -> Bool {
  every place: Place {
    color_in(colors, Place { x: place.x + x, y: place.y + y }) == color_in(colors, place)
  }
}

// Whether each step takes each copy in the stored period to one that has the traded color.
spec fn agrees(colors: Map<Point, Color>, steps: [Step]) -> Bool {
  every place, color in colors {
    every step in steps {
      color_in(colors, moved(step.motion, place_of(place))) == step.trade[color]
    }
  }
}

// Whether the steps are, for each of the scheme's trades, one that makes it and one that undoes
// that.
spec fn goes_both_ways(steps: [Step], scheme: [Trade]) -> Bool {
  steps.size == 2 * scheme.size and every index in 0..scheme.size {
    steps[2 * index].trade == scheme[index] and undoes(steps[2 * index + 1], steps[2 * index])
  }
}

spec fn undoes(back: Step, forward: Step) -> Bool {
  motion.are_opposite(forward.motion, back.motion)
    and trades.are_opposite(forward.trade, back.trade)
}

spec fn is_spread_from(colored: Coloring, pattern: Pattern, scheme: [Trade], start: Color) -> Bool {
  colored.scheme == scheme
    and color_in(colored.colors, place_of(anchor)) == start
    and colored.steps.size == 2 * pattern.moves.size
    and every index, move in pattern.moves { colored.steps[2 * index].motion == move.motion }
}
