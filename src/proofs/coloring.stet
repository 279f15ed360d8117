// Proves what a coloring is like on the endless plane.
part of coloring

spec fn place_after(route: [Step], start: Place) -> Place {
  last = route.last() else return start
  moved(last.motion, place_after(route[..route.size - 1], start))
}

spec fn color_after(route: [Step], start: Color) -> Color {
  last = route.last() else return start
  last.trade[color_after(route[..route.size - 1], start)]
}

// Every step trades the colors in the same way all over the plane.
proof fn step_trades_everywhere(colored: Coloring, step: Step, place: Place, color: Color) {
  require colored.steps.has(step), color_in(colored.colors, place) == color
  claim color_in(colored.colors, moved(step.motion, place)) == step.trade[color]

  spec near = Place { x: place.x.floor_mod(period), y: place.y.floor_mod(period) }
  prove moved(step.motion, place).x.floor_mod(period)
    == moved(step.motion, near).x.floor_mod(period)
  prove moved(step.motion, place).y.floor_mod(period)
    == moved(step.motion, near).y.floor_mod(period)
}

// All over the plane, a basic move takes each copy to one whose color is traded as the scheme says.
// And each copy of that traded color comes from one of the original color, so the move's inverse
// trades them back.
pub proof fn move_trades_both_ways(colored: Coloring, index: Size, place: Place, color: Color) {
  require index < colored.scheme.size
  claim (color_in(colored.colors, place) == color)
    == (color_in(colored.colors, moved(colored.steps[2 * index].motion, place))
      == colored.scheme[index][color])

  spec forward = colored.steps[2 * index]
  spec back = colored.steps[2 * index + 1]
  if color_in(colored.colors, place) == color {
    step_trades_everywhere(colored, forward, place, color)
  }

  if color_in(colored.colors, moved(forward.motion, place)) == forward.trade[color] {
    step_trades_everywhere(colored, back, moved(forward.motion, place), forward.trade[color])
  }
}

// The copy at the end of any route has the color that the trades along it give.
pub proof fn route_gives_color(colored: Coloring, route: [Step], start: Place, color: Color) {
  require every step in route { colored.steps.has(step) }
  require color_in(colored.colors, start) == color
  claim color_in(colored.colors, place_after(route, start)) == color_after(route, color)

  if route.last() is some(last) {
    spec before = route[..route.size - 1]
    route_gives_color(colored, before, start, color)
    step_trades_everywhere(colored, last, place_after(before, start), color_after(before, color))
  }
}

// A copy gets the same color whichever sequence of moves reaches it.
pub proof fn routes_agree(colored: Coloring, a: [Step], b: [Step], start: Place, color: Color) {
  require every step in a { colored.steps.has(step) }
  require every step in b { colored.steps.has(step) }
  require color_in(colored.colors, start) == color
  require place_after(a, start) == place_after(b, start)
  claim color_after(a, color) == color_after(b, color)

  route_gives_color(colored, a, start, color)
  route_gives_color(colored, b, start, color)
}

// However many repeats are laid side by side, in two directions and either way along each, every
// copy lands where the endless pattern has one of the same color.
pub proof fn repeats_join(colored: Coloring, right: Point, down: Point, column: Int, row: Int) {
  spec across = column * colored.strides_to_repeat(right)
  spec below = row * colored.strides_to_repeat(down)
  claim repeats_after(
    colored.colors,
    across * right.x + below * down.x,
    across * right.y + below * down.y,
  )

  spec width = colored.strides_to_repeat(right)
  spec height = colored.strides_to_repeat(down)
  repeats_again(colored, width * right.x, width * right.y, column)
  repeats_again(colored, height * down.x, height * down.y, row)
}

proof fn repeats_again(colored: Coloring, x: Int, y: Int, times: Int) {
  require repeats_after(colored.colors, x, y)
  claim repeats_after(colored.colors, times * x, times * y)
  decreases times.abs()

  if times != 0 { repeats_again(colored, x, y, times - times.sign()) }
}

spec fn appears(colored: Coloring, color: Color) -> Bool {
  any place: Place { color_in(colored.colors, place) == color }
}

// Each move has an inverse among the steps, so a color appears just when the one that it's traded
// for does.
proof fn appears_with_color_zero(colored: Coloring, moves: [Size]) {
  claim appears(colored, traded(colored.scheme, moves, 0)) == appears(colored, 0)

  if moves.last() is some(last) { appears_with_color_zero(colored, moves[..moves.size - 1]) }
}

// A scheme from the search puts every color on the plane, whichever of them the first copy has.
pub proof fn every_color_appears(
  colored: Coloring,
  pattern: Pattern,
  scheme: [Trade],
  count: ColorCount,
  start: Color,
) {
  require is_valid(scheme, pattern, count), start < count
  require is_spread_from(colored, pattern, scheme, start)
  claim every color in 0..count { appears(colored, color) }

  prove every sequence: schemes.Sequence {
    appears(colored, traded(scheme, sequence.moves, 0)) == appears(colored, 0)
  } by {
    appears_with_color_zero(colored, sequence.moves)
  }
}

// Whether calling each color c by the name names[c] turns coloring a into coloring b.
spec fn is_recolored(names: Trade, a: Coloring, b: Coloring) -> Bool {
  every place: Place {
    if color_in(a.colors, place) is some(color) { color_in(b.colors, place) == names[color] }
  }
}

// If two colorings differ only by color names, so do their schemes, whatever their first colors.
// So no two of the search's schemes make the same picture under other names.
pub proof fn pictures_differ_as_schemes_do(
  a: Coloring,
  b: Coloring,
  pattern: Pattern,
  count: ColorCount,
  start_a: Color,
  start_b: Color,
  names: Trade,
) {
  require is_valid(a.scheme, pattern, count), is_spread_from(a, pattern, a.scheme, start_a)
  require is_valid(b.scheme, pattern, count), is_spread_from(b, pattern, b.scheme, start_b)
  require start_a < count, permutes(names, count), is_recolored(names, a, b)
  claim differ_only_by_names(a.scheme, b.scheme, count)

  every_color_appears(a, pattern, a.scheme, count, start_a)
  prove every index in 0..a.scheme.size {
    every color in 0..count {
      names[a.scheme[index][color]] == b.scheme[index][names[color]]
    }
  } by {
    trades_are_renamed(a, b, names, index, color)
  }
}

proof fn trades_are_renamed(a: Coloring, b: Coloring, names: Trade, index: Size, color: Color) {
  require index < a.scheme.size, index < b.scheme.size
  require a.steps[2 * index].motion == b.steps[2 * index].motion
  require is_recolored(names, a, b), appears(a, color)
  claim names[a.scheme[index][color]] == b.scheme[index][names[color]]

  prove every place: Place {
    if color_in(a.colors, place) == color {
      names[a.scheme[index][color]] == b.scheme[index][names[color]]
    }
  } by {
    // Move a copy that has this color, and compare the color that it lands on in each coloring.
    move_trades_both_ways(a, index, place, color)
    move_trades_both_ways(b, index, place, names[color])
  }
}
