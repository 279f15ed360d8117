// These tests read the finished prints back, and judge them only by what's drawn.
import ./geometry { Transform }
import ./groups { Group }
import ./motif { Motif }
import ./palette
import ./schemes { Scheme }
import ./swatch
import ./tiling { Tiling }
import ./trades
import ./testing/picture { Drawn, Print, are_alike }
import ./testing/samples { coloring_of, fewest_colors }
import ./testing/shapes { Shape, fin, flag }

const fills: List<Text> = ["#d1495b", "#edae49", "#ffffff", "#00065e"]
data Choice { group: Group, count: Int, scheme: Scheme, first: Color }

fn choices(group: Group, count: Int, first: Color) -> List<Choice> {
  schemes.find(group.pattern(), count).map(scheme => Choice { group, count, scheme, first })
}

fn Choice.layout(self, drawn: Motif, length: F64) -> Layout {
  colored = coloring_of(@group, @scheme, @first)
  Layout(Design(drawn, @group.pattern(), palette.parse(fills[..@count])), colored, length)
}

fn Layout.read_back(self, size: Spot) -> Print { picture.parse_print(@draw(size, "A title")) }

// This is a slow model of the endless pattern, which makes the scheme's moves and trades one by
// one. It returns the copies on a print and for some way around it.
fn Choice.copies_around(self, print: Print) -> List<Drawn> {
  pattern = @group.pattern()
  tiling = Tiling(pattern)
  scale = print.stroke_width  // A swatch's stroke is a pixel wide.
  var colors = Map<Motion, Color>(), pending: List<(Motion, Color)> = [(motion.stay, @first)]
  while pending.pop() is some((tile, color)) {
    is_far = tiling.spot(tile.shift).length() > print.size.length() / scale + 400.0
    if is_far or colors.has(tile) { continue }

    colors[tile] = color
    for index, move in pattern.moves {
      pending.push((tile.then(move.motion), @scheme[index][color]))
      pending.push((tile.then(move.motion.inverse()), trades.inverse(@scheme[index])[color]))
    }
  }

  colors.map((tile, color) => {
    move = tiling.transform(tile)
    transform = Transform { ..move, shift: move.shift.scale(scale) }
    Drawn { transform, fill: fills[color], stroke: fills[color] }
  })
}

fn ink_bounds(print: Print, drawn: Drawn) -> (Spot, Spot) {
  (low, high) = geometry.bounds(print.motif.map(corner => drawn.transform.apply(corner)))
  rim = vec2(print.stroke_width, print.stroke_width).scale(0.5)
  (low - rim, high + rim)
}

fn may_show(print: Print, drawn: Drawn) -> Bool {
  (low, high) = ink_bounds(print, drawn)
  high.x > 0.0 and high.y > 0.0 and low.x < print.size.x and low.y < print.size.y
}

fn count_of(copies: [Drawn], wanted: Drawn) -> Int {
  copies.count(drawn => {
    (drawn.transform.shift.x - wanted.transform.shift.x).abs() < 1.0  // This only saves time.
      and drawn.fill == wanted.fill
      and drawn.stroke == wanted.stroke
      and are_alike(drawn.transform, wanted.transform)
  })
}

fn Choice.expect_endless_pattern(self, print: Print) {
  expected = @copies_around(print)
  for drawn in print.copies { expect count_of(expected, drawn) == 1 }
  for drawn in expected {
    if may_show(print, drawn) { expect count_of(print.copies, drawn) == 1 }
  }
}

fn slid(drawn: Drawn, slide: Spot) -> Drawn {
  Drawn {
    ..drawn,
    transform: Transform { ..drawn.transform, shift: drawn.transform.shift + slide },
  }
}

// Whether repeats that are laid edge to edge look the same after a slide of less than one repeat.
// With no slide, that says that each copy that an edge cuts continues at the opposite edge.
fn is_kept_by(repeat: Print, slide: Spot) -> Bool {
  for across in -1..=1 {
    for down in -1..=1 {
      for drawn in repeat.copies {
        moved = slid(drawn, slide + repeat.size.times(vec2(F64(across), F64(down))))
        if may_show(repeat, moved) and count_of(repeat.copies, moved) != 1 { return false }
      }
    }
  }

  true
}

test "every repeat is the smallest rectangle of its pattern that joins up" {
  set_time_limit(120s)

  count = each(2..=4)
  drawn = motif.parse(flag)
  for choice in choices(each(Group.all), count, each(0..count)) {
    layout = choice.layout(drawn, 42.5)
    repeat = layout.read_back(layout.repeat_size())
    choice.expect_endless_pattern(repeat)
    expect is_kept_by(repeat, vec2(0.0, 0.0))

    // A shorter slide would have to take the first copy to one of the others.
    for shift in repeat.copies.map(other => other.transform.shift) {
      if 0.01 < shift.x < repeat.size.x - 0.01 { expect not is_kept_by(repeat, vec2(shift.x, 0.0)) }
      if 0.01 < shift.y < repeat.size.y - 0.01 { expect not is_kept_by(repeat, vec2(0.0, shift.y)) }
    }

    // A cut copy is counted by the piece that has its first corner.
    counted = repeat.copies.filter(other => {
      corner = other.transform.apply(repeat.motif[0])
      0.0 <= corner.x < repeat.size.x and 0.0 <= corner.y < repeat.size.y
    })

    for fill in fills[..count] {
      expect 1 <= counted.count(other => other.fill == fill)
      expect counted.count(other => other.fill == fill) == layout.copies_of_each_color()
    }
  }
}

fn expect_scaled_swatch(drawn: Motif, choice: Choice, length: F64) {
  layout = choice.layout(drawn, length)
  repeat = layout.read_back(layout.repeat_size())
  shown = swatch.Template(layout.design).draw(layout.colored, "A title")
  repeat.expect_swatch(picture.parse(shown))
  expect is_kept_by(repeat, vec2(0.0, 0.0))
  expect (repeat.motif_length() - length).abs() < 1e-6
  expect (layout.motif_length() - length).abs() < 1e-9
}

test "a symmetric motif is printed askew, as it is on its swatch" {
  drawn = motif.parse(each(Shape.heart, :six_star).points)
  expect_scaled_swatch(drawn, choices(each(Group.all), 4, 2)[0], 500.0)
}

type Tenths = Int where 100 <= it <= 5000

test "any polygon's repeat is its swatch, at the size that was asked for" (
  group: Group,
  points: List<(i8, i8)>,
  pick: u8,
  tenths: Tenths,
) {
  polygon = shapes.polygon_of(points)
  drawn = shapes.usable_motif(polygon) else return
  all = choices(group, fewest_colors(group), 0)
  expect_scaled_swatch(drawn, all[pick % all.size], F64(tenths) / 10.0)
}

// The motif is 76 pixels long, and its repeat is 80 x 480. Each row of tiles has the next color.
fn fin_layout(length: F64) -> Layout { choices(:pg, 3, 0)[0].layout(motif.parse(fin), length) }

test "a roller's half repeat rounds upward, even if its decimals aren't exact in binary" {
  step = each(54..120)
  layout = fin_layout(F64(19 * step) / 100.0)
  for whole in 1..14 {
    circumference = F64(6 * step * (2 * whole + 1)) / 10.0
    expect layout.repeats_around(circumference) == whole + 1
    expect layout.repeats_around(circumference - 1e-6) == whole
  }
}

type RollerTenths = Int where 1000 <= it <= 20000

test "the nearest whole number of repeats fits a roller, unstretched" (
  group: Group,
  tenths: Tenths,
  roller_tenths: RollerTenths,
) {
  circumference = F64(roller_tenths) / 10.0
  choice = choices(group, fewest_colors(group), 0)[0]
  var layout = choice.layout(motif.parse(flag), F64(tenths) / 10.0)
  before = layout.read_back(layout.repeat_size())
  layout.fit_roller(circumference)
  after = layout.read_back(layout.repeat_size())

  (repeats, ratio) = (F64(layout.repeats_around(circumference)), circumference / before.size.y)
  expect (repeats * after.size.y - circumference).abs() < 1e-4
  expect if ratio < 1.0 { repeats == 1.0 } else { (repeats - ratio).abs() < 0.50001 }

  scale = after.size.y / before.size.y
  expect (after.size.x - scale * before.size.x).abs() < 1e-5
  expect (after.motif_length() - scale * before.motif_length()).abs() < 1e-5
  expect (after.motif_length() - layout.motif_length()).abs() < 1e-6
  choice.expect_endless_pattern(after)
}

type SheetSide = Int where 50 <= it <= 2000
type CopiesAlong = Int where 1 <= it <= 12

test "a sheet is the endless pattern, and holds the colors that have an uncut copy" (
  group: Group,
  pick: u8,
  width: SheetSide,
  height: SheetSide,
  copies_along: CopiesAlong,
) {
  size = vec2(F64(width), F64(height))
  all = choices(group, 4, 1)
  choice = all[pick % all.size]
  layout = choice.layout(motif.parse(flag), size.max_abs_component() / F64(copies_along))
  sheet = layout.read_back(size)
  expect sheet.size == size
  choice.expect_endless_pattern(sheet)

  uncut = sheet.copies.filter(drawn => {
    (low, high) = ink_bounds(sheet, drawn)
    low.x >= 0.0 and low.y >= 0.0 and high.x < size.x + 1e-6 and high.y < size.y + 1e-6
  })

  expect layout.holds_every_color(size) == fills.all(fill => uncut.any(drawn => drawn.fill == fill))
}

test "a sheet may end just where the ink of its last color does" {
  // The third copy's corners reach 78 pixels across and 215.2 down, and its ink half a pixel more.
  layout = fin_layout(76.0)
  expect layout.holds_every_color(vec2(78.5, 215.7))
  expect not layout.holds_every_color(each(vec2(78.499, 2000.0), vec2(2000.0, 215.699)))
}

test "a print gives its line's width, even when that's SVG's default" {
  layout = fin_layout(76.0)
  expect layout.read_back(layout.repeat_size()).stroke_width == 1.0
}
