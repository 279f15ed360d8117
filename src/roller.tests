// How a roller rescales a print.
import vectors { vec2 }
import server/scenarios
import ./groups { Group }
import ./motif
import ./testing/command { expect_list, saved, with_motif }
import ./testing/picture
import ./testing/print_model { Tenths, choices, fin_layout, read_back }
import ./testing/samples { fewest_colors }
import ./testing/shapes { Shape, fin, flag }

test "a roller's half repeat rounds upward, even if its decimals aren't exact in binary" {
  step = each(54..120)
  layout = fin_layout(F64(19 * step) / 100.0)
  for whole in 1..14 {
    circumference = F64(6 * step * (2 * whole + 1)) / 10.0
    expect layout.repeats_around(circumference) == whole + 1
    expect layout.repeats_around(circumference - 1e-6) == whole
  }
}

type RollerTenths = Int where 1000 <= it <= 20000

test "the nearest whole number of repeats fits a roller, unstretched" (
  group: Group,
  tenths: Tenths,
  roller_tenths: RollerTenths,
) {
  circumference = F64(roller_tenths) / 10.0
  choice = choices(group, fewest_colors(group), 0)[0]
  var layout = choice.layout(motif.parse(flag), F64(tenths) / 10.0)
  before = read_back(layout, layout.repeat_size())
  layout.fit_roller(circumference)
  after = read_back(layout, layout.repeat_size())

  (repeats, ratio) = (F64(layout.repeats_around(circumference)), circumference / before.size.y)
  expect (repeats * after.size.y - circumference).abs() < 1e-4
  expect if ratio < 1.0 { repeats == 1.0 } else { (repeats - ratio).abs() < 0.50001 }

  scale = after.size.y / before.size.y
  expect (after.size.x - scale * before.size.x).abs() < 1e-5
  expect (after.motif_length() - scale * before.motif_length()).abs() < 1e-5
  expect (after.motif_length() - layout.motif_length()).abs() < 1e-6
  choice.expect_endless_pattern(after)
}

test "a roller of two and a half repeats takes three" with scenarios {
  expected = """
    pg has 2 schemes with 3 colors.

    pg-3-colors-01-repeat.svg
      slide right: no change
      glide down: red -> gold -> teal -> red
      motif: 31.7 mm long
      repeat: 33.3 x 200.0 mm, with 2 copies of each color
      roller: 3 repeats around 600.0 mm

    """
  with_motif(fin, () => expect_list("pg red gold teal --print 1 --size 38 --roller 600", expected))
}

test "a roller of less than half a repeat takes one" with scenarios {
  expected = """
    p4g has 7 schemes with 4 colors.

    p4g-4-colors-02-repeat.svg
      quarter turn: red <-> gold, teal <-> navy
      diagonal mirror: gold <-> teal
      motif: 98.4 mm long
      repeat: 450.0 x 450.0 mm, with 8 copies of each color
      roller: 1 repeat around 450.0 mm

    """
  with_motif(
    flag,
    () => expect_list("p4g red gold teal navy --print 2 --size 200 --roller 450", expected),
  )
}

test "a roller rescales both the repeat and the sheet" with scenarios {
  expected = """
    pm has 7 schemes with 2 colors.
    The motif is symmetric, so it's set askew in its tile.

    pm-2-colors-04-repeat.svg
      left mirror: red <-> teal
      right mirror: no change
      slide down: no change
      motif: 29.4 mm long
      repeat: 160.0 x 40.0 mm, with 2 copies of each color
      roller: 16 repeats around 640.0 mm

    pm-2-colors-04-sheet.svg
      sheet: 500.0 x 700.0 mm

    """
  with_motif(Shape.heart.points, () => {
    expect_list("pm red teal --print 4 --size 30 --roller 640 --sheet 500x700", expected)

    repeat = picture.parse_print(saved("out/pm-2-colors-04-repeat.svg"))
    sheet = picture.parse_print(saved("out/pm-2-colors-04-sheet.svg"))
    expect repeat.size == vec2(160.0, 40.0) and sheet.size == vec2(500.0, 700.0)
    expect repeat.motif_length().to_fixed(1) == "29.4" and sheet.motif == repeat.motif
    expect repeat.copies.all(drawn => sheet.copies.has(drawn))
  })
}
