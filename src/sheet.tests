// What a sheet shows, and which sheets are too small.
import vectors { vec2 }
import server/scenarios
import ./groups { Group }
import ./motif
import ./testing/command { expect_list, expect_refused, refusal, run_tool, saved, with_motif }
import ./testing/picture
import ./testing/print_model { choices, fin_layout, ink_bounds, print_inks, read_back }
import ./testing/shapes { fin, flag }

type SheetSide = Int where 50 <= it <= 2000
type CopiesAlong = Int where 1 <= it <= 12

test "a sheet is the endless pattern, and holds the colors that have an uncut copy" (
  group: Group,
  pick: u8,
  width: SheetSide,
  height: SheetSide,
  copies_along: CopiesAlong,
) {
  size = vec2(F64(width), F64(height))
  all = choices(group, 4, 1)
  choice = all[pick % all.size]
  layout = choice.layout(motif.parse(flag), size.max_abs_component() / F64(copies_along))
  sheet = read_back(layout, size)
  expect sheet.size == size
  choice.expect_endless_pattern(sheet)

  uncut = sheet.copies.filter(drawn => {
    (low, high) = ink_bounds(sheet, drawn)
    low.x >= 0.0 and low.y >= 0.0 and high.x < size.x + 1e-6 and high.y < size.y + 1e-6
  })

  expect layout.holds_every_color(size)
    == print_inks.all(fill => uncut.any(drawn => drawn.fill == fill))
}

test "a sheet may end just where the ink of its last color does" {
  // The third copy's corners reach 78 pixels across and 215.2 down, and its ink half a pixel more.
  layout = fin_layout(76.0)
  expect layout.holds_every_color(vec2(78.5, 215.7))
  expect not layout.holds_every_color(each(vec2(78.499, 2000.0), vec2(2000.0, 215.699)))
}

test "--sheet also saves a sheet of the same swatch" with scenarios {
  expected = """
    p6 has 2 schemes with 3 colors.

    p6-3-colors-01-repeat.svg
      sixth turn: gold <-> teal
      lower third turn: red -> gold -> teal -> red
      motif: 42.5 mm long
      repeat: 279.4 x 161.3 mm, with 12 copies of each color

    p6-3-colors-01-sheet.svg
      sheet: 700.0 x 500.0 mm

    """
  arguments = "p6 red gold teal --first teal"
  with_motif(flag, () => {
    expect_list("{arguments} --print 1 --size 42.5 --sheet 700x500", expected)
    expect run_tool(arguments).exit_code == 0

    sheet = picture.parse_print(saved("out/p6-3-colors-01-sheet.svg"))
    sheet.expect_swatch(picture.parse(saved("out/p6-3-colors-01.svg")))
    expect sheet.size == vec2(700.0, 500.0) and (sheet.motif_length() - 42.5).abs() < 1e-6
  })
}

const small_sheet = "the sheet is too small to hold a whole copy of every color"

test "refuses a sheet that cuts every copy of a color" with scenarios {
  with_motif(
    fin,
    () => expect_refused("pg red gold teal --print 1 --size 38 --sheet 700x100", small_sheet),
  )
}

test "a sheet is judged at the roller's scale" with scenarios {
  arguments = "pg red gold teal --print 1 --size 38"
  with_motif(fin, () => {
    expect run_tool("{arguments} --sheet 700x100 --roller 600").exit_code == 0
    expect run_tool("{arguments} --sheet 700x110").exit_code == 0
    expect run_tool("{arguments} --sheet 700x110 --roller 590") == refusal(small_sheet)
  })
}
