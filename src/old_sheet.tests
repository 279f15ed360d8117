// What's said of a sheet from an earlier run, when a new repeat is saved beside it.
import server/scenarios { read_file, write_file }
import ./testing/command { expect_list, failed_save, run_tool, saved, with_motif }
import ./testing/picture
import ./testing/shapes { fin, flag, wedge }

const repeat_on_white = "p6 red gold --paper white --print 1 --size 40"
const sheet_path = "out/p6-2-colors-01-sheet.svg"
const blank_svg = "<svg xmlns=\"http://www.w3.org/2000/svg\"/>\n"

const repeat_list = """
  p6 has 1 scheme with 2 colors.

  p6-2-colors-01-repeat.svg
    sixth turn: red <-> gold
    lower third turn: no change
    motif: 40.0 mm long
    repeat: 87.7 x 151.8 mm, with 6 copies of each color

  """

const old_sheet_list =
  "{repeat_list}\np6-2-colors-01-sheet.svg\n  from an earlier run: it may not match this repeat\n"

fn with_old_sheet(scene: fn()) {
  with_motif(flag, () => {
    earlier = "p6 red gold --paper navy --print 1 --size 40 --sheet 700x500"
    expect run_tool(earlier).exit_code == 0
    scene()
  })
}

test "an old sheet beside a new repeat is listed, whatever it holds" with scenarios {
  with_old_sheet(() => {
    contents: Text = each(saved(sheet_path), blank_svg, "")
    write_file(sheet_path, contents)
    expect_list(repeat_on_white, old_sheet_list)
    expect saved(sheet_path) == contents
  })
}

test "an old sheet that's replaced isn't called old" with scenarios {
  with_old_sheet(() => {
    expected = "{repeat_list}\np6-2-colors-01-sheet.svg\n  sheet: 700.0 x 500.0 mm\n"
    expect_list("{repeat_on_white} --sheet 700x500", expected)
    expect picture.parse_print(saved(sheet_path)).paper == "#ffffff"
  })
}

test "a folder with a sheet's name isn't an old sheet" with scenarios {
  with_motif(flag, () => {
    write_file("{sheet_path}/notes.txt", "")
    expect_list(repeat_on_white, repeat_list)
  })
}

test "another scheme's sheet is neither listed nor touched" with scenarios {
  expected = """
    p1 has 3 schemes with 2 colors.

    p1-2-colors-02-repeat.svg
      slide right: red <-> teal
      slide down and right: no change
      motif: 19.0 mm long
      repeat: 40.0 x 80.0 mm, with 4 copies of each color

    """
  with_motif(fin, () => {
    write_file("out/p1-2-colors-01-sheet.svg", blank_svg)
    expect_list("p1 red teal --print 2 --size 19", expected)
    expect saved("out/p1-2-colors-01-sheet.svg") == blank_svg
  })
}

test "if an old sheet can't be replaced, the error warns of it" with scenarios {
  warning = "A sheet from an earlier run may still be there, and may not match the new repeat"
  with_old_sheet(() => {
    scenarios.main_host().edit_disk(disk => { disk.max_file_size = 10_000 })
    expect run_tool("{repeat_on_white} --sheet 700x500")
      == failed_save("{sheet_path}: it's too large. {warning}")
  })
}

type Wanted = swatches | repeat | sheet | sheet_that_fails

test "in any three runs, old sheets are kept, and just a new repeat's is mentioned" with scenarios {
  run_as_written()
  set_time_limit(120s)

  // The first run's scheme doesn't matter.
  requests = [0, each(0, 1), each(0, 1)].map(chosen => (each(Wanted.all), chosen))
  sheets: List<Text> = ["p1-2-colors-01-sheet.svg", "p1-2-colors-02-sheet.svg"]
  with_motif(wedge, () => {
    for turn, (wanted, chosen) in requests {
      printed = "--print {chosen + 1} --size 40"
      options: Text = match wanted {
        :swatches => ""
        :repeat => printed
        :sheet | :sheet_that_fails => "{printed} --sheet 700x500"
      }

      // The smaller limit leaves room for the repeat, but not for the sheet.
      limit = if wanted == :sheet_that_fails { 10_000 } else { 1_000_000 }
      scenarios.main_host().edit_disk(disk => { disk.max_file_size = limit })
      before = sheets.map(name => read_file("out/{name}"))
      paper = "#00000{turn}"
      result = run_tool("p1 red gold --paper {paper} {options}")
      expect result.exit_code == (if wanted == :sheet_that_fails { 3 } else { 0 })
      if wanted != :swatches {
        expect saved("out/p1-2-colors-0{chosen + 1}-repeat.svg").contains(paper)
      }

      said = result.stdout + result.stderr
      for scheme, name in sheets {
        is_beside_new_repeat = wanted != :swatches and scheme == chosen
        if is_beside_new_repeat and wanted == :sheet {
          expect saved("out/{name}").contains(paper) and not said.contains("earlier run")
        } else {
          expect read_file("out/{name}") == before[scheme]
          is_called_old = said.cut_text(name).1 is some(rest) and rest.contains("earlier run")
          expect is_called_old == (is_beside_new_repeat and before[scheme] is not none)
        }
      }
    }
  })
}
