import server/scenarios { run_command, write_file }
import ./testing/command { failed_save, run_tool, saved, with_motif }
import ./testing/shapes { fin, flag, wedge }

test "replaces swatches of the same names, and leaves other files alone" with scenarios {
  with_motif(wedge, () => {
    write_file("out/notes.txt", "for the printer")
    for inks in ["red gold teal", "red gold", "teal navy"] {
      expect run_tool("p1 {inks}").exit_code == 0
    }

    expect run_tool("p1 teal navy", "fresh").exit_code == 0
    for number in 1..=3 {
      expect saved("out/p1-2-colors-0{number}.svg") == saved("fresh/p1-2-colors-0{number}.svg")
    }

    expect saved("out/p1-3-colors-01.svg").contains("#ffd700")
    expect saved("out/notes.txt") == "for the printer"
  })
}

test "a swatch never replaces the motif" with scenarios {
  (path, points, arguments) = each(
    ("out/p1-2-colors-02.svg", wedge, "p1 red gold"),
    ("out/p6-2-colors-01.svg", flag, "p6 red teal"),
  )
  with_motif(points, () => {
    write_file(path, points)
    result = run_command("{path} {arguments} -o out")
    expect saved(path) == points
    expect result == failed_save("{path}: it's the motif, so it wasn't replaced")
  })
}

test "a repeat or a sheet never replaces the motif" with scenarios {
  path = "out/p1-2-colors-02-{each("repeat", "sheet")}.svg"
  with_motif(wedge, () => {
    write_file(path, fin)
    expect run_command("{path} p1 red gold --print 2 --size 38 --sheet 700x500 -o out")
      == failed_save("{path}: it's the motif, so it wasn't replaced")

    expect saved(path) == fin
  })
}

test "if a later save fails, the earlier swatches stay and no list is printed" with scenarios {
  with_motif(wedge, () => {
    write_file("out/p1-2-colors-02.svg/in-the-way", "")
    result = run_tool("p1 red gold")
    expect result.exit_code == 3 and result.stdout == ""
    expect result.stderr.starts_with("trade-places: out/p1-2-colors-02.svg: ")
    expect saved("out/p1-2-colors-01.svg").ends_with("</svg>\n")
  })
}

test "fails if it can't save the swatches" with scenarios {
  with_motif(wedge, () => {
    result = run_tool("p1 red gold", "motif.txt")
    expect result.exit_code == 3 and result.stdout == ""
    expect saved("motif.txt") == wedge
  })
}
