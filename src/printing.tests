// These tests read the finished repeats back, and judge them only by what's drawn.
import server/scenarios { read_file }
import ./motif { Motif }
import ./swatch
import ./testing/command { expect_list, run_tool, saved, usual_colors, with_motif }
import ./testing/shapes { Shape, fin, flag, wedge }
import ./testing/samples { fewest_colors }
import ./testing/picture { Drawn, Print }
import ./testing/print_model {
  Choice, Tenths, choices, count_of, fin_layout, may_show, print_inks, read_back,
}
import ./groups { Group }
import ./geometry { Transform }

fn slid(drawn: Drawn, slide: Spot) -> Drawn {
  Drawn {
    ..drawn,
    transform: Transform { ..drawn.transform, shift: drawn.transform.shift + slide },
  }
}

// Whether repeats that are laid edge to edge look the same after a slide of less than one repeat.
// With no slide, that says that each copy that an edge cuts continues at the opposite edge.
fn is_kept_by(repeat: Print, slide: Spot) -> Bool {
  for across in -1..=1 {
    for down in -1..=1 {
      for drawn in repeat.copies {
        moved = slid(drawn, slide + repeat.size.times(vec2(F64(across), F64(down))))
        if may_show(repeat, moved) and count_of(repeat.copies, moved) != 1 { return false }
      }
    }
  }

  true
}

test "every repeat is the smallest rectangle of its pattern that joins up" {
  set_time_limit(120s)

  count = each(2..=4)
  drawn = motif.parse(flag)
  for choice in choices(each(Group.all), count, each(0..count)) {
    layout = choice.layout(drawn, 42.5)
    repeat = read_back(layout, layout.repeat_size())
    choice.expect_endless_pattern(repeat)
    expect is_kept_by(repeat, vec2(0.0, 0.0))

    // A shorter slide would have to take the first copy to one of the others.
    for shift in repeat.copies.map(other => other.transform.shift) {
      if 0.01 < shift.x < repeat.size.x - 0.01 { expect not is_kept_by(repeat, vec2(shift.x, 0.0)) }
      if 0.01 < shift.y < repeat.size.y - 0.01 { expect not is_kept_by(repeat, vec2(0.0, shift.y)) }
    }

    // A cut copy is counted by the piece that has its first corner.
    counted = repeat.copies.filter(other => {
      corner = other.transform.apply(repeat.motif[0])
      0.0 <= corner.x < repeat.size.x and 0.0 <= corner.y < repeat.size.y
    })

    for fill in print_inks[..count] {
      expect 1 <= counted.count(other => other.fill == fill)
      expect counted.count(other => other.fill == fill) == layout.copies_of_each_color()
    }
  }
}

fn expect_scaled_swatch(drawn: Motif, choice: Choice, length: F64) {
  layout = choice.layout(drawn, length)
  repeat = read_back(layout, layout.repeat_size())
  shown = swatch.Template(layout.design).draw(layout.colored, "A title")
  repeat.expect_swatch(picture.parse(shown))
  expect is_kept_by(repeat, vec2(0.0, 0.0))
  expect (repeat.motif_length() - length).abs() < 1e-6
  expect (layout.motif_length() - length).abs() < 1e-9
}

test "a symmetric motif is printed askew, as it is on its swatch" {
  drawn = motif.parse(each(Shape.heart, :six_star).points)
  expect_scaled_swatch(drawn, choices(each(Group.all), 4, 2)[0], 500.0)
}

test "any polygon's repeat is its swatch, at the size that was asked for" (
  group: Group,
  points: List<(i8, i8)>,
  pick: u8,
  tenths: Tenths,
) {
  polygon = shapes.polygon_of(points)
  drawn = shapes.usable_motif(polygon) else return
  all = choices(group, fewest_colors(group), 0)
  expect_scaled_swatch(drawn, all[pick % all.size], F64(tenths) / 10.0)
}

test "a print gives its line's width, even when that's SVG's default" {
  layout = fin_layout(76.0)
  expect read_back(layout, layout.repeat_size()).stroke_width == 1.0
}

test "--print saves one scheme's repeat in place of the swatches" with scenarios {
  expected = """
    p1 has 3 schemes with 2 colors.

    p1-2-colors-02-repeat.svg
      slide right: red <-> teal
      slide down and right: no change
      motif: 38.0 mm long
      repeat: 80.0 x 160.0 mm, with 4 copies of each color

    """
  with_motif(fin, () => {
    expect_list("p1 red teal --print 2 --size 38", expected)
    expect saved("out/p1-2-colors-02-repeat.svg").contains(` width="80mm" height="160mm" `)
    for other in ["01", "02", "03", "01-repeat", "03-repeat", "02-sheet"] {
      expect read_file("out/p1-2-colors-{other}.svg") is none
    }
  })
}

test "a repeat may have just one copy of each color" with scenarios {
  with_motif(wedge, () => {
    result = run_tool("pm red teal --print 6 --size 38")
    expect result.stdout.ends_with(" mm, with 1 copy of each color\n")
  })
}

test "a repeat is the swatch of the same number, at the size that's listed" with scenarios {
  run_as_written()
  set_time_limit(120s)

  group = each(Group.all)
  count = each(2..=4)
  arguments = "{group.name} {usual_colors[..count].join(" ")} --first gold"
  with_motif(wedge, () => {
    sections = run_tool(arguments).stdout.trim().split_text("\n\n").map(part => "{part}")
    for index, section in sections[1..] {
      (name, some(moves)) = section.cut_text(".svg") else panic("an entry names a file")
      result = run_tool("{arguments} --print {index + 1} --size 61.3")
      repeat = picture.parse_print(saved("out/{name}-repeat.svg"))
      repeat.expect_swatch(picture.parse(saved("out/{name}.svg")))
      expect (repeat.motif_length() - 61.3).abs() < 1e-6

      size = "{repeat.size.x.to_fixed(1)} x {repeat.size.y.to_fixed(1)} mm"
      entry = "{name}-repeat.svg{moves}\n  motif: 61.3 mm long\n  repeat: {size}, with "
      expect result.stdout.starts_with("{sections[0]}\n\n{entry}")
    }
  })
}
