// These tests read the finished pictures back, and judge them only by what's drawn.
import ./groups { Group }
import ./motif
import ./paper { Spot, Transform }
import ./schemes

data Drawn { transform: Transform, fill: Text }

const inks: List<Text> = ["#d1495b", "#edae49", "#00798c", "#00065e"]

fn between(text: Str, before: Str, after: Str) -> Str {
  rest = text.cut_text(before).1 else panic("there's no {before}")
  rest.cut_text(after).0
}

fn read_spots(text: Str) -> List<Spot> {
  text.split(' ').map(pair => {
    numbers = pair.split(',').map(word => word.to_float() else panic("{word} isn't a number"))
    vec2(numbers[0], numbers[1])
  })
}

fn read_copies(svg: Str) -> List<Drawn> {
  between(svg, `<g id="swatch"`, "</g>").lines()[1..].map(line => {
    columns = read_spots(between(line, "matrix(", ")"))
    transform = Transform { x_axis: columns[0], y_axis: columns[1], shift: columns[2] }
    Drawn { transform, fill: between(line, `fill="`, `"`) }
  })
}

fn read_motif_middle(svg: Str) -> Spot {
  corners = read_spots(between(svg, `points="`, `"`))
  (corners[0] + corners[1] + corners[2]).scale(1.0 / 3.0)
}

fn pictures(group: Group, count: Int, first: Color = 0) -> List<Text> {
  pattern = group.pattern()
  design = Design(motif.parse("0,0 4,1 1,3"), pattern, palette.parse(inks[..count]))
  schemes.find(pattern, count).map(scheme => {
    design.draw(
      coloring.spread(pattern, scheme, first) else panic("there's no coloring"),
      "A title",
    )
  })
}

// Whether the pairs never match one color with two others, in either direction.
fn is_one_to_one(pairs: [(Text, Text)]) -> Bool {
  distinct = Set.of(pairs).keys()
  distinct.all(a => distinct.all(b => (a.0 == b.0) == (a.1 == b.1)))
}

test "moving the picture onto itself trades its colors in the same way everywhere" {
  count = each(2..=4)
  for svg in pictures(each(Group.all), count, each(0..count)) {
    copies = read_copies(svg)
    middle = read_motif_middle(svg)
    places = copies.map(drawn => drawn.transform.apply(middle))

    // The moves that reach the copies near the middle include all the basic ones.
    for move in copies.filter(drawn => drawn.transform.apply(middle).length() < 220.0) {
      var pairs = List<(Text, Text)>()
      for i, place in places {
        moved = move.transform.apply(place)
        if moved.max_abs_component() > 470.0 { continue }
        j = places.find_where(other => (other - moved).length() < 0.1)
          else panic("a copy is missing")
        pairs.push((copies[i].fill, copies[j].fill))
      }

      expect pairs.size > 50 and is_one_to_one(pairs)
    }
  }
}

test "every swatch shows all the colors, well inside its edges" {
  count = each(2..=4)
  for svg in pictures(each(Group.all), count, each(0..count)) {
    middle = read_motif_middle(svg)
    inner =
      read_copies(svg).filter(drawn => drawn.transform.apply(middle).max_abs_component() < 360.0)
    expect Set.of(inner.map(drawn => drawn.fill)) == Set.of(inks[..count])
  }
}

test "no two swatches differ only by color names" {
  count = each(2..=4)
  swatches = pictures(each(Group.all), count, each(0..count)).map(read_copies)
  for i, first in swatches {
    for second in swatches[..i] {
      expect first.map(drawn => drawn.transform) == second.map(drawn => drawn.transform)
      expect not is_one_to_one(List.filled_by(first.size, k => (first[k].fill, second[k].fill)))
    }
  }
}

test "the key names each move, and shows its trade" {
  key = pictures(:p6, 3)[0].cut_text(`<g id="key"`).1 else panic("there's no key")
  expect key.split_text("<text")[1..].map(text => between(text, ">", "<"))
    == ["A title", "sixth turn", "lower third turn"]

  (a, b, c) = (inks[0], inks[1], inks[2])
  dots = key.split_text("<circle")[1..].map(dot => between(dot, `fill="`, `"`))
  expect dots.join(" ") == "{a} {a} {b} {c} {c} {b} {a} {b} {b} {c} {c} {a}"
}
