// These tests read the finished pictures back, and judge them only by what's drawn.
import ./groups { Group }
import ./motif
import ./tiling { Tiling }
import ./testing/picture { are_alike, is_one_to_one }
import ./testing/samples { first_picture, first_swatch, inks, pictures }
import ./testing/shapes { wedge }

test "moving the picture onto itself trades its colors in the same way everywhere" {
  count = each(2..=4)
  for shown in pictures(each(Group.all), count, each(0..count)) {
    // The moves that reach the copies near the middle include all the basic ones.
    for move in shown.copies.filter(
      drawn => drawn.transform.apply(shown.middle()).length() < 220.0
    ) {
      pairs = shown.color_pairs(move.transform)
      expect pairs.size > 50 and is_one_to_one(pairs)
    }
  }
}

test "every swatch shows all the colors, well inside its edges" {
  count = each(2..=4)
  for shown in pictures(each(Group.all), count, each(0..count)) {
    middle = shown.middle()
    inner = shown.copies.filter(drawn => drawn.transform.apply(middle).max_abs_component() < 360.0)
    expect Set.of(inner.map(drawn => drawn.fill)) == Set.of(inks[..count])
  }
}

test "no two swatches differ only by color names" {
  count = each(2..=4)
  swatches = pictures(each(Group.all), count, each(0..count)).map(shown => shown.copies)
  for i, first in swatches {
    for second in swatches[..i] {
      expect first.map(drawn => drawn.transform) == second.map(drawn => drawn.transform)
      expect not is_one_to_one(List.filled_by(first.size, k => (first[k].fill, second[k].fill)))
    }
  }
}

// The other tests read numbers and colors from the SVG, and take for granted what's checked here:
// that each copy is the motif, on top of the paper, with nothing to cover it, move it or cut it
// off.
test "the copies are drawn on the paper, in a square above the key" {
  svg = first_swatch(motif.parse("0,0 4,0 0,2"), :p1, ["red", "navy"])
  lines = svg.lines()
  expected_start = """
    <svg xmlns="http://www.w3.org/2000/svg" xmlns:xlink="http://www.w3.org/1999/xlink" width="960" height="1170" viewBox="0 0 960 1170">
    <title>A title</title>
    <defs>
    <polygon id="motif" points="2,21 78,21 2,59" stroke-linejoin="round"/>
    <clipPath id="edge"><rect x="-480" y="-480" width="960" height="960"/></clipPath>
    </defs>
    <rect width="100%" height="100%" fill="#fbf6ea"/>
    <g id="swatch" transform="translate(480 480)" clip-path="url(#edge)">
    <use xlink:href="#motif" transform="matrix(1,0 0,1 0,0)" fill="#ff0000" stroke="#ff0000"/>
    """
  expect lines[..9].join("\n") == expected_start

  end = lines.find("</g>") else panic("the swatch has no end")
  expect lines[8..end].all(line => line.starts_with(`<use xlink:href="#motif" `))
  expect lines[end + 1].starts_with(`<g id="key" transform="translate(24 960)" `)
}

// tiling.tests shows that these tiles cover the swatch once.
test "each tile on the swatch has one copy, which is moved as the tile is" {
  group = each(Group.all)
  tiling = Tiling(group.pattern())
  tiles = tiling.visible_tiles(group.pattern())
  copies = first_picture(motif.parse(wedge), group).copies
  expect copies.size == tiles.size
  for tile in tiles {
    expect copies.count(drawn => are_alike(drawn.transform, tiling.transform(tile))) == 1
  }
}
