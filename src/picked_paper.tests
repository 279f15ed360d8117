import server/scenarios
import ./motif
import ./palette
import ./svg_text { hex }
import ./testing/command { expect_list, saved, with_motif }
import ./testing/contrast_model { is_easy_to_see }
import ./testing/picture
import ./testing/samples { first_swatch }
import ./testing/shapes { flag, wedge }

test "no ink can be close to two papers" {
  for i, first in papers {
    for second in papers[..i] { expect oklab_distance(first, second) > 2.0 * far_enough }
  }
}

expect palette.parse(["gold", "teal"]).paper() == cream
expect palette.parse(["white", "teal"]).paper() == midnight
expect palette.parse(["white", "black"]).paper() == kraft
expect palette.parse(["#fbf6ea", "#161a26", "#7d6245", "#9fb4c4"]).paper() == royal_blue

const paper_names: List<Text> = ["#fbf6ea", "#161a26", "#7d6245", "#9fb4c4", "#2f3fb0"]

fn expect_all_visible(names: [Text]) {
  shown = picture.parse(first_swatch(motif.parse(wedge), :p1, names))
  expect Set.of(shown.copies.map(drawn => drawn.fill)) == Set.of(names)
  expect shown.copies.all(drawn => drawn.stroke == drawn.fill)
  expect names.all(name => contrast_model.oklab_distance(name, shown.paper) >= 0.1)
  expect contrast_model.oklab_distance(shown.pen, shown.paper) >= 0.4

  expect paper_names.has(shown.paper)
  expect (shown.paper == paper_names[0])
    == names.all(name => contrast_model.oklab_distance(name, paper_names[0]) >= 0.1)

  // The designer may also name the paper that was picked for her. Only on the darkest can a color
  // miss her rule for a named paper.
  drawn = motif.parse(wedge)
  if shown.paper == paper_names[1] and not names.all(name => is_easy_to_see(name, paper_names[1])) {
    expect first_swatch(drawn, :p1, names, shown.paper) fails palette.Problem.hidden(_, _)
  } else {
    expect picture.parse(first_swatch(drawn, :p1, names, shown.paper)) == shown
  }
}

test "the command may pick a paper that it would refuse by name" {
  names: List<Text> = ["#ffffff", "#8e8b84", "#2f3fb0", "#000014"]
  expect hex(palette.parse(names).paper()) == paper_names[1]
  expect not is_easy_to_see("#000014", paper_names[1])
  expect_all_visible(names)
}

test "every color shows on the paper, even if the colors are those of the papers" {
  names = paper_names.filter(_ => each(false, true))
  if 2 <= names.size <= 4 { expect_all_visible(names) }
}

type Channels = List<(u8, u8, u8)> where 1 <= it.size <= 3

// Generated colors are seldom close to cream, so the first color is chosen by hand.
test "any colors show on the paper" (others: Channels) {
  var names: List<Text> = [each("#fbf6ea", "#ffffff", "#e8dcc0", "#d1495b")]
  for (red, green, blue) in others { _ = names.push_unique(hex(colors.rgb(red, green, blue))) }
  if names.size >= 2 { expect_all_visible(names) }
}

test "a paper that would be refused by name is still used when it's picked" with scenarios {
  expected = """
    p6 has 1 scheme with 4 colors.

    p6-4-colors-01.svg
      sixth turn: #8e8b84 -> #2f3fb0 -> #000014 -> #8e8b84
      lower third turn: white -> #8e8b84 -> #2f3fb0 -> white

    """
  with_motif(flag, () => {
    expect_list("p6 white #8e8b84 #2f3fb0 #000014", expected)
    expect picture.parse(saved("out/p6-4-colors-01.svg")).paper == "#161a26"
  })
}
