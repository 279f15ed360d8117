// Draws swatches without running the command.
import ../coloring { Coloring }
import ../design { Design }
import ../groups { Group }
import ../motif { Motif }
import ../palette
import ../schemes
import ../swatch { Template }
import ../trades { Color, ColorCount }
import ./picture { Picture }
import ./shapes { wedge }

pub const inks: List<Text> = ["#d1495b", "#edae49", "#00798c", "#00065e"]

// Using as few colors as the group allows is quickest.
pub fn fewest_colors(group: Group) -> ColorCount {
  if group == :p3 { 3 } else { 2 }
}

pub fn coloring_of(group: Group, scheme: schemes.Scheme, first: Color) -> Coloring {
  coloring.spread(group.pattern(), scheme, first) else panic("there's no coloring")
}

pub fn pictures(group: Group, count: Int, first: Color = 0, points: Str = wedge) -> List<Picture> {
  pattern = group.pattern()
  template = Template(Design(motif.parse(points), pattern, palette.parse(inks[..count])))
  schemes.find(pattern, count).map(scheme => {
    picture.parse(template.draw(coloring_of(group, scheme, first), "A title"))
  })
}

pub fn first_swatch(drawn: Motif, group: Group, names: [Text], paper_name: Str? = none) -> Text {
  pattern = group.pattern()
  colored = coloring_of(group, schemes.find(pattern, names.size)[0], 0)
  var chosen = palette.parse(names)
  if paper_name is some(name) { chosen.name_paper(name) }
  Template(Design(drawn, pattern, chosen)).draw(colored, "A title")
}

pub fn first_picture(drawn: Motif, group: Group) -> Picture {
  picture.parse(first_swatch(drawn, group, inks[..fewest_colors(group)]))
}
