// The colors that the designer asked for, and the paper that they're shown on.
import colors
import ./named_paper { stands_out }
import ./picked_paper
import ./trades { Color, ColorCount }

// The name is as the designer wrote it.
pub data Ink { name: Text, value: colors.Color }

pub type Palette { pub readonly inks: List<Ink>, named_paper: colors.Color? = none }
  where 2 <= inks.size <= 4
  // A repeated ink, or a clear one, would hide a color on the swatch.
  claim every later in 0..@inks.size {
    every earlier in 0..later { @inks[earlier].value != @inks[later].value }
  }

  claim every ink in @inks { ink.value.alpha() == 255 }

  // So would a paper of the same color.
  claim every ink in @inks { @named_paper != ink.value }

pub type Problem =
  | wrong_count(Size)
  | unknown(Text)
  | see_through(Text)
  | repeated(Text, Text)
  | not_listed(Text)
  | hidden(ink: Text, paper: Text)

pub fn Problem.message(self) -> Text {
  match self {
    :wrong_count(count) => "expected two to four colors, but got {count}"
    :unknown(name) => "{name} isn't a color. Use a CSS color, such as teal or '#e4572e'"
    :see_through(name) => "{name} isn't opaque"
    :repeated(first, second) => "{first} and {second} are the same color"
    :not_listed(name) => "{name} isn't one of the colors that you listed"
    :hidden(ink, paper) => "{ink} wouldn't stand out on {paper} paper. Change one of them"
  }
}

fn parse_opaque(name: Str) -> colors.Color {
  value = colors.parse(name) else fail Problem.unknown(name)
  if value.alpha() != 255 { fail Problem.see_through(name) }
  value
}

pub fn parse(names: [Text]) -> Palette {
  claim if succeeds {
    result.inks.size == names.size and every index, ink in result.inks {
      ink.name == names[index] and colors.parse(ink.name) == ink.value
    }
  }

  if ColorCount.of(names.size) is none { fail Problem.wrong_count(names.size) }

  var inks = List<Ink>()
  for name in names {
    value = parse_opaque(name)
    if inks.first_where(ink => ink.value == value) is some(twin) {
      fail Problem.repeated(twin.name, name)
    }

    inks.push(Ink { name, value })
  }

  Palette { inks }
}

pub fn Palette.count(self) -> ColorCount { @inks.size }

pub fn Palette.name(self, color: Color) -> Str { @inks[color].name }

// The color may be spelled differently than it was in the list.
pub fn Palette.find(self, name: Str) -> Color {
  claim succeeds == any ink in @inks { colors.parse(name) == ink.value }
  claim if succeeds {
    result < @inks.size and colors.parse(name) == @inks[result].value
  }

  value = colors.parse(name) else fail Problem.unknown(name)
  @inks.find_where(ink => ink.value == value) else fail Problem.not_listed(name)
}

pub fn Palette.name_paper(edit self, name: Str) {
  claim @inks == old @inks
  claim if succeeds { @paper() == colors.parse(name) and @paper().alpha() == 255 }

  paper = parse_opaque(name)
  if @inks.first_where(ink => not stands_out(ink.value, paper)) is some(faint) {
    fail Problem.hidden(faint.name, name)
  }

  @named_paper = paper
}

pub fn Palette.paper(self) -> colors.Color {
  if @named_paper is some(paper) { return paper }
  picked_paper.pick(@inks.map(ink => ink.value))
}
