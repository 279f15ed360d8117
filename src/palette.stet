// The colors that the designer asked for.
import colors
import ./trades { Color, ColorCount }

// The name is as the designer wrote it.
pub data Ink { name: Text, value: colors.Color }

pub type Palette { pub readonly inks: List<Ink> } where 2 <= inks.size <= 4

pub type Problem = wrong_count(Size) | unknown(Text) | see_through(Text) | repeated(Text, Text)

pub fn Problem.message(self) -> Text {
  match self {
    :wrong_count(count) => "expected two to four colors, but got {count}"
    :unknown(name) => "{name} isn't a color. Use a CSS color, such as teal or '#e4572e'"
    :see_through(name) => "{name} isn't opaque"
    :repeated(first, second) => "{first} and {second} are the same color"
  }
}

pub fn parse(names: [Text]) -> Palette {
  if ColorCount.of(names.size) is none { fail Problem.wrong_count(names.size) }

  var inks = List<Ink>()
  for name in names {
    value = colors.parse(name) else fail Problem.unknown(name)
    if value.alpha() != 255 { fail Problem.see_through(name) }
    if inks.first_where(ink => ink.value == value) is some(twin) {
      fail Problem.repeated(twin.name, name)
    }

    inks.push(Ink { name, value })
  }

  Palette { inks }
}

pub fn Palette.count(self) -> ColorCount { @inks.size }

pub fn Palette.name(self, color: Color) -> Str { @inks[color].name }

expect parse(["teal", "#e4572e", "rgb(1 2 3)"]).count() == 3
expect parse(["red"]) fails :wrong_count(1)
expect parse(["red", "blue", "gold", "teal", "pink"]) fails :wrong_count(5)
expect parse(["red", "bleu"]) fails :unknown("bleu")
expect parse(["red", "transparent"]) fails :see_through("transparent")
expect parse(["red", "blue", "#f00"]) fails :repeated("red", "#f00")
