// The colors that the designer asked for.
import colors
import vectors
import ./trades { Color, ColorCount }

// The name is as the designer wrote it.
pub data Ink { name: Text, value: colors.Color }

pub type Palette { pub readonly inks: List<Ink> } where 2 <= inks.size <= 4

pub type Problem = wrong_count(Size) | unknown(Text) | see_through(Text) | repeated(Text, Text)

pub fn Problem.message(self) -> Text {
  match self {
    :wrong_count(count) => "expected two to four colors, but got {count}"
    :unknown(name) => "{name} isn't a color. Use a CSS color, such as teal or '#e4572e'"
    :see_through(name) => "{name} isn't opaque"
    :repeated(first, second) => "{first} and {second} are the same color"
  }
}

pub fn parse(names: [Text]) -> Palette {
  if ColorCount.of(names.size) is none { fail Problem.wrong_count(names.size) }

  var inks = List<Ink>()
  for name in names {
    value = colors.parse(name) else fail Problem.unknown(name)
    if value.alpha() != 255 { fail Problem.see_through(name) }
    if inks.first_where(ink => ink.value == value) is some(twin) {
      fail Problem.repeated(twin.name, name)
    }

    inks.push(Ink { name, value })
  }

  Palette { inks }
}

pub fn Palette.count(self) -> ColorCount { @inks.size }

pub fn Palette.name(self, color: Color) -> Str { @inks[color].name }

// These are in order of preference. They're far apart, and there's one more of them than there can
// be inks, so one of them always stands out from every ink.
const backgrounds: List<colors.Color> = [
  colors.rgb(0xfb, 0xf6, 0xea),  // cream
  colors.rgb(0x16, 0x1a, 0x26),  // midnight
  colors.rgb(0x7d, 0x62, 0x45),  // kraft paper
  colors.rgb(0x9f, 0xb4, 0xc4),  // mist
  colors.rgb(0x2f, 0x3f, 0xb0),  // royal blue
]

const clear_distance = 0.1

// Returns a paper color on which every ink shows.
pub fn Palette.background(self) -> colors.Color {
  backgrounds.first_where(paper => @inks.all(ink => distance(ink.value, paper) >= clear_distance))
    else panic("no ink is close to two backgrounds")
}

// Returns how different two colors look, where black and white are 1 apart.
fn distance(a: colors.Color, b: colors.Color) -> F64 { (oklab(a) - oklab(b)).length() }

fn oklab(color: colors.Color) -> vectors.Vec3<F64> {
  (lightness, red_green, yellow_blue) = color.to_oklab()
  vectors.vec3(lightness, red_green, yellow_blue)
}

test "no ink can be close to two backgrounds" {
  for i, first in backgrounds {
    for second in backgrounds[..i] { expect distance(first, second) > 2.0 * clear_distance }
  }
}

expect parse(["gold", "teal"]).background() == backgrounds[0]
expect parse(["white", "teal"]).background() == backgrounds[1]
expect parse(["#fbf6ea", "#161a26", "#7d6245", "#9fb4c4"]).background() == backgrounds[4]

expect parse(["teal", "#e4572e", "rgb(1 2 3)"]).count() == 3
expect parse(["red"]) fails :wrong_count(1)
expect parse(["red", "blue", "gold", "teal", "pink"]) fails :wrong_count(5)
expect parse(["red", "bleu"]) fails :unknown("bleu")
expect parse(["red", "transparent"]) fails :see_through("transparent")
expect parse(["red", "blue", "#f00"]) fails :repeated("red", "#f00")
