// The colors that the designer asked for, and the paper that they're shown on.
import colors
import vectors
import ./trades { Color, ColorCount }

// The name is as the designer wrote it.
pub data Ink { name: Text, value: colors.Color }

pub type Palette { pub readonly inks: List<Ink>, named_paper: colors.Color? = none }
  where 2 <= inks.size <= 4
  // A repeated ink, or a clear one, would hide a color on the swatch.
  claim every later in 0..@inks.size {
    every earlier in 0..later { @inks[earlier].value != @inks[later].value }
  }

  claim every ink in @inks { ink.value.alpha() == 255 }

  // So would a paper of the same color.
  claim every ink in @inks { @named_paper != ink.value }

pub type Problem =
  | wrong_count(Size)
  | unknown(Text)
  | see_through(Text)
  | repeated(Text, Text)
  | not_listed(Text)
  | hidden(ink: Text, paper: Text)

pub fn Problem.message(self) -> Text {
  match self {
    :wrong_count(count) => "expected two to four colors, but got {count}"
    :unknown(name) => "{name} isn't a color. Use a CSS color, such as teal or '#e4572e'"
    :see_through(name) => "{name} isn't opaque"
    :repeated(first, second) => "{first} and {second} are the same color"
    :not_listed(name) => "{name} isn't one of the colors that you listed"
    :hidden(ink, paper) => "{ink} wouldn't stand out on {paper} paper. Change one of them"
  }
}

fn parse_opaque(name: Str) -> colors.Color {
  value = colors.parse(name) else fail Problem.unknown(name)
  if value.alpha() != 255 { fail Problem.see_through(name) }
  value
}

pub fn parse(names: [Text]) -> Palette {
  claim if succeeds {
    result.inks.size == names.size and every index, ink in result.inks {
      ink.name == names[index] and colors.parse(ink.name) == ink.value
    }
  }

  if ColorCount.of(names.size) is none { fail Problem.wrong_count(names.size) }

  var inks = List<Ink>()
  for name in names {
    value = parse_opaque(name)
    if inks.first_where(ink => ink.value == value) is some(twin) {
      fail Problem.repeated(twin.name, name)
    }

    inks.push(Ink { name, value })
  }

  Palette { inks }
}

pub fn Palette.count(self) -> ColorCount { @inks.size }

pub fn Palette.name(self, color: Color) -> Str { @inks[color].name }

// The color may be spelled differently than it was in the list.
pub fn Palette.find(self, name: Str) -> Color {
  claim succeeds == any ink in @inks { colors.parse(name) == ink.value }
  claim if succeeds {
    result < @inks.size and colors.parse(name) == @inks[result].value
  }

  value = colors.parse(name) else fail Problem.unknown(name)
  @inks.find_where(ink => ink.value == value) else fail Problem.not_listed(name)
}

const cream = colors.rgb(0xfb, 0xf6, 0xea)
const midnight = colors.rgb(0x16, 0x1a, 0x26)
const kraft = colors.rgb(0x7d, 0x62, 0x45)
const mist = colors.rgb(0x9f, 0xb4, 0xc4)
const royal_blue = colors.rgb(0x2f, 0x3f, 0xb0)

// These are far apart, and there's one more of them than there can be inks, so one of them always
// stands out from every ink.
const papers = [cream, midnight, kraft, mist, royal_blue]

const clear_distance = 0.1

const clear_contrast = 1.2

// Oklab stretches the darkest colors, so that #000014 is a clear distance from black. So on a named
// paper, that distance only counts if the ink or the paper has this much red, green or blue.
const least_bright_channel = 64

pub fn Palette.name_paper(edit self, name: Str) {
  claim @inks == old @inks
  claim if succeeds { @paper() == colors.parse(name) and @paper().alpha() == 255 }

  paper = parse_opaque(name)
  if @inks.first_where(ink => not stands_out(ink.value, paper)) is some(faint) {
    fail Problem.hidden(faint.name, name)
  }

  @named_paper = paper
}

fn stands_out(ink: colors.Color, paper: colors.Color) -> Bool {
  // The measures below would say so too, but the prover can't follow their floats.
  if ink == paper { return false }

  if contrast_ratio(ink, paper) >= clear_contrast { return true }
  oklab_distance(ink, paper) >= clear_distance and not (is_near_black(ink) and is_near_black(paper))
}

fn is_near_black(color: colors.Color) -> Bool {
  [color.red(), color.green(), color.blue()].all(channel => channel < least_bright_channel)
}

// This is WCAG 2's, which runs from 1 for equally light colors to 21 for black and white.
fn contrast_ratio(a: colors.Color, b: colors.Color) -> F64 {
  (first, second) = (luminance(a), luminance(b))
  (max(first, second) + 0.05) / (min(first, second) + 0.05)
}

fn luminance(color: colors.Color) -> F64 {
  0.2126 * light(color.red()) + 0.7152 * light(color.green()) + 0.0722 * light(color.blue())
}

fn light(channel: u8) -> F64 { colors.srgb_to_linear(F64(channel) / 255.0) }

// Returns the paper that was named. With none, it's cream if every ink shows on that, or else the
// paper on which the faintest ink shows best.
pub fn Palette.paper(self) -> colors.Color {
  if @named_paper is some(paper) { return paper }
  if @least_distance(cream) >= clear_distance { return cream }
  papers.max_by(paper => @least_distance(paper)) else panic("there are no papers")
}

fn Palette.least_distance(self, paper: colors.Color) -> F64 {
  @inks.map(ink => oklab_distance(ink.value, paper)).min() else panic("there are no inks")
}

// Returns how different two colors look, where black and white are 1 apart.
fn oklab_distance(a: colors.Color, b: colors.Color) -> F64 { (oklab(a) - oklab(b)).length() }

fn oklab(color: colors.Color) -> vectors.Vec3<F64> {
  (lightness, red_green, yellow_blue) = color.to_oklab()
  vectors.vec3(lightness, red_green, yellow_blue)
}

test "no ink can be close to two papers" {
  for i, first in papers {
    for second in papers[..i] { expect oklab_distance(first, second) > 2.0 * clear_distance }
  }
}

expect parse(["gold", "teal"]).paper() == cream
expect parse(["white", "teal"]).paper() == midnight
expect parse(["white", "black"]).paper() == kraft
expect parse(["#fbf6ea", "#161a26", "#7d6245", "#9fb4c4"]).paper() == royal_blue

test "a paper that shows every ink is used as it's named" {
  (ink, paper) = each(
    ("pink", "white"),
    ("#ddd", "white"),
    ("#dedede", "white"),
    ("#eaeaea", "white"),
    ("crimson", "firebrick"),
    ("navy", "black"),
    ("#000040", "black"),
    ("black", "#000040"),
    ("#1a1a1a", "black"),
  )
  var chosen = parse(["teal", ink])
  chosen.name_paper(paper)
  expect chosen.paper() == colors.parse(paper)
}

test "a paper that would hide an ink is refused" {
  (ink, paper) = each(
    ("white", "#fff"),
    ("ivory", "white"),
    ("#ebebeb", "white"),
    ("#040404", "black"),
    ("black", "#131313"),
    ("#191919", "black"),
    ("#140000", "black"),
    ("black", "#001400"),
    ("#000014", "black"),
    ("#00003f", "black"),
  )
  var names: List<Text> = ["teal", "gold", "blue"]
  names.insert(each(0..=3), ink)
  var chosen = parse(names)
  expect chosen.name_paper(paper) fails Problem.hidden(_, _)
}

test "a color that's too vivid for sRGB is clamped, as an ink or as a paper" {
  (vivid, clamped) = each(("color(display-p3 1 0 0)", "#ff0000"), ("oklch(0.9 0.3 140)", "#4bff00"))
  expect parse([vivid, "navy"]).inks[0].value == colors.parse(clamped)

  var chosen = parse(["white", "navy"])
  chosen.name_paper(vivid)
  expect chosen.paper() == colors.parse(clamped)
}

expect parse(["teal", "#e4572e", "rgb(1 2 3)"]).count() == 3
expect parse(["red"]) fails :wrong_count(1)
expect parse(["red", "blue", "gold", "teal", "pink"]) fails :wrong_count(5)
expect parse(["red", "bleu"]) fails :unknown("bleu")
expect parse(["red", "transparent"]) fails :see_through("transparent")
expect parse(["red", "blue", "#f00"]) fails :repeated("red", "#f00")
expect parse(["gold", "red"]).find("#f00") == 1
