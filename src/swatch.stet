// Draws a coloring as an SVG picture.
import colors
import markup
import ./coloring { Coloring }
import ./fitting
import ./groups { Pattern }
import ./motif { Motif }
import ./motion { Motion }
import ./palette { Palette }
import ./paper { Paper, Spot, side }

// Holds what all the swatches of one run have in common.
pub type Design {
  sheet: Paper,
  tiles: List<Motion>,
  motif_points: Text,
  inks: Palette,
  background: colors.Color,
}

pub fn Design.new(drawn: Motif, pattern: Pattern, inks: Palette) -> Design {
  sheet = Paper(pattern)
  Design {
    sheet,
    tiles: sheet.visible_tiles(pattern),
    motif_points: points_text(fitting.place(drawn, pattern)),
    inks,
    background: inks.background(),
  }
}

pub fn Design.draw(self, colored: Coloring, title: Str) -> Text {
  copies = @tiles.map(tile => @draw_copy(colored, tile))
  (size, half) = (number(side), number(side / 2.0))
  picture: Html = """
    <svg xmlns="http://www.w3.org/2000/svg" xmlns:xlink="http://www.w3.org/1999/xlink" width="{size}" height="{size}" viewBox="0 0 {size} {size}">
    <title>{title}</title>
    <defs>
    <polygon id="motif" points="{@motif_points}" stroke-linejoin="round"/>
    <clipPath id="edge"><rect x="-{half}" y="-{half}" width="{size}" height="{size}"/></clipPath>
    </defs>
    <rect width="100%" height="100%" fill="{hex(@background)}"/>
    <g id="swatch" transform="translate({half} {half})" clip-path="url(#edge)">
    {copies}</g>
    </svg>

    """
  picture.xml()
}

// The stroke keeps the thinnest parts of a motif visible.
fn Design.draw_copy(self, colored: Coloring, tile: Motion) -> Html {
  color = colored.color_at(tile.apply(coloring.anchor)) else panic("every copy has a color")
  ink = hex(@inks.inks[color].value)
  """
    <use xlink:href="#motif" transform="{matrix(@sheet.transform(tile))}" fill="{ink}" stroke="{ink}"/>

    """
}

fn matrix(transform: paper.Transform) -> Text {
  "matrix({points_text([transform.x_axis, transform.y_axis, transform.shift])})"
}

fn points_text(spots: [Spot]) -> Text {
  spots.map(spot => "{number(spot.x)},{number(spot.y)}").join(" ")
}

fn number(value: F64) -> Text { value.round_to(4).to_fixed(4).without_trailing_zeros() }

// Older drawing programs can't read the eight-digit form that a color prints as.
fn hex(color: colors.Color) -> Text { "#{Int(color.rgba >> 8).hex(6)}" }
