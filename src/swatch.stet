// Draws a coloring as an SVG picture.
part key

import colors
import markup
import vectors { vec2 }
import ./coloring { Coloring }
import ./fitting
import ./groups { Pattern }
import ./motif { Motif }
import ./motion { Motion }
import ./palette { Palette }
import ./svg_text { hex, matrix, number }
import ./tiling { Tiling, side }
import ./trades { Color }

// Holds what all the swatches of one run have in common.
pub type Design {
  pattern: Pattern,
  tiling: Tiling,
  tiles: List<Motion>,
  motif_points: Text,
  palette: Palette,
  paper: colors.Color,
}

pub fn Design.new(drawn: Motif, pattern: Pattern, palette: Palette) -> Design {
  tiling = Tiling(pattern)
  Design {
    pattern,
    tiling,
    tiles: tiling.visible_tiles(pattern),
    motif_points: svg_text.points(fitting.place(drawn, pattern)),
    palette,
    paper: palette.paper(),
  }
}

pub fn Design.draw(self, colored: Coloring, title: Str) -> Text {
  copies = @tiles.map(tile => @draw_copy(colored, tile))
  (size, half, height) = (number(side), number(side / 2.0), number(side + key_height))
  picture: Html = """
    <svg xmlns="http://www.w3.org/2000/svg" xmlns:xlink="http://www.w3.org/1999/xlink" width="{size}" height="{height}" viewBox="0 0 {size} {height}">
    <title>{title}</title>
    <defs>
    <polygon id="motif" points="{@motif_points}" stroke-linejoin="round"/>
    <clipPath id="edge"><rect x="-{half}" y="-{half}" width="{size}" height="{size}"/></clipPath>
    </defs>
    <rect width="100%" height="100%" fill="{hex(@paper)}"/>
    <g id="swatch" transform="translate({half} {half})" clip-path="url(#edge)">
    {copies}</g>
    {@draw_key(colored, title)}</svg>

    """
  picture.xml()
}

// The stroke keeps the thinnest parts of a motif visible.
fn Design.draw_copy(self, colored: Coloring, tile: Motion) -> Html {
  color = colored.color_at(tile.apply(coloring.anchor)) else panic("every copy has a color")
  """
    <use xlink:href="#motif" transform="{matrix(@tiling.transform(tile))}" fill="{@ink(color)}" stroke="{@ink(color)}"/>

    """
}

fn Design.ink(self, color: Color) -> Text { hex(@palette.inks[color].value) }
