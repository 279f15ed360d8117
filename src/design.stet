// Draws the motif and its copies. Swatches and prints both get theirs from here, so that they
// match.
import colors
import markup
import vectors { vec2 }
import ./coloring { Coloring }
import ./fitting
import ./geometry { Spot, Transform }
import ./groups { Pattern }
import ./motif { Motif }
import ./motion { Motion }
import ./palette { Palette }
import ./svg_text { hex, matrix, number }
import ./tiling { Tiling }
import ./trades { Color }

// A line of a copy's own color runs around it, which keeps the thinnest parts of a motif visible.
// Its width is in pixels.
const line_width = 1.0

const svg_default_line_width = 1.0

// Holds all that's drawn alike in every scheme. Lengths are in the swatch's pixels.
pub type Design {
  pub readonly pattern: Pattern,
  pub readonly tiling: Tiling,
  pub readonly corners: List<Spot>,  // These are the first copy's.
  pub readonly palette: Palette,
  pub readonly paper: colors.Color,
}

// What a file's lengths are written in.
pub type Units = pixels | millimeters(per_pixel: F64)

fn Units.per_pixel(self) -> F64 {
  match self {
    :pixels => 1.0
    :millimeters(per_pixel) => per_pixel
  }
}

// With a swatch's four decimal places, a turn would put a large printed motif out by a hundredth of
// a millimeter.
pub fn Units.places(self) -> Size {
  match self {
    :pixels => svg_text.pixel_places
    :millimeters(_) => 7
  }
}

pub fn Design.new(drawn: Motif, pattern: Pattern, palette: Palette) -> Design {
  Design {
    pattern,
    tiling: Tiling(pattern),
    corners: fitting.place(drawn, pattern),
    palette,
    paper: palette.paper(),
  }
}

// The attributes of the polygon that every copy refers to. They aren't joined into an element here,
// since a traced motif's points would then be copied once more for each file.
pub data Polygon { points: Text, line_width: Text?, line_join: Text = "round" }

pub fn Design.polygon(self, units: Units) -> Polygon {
  (scale, places) = (units.per_pixel(), units.places())

  // A swatch leaves out a width that SVG would assume, but a print always gives it.
  is_assumed = units is :pixels and line_width == svg_default_line_width
  Polygon {
    points: svg_text.points(@corners.map(corner => corner.scale(scale)), places),
    line_width: if is_assumed { none } else { number(line_width * scale, places) },
  }
}

pub fn Design.draw_copy(self, colored: Coloring, tile: Motion, units: Units) -> Html {
  move = @tiling.transform(tile)
  scaled = Transform { ..move, shift: move.shift.scale(units.per_pixel()) }
  ink = @ink(color_of_copy(colored, tile))
  """
    <use xlink:href="#motif" transform="{matrix(scaled, units.places())}" fill="{ink}" stroke="{ink}"/>

    """
}

pub fn Design.ink(self, color: Color) -> Text { hex(@palette.inks[color].value) }

// Returns the box around a copy and its line.
pub fn Design.ink_bounds(self, tile: Motion) -> (Spot, Spot) {
  move = @tiling.transform(tile)
  (low, high) = geometry.bounds(@corners.map(corner => move.apply(corner)))
  rim = vec2(line_width, line_width).scale(0.5)
  (low - rim, high + rim)
}

pub fn color_of_copy(colored: Coloring, tile: Motion) -> Color {
  colored.color_at(tile.apply(coloring.anchor)) else panic("every copy has a color")
}
