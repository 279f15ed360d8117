// Draws a coloring as an SVG picture.
part key

import markup
import vectors { vec2 }
import ./coloring { Coloring }
import ./design { Design, Polygon }
import ./geometry
import ./motion { Motion }
import ./svg_text { hex, number }
import ./tiling { side }
import ./trades { Color }

// Holds what all the swatches of one run have in common, so that it's worked out only once.
pub type Template { design: Design, tiles: List<Motion>, polygon: Polygon }

pub fn Template.new(take design: Design) -> Template {
  tiles = design.tiling.visible_tiles(design.pattern)
  polygon = design.polygon(:pixels)
  Template { design, tiles, polygon }
}

pub fn Template.draw(self, colored: Coloring, title: Str) -> Text {
  copies = @tiles.map(tile => @design.draw_copy(colored, tile, :pixels))
  (size, half, height) = (number(side), number(side / 2.0), number(side + key_height))
  picture: Html = """
    <svg xmlns="http://www.w3.org/2000/svg" xmlns:xlink="http://www.w3.org/1999/xlink" width="{size}" height="{height}" viewBox="0 0 {size} {height}">
    <title>{title}</title>
    <defs>
    <polygon id="motif" points="{@polygon.points}" stroke-width="{@polygon.line_width}" stroke-linejoin="{@polygon.line_join}"/>
    <clipPath id="edge"><rect x="-{half}" y="-{half}" width="{size}" height="{size}"/></clipPath>
    </defs>
    <rect width="100%" height="100%" fill="{hex(@design.paper)}"/>
    <g id="swatch" transform="translate({half} {half})" clip-path="url(#edge)">
    {copies}</g>
    {@draw_key(colored, title)}</svg>

    """
  picture.xml()
}
