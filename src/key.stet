// Draws the key below a swatch, which has a panel for each basic move.
part of swatch

import ./geometry

const key_height = 210.0
const key_margin = 24
const panel_width = 232

// A panel's sketch fits in a square with this side.
const sketch_side = 112.0

fn Design.draw_key(self, colored: Coloring, title: Str) -> Html {
  panels = List.filled_by(@pattern.moves.size, index => @draw_panel(colored, index))
  """
    <g id="key" transform="translate({key_margin} {number(side)})" font-family="sans-serif" fill="{@pen()}">
    <path d="M-{key_margin} 0.5h{number(side)}" stroke="{@pen()}"/>
    <text y="36" font-size="20" font-weight="bold">{title}</text>
    {panels}</g>

    """
}

fn Design.draw_panel(self, colored: Coloring, index: Size) -> Html {
  move = @pattern.moves[index]
  rows = List.filled_by(@palette.count(), color => @draw_trade(color, colored.scheme[index][color]))
  """
    <g transform="translate({index * panel_width} 68)">
    <text font-size="15">{move.name}</text>
    {rows}{@draw_sketch(colored, move.motion)}</g>

    """
}

// Draws the first tile, and with a dashed edge, the tile that the move takes it to.
fn Design.draw_sketch(self, colored: Coloring, move: Motion) -> Html {
  first = @tiling.outline(@pattern.tile)
  second = @tiling.outline(@pattern.tile.map(corner => move.apply(corner)))
  (low, high) = geometry.bounds(first + second)
  scale = sketch_side / (high - low).max_abs_component()
  shift = vec2(84.0, 14.0 + sketch_side / 2.0) - vec2(low.x, (low.y + high.y) / 2.0).scale(scale)
  """
    <g transform="translate({svg_text.points([shift])}) scale({number(scale)})">
    <polygon points="{svg_text.points(first)}" fill="none" stroke="{@pen()}" stroke-width="1.5" stroke-linejoin="round"/>
    <polygon points="{svg_text.points(second)}" fill="none" stroke="{@pen()}" stroke-dasharray="4"/>
    {@draw_copy(colored, motion.stay)}{@draw_copy(colored, move)}</g>

    """
}

// Draws an arrow between two dots, in the row of the first dot's color.
fn Design.draw_trade(self, from: Color, to: Color) -> Html {
  y = 70 + 26 * from - 13 * (@palette.count() - 1)
  """
    <circle cx="9" cy="{y}" r="9" fill="{@ink(from)}"/><path d="M24 {y}h20m-5-4l5 4l-5 4" fill="none" stroke="{@pen()}"/><circle cx="59" cy="{y}" r="9" fill="{@ink(to)}"/>

    """
}

// Returns the color for lettering and lines.
fn Design.pen(self) -> Str {
  if @paper.to_oklab().0 > 0.6 { "#2b2b33" } else { "#f4f1ea" }
}
