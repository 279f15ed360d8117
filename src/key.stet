// Draws the key below a swatch, which has a panel for each basic move.
part of swatch

const key_height = 210.0
const key_margin = 24
const panel_width = 232

// A panel's sketch fits in a square with this side.
const sketch_side = 112.0

fn Template.draw_key(self, colored: Coloring, title: Str) -> Html {
  panels = List.filled_by(@design.pattern.moves.size, index => @draw_panel(colored, index))
  """
    <g id="key" transform="translate({key_margin} {number(side)})" font-family="sans-serif" fill="{@pen()}">
    <path d="M-{key_margin} 0.5h{number(side)}" stroke="{@pen()}"/>
    <text y="36" font-size="20" font-weight="bold">{title}</text>
    {panels}</g>

    """
}

fn Template.draw_panel(self, colored: Coloring, index: Size) -> Html {
  move = @design.pattern.moves[index]
  rows = List.filled_by(
    @design.palette.count(),
    color => @draw_trade(color, colored.scheme[index][color]),
  )
  """
    <g transform="translate({index * panel_width} 68)">
    <text font-size="15">{move.name}</text>
    {rows}{@draw_sketch(colored, move.motion)}</g>

    """
}

// Draws the first tile, and with a dashed edge, the tile that the move takes it to.
fn Template.draw_sketch(self, colored: Coloring, move: Motion) -> Html {
  first = @design.tiling.outline(@design.pattern.tile)
  second = @design.tiling.outline(@design.pattern.tile.map(corner => move.apply(corner)))
  (low, high) = geometry.bounds(first + second)
  scale = sketch_side / (high - low).max_abs_component()
  shift = vec2(84.0, 14.0 + sketch_side / 2.0) - vec2(low.x, (low.y + high.y) / 2.0).scale(scale)
  copies: List<Html> = [
    @design.draw_copy(colored, motion.stay, :pixels),
    @design.draw_copy(colored, move, :pixels),
  ]
  """
    <g transform="translate({svg_text.points([shift])}) scale({number(scale)})">
    <polygon points="{svg_text.points(first)}" fill="none" stroke="{@pen()}" stroke-width="1.5" stroke-linejoin="round"/>
    <polygon points="{svg_text.points(second)}" fill="none" stroke="{@pen()}" stroke-dasharray="4"/>
    {copies}</g>

    """
}

// Draws an arrow between two dots, in the row of the first dot's color.
fn Template.draw_trade(self, from: Color, to: Color) -> Html {
  y = 70 + 26 * from - 13 * (@design.palette.count() - 1)
  """
    <circle cx="9" cy="{y}" r="9" fill="{@design.ink(from)}"/><path d="M24 {y}h20m-5-4l5 4l-5 4" fill="none" stroke="{@pen()}"/><circle cx="59" cy="{y}" r="9" fill="{@design.ink(to)}"/>

    """
}

// Returns the color for lettering and lines.
fn Template.pen(self) -> Str {
  if @design.paper.to_oklab().0 > 0.6 { "#2b2b33" } else { "#f4f1ea" }
}
