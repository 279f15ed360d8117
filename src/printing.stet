// Draws a coloring's endless pattern at its real size, from the middle of its swatch.
import markup
import vectors { vec2 }
import ./coloring { Coloring }
import ./design { Design, Units, color_of_copy }
import ./geometry { Spot }
import ./hull
import ./motion { Motion }
import ./svg_text { hex, number }
import ./tiling { tile_side }
import ./trades { Color }

// A computed length that's within this share of a limit is taken to be exactly on it.
const float_error = 1e-12

// The fields are in the swatch's pixels. The public functions take and return millimeters.
pub type Layout {
  design: Design,
  colored: Coloring,
  length: F64,  // This is between the motif's two farthest corners.
  repeat: Spot,
  millimeters_per_pixel: F64,
}

pub fn Layout.new(take design: Design, colored: Coloring, motif_length: F64) -> Layout {
  length = hull.diameter(design.corners)
  (right, down) = (design.pattern.grid.right, design.pattern.grid.down)
  width = design.tiling.spot(right).x * F64(colored.strides_to_repeat(right))
  height = design.tiling.spot(down).y * F64(colored.strides_to_repeat(down))
  Layout {
    design,
    colored,
    length,
    repeat: vec2(width, height),
    millimeters_per_pixel: motif_length / length,
  }
}

pub fn Layout.motif_length(self) -> F64 { @length * @millimeters_per_pixel }

pub fn Layout.repeat_size(self) -> Spot { @repeat.scale(@millimeters_per_pixel) }

// Every tile has one copy. The moves lead from any color to any other, so their shares are equal.
pub fn Layout.copies_of_each_color(self) -> Int {
  tiles = @repeat.x * @repeat.y / tile_side.powi(2)
  (tiles.round().to_int() else panic("a repeat is finite")) / @design.palette.count()
}

pub fn Layout.repeats_around(self, circumference: F64) -> Int {
  max(round_half_up(circumference / @repeat_size().y), 1)
}

pub fn Layout.fit_roller(edit self, circumference: F64) {
  @millimeters_per_pixel = circumference / F64(@repeats_around(circumference)) / @repeat.y
}

// Whether a sheet of this size has a copy of each color that its edges don't cut.
pub fn Layout.holds_every_color(self, size: Spot) -> Bool {
  limit = size.scale((1.0 + float_error) / @millimeters_per_pixel)

  // Copies face at most twelve ways, and a motif with many corners is measured once for each.
  var boxes = Map<Motion, (Spot, Spot)>(), whole = Set<Color>()
  for tile in @tiles_on(size) {
    facing = Motion { ..tile, shift: motion.point(0, 0) }
    (low, high) = boxes.get_or_insert_by(facing, () => @design.ink_bounds(facing))
    shift = @design.tiling.spot(tile.shift)
    (from, to) = (low + shift, high + shift)
    if from.x >= 0.0 and from.y >= 0.0 and to.x <= limit.x and to.y <= limit.y {
      whole.add(color_of_copy(@colored, tile))
    }
  }

  whole.size == @design.palette.count()
}

// Draws a rectangle of this size, whose top left corner is the swatch's middle.
pub fn Layout.draw(self, size: Spot, title: Str) -> Text {
  units = Units.millimeters(@millimeters_per_pixel)
  (width, height) = (number(size.x, units.places()), number(size.y, units.places()))
  polygon = @design.polygon(units)
  copies = @tiles_on(size).map(tile => @design.draw_copy(@colored, tile, units))
  picture: Html = """
    <svg xmlns="http://www.w3.org/2000/svg" xmlns:xlink="http://www.w3.org/1999/xlink" width="{width}mm" height="{height}mm" viewBox="0 0 {width} {height}">
    <title>{title}</title>
    <defs>
    <polygon id="motif" points="{polygon.points}" stroke-width="{polygon.line_width}" stroke-linejoin="{polygon.line_join}"/>
    <clipPath id="edge"><rect width="{width}" height="{height}"/></clipPath>
    </defs>
    <rect width="{width}" height="{height}" fill="{hex(@design.paper)}"/>
    <g clip-path="url(#edge)">
    {copies}</g>
    </svg>

    """
  picture.xml()
}

fn Layout.tiles_on(self, size: Spot) -> List<Motion> {
  @design.tiling.tiles_between(
    @design.pattern,
    vec2(0.0, 0.0),
    size.scale(1.0 / @millimeters_per_pixel),
  )
}

// A number that should be exactly on a half may be computed a hair short of it, and still goes up.
pub fn round_half_up(value: F64) -> Int {
  (value * (1.0 + float_error)).round().to_int() else panic("a print's lengths are finite")
}
