// Writes the values of SVG attributes.
import colors
import ./geometry { Spot, Transform }

// A length in pixels is written with this many decimal places.
pub const pixel_places = 4

pub fn number(value: F64, places: Size = pixel_places) -> Text {
  value.round_to(places).to_fixed(places).without_trailing_zeros()
}

pub fn points(spots: [Spot], places: Size = pixel_places) -> Text {
  spots.map(spot => "{number(spot.x, places)},{number(spot.y, places)}").join(" ")
}

pub fn matrix(transform: Transform, places: Size = pixel_places) -> Text {
  "matrix({points([transform.x_axis, transform.y_axis, transform.shift], places)})"
}

// Older drawing programs can't read the eight-digit form that a color prints as.
pub fn hex(color: colors.Color) -> Text { "#{Int(color.rgba >> 8).hex(6)}" }

expect number(-0.00001) == "0" and number(-12.5) == "-12.5" and number(100.0) == "100"
expect hex(colors.rgb(0, 6, 94)) == "#00065e"
