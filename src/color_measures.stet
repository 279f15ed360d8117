// Measures how different two colors are.
import colors
import vectors

// Returns how different two colors look, where black and white are 1 apart.
pub fn oklab_distance(a: colors.Color, b: colors.Color) -> F64 { (oklab(a) - oklab(b)).length() }

fn oklab(color: colors.Color) -> vectors.Vec3<F64> {
  (lightness, red_green, yellow_blue) = color.to_oklab()
  vectors.vec3(lightness, red_green, yellow_blue)
}

// This is WCAG 2's, which runs from 1 for equally light colors to 21 for black and white.
pub fn contrast_ratio(a: colors.Color, b: colors.Color) -> F64 {
  (first, second) = (luminance(a), luminance(b))
  (max(first, second) + 0.05) / (min(first, second) + 0.05)
}

fn luminance(color: colors.Color) -> F64 {
  0.2126 * light(color.red()) + 0.7152 * light(color.green()) + 0.0722 * light(color.blue())
}

fn light(channel: u8) -> F64 { colors.srgb_to_linear(F64(channel) / 255.0) }
