// Judges a paper that the designer names.
import colors
import ./color_measures { contrast_ratio, oklab_distance }

const clear_contrast = 1.2

const clear_distance = 0.1

// Oklab stretches the darkest colors, so that #000014 is a clear distance from black. So that
// distance only counts if the ink or the paper has this much red, green or blue.
const least_bright_channel = 64

pub fn stands_out(ink: colors.Color, paper: colors.Color) -> Bool {
  claim if result { ink != paper }

  // The measures below would say so too, but the prover can't follow their floats.
  if ink == paper { return false }

  if contrast_ratio(ink, paper) >= clear_contrast { return true }
  oklab_distance(ink, paper) >= clear_distance and not (is_near_black(ink) and is_near_black(paper))
}

fn is_near_black(color: colors.Color) -> Bool {
  [color.red(), color.green(), color.blue()].all(channel => channel < least_bright_channel)
}
