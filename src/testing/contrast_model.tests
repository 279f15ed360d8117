// This is a model of how well a color shows on a paper. It's kept apart from color_measures.stet
// and named_paper.stet, so that one slip can't change both them and their tests.
import colors
import vectors { vec3 }

// Returns how different two colors look, where black and white are 1 apart.
pub fn oklab_distance(a: Str, b: Str) -> F64 {
  first = (colors.parse(a) else panic("{a} isn't a color")).to_oklab()
  second = (colors.parse(b) else panic("{b} isn't a color")).to_oklab()
  vec3(first.0 - second.0, first.1 - second.1, first.2 - second.2).length()
}

pub fn channels_of(name: Str) -> List<Int> {
  color = colors.parse(name) else panic("{name} isn't a color")
  [color.red(), color.green(), color.blue()]
}

// This follows the text of WCAG 2.0.
fn contrast_ratio(a: Str, b: Str) -> F64 {
  lights = [a, b].map(name => {
    linear = channels_of(name).map(channel => {
      share = F64(channel) / 255.0
      if share <= 0.03928 { share / 12.92 } else { ((share + 0.055) / 1.055).pow(2.4) }
    })

    0.2126 * linear[0] + 0.7152 * linear[1] + 0.0722 * linear[2]
  })

  (max(lights[0], lights[1]) + 0.05) / (min(lights[0], lights[1]) + 0.05)
}

expect (contrast_ratio("black", "white") - 21.0).abs() < 1e-9
expect contrast_ratio("white", "#f3e2c7").to_fixed(2) == "1.27"

// This is the designer's rule for a paper that she names.
pub fn is_easy_to_see(ink: Str, paper_name: Str) -> Bool {
  if contrast_ratio(ink, paper_name) >= 1.2 { return true }
  oklab_distance(ink, paper_name) >= 0.1
    and (channels_of(ink) + channels_of(paper_name)).any(channel => channel >= 64)
}
