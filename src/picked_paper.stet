// Picks a paper when the designer names none. This goes by Oklab alone, so it may pick one that
// named_paper.stet would refuse.
import colors
import ./color_measures { oklab_distance }

const cream = colors.rgb(0xfb, 0xf6, 0xea)
const midnight = colors.rgb(0x16, 0x1a, 0x26)
const kraft = colors.rgb(0x7d, 0x62, 0x45)
const mist = colors.rgb(0x9f, 0xb4, 0xc4)
const royal_blue = colors.rgb(0x2f, 0x3f, 0xb0)

// No ink can be close to two of these, and there's one more of them than there can be inks. So one
// of them is always far enough from every ink.
const papers = [cream, midnight, kraft, mist, royal_blue]

const far_enough = 0.1

// Returns cream if that's far enough from every ink, or else the paper that's farthest from its
// nearest ink.
pub fn pick(inks: [colors.Color]) -> colors.Color {
  if distance_to_nearest(inks, cream) >= far_enough { return cream }
  papers.max_by(paper => distance_to_nearest(inks, paper)) else panic("there are no papers")
}

fn distance_to_nearest(inks: [colors.Color], paper: colors.Color) -> F64 {
  inks.map(ink => oklab_distance(ink, paper)).min() else panic("there are no inks")
}
