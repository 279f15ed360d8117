# Notes

## Open questions
- **Is a scheme a way of trading colors, or a picture?** SPEC.md has the command assign color
  permutations to moves and discard renamings, so a scheme here is such an assignment. With three or
  four colors, one scheme can make several pictures that aren't renamings of each other, depending on
  the color of the first copy. Each scheme gets one swatch, and `--first` draws the others.
- **Do schemes that are alike but for their direction count as one?** Here they don't. Stripes that
  run across and stripes that run down look different behind a bird, and they differ by more than
  color names. So there are more schemes than in the textbooks, which count those as one.
- **Who places the motif?** SPEC.md doesn't say. The command does, so that any polygon works with
  any group. Copies therefore never touch, and can't be made to interlock as Escher's do.

## Rules that must always hold
1. A copy gets the same color whichever sequence of moves reaches it.
2. Every move of the group trades the colors in the same way all over the paper.
3. Every scheme uses all the colors that I asked for, and I can see them all on its swatch.
4. No two schemes differ only by color names.
5. No scheme is missed, and when none exists, the command says so.
6. The swatch shows my motif, undistorted, in the group that I asked for, with no copy missing or
   lying on another.
