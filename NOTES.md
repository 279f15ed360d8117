# Notes

## Rules that must always hold
1. A copy gets the same color whichever sequence of moves reaches it, and every move of the group
   trades the colors in the same way all over the pattern.
2. Every scheme uses all the colors that I asked for, and I can see them all on its swatch, and on
   any paper that I named.
3. No two schemes differ only by color names. No swatch is another one from the same run, slid
   sideways or with its colors renamed, even if my motif is symmetric.
4. No scheme is missed, and when none exists, the command says so.
5. Every copy is my motif, undistorted, and none is missing or lies on another.
6. A swatch and its key show the scheme that's printed under its file name, and a move's name says
   what the move does and where.
7. The pattern has the group that I asked for and no more, but for the two things that README.md says
   can't be helped.
8. Repeats laid edge to edge, across and down, make the endless pattern without a seam: every copy is
   whole, and has the color that its scheme gives it. No narrower or shorter repeat would do that.
9. What I print is the swatch that I chose, with all my colors, at the size that the command says.
10. Every file that a run saves has exactly the paper that I named, and choosing a paper never moves
    or recolors a copy.
11. A run that saves a repeat never leaves that scheme's older sheet unmentioned, and never removes it.

## Other rules

### The motif
- A motif needs three points that aren't on one line. Its outline may cross itself, and is filled
  wherever it winds around a spot, in either direction.
- Numbers are paired as in SVG, however they're separated, so `1,200` is two numbers. A minus sign can
  stand in for a comma, as in `4-1`. A second decimal point can't, since `4.5.3` may be a slip for
  `4.5,3`.
- The motif is made as large as its tile allows, with a small margin, so copies never touch or
  interlock. It stays upright in the groups with square tiles (p1 to cmm, and p4). In the others it's
  turned, in steps of 5°, to fit best. A symmetric motif is set askew from there, and has to keep the
  margin and two thirds of its length, and lean by 20° at most.
- A motif that's so thin that it looks like a line counts as symmetric.

### Colors and paper
- A color or a paper that's too vivid for sRGB is accepted without a word, and its red, green and blue
  are each clamped to sRGB's range. So `color(display-p3 1 0 0)` is `#ff0000`, for every rule.
- Without `--paper`, the paper is cream. If one of the colors is less than 0.1 from cream in Oklab,
  it's whichever of five papers is farthest from the nearest color.
- The key's lettering and lines are dark on a paper whose Oklab lightness is over 0.6, and light on
  any other.

### Swatches and the list
- Schemes that differ only in direction count separately, so there are more than in the textbooks.
- Turns are clockwise. Words such as "left" and "lower" place a mirror or a turn's center on the
  first copy's tile.
- A swatch is 960 pixels square, above its key. It's a sample, and its edges needn't join up.
- The line that says that a motif is set askew comes just under the count of schemes.
- When no scheme exists, the command says only that, and makes no folder. It still refuses a wrong
  motif, color or paper, and a malformed request to print.

### Printing
- A scheme's number is written with digits, as in `2` or `02`, and isn't 0. A length is written with
  digits and at most one decimal point, so `1e2`, `+40` and `40mm` are malformed. A sheet's two
  lengths have a small `x` between them.
- A half is rounded upward, both in a roller's number of repeats and in the list's lengths, which
  have one decimal.
- A roller takes at least one repeat. It rescales the sheet too, and may take the motif's length out
  of the range of `--size`.
- The line around each copy is scaled with the rest. A sheet holds a copy whole if, at the final
  scale, its edges cut neither the copy nor that line.

### Saving
- A file's name depends only on the group, the number of colors, the scheme's number and whether it's
  a swatch, a repeat or a sheet. If the file of that name is the motif, the save fails.
- Swatches are saved in order, and a repeat before its sheet. If a save fails, the earlier files stay,
  and no list is printed.
- Any file or link with the name of the scheme's sheet counts as an older sheet, but a folder doesn't.
