# Notes

## Open questions
- **Should the command's own paper meet the rule for `--paper`?** It's picked by Oklab alone, as the
  owner asked. So `white '#8e8b84' '#2f3fb0' '#000014'` gets `#161a26`, which would be refused by
  name, and on which the last color is faint. It takes a color near black, and others that spoil the
  four lighter papers. The alternative is to pick by the new rule, which would change those swatches.
- **Is "access is denied" good enough for `-o a/../b/c` with no `a`?** `a/../b` says that the folder
  can't be found. To say so of a longer path, the command would have to look above its folder, and the
  owner allows it no more access. So README.md explains the message.

## Rules that must always hold
1. A copy gets the same color whichever sequence of moves reaches it.
2. Every move of the group trades the colors in the same way all over the paper.
3. Every scheme uses all the colors that I asked for, and I can see them all on its swatch, and on
   any paper that I named.
4. No two schemes differ only by color names. No swatch is another one from the same run, slid
   sideways or with its colors renamed, even if my motif is symmetric.
5. No scheme is missed, and when none exists, the command says so.
6. Every copy is my motif, undistorted, and none is missing or lies on another.
7. A swatch and its key show the scheme that's printed under its file name, and a move's name says
   what the move does and where.
8. The paper has the group that I asked for and no more, but for the two things that README.md says
   can't be helped.
9. Repeats laid edge to edge, across and down, make the endless paper without a seam: every copy is
   whole, and has the color that its scheme gives it.
10. No narrower or shorter repeat would do that.
11. What I print is the swatch that I chose, with all my colors, at the size that the command says.
12. Every file that a run saves has exactly the paper that I named.
13. Choosing a paper never moves or recolors a copy.
14. A run that saves a repeat never leaves that scheme's older sheet unmentioned, and never removes it.

## Other rules
- A scheme is a way of trading colors. It gets one swatch, and `--first` draws its other pictures
  under the same names.
- Schemes that differ only in direction count separately, so there are more than in the textbooks.
- The command places the motif, so copies never touch or interlock.
- The motif is made as large as its tile allows, with a small margin. It stays upright in the groups
  with square tiles (p1 to cmm, and p4). In the others it's turned, in steps of 5°, to fit best.
  A symmetric motif is set askew from there. It has to keep the margin and two thirds of its length,
  and may lean by 20° at most.
- The line that says that a motif is set askew comes just under the count of schemes. It's left out
  when no scheme exists.
- A motif that's so thin that it looks like a line counts as symmetric.
- A motif that only looks symmetric isn't set askew, so two of its papers can look alike. Examples are
  a heart that's 2% lopsided, the traced Z in README.md, and an outline that crosses itself and hides
  its lopsided lines.
- Turns are clockwise. Words such as "left" and "lower" place a mirror or a turn's center on the
  first copy's tile.
- A motif needs three points that aren't on one line, and an outline that encloses something. The
  outline may cross itself. It's filled wherever it winds around a spot, in either direction.
- Numbers are paired as in SVG, however they're separated. So `1,200` is two numbers.
- A minus sign can stand in for a comma, as in `4-1`. A second decimal point can't, since `4.5.3` may
  be a slip for `4.5,3`.
- Colors have to be opaque and different from each other, however they're spelled. They may be
  close to each other, for tone on tone, but each must still stand out from the paper.
- A color or a paper that's too vivid for sRGB is accepted without a word, and its red, green and blue
  are each clamped to sRGB's range. So `color(display-p3 1 0 0)` is `#ff0000`, for every rule here.
- Without `--paper`, the paper is cream. If one of the colors is less than 0.1 from cream in Oklab,
  it's whichever of five papers is farthest from the nearest color.
- A named paper is refused if it isn't an opaque color, or if one of the colors doesn't stand out from
  it, even when no scheme exists. It's never adjusted, or swapped for another.
- The key's lettering and lines are dark on a paper whose Oklab lightness is over 0.6, and light on
  any other.
- A swatch is 960 pixels square, above its key. It's a sample, and its edges needn't join up.
- The folder is made if it's missing, unless there's no scheme to save. A swatch replaces a file of
  the same name, which depends only on the group, the number of colors and the scheme's number. If
  that file is the motif, the save fails instead.
- The list is printed once every swatch is saved. If a save fails, the earlier swatches stay.
- `--print` saves a repeat, and then any sheet, by the same rules. A refused request saves nothing,
  not even the folder.
- Any file or link with the name of the scheme's sheet counts as an older sheet, but a folder doesn't.
- `--size` is measured between the motif's corners. The thin line around each copy stays, and is
  scaled with the rest, so the ink is about 1% or 2% longer.
- A length is written with digits and at most one decimal point, so `1e2`, `+40` and `40mm` are
  malformed. A sheet's two lengths have a small `x` between them.
- A scheme's number is written with digits, as in `2` or `02`. Anything else, or 0, is refused even
  when no scheme exists.
- A roller takes the nearest whole number of repeats, a half upward and at least 1. The whole pattern
  is rescaled to fit, on the sheet too, even if the motif's length leaves its range.
- A sheet is refused unless it holds a whole copy of every color, at the final scale. A copy is whole
  if the sheet's edges cut none of its ink, which includes the line around it.
- The list rounds lengths to one decimal, a half upward.
