# Colors That Trade Places

Give `trade-places` a polygon, one of the seventeen wallpaper groups and two to four colors. It finds
every scheme in which each turn, slide or reflection of that group trades the colors consistently,
and saves an SVG swatch of each, with a key that shows what the basic moves do.

    stet build -o tmp/trade-places
    tmp/trade-places motifs/bird.txt p6 crimson goldenrod teal -o tmp/swatches

That prints:

    p6 has 2 schemes with 3 colors.

    p6-3-colors-01.svg
      sixth turn: goldenrod <-> teal
      lower third turn: crimson -> goldenrod -> teal -> crimson

    p6-3-colors-02.svg
      sixth turn: crimson -> goldenrod -> teal -> crimson
      lower third turn: crimson -> teal -> goldenrod -> crimson

With `p4` in place of `p6`, it prints `No scheme exists for p4 with 3 colors.`

- **The motif** is a text file of `x,y` corners, as in an SVG polygon, with y running down the page.
  A `#` begins a comment. Its size and position don't matter. A symmetric motif, such as a heart, can
  give the pattern more mirrors or slides than the group has, and those may not trade the colors
  consistently.
- **The groups** are p1, p2, pm, pg, cm, pmm, pmg, pgg, cmm, p4, p4m, p4g, p3, p3m1, p31m, p6 and p6m.
- **The colors** are written as in CSS, such as `teal` or `'#e4572e'`.
- **`--first COLOR`** gives another of your colors to the first copy, whose tile has a corner at the
  middle of the swatch. The moves trade the colors as before, but the picture can look quite
  different. The file names stay the same, so use another folder to keep both.

It exits with 0 even if no scheme exists, with 2 for wrong input, and with 3 if it can't save. If
standard output can't be written, it exits with 101, except that a pipe whose reader has gone ends it
quietly, which a shell shows as 141. The swatches are saved by then.

## How sure it is

Proved of the search:
- Every scheme gives each basic move a permutation of the colors, obeys the group's listed rules,
  and has a sequence of moves from the first color to each of the others.
- No two schemes differ only by color names.
- Every such assignment is found, under some names. So when the search finds none, there is none.

Checked on every run, before a swatch is drawn:
- In one full repeat of the pattern, each basic move and its inverse trade every copy's color as the
  scheme says. If they didn't, the command would stop rather than draw it.

Proved of every coloring that passes that check, on the endless plane:
- It has the scheme and the first color that it was given. Each basic move trades every copy's color
  as that scheme says, and the move's inverse brings both the copy and its color back.
- A copy gets the same color whichever sequence of moves and inverses reaches it.
- With a scheme from the search, every color appears somewhere, whichever the first copy has.
- Two different schemes from the search never give colorings that differ only by color names, when
  they're compared copy for copy. With a symmetric motif, one can still be another slid sideways.

Proved of the colors, given a library that reads CSS colors correctly:
- Those that are accepted are the ones that you listed, in order, opaque and all different, if only
  slightly. That a good list is accepted is only tested.
- Looking one up for `--first` finds it just if you listed it, under any spelling.

Proved of saving:
- Each swatch is saved only after a check that its path doesn't lead to your motif's file.

The proofs take the group's moves and rules as listed. They don't cover the drawing, or that each
scheme is passed on to be colored, saved and printed.

Only tested, for every group:
- The listed moves and rules are those of the named group, and each move's name fits just one of
  the moves from the first tile to its neighbors. The schemes fall into the textbooks' 46 two-color,
  23 three-color and 96 four-color kinds, and all of them pass the check above.
- For every number of colors and every first color, the command prints the search's schemes. Read
  back from its SVG, each saved swatch and its key trade the colors as printed under its file name.
- Each swatch shows all its colors, and is no renaming of another. Each sketch in its key shows the
  first copy and the moved one.
- The tiles cover the swatch once, at sampled spots, and each has one copy. On chosen and generated
  polygons, that copy is your motif, undistorted and inside its tile.

That every color stands out from the paper is tested on chosen and generated colors. Reading the
motif is tested on generated numbers, comments and line endings. The refusals and what happens when
a save fails are tested on examples. The tests read the SVG's text, and don't render it.
