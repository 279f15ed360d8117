# Colors That Trade Places

Give `trade-places` a polygon, one of the seventeen wallpaper groups and two to four colors. It finds
every scheme in which each turn, slide or reflection of the pattern trades the colors consistently,
and saves an SVG swatch of each, with a key that shows what the basic moves do.

    stet build -o tmp/trade-places
    tmp/trade-places motifs/bird.txt p6 crimson goldenrod teal -o tmp/swatches

That prints:

    p6 has 2 schemes with 3 colors.

    p6-3-colors-01.svg
      sixth turn: goldenrod <-> teal
      lower third turn: crimson -> goldenrod -> teal -> crimson

    p6-3-colors-02.svg
      sixth turn: crimson -> goldenrod -> teal -> crimson
      lower third turn: crimson -> teal -> goldenrod -> crimson

With `p4` in place of `p6`, it prints `No scheme exists for p4 with 3 colors.`

- **The motif** is a text file of `x,y` corners, as in an SVG polygon, with y running down the page.
  A `#` begins a comment. Its size and position don't matter.
- **The groups** are p1, p2, pm, pg, cm, pmm, pmg, pgg, cmm, p4, p4m, p4g, p3, p3m1, p31m, p6 and p6m.
- **The colors** are written as in CSS, such as `teal` or `'#e4572e'`.
- **`--first COLOR`** gives another of your colors to the first copy, which is at the middle of the
  swatch. The moves trade the colors as before, but the picture can look quite different.

It exits with 0 even if no scheme exists, with 2 for wrong input, and with 3 if it can't save.

## How sure it is

Proved:
- Every scheme gives each basic move a permutation of the colors, obeys the group's listed rules,
  and has a sequence of moves from the first color to each of the others.
- No two schemes differ only by color names.
- Every such assignment is found, under some names. So when the search finds none, there is none.

Checked on every run, before a swatch is drawn:
- In one full repeat of the pattern, each basic move and its inverse trade every copy's color as the
  scheme says. It's proved from this check that they do so on the endless plane, and so that a copy
  gets the same color whichever sequence of moves reaches it.

Only tested, for every group and number of colors:
- The listed moves and rules are those of the named group. The schemes fall into the textbooks' 46
  two-color, 23 three-color and 96 four-color kinds, and all of them pass the check above.
- The drawing. Read back from its SVG, each swatch trades its colors consistently, shows them all
  and is no renaming of another. Its tiles cover it once, and the motif fits inside a tile.

Reading the motif and the colors, the key and the printed list are tested on examples.
