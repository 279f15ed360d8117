# Colors That Trade Places

Give `trade-places` a polygon, one of the seventeen wallpaper groups and two to four colors. It finds
every scheme in which each turn, slide or reflection of that group trades the colors consistently,
and saves an SVG swatch of each, with a key that shows what the basic moves do. Once you've chosen
one, it saves that scheme at its real size for the printer.

    stet build -o tmp/trade-places
    tmp/trade-places motifs/bird.txt p6 crimson goldenrod teal -o tmp/swatches

That prints:

    p6 has 2 schemes with 3 colors.

    p6-3-colors-01.svg
      sixth turn: goldenrod <-> teal
      lower third turn: crimson -> goldenrod -> teal -> crimson

    p6-3-colors-02.svg
      sixth turn: crimson -> goldenrod -> teal -> crimson
      lower third turn: crimson -> teal -> goldenrod -> crimson

With `p4` in place of `p6`, it prints `No scheme exists for p4 with 3 colors.`

- **The motif** is a text file of `x,y` corners, as in an SVG polygon, with y running down the page.
  A `#` begins a comment. Its size and position don't matter. It has to enclose something, so an
  outline that goes back over every stretch of itself is refused. The command looks along 1,000 evenly
  spaced level lines for a fill that's wider than a billionth of the motif's longer side. So it can
  miss a body that's under a thousandth of the outline's height, which would look like a line anyway.
- **The groups** are p1, p2, pm, pg, cm, pmm, pmg, pgg, cmm, p4, p4m, p4g, p3, p3m1, p31m, p6 and p6m.
- **The colors** are written as in CSS, such as `teal` or `'#e4572e'`.
- **`--first COLOR`** gives another of your colors to the first copy, whose tile has a corner at the
  middle of the swatch. The moves trade the colors as before, but the picture can look quite
  different. The file names stay the same, so use another folder to keep both.
- **`--paper COLOR`** gives the color behind the copies and the key, as in `--paper black` or
  `--paper '#f3e2c7'`. It has to be opaque, and isn't one of your two to four colors. The schemes,
  the list and the file names stay the same. Without it, the command picks a paper for your colors.

A paper that you name is refused unless each of your colors stands out from it, in one of two ways:
- Their contrast ratio, as WCAG 2 defines it, is at least 1.2.
- They're at least 0.1 apart in Oklab, where black and white are 1 apart, and one of them has a red,
  green or blue of 64 or more, out of 255.

So lavender on white is accepted, but ivory on white and `#000014` on black are refused.

It exits with 0 even if no scheme exists, with 2 for wrong input, and with 3 if it can't save. If
standard output can't be written, it exits with 101, except that a pipe whose reader has gone ends it
quietly, which a shell shows as 141. The files are saved by then.

The folder for `-o` is made if it's missing, but not one that `..` follows. So with no `a`,
`-o a/../b` exits with 3, and says that the folder can't be found. A path that goes on from there, such
as `a/../b/c` or `a/../b/.`, prints "Limits: denied" and "access is denied" for the same mistake. The
command may only look inside your folder, and from there it can't tell whether `a` or `b` is missing.

## From swatch to printer

Choose a swatch, and run the same command again, with the same colors in the same order and any
`--first`. **Give the same `--paper` too,** or the command will pick the print's paper itself. Add
`--print` with the swatch's number, and `--size`. If the press has a roller, or you want a whole
sheet, add those too:

    tmp/trade-places motifs/bird.txt p6 crimson goldenrod teal -o tmp/prints \
      --print 1 --size 42.5 --roller 640 --sheet 700x500

That saves two files in place of the swatches, and prints:

    p6 has 2 schemes with 3 colors.

    p6-3-colors-01-repeat.svg
      sixth turn: goldenrod <-> teal
      lower third turn: crimson -> goldenrod -> teal -> crimson
      motif: 39.4 mm long
      repeat: 277.1 x 160.0 mm, with 12 copies of each color
      roller: 4 repeats around 640.0 mm

    p6-3-colors-01-sheet.svg
      sheet: 700.0 x 500.0 mm

Send the repeat to a press, or the sheet to a printer that takes a whole page, and have it printed at
100%. The list rounds its lengths, but each file has its real size. All lengths are in millimeters,
and may have decimals.

- **`--print N`** saves scheme N's repeat. That's the smallest upright rectangle that makes the
  endless paper when it's laid edge to edge. Its top left corner is the swatch's middle.
- **`--size`**, from 10 to 500, is the motif's length between its two farthest corners. As on the
  swatch, a thin line of a copy's own color runs around it, which adds about 1% or 2%.
- **`--roller`**, from 100 to 2000, is the roller's circumference. The whole pattern is rescaled so
  that the nearest whole number of repeats fits around it, so read the motif's final length in the
  list.
- **`--sheet WIDTHxHEIGHT`**, each from 50 to 2000, also saves that much of the paper in one piece,
  with no joins to print as hairlines. It's refused if it wouldn't hold a whole copy of every color.

If you save a repeat without `--sheet`, and the folder already has that scheme's sheet, the sheet is
left as it is. It may have another paper or size, so the list ends with:

    p6-3-colors-01-sheet.svg
      from an earlier run: it may not match this repeat

If a new sheet can't be saved over an old one, the error warns you of that too.

## Symmetric motifs

Upright in the middle of its tile, a heart or a star would give the pattern more moves than its
group has. So a symmetric motif is set askew, and the list says so. It shrinks to three quarters of
its length, leans by 5° to 19° from how it would stand, and moves off its tile's center. The placing
depends only on the motif and the group, and the key shows it.

A motif is symmetric if a mirror through its middle, or a turn of 120° to 180° about it, lays every
point of its outline within about 1.2% of its longer side from the outline. That limit is rough, since
angles are tried every quarter of a degree, on a grid of a thousandth of that side. It doesn't matter
how the corners are listed. Lines that the fill hides count as outline.

The middle is the Steiner point of a rubber band around the motif. That's the average of the band's
corners, each weighted by the angle through which the band turns there. It isn't the middle of the
motif's box, or its center of area. An exact mirror or turn always leaves it in place, but a traced
motif's best one can lie a little way off.

**A motif is always set askew if it's within 0.25%,** wherever its mirror or turn lies. That is, a
mirror or a turn of 120° to 180° leaves no point of the outline, or of the moved outline, more than
0.25% of the longer side from the other. Beyond that, it depends on the middle. This Z is within
0.74% of a half turn about the middle of its box, but isn't set askew, so two of its papers can look
alike:

    -1,-1 299,0 300,51 101,250 301,250 301,299 0,301 1,250 200,50 1,49

Two things can't be helped:
- In p1, a motif that has a half turn keeps it.
- A nearly round motif may keep extra mirrors and turns, though never an extra slide. It's nearly
  round if a rubber band around it would be.

## How sure it is

Proved of the search:
- Every scheme gives each basic move a permutation of the colors, obeys the group's listed rules,
  and has a sequence of moves from the first color to each of the others.
- No two schemes differ only by color names.
- Every such assignment is found, under some names. So when the search finds none, there is none.

Checked on every run, before a swatch or a print is drawn:
- Each basic move and its inverse trade every copy's color as the scheme says, over a patch that
  repeats to make the whole paper. If they didn't, the command would stop rather than draw it.

Proved of every coloring that passes that check, on the endless plane:
- It has the scheme and the first color that it was given. Each basic move trades every copy's color
  as that scheme says, and the move's inverse brings both the copy and its color back.
- A copy gets the same color whichever sequence of moves and inverses reaches it.
- With a scheme from the search, every color appears somewhere, whichever the first copy has.
- Two different schemes from the search never give colorings that differ only by color names, when
  they're compared copy for copy. That no swatch is another slid sideways is only tested.
- The colors line up however many repeats are laid across and down, and wouldn't with a narrower or
  shorter repeat. That the copies also face the same way at each join is only tested.

Proved of the colors, trusting the library that reads each CSS color as a plain `#rrggbb`. It
changes a color that's too vivid for sRGB, so `color(display-p3 1 0 0)` counts as `#ff0000`.
- Your colors, if accepted, are the ones that you listed, in order, opaque and all different, if only
  slightly. That a good list is accepted is only tested.
- The color for `--first` is found if you listed it, under any spelling, and otherwise it isn't.
- Your `--paper`, if accepted, is the one that you named, is opaque, and is none of your colors. It
  leaves your list of colors as it was. That every file has that paper, and that no copy is moved or
  recolored by it, is only tested.

Proved of saving:
- Each swatch, repeat or sheet is saved only after a check that its path doesn't lead to your
  motif's file. The command never removes a file, though a save replaces one of the same name.
- A run that refuses your colors, paper, motif, scheme number, lengths or sheet has saved nothing, and
  made no folder. Which requests it refuses is only tested.

The proofs take the group's moves and rules as the program lists them. They don't cover placing the
motif, sizes in millimeters or the drawing. Nor do they show that your colors, your `--first` and each
scheme are passed on to the saved files and the list.

Only tested, for every group:
- The listed moves and rules are those of the named group, and each move's name fits just one of
  the moves from the first tile to its neighbors. The schemes fall into the textbooks' 46 two-color,
  23 three-color and 96 four-color kinds, and all of them pass the check above.
- For every number of colors and every first color, the command prints the search's schemes. Read
  back from its SVG, each saved swatch and its key trade the colors as printed under its file name.
- Each swatch shows all its colors, and is no renaming of another. Each sketch in its key shows the
  first copy and the moved one.
- The tiles cover the swatch once, at sampled spots, and each has one copy. On chosen and generated
  polygons, that copy is your motif, undistorted and inside its tile.
- With a heart, a tree, five- and six-pointed stars, an equilateral triangle, a square, a diamond
  or a Z, every mirror, glide, turn or slide that isn't the group's misses by 4 pixels or more, on
  some copy within 170 pixels of the first. p1's half turn is the exception.
- With round and generated symmetric motifs, every extra slide misses by 4 pixels too. But for the
  two things that can't be helped, the generated ones' other extra moves miss by at least 1.
- No swatch of the heart or the six-pointed star is another slid sideways and renamed.
- With a flag, for every scheme and first color, the repeat's SVG has the copies and colors of a
  slow model of the endless paper. Its cut copies continue at the opposite edge, no shorter slide
  right or down keeps it, and each color has the count that's listed.
- Every scheme's saved repeat is the swatch of the same number, at the listed size. With two
  symmetric motifs and with generated polygons, sampled repeats match their swatches and join up too.
- With `--paper`, every swatch, and one scheme's repeat and sheet, has that paper. Apart from the paper
  and the key's lettering and lines, those files and the list are the same as without it.

Rollers and sheets are tested on generated sizes, against the same model. A roller of exactly half a
repeat more, and a sheet that only just holds its colors, are tested on examples.

What's said of an old sheet, and that it's left as it was, is tested on every sequence of three runs
that save swatches, a repeat or a sheet of two schemes, or fail to save the sheet.

Which named papers are accepted is tested on chosen and generated colors, against a separate model
of the rule above. A paper that the command picks is only tested to be 0.1 from every color in Oklab,
and a color near black can still be faint on it. So look at the swatch before you print.

Reading the motif is tested on generated numbers, comments and line endings. Which outlines enclose
nothing is tested on generated ones, against an exact model. Finding a symmetry is tested on generated
outlines too, both exact and up to 0.25% off. That limit is worked out by hand in src/symmetry.stet,
and isn't proved. The other limits, the refusals and what happens when a save fails are tested on
examples. The tests read the SVG's text, and don't render it.
