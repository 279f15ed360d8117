# Colors That Trade Places

`trade-places` designs wrapping paper whose colors change in an orderly way. You give it a motif, one
of the seventeen wallpaper groups and two to four colors. It finds every *scheme*, which is a way for
each turn, slide or reflection of that group to trade the colors consistently, and saves an SVG swatch
of each. Once you've chosen a swatch, it saves that scheme at its real size for the printer.

## Make the swatches

From this folder, build the command and run it on the sample bird:

    stet build -o tmp/trade-places
    tmp/trade-places motifs/bird.txt p6 crimson goldenrod teal -o tmp/swatches

That saves two swatches in tmp/swatches, and prints:

    p6 has 2 schemes with 3 colors.

    p6-3-colors-01.svg
      sixth turn: goldenrod <-> teal
      lower third turn: crimson -> goldenrod -> teal -> crimson

    p6-3-colors-02.svg
      sixth turn: crimson -> goldenrod -> teal -> crimson
      lower third turn: crimson -> teal -> goldenrod -> crimson

Open them in a browser or a drawing program. Each has a key that shows what the group's basic moves
do. Some requests have no scheme, so with `p4` in place of `p6`, the command prints
`No scheme exists for p4 with 3 colors.`

- **The motif** is a text file of `x,y` corners, as in an SVG polygon, with y running down the page.
  A `#` begins a comment. The outline has to enclose something, but its size and position don't matter.
- **The group** is p1, p2, pm, pg, cm, pmm, pmg, pgg, cmm, p4, p4m, p4g, p3, p3m1, p31m, p6 or p6m.
- **The colors** are written as in CSS, such as `teal` or `'#e4572e'`. They have to be opaque and
  different, however they're spelled, but they may be close, for tone on tone.
- **The folder** after `-o` is made if it's missing. A new file replaces one of the same name.

## Print a swatch

Run the same command again, with the same colors in the same order. Add `--print` with the swatch's
number, and `--size`. If the press has a roller, or you want a whole sheet, add those too:

    tmp/trade-places motifs/bird.txt p6 crimson goldenrod teal -o tmp/prints \
      --print 1 --size 42.5 --roller 640 --sheet 700x500

That saves two files in place of the swatches, and prints:

    p6 has 2 schemes with 3 colors.

    p6-3-colors-01-repeat.svg
      sixth turn: goldenrod <-> teal
      lower third turn: crimson -> goldenrod -> teal -> crimson
      motif: 39.4 mm long
      repeat: 277.1 x 160.0 mm, with 12 copies of each color
      roller: 4 repeats around 640.0 mm

    p6-3-colors-01-sheet.svg
      sheet: 700.0 x 500.0 mm

Send the repeat to a press, or the sheet to a printer that takes a whole page, and have it printed at
100%. The list rounds its lengths, but each file has its real size. All lengths are in millimeters,
and may have decimals.

- **`--print N`** saves scheme N's repeat. That's the smallest upright rectangle that makes the
  endless pattern when it's laid edge to edge. Its top left corner is the swatch's middle.
- **`--size`**, from 10 to 500, is the motif's length between its two farthest corners. As on the
  swatch, a thin line of a copy's own color runs around it, which adds about 1% or 2%.
- **`--roller`**, from 100 to 2000, is the roller's circumference. The whole pattern is rescaled so
  that the nearest whole number of repeats fits around it, so read the motif's final length in the
  list.
- **`--sheet WIDTHxHEIGHT`**, each from 50 to 2000, also saves that much of the pattern in one piece,
  with no joins to print as hairlines. It's refused if it wouldn't hold a whole copy of every color.

If you save a repeat without `--sheet`, and the folder already has that scheme's sheet, the sheet is
left as it is. It may have another paper or size, so the list ends with:

    p6-3-colors-01-sheet.svg
      from an earlier run: it may not match this repeat

If a new sheet can't be saved over an old one, the error warns you of that too.

## Change the look

**If you chose a swatch with either of these options, give it again when you print.** Neither changes
the schemes, the list or the file names, so use another folder to keep both versions.

- **`--first COLOR`** gives another of your colors to the first copy, whose tile has a corner at the
  middle of the swatch. The moves trade the colors as before, but the picture can look quite different.
- **`--paper COLOR`** gives the color behind the copies and the key, as in `--paper black` or
  `--paper '#f3e2c7'`. It has to be opaque, and doesn't count as one of your two to four colors.
  Without it, the command picks a paper for your colors.

A paper that you name is refused unless each of your colors stands out from it, in one of two ways:
- Their contrast ratio, as WCAG 2 defines it, is at least 1.2.
- They're at least 0.1 apart in Oklab, a measure in which black and white are 1 apart, and one of them
  has a red, green or blue of 64 or more, out of 255.

So lavender on white is accepted, but ivory on white and `#000014` on black are refused.

## Symmetric motifs

Upright in the middle of its tile, a heart or a star would give the pattern more moves than its
group has. So a symmetric motif is set askew, and the list says so. It shrinks to three quarters of
its length, leans by 5° to 19° from how it would stand, and moves off its tile's center. The placing
depends only on the motif and the group, and the key shows it.

Two things can't be helped:
- In p1, a motif that has a half turn keeps it.
- A nearly round motif may keep extra mirrors and turns, though never an extra slide. It's nearly
  round if a rubber band around it would be.

## What's proved and what's only tested

`stet prove` checks the proofs, and `stet test --scripts` runs the tests.

These things are proved, taking each group's moves and rules as the program lists them:
- Every scheme that the search finds obeys the group's rules and uses all your colors. No two differ
  only by color names, and none is missed.
- Before it draws a scheme, the command checks the colors on one patch, and would stop if they
  clashed. Once that check passes, every move trades the colors as the scheme says, all over the
  endless pattern. A copy gets the same color whichever moves reach it, and every color appears.
- The colors line up when repeats are laid edge to edge, and wouldn't with a narrower or shorter repeat.
- If your colors are accepted, they're the ones that you listed, opaque and all different, and
  `--first` finds the one that you named. If your paper is accepted, it's the one that you named,
  opaque and none of your colors. This trusts the library that reads CSS colors.
- Each file is saved only after a check that it isn't your motif, and no file is removed. A refused
  request saves nothing and makes no folder.

Everything else is only tested, on examples or on generated input:
- The listed moves and rules are those of the named group, every scheme passes the check of its patch,
  and the schemes agree with the textbooks' counts.
- Each scheme, your colors, your `--first` and your paper are passed on to the saved files and the
  list. The tests read the SVG's text, and don't render it.
- Each copy is your motif, undistorted and inside its tile. A symmetric motif is found and set askew,
  so that it adds no move, but for the two things that can't be helped. That no swatch is another one
  slid sideways is tested with a heart and a star.
- A print matches its swatch at the listed size, its copies join up at the edges, and it fits its roller.
- The right requests are accepted and refused, which includes judging whether a color stands out.
  Picking a paper, reading the motif, mentioning an old sheet and failing to save are only tested too.

## Limits

**A picked paper can be faint.** The command picks its own paper by Oklab alone, so it may pick one
that it would refuse by name. The colors `white '#8e8b84' '#2f3fb0' '#000014'` get `#161a26`, on which
the last is hard to see. If you use a color near black, look at the swatch before you print.

**A motif that's only nearly symmetric may not be set askew,** and then two of its swatches can look
alike. A motif counts as symmetric if a mirror through its middle, or a turn of 120° to 180° about it,
lays every point of its outline within about 1.2% of its longer side from the outline. That limit is
rough, since angles are tried every quarter of a degree, on a grid of a thousandth of that side. It
doesn't matter how the corners are listed. Lines that the fill hides count as outline.

The middle is the Steiner point of a rubber band around the motif. That's the average of the band's
corners, each weighted by the angle through which the band turns there. An exact mirror or turn always
leaves it in place, but a traced motif's best one can lie a little way off. So this Z isn't set askew,
though it's within 0.74% of a half turn about the middle of its box:

    -1,-1 299,0 300,51 101,250 301,250 301,299 0,301 1,250 200,50 1,49

A motif is always set askew if it's within 0.25%, wherever its mirror or turn lies. That is, a mirror
or a turn of 120° to 180° leaves no point of the outline, or of the moved outline, more than 0.25% of
the longer side from the other. That figure is worked out by hand and tested, and isn't proved.

**A very thin motif can be refused as empty,** as an outline that goes back over every stretch of
itself is. The command looks along 1,000 evenly spaced level lines for a fill that's wider than a
billionth of the motif's longer side. So it can miss a body that's under a thousandth of the outline's
height, which would look like a line anyway.

**A folder that `..` follows has to exist.** With no `a`, `-o a/../b` fails, and says that the folder
can't be found. A path that goes on from there, such as `a/../b/c` or `a/../b/.`, prints
"Limits: denied" and "access is denied" for the same mistake. The command may only look inside your
folder, and from there it can't tell whether `a` or `b` is missing.

## Exit codes

The command exits with 0 even if no scheme exists, with 2 for wrong input, and with 3 if it can't save.
If standard output can't be written, it exits with 101, except that a pipe whose reader has gone ends
it quietly, which a shell shows as 141. In both of those cases, the files are saved by then.
