# Reviews

## 2027-01-07, at e4ce563

**No bug found.**

### What I tried
- 3,400 generated requests in all seventeen groups, with two to four colors and any first color. The
  motifs were lopsided, symmetric, self-crossing or very thin. A separate checker read the saved SVGs.
  Sampled moves trade the colors consistently, every color is used, no swatch is a renaming of another,
  and the motif keeps its shape. Repeats match their swatches, join up, and have the listed size and
  counts. Rollers fit, and a sheet is refused just when it lacks a whole copy of some color.
- About forty spellings of `--paper`, good and bad. No refusal made the folder.
- Motifs with huge, tiny, flat or malformed numbers, in other encodings, from a pipe, and a swatch
  given as a motif. Scribbles and spirals of up to 200,000 corners took under half a second.
- Saving through links and onto the motif, odd folder names, and six runs into one folder at once.
- Seven swatches and a tiled repeat, looked at in Chromium. Nothing was tried on a real printer.

### For the owner to decide
The program does each of these as NOTES.md or its color library says, but each could spoil a job.

1. **Near black, a paper can be accepted though it all but hides a color.**
   `motifs/bird.txt p6 '#000014' gold crimson --paper black` exits with 0. On screen, a third of the
   birds and their dots in the key can barely be found, so the paper looks as if it has holes.
   `black gold crimson --paper '#0a0a18'` is much the same. Both meet the limit in NOTES.md, but
   hardly rule 3. Should the limit be stricter for dark colors?
2. **On pale paper, the same limit refuses ordinary choices.** This is the open question in NOTES.md.
   The ticket's sample paper, `'#f3e2c7'`, is refused with its sample colors, `white black gold`, and
   also with `crimson pink gold darkgreen`, for the pink. White paper is refused with lavender, beige,
   bisque or mistyrose. There's no way to insist. The refused white on `#f3e2c7` has a contrast ratio
   of 1.27, and the two pairs accepted above have 1.01 and 1.07, where 1 is no contrast.
3. **An old sheet can lie beside a new repeat, on another paper.** Run
   `p6 red gold --paper navy --print 1 --size 40 --sheet 700x500`, and then the same into the same
   folder with `--paper white` and no `--sheet`. The repeat is now white, the sheet of the same number
   is still navy, and nothing says so. The wrong one could go to the printer. Should the command warn?
4. **A color too vivid for sRGB is changed without a word.** `--paper 'color(display-p3 1 0 0)'` is
   saved as `#ff0000`, and `'oklch(0.9 0.3 140)'` as `#4bff00`. The two to four colors are read the
   same way. Rule 12 asks for exactly the named paper. Should such a color be refused?

I also tried a heart with hidden lopsided lines. Its pm schemes 2 and 4 look the same, as the owner
has already accepted.

## 2027-01-07, at 9dd3013

**One small bug found.** This review looked where the one above didn't.

### Bug: a traced Z that's well inside the limit for symmetry gives the same paper twice
- **Input:** Save this as `z.txt`, and run `trade-places z.txt p2 red teal -o out`. It's a Z that's
  300 wide, with each coordinate off by at most 1, as tracing might leave it.

      -1,-1 299,0 300,51 101,250 301,250 301,299 0,301 1,250 200,50 1,49

- **Right answer:** The motif is set askew, the list says so, and the seven papers differ (rules 4
  and 8). A half turn about 150,150, the middle of its box, lays the outline on itself within 0.74% of
  its longer side. About its center of area, or the average of its corners, that's 0.66%. README.md
  gives the limit as 1.2%, good to about 0.2%, and the owner asked for about a hundredth.
- **What it did:** It exits with 0, prints no askew line, and draws a plain grid of upright Zs. Swatch 4
  is swatch 2 slid, and swatch 5 is swatch 3, to within 0.9 pixels. They look the same in Chromium.
  The exact Z is set askew, and its seven papers differ.
- **How much it matters:** It's rare. Of 10,000 Zs with such errors, 73 were missed though they're
  within 1% about each of those middles. README.md doesn't say which middle it means, and about the
  one in src/hull.stet this Z misses by 1.17%. The owner has accepted motifs that only look symmetric,
  but the example in NOTES.md is 2% lopsided.

### What else I tried, and found right
- 38 symmetric motifs, such as trees, bells, snowflakes, pinwheels and stars, each at six angles in all
  seventeen groups. Measured from the SVGs, every extra turn or mirror of either grid misses by 4 pixels
  or more, but for p1's half turn and three roundish shapes in p1, pm, pg and cm: a hexagon (3.5), an
  octagon (2.1) and a circle (0.1). None of those three keeps an extra slide.
- 4,000 of those motifs turned, relisted and roughened. All that were within 0.6% were set askew.
- The number of schemes for every group and number of colors, 294 in all, against a separate search
  from the groups' textbook rules. I also looked at one key of each group in Chromium.
- 934 colors against Chromium, with all 148 names and `rgb`, `hsl`, `hwb`, `lab`, `lch`, `oklab`, `oklch`
  and `color`. Those that both accept agree to 1 in 255, but for a hue of 1e30. `color-mix` and `calc`
  are refused.
- Options that are repeated (the last one wins), empty, joined or among the colors, and paths with `..`.
- A limit on file size, a folder or a pipe in a swatch's place, and forty runs that were sent a kill or
  an interrupt. No file was left cut short, and no stray file was left behind.
- Every scheme at `--size 500` on the smallest roller, and a sheet of 157,000 copies, which took 0.3
  seconds. A 700x500 sheet has that size in Chromium. Nothing was tried on a real printer.

I have nothing new for the owner to decide. The four questions above are still open.
