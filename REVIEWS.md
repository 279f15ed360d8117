# Reviews

## 2027-01-07, at e4ce563

**No bug found.**

### What I tried
- 3,400 generated requests in all seventeen groups, with two to four colors and any first color. The
  motifs were lopsided, symmetric, self-crossing or very thin. A separate checker read the saved SVGs.
  Sampled moves trade the colors consistently, every color is used, no swatch is a renaming of another,
  and the motif keeps its shape. Repeats match their swatches, join up, and have the listed size and
  counts. Rollers fit, and a sheet is refused just when it lacks a whole copy of some color.
- About forty spellings of `--paper`, good and bad. No refusal made the folder.
- Motifs with huge, tiny, flat or malformed numbers, in other encodings, from a pipe, and a swatch
  given as a motif. Scribbles and spirals of up to 200,000 corners took under half a second.
- Saving through links and onto the motif, odd folder names, and six runs into one folder at once.
- Seven swatches and a tiled repeat, looked at in Chromium. Nothing was tried on a real printer.

### For the owner to decide
The program does each of these as NOTES.md or its color library says, but each could spoil a job.

1. **Near black, a paper can be accepted though it all but hides a color.**
   `motifs/bird.txt p6 '#000014' gold crimson --paper black` exits with 0. On screen, a third of the
   birds and their dots in the key can barely be found, so the paper looks as if it has holes.
   `black gold crimson --paper '#0a0a18'` is much the same. Both meet the limit in NOTES.md, but
   hardly rule 3. Should the limit be stricter for dark colors?
2. **On pale paper, the same limit refuses ordinary choices.** This is the open question in NOTES.md.
   The ticket's sample paper, `'#f3e2c7'`, is refused with its sample colors, `white black gold`, and
   also with `crimson pink gold darkgreen`, for the pink. White paper is refused with lavender, beige,
   bisque or mistyrose. There's no way to insist. The refused white on `#f3e2c7` has a contrast ratio
   of 1.27, and the two pairs accepted above have 1.01 and 1.07, where 1 is no contrast.
3. **An old sheet can lie beside a new repeat, on another paper.** Run
   `p6 red gold --paper navy --print 1 --size 40 --sheet 700x500`, and then the same into the same
   folder with `--paper white` and no `--sheet`. The repeat is now white, the sheet of the same number
   is still navy, and nothing says so. The wrong one could go to the printer. Should the command warn?
4. **A color too vivid for sRGB is changed without a word.** `--paper 'color(display-p3 1 0 0)'` is
   saved as `#ff0000`, and `'oklch(0.9 0.3 140)'` as `#4bff00`. The two to four colors are read the
   same way. Rule 12 asks for exactly the named paper. Should such a color be refused?

I also tried a heart with hidden lopsided lines. Its pm schemes 2 and 4 look the same, as the owner
has already accepted.
