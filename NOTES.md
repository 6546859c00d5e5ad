# Notes

A row is one record of the table. A stall is what's drawn: a plain table's row, an export's rows of
one name, or the stalls that `--top` gathered.

## Open questions about the spec
None.

## Rules that must always hold
1. Every tile bitten from a shadow is in the goat once, at the same size and in the same tint, and
   the goat has no other tile.
2. A shadow counts out to my first amount, and what's left of it to my second. Rounding never moves
   a count by a whole tile, and the border tells me a tile's worth and whether anything was rounded.
3. The goat's size is my total loss, to the nearest tile, and a bigger loss never gets a smaller
   patch. The main cause's patch is in one piece, so no piece of the coat is bigger. `--top` changes
   neither the total loss nor the main causes.
4. A stall that grew has a gold fringe and no bite, and no other stall has a fringe.
5. No tile is hidden under another or off the picture, so I can count them all. The printed counts
   are just those tiles.
6. Tiles of different stalls that meet side to side on the goat differ in tint, or have a seam
   between them.
7. A table that can't be read is refused with the reason, and with the line if a row or a byte is at
   fault. A heading that's missing or repeated is named, with no line.
8. A run that fails harms none of my files, and no run replaces a file that holds anything but a
   picture.
9. Without `--header`, a first row with the same text in both amounts is drawn or refused, and never
   silently dropped.
10. In an export that's accepted, every row is summed exactly once into its own name's stall, unless
    my filters leave it out. With `--top`, every stall is either kept or gathered, exactly once.
11. The same table and options always give the same picture and counts, and so does an export whose
    rows are reordered.

## Other rules

### Reading a table
- Blank rows such as `,,` are skipped, even before a header, and a blank name is refused.
- Without `--by`, a row has exactly three cells, and rows with the same name stay separate.
- A stray quote, as in an unquoted `9" tart`, is refused in any column.
- A table that isn't UTF-8 is refused before any other fault in it, with the line of its first bad
  byte, even in a column or a row that isn't used. Each line feed ends a line, even in a quoted cell.
- Commas in an amount must mark thousands, so `"1,250"` is 1250 and `"1,25"` is refused. So is a
  currency sign or an exponent.
- An amount has at most 18 decimal places. It can't exceed 10^18, and nor can the first amounts' sum,
  or either sum of an export's stall or the gathered one. A table that needs more exits with 1.

### Exports
- Every row that isn't blank has as many cells as the header, even if it's left out. A row that's
  left out needs no valid name or amounts. A heading may be there twice, unless I name it.
- Headings, names and filter values are compared once trimmed, and case counts. An empty HEADING
  names the column whose heading is blank.
- A filter splits at its first `=`, and only a final `*` is special. A space before that is kept, so
  `item=Total *` matches `Total North` and not `Totally nuts`. Filters don't see the header or blank
  rows.
- An export is refused for a fault in its header, or else its first line at fault, or else a filter
  that matches no row, or else because no row counts. The last two have no line.
- The stalls are ordered by their names' code points.
- The border's "Summed from 6 of 8 rows." leaves out the header and blank rows.

### Gathering
- N is 1 or more, of any size, and written in digits alone, so `+3`, `3.0` and `1,200` exit with 2.
- A stall that grew ranks as one that lost 0.
- The gathered stall's name marks thousands, as in "1,200 others", and it's never merged with a stall
  of that name. A tile's worth, the rounding and the tints are worked out after gathering.

### Tiles and the goat
- A worth that the program chooses is 1, 2 or 5 times a power of ten. A table of more than 100 stalls
  is allowed 50 tiles a stall, up to a million.
- A `--tile` that would make more than a million tiles of shadow is refused.
- In rounding, the losses with the largest remainders go up, and the earlier stall wins a tie. So the
  main cause's patch can tie with another, and the border names the cause by the true figures.
- Tiles that touch at a corner are one piece. A lesser cause's patch may be in several pieces. If
  stalls tie for main cause, one that has the most tiles is sure to be in one piece.
- One stall's growth doesn't offset another's loss. The fringe marks a gain however small, and the
  stall's sign gives the figure.
- A total loss of less than half a tile gets no goat, and the border says so.
- The goat has a kid's build up to a loss of 5%, and a beast's from 45%, when it fills the clearing.
  One of about 100 tiles or fewer is a hand-drawn kid.
- Stalls are placed by size, and tinted by their order. After 49,080 stalls the marks repeat, as well
  as the tints. On the eye's tile, the mark is the pupil.
- A seam is a third of a tile wide, and runs only where rule 6 needs one. It laps the edges of the
  tiles beside it, but not the eye's, and the eye's halo is fainter if one is near. Tiles that meet
  only at a corner get none.
- Only tooth marks, seams and the eye are painted over a counted tile, and at least a third of it
  shows. Pointing at one of those, or at a mark, shows what the tile beneath it would.

### Lettering
- A long name or heading is cut short on a sign or in the border, even if it then looks like another.
  Figures never are.
- A line of words that might not fit its sign or the border is given a length, and the viewer
  squeezes or stretches its letters to that.
- A stack of accents is clipped short of the other lines, and its own line may be set a little
  smaller, so that the figures and ordinary accents there show in full. A stack is two or more marks
  on a letter, unless Unicode has that letter ready made, as it has ệ. A script's own marks, as in
  Thai, take three, or the same one twice.
- A name or heading in a right-to-left script keeps its place in a line that reads left to right.
  On a sign, in the border or as the title, words read in the direction of their first letter, so a
  Hebrew name's "…" is on its left. Unicode's unseen right-to-left controls count as such a script.

### The counts and `--out`
- The counts are exact, with no thousands commas or trailing decimal zeros, and each line ends in a
  line feed. A name is whole, and is quoted only if it has a comma, a quote, a CR or a line feed.
- A run that's refused, or can't save its picture, prints no counts.
- `--out` is checked once the table is read, before any fault in it is reported, and again just
  before the save. A file that can't be read is refused, since it may not be a picture.
- An `--out` of `/dev/stdout`, `/dev/stderr`, `/dev/fd/1` or `/dev/fd/2` prints, whatever that
  stream's file holds, unless it's the named table. Any other name for that file is checked as the
  file is.
