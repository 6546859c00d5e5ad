# Reviews

## 2027-01-06, at 6a6a626

One small bug. No miscounted tile, panic or harmed file was found.

### What was tried
- 6,000 generated tables and exports, with filters, `--top`, `--tile`, ties, gains and odd names.
  The counts and the tiles in each SVG agreed with a separate model of NOTES.md's rules.
- Every goat of 0 to 800 tiles, at four shares of loss. Two pictures were viewed in Chromium.
- The edges of amounts and of N, byte-order marks, bare CRs, files cut short, two exports joined, a
  shuffled export, and the program piped into itself.
- `--out` as the table, through links and standard input, and a save that fails partway.
- An export of 3 million rows with `--top 10` took 0.8 s. Drawing 200,000 stalls took 36 s and
  1.5 GB. One loss of 900,000 tiles beside 20,000 tiny stalls took 67 s.

### Bugs
1. **A table that isn't UTF-8 is refused without its line.**
   - Input: `printf 'Rye,30,20\nCr\352pe,3,2\n' | tmp/main`, which is "Crêpe" in Latin-1.
   - Right answer: a refusal that names line 2. NOTES.md's rule 7 says that a table that can't be
     read is refused "with the line at fault".
   - What it did: exited with 1, saying only "the table isn't UTF-8 text". One such byte in an
     export's unused column does the same, with no hint of where to look.

### For the owner to decide
Each was seen, and each could be deliberate. The first seven exit with 0 and give no warning. Rows
are parted here by ` / `.

1. **Ditto marks swallow rows.** The export `item,baked,sold,note / Rye,30,20,rain / Bun,30,25," /
   Tart,90,10,"` loses Tart, which lost 80. The border says "The goat ate 15 of 60. Main cause: Rye
   (10)." and "Summed from 2 of 2 rows." By CSV's rules, the two quotes enclose one note of two
   lines. But NOTES.md says that a stray quote is refused in any column.
2. **`--top N` may keep far more than N.** The ticket says to gather the rest, but stalls that grew
   are kept (NOTES.md's first question). `Rye,100,60 / Bun,20,19 / A,10,11 / B,10,11 / C,10,11` with
   `--top 1` gathers nothing, yet gives two stalls if Bun sells one more. A table of 40 with
   `--top 3` gave 13 stalls, so "28 others" shared its tint with the biggest loser.
3. **The gathered stall can take the blame** (NOTES.md's second question). `Rye,100,90 / A,20,14 /
   B,20,14` with `--top 1` says "Main cause: 2 others (12)", and not Rye.
4. **Names that look the same can be two stalls.** In an export, `Café,30,20 / Café,30,20 /
   Rye,30,15`, with one é as U+00E9 and the other as e and U+0301, blames Rye's 15, though Café lost
   20. A byte-order mark before a name in mid-file splits a stall too.
5. **The guess at a header errs both ways.** A first row of `Rye,N/A,n/a` or `Rye,R120,R100` is
   dropped. `item,2026,2025 / Bun,20,5` draws its header, and says "The goat ate 16 of 2,046".
6. **A plain table's total is a stall.** `Rye,30,20 / Bun,20,5 / Total,50,25` doubles the goat, and
   `--top 1` keeps Total. `--skip` needs an export.
7. **A file cut short within its last amount is accepted.** `Bun,200,195` cut to `Bun,200,19` loses
   181. Only the missing line feed could give it away.
8. **A missing heading's refusal has no line either.** It names the heading, as its ticket asked, so
   rule 7 may just say too much.

## 2027-01-07, at 916c0b1

Three bugs. The first loses the table, but takes an unusual command. The others are small. No
miscounted tile or panic was found. The last review's bug is still there.

### What was tried
This review looked mostly at the picture as Chromium shows it, and at the command line.
- Pointing at tiles, names in several scripts, long names and headings, and a spreadsheet's float
  noise. There were no fonts for Thai, Devanagari or Japanese, so those weren't judged.
- How much shows of a tile with tooth marks on three sides, in eight pictures. The least was 35%,
  which meets NOTES.md's third.
- 2,000 lopsided tables of up to 400 rows, with zeros, `--tile` and `--top`. Each SVG parsed, its
  patches matched its bites, its goat was in one piece, and it had the right number of seams.
- Empty, repeated and malformed options, control characters in a name and the title, closed streams,
  and the line numbers of refusals after cells of several lines.
- The table and `--out` through descriptors and here-strings, and eight saves of one file at once.

### Bugs
1. **A table that's read from `/dev/stdin` can be overwritten by its picture.**
   - Input, in bash 5.2: `seq -f 'item %g,10,7' 9000 > t.csv`, and then
     `tmp/main /dev/stdin --top 3 -o t.csv <<< "$(cat t.csv)"`.
   - Right answer: exit with 2, and leave t.csv alone. NOTES.md says that `--out` can't be the table,
     and that with a table on standard input it only replaces an empty file or a picture. The same
     command is refused with 90 rows, and a large table is refused with `-` for `/dev/stdin`.
   - What it did: exited with 0, and t.csv is now an SVG. Likewise,
     `tmp/main /dev/stdin -o diary.txt < examples/good.csv` replaces a text file that's spared if
     `/dev/stdin` is left out.
2. **A right-to-left name is jumbled on its sign.**
   - Input: `printf 'חלה 500g,60,20\n' | tmp/main`, which is the Hebrew for challah and then "500g".
   - Right answer: the name as it was written, with "500g" whole, as the border's "Main cause" has it.
   - What it did: from left to right, the sign shows "500", the Hebrew word and then "g". And a long
     Hebrew name that's cut short has its "…" before its first word, and not after its last.
3. **From the 13th stall on, pointing at the middle of a goat's tile doesn't name its patch.**
   - Input: `(seq -f 'P%g,20,19' 12; echo Rye,100,40) | tmp/main`, and point at Rye's patch.
   - Right answer: "Rye, in the goat: 60 tiles". README.md says that pointing at a shadow, a bite or a
     patch shows its name and count, and it helps most once the tints repeat.
   - What it did: at the middle of all 60 tiles, the only title under the pointer was "What the Goat
     Ate" (by Chromium's `elementFromPoint`). The middles of Rye's shadow and bite give its figures,
     but no count of tiles. Only the mark is affected, which is about an eighth of each tile here.

### For the owner to decide
Each was seen, and each could be deliberate. All exit with 0 and give no warning.

1. **`-o` replaces another month's table.** In a folder with feb.csv and mar.csv, `goat -o *.csv`
   draws March over February's figures. NOTES.md protects only the table that's being read.
2. **European figures can be misread by a factor of 1,000.** `Rye,1.200,950 / Bun,800,700` gives Rye a
   gold fringe and blames Bun, though Rye lost 250. `"1,250"` meant as 1.25 is read as 1250, though
   NOTES.md says that a decimal comma is refused. Such a cell can't show which was meant.
3. **Cutting words short can remove what tells them apart.** With "Sourdough with sunflower seeds
   800g" and the same in 400g, the border blames "Sourdough with sunflower seed…". The headings
   "Quantity this month (baked)" and "Quantity this month (sold)" give "Signs read Quantity this
   month… → Quantity this month….", on a line that has room for more.
4. **Float noise counts as growth.** `Cream,0.3,0.30000000000000004` gets a gold fringe, and its
   sign's figures shrink to a third of their size.
5. **The largest pictures may not open.** Here, without a GPU, Chromium took 77 s to paint 5,000
   stalls (80 MB). It hadn't painted the million tiles that `--tile` allows (277 MB) after 200 s.
