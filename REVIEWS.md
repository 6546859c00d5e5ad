# Reviews

## 2027-01-06, at 6a6a626

One small bug. No miscounted tile, panic or harmed file was found.

### What was tried
- 6,000 generated tables and exports, with filters, `--top`, `--tile`, ties, gains and odd names.
  The counts and the tiles in each SVG agreed with a separate model of NOTES.md's rules.
- Every goat of 0 to 800 tiles, at four shares of loss. Two pictures were viewed in Chromium.
- The edges of amounts and of N, byte-order marks, bare CRs, files cut short, two exports joined, a
  shuffled export, and the program piped into itself.
- `--out` as the table, through links and standard input, and a save that fails partway.
- An export of 3 million rows with `--top 10` took 0.8 s. Drawing 200,000 stalls took 36 s and
  1.5 GB. One loss of 900,000 tiles beside 20,000 tiny stalls took 67 s.

### Bugs
1. **A table that isn't UTF-8 is refused without its line.**
   - Input: `printf 'Rye,30,20\nCr\352pe,3,2\n' | tmp/main`, which is "Crêpe" in Latin-1.
   - Right answer: a refusal that names line 2. NOTES.md's rule 7 says that a table that can't be
     read is refused "with the line at fault".
   - What it did: exited with 1, saying only "the table isn't UTF-8 text". One such byte in an
     export's unused column does the same, with no hint of where to look.

### For the owner to decide
Each was seen, and each could be deliberate. The first seven exit with 0 and give no warning. Rows
are parted here by ` / `.

1. **Ditto marks swallow rows.** The export `item,baked,sold,note / Rye,30,20,rain / Bun,30,25," /
   Tart,90,10,"` loses Tart, which lost 80. The border says "The goat ate 15 of 60. Main cause: Rye
   (10)." and "Summed from 2 of 2 rows." By CSV's rules, the two quotes enclose one note of two
   lines. But NOTES.md says that a stray quote is refused in any column.
2. **`--top N` may keep far more than N.** The ticket says to gather the rest, but stalls that grew
   are kept (NOTES.md's first question). `Rye,100,60 / Bun,20,19 / A,10,11 / B,10,11 / C,10,11` with
   `--top 1` gathers nothing, yet gives two stalls if Bun sells one more. A table of 40 with
   `--top 3` gave 13 stalls, so "28 others" shared its tint with the biggest loser.
3. **The gathered stall can take the blame** (NOTES.md's second question). `Rye,100,90 / A,20,14 /
   B,20,14` with `--top 1` says "Main cause: 2 others (12)", and not Rye.
4. **Names that look the same can be two stalls.** In an export, `Café,30,20 / Café,30,20 /
   Rye,30,15`, with one é as U+00E9 and the other as e and U+0301, blames Rye's 15, though Café lost
   20. A byte-order mark before a name in mid-file splits a stall too.
5. **The guess at a header errs both ways.** A first row of `Rye,N/A,n/a` or `Rye,R120,R100` is
   dropped. `item,2026,2025 / Bun,20,5` draws its header, and says "The goat ate 16 of 2,046".
6. **A plain table's total is a stall.** `Rye,30,20 / Bun,20,5 / Total,50,25` doubles the goat, and
   `--top 1` keeps Total. `--skip` needs an export.
7. **A file cut short within its last amount is accepted.** `Bun,200,195` cut to `Bun,200,19` loses
   181. Only the missing line feed could give it away.
8. **A missing heading's refusal has no line either.** It names the heading, as its ticket asked, so
   rule 7 may just say too much.
