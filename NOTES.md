# Notes

## Open questions about the spec
- It asks for a tile for each unit, and also for a stated worth and rounding. So a tile is worth 1
  where that's exact and can be counted, and otherwise the program picks a round worth.
- It doesn't say whether growth offsets loss. Here it doesn't: the goat is all that was bitten.
- It doesn't say whether the gold fringe measures the gain. Here it only marks it, and the row's
  sign gives the figure.

## Rules that must always hold
1. Every tile bitten from a shadow is in the goat once, at the same size and in the same tint, and
   the goat has no other tile.
2. A shadow counts out to my first amount, and what's left of it to my second. Rounding never moves
   a count by a whole tile.
3. The goat's size is my total loss, to the nearest tile, and a bigger loss never gets a smaller
   patch.
4. A row that grew has a gold fringe and no bite, and no other row has a fringe.
5. No tile is hidden under another or off the picture, so I can count them all.
6. The border tells me what a tile is worth, and whether anything was rounded.
7. A table that can't be read is refused, with the line at fault, and none of my files is harmed.
