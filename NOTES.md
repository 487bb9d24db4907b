# Notes

## Open questions
None.

## Rules that must always hold
1. Every board lies inside every measured section along its length, as it was measured, dents and
   all. With `--lengths`, that goes for its whole run, trim included, which is within its piece.
2. Neighboring boards are at least the blade's width apart: side by side, slab to slab, and end to
   end.
3. The log is shortened only when that's worth more than the best full-length plan found, even with
   `--cut-at`.
4. Every board is a size on the price list, is long enough to sell, and is valued at its price. With
   `--lengths`, it's a stock length, and the trim earns nothing and counts toward no minimum.
5. No blade position that I'm given runs through a board.
6. No other way to place slabs and boards, in the directions that were tried, is worth more in the
   wood that's left once dents are allowed for. With `--lengths`, nor is any other choice of runs
   and crosscut. With `--cut-at`, the only crosscut that counts is the one at my position.
7. With `--cut-at`, the log is never crosscut anywhere but at my position.
8. No price row or option that I give is dropped without a refusal.
9. Every crosscut that a report names leaves two pieces, and `--cut-at` at that position gives the
   same value.

## Other rules
- "In two" is one cut across the log, and each piece gets its own sawing direction.
- Cuts fall on a grid of 0.1 mm, and rule 6 is about that grid. A direction is within 0.0001 degrees
  of the angle that's printed, and is exact at 0 and 90.
- A board's thickness is its slab's. To allow 100 mm slabs edged into 50 mm boards, list 100 by 50.
- A board may touch an outline. Nothing is allowed for bark, shrinkage or measuring error.
- A board's value is rounded down to a cent, and the best price that its length earns is used.
  Without `--lengths`, the search for a crosscut ignores that rounding, so it may miss the best by
  up to a cent a board, or pass over an earlier place that ties only because of it.
- A crosscut takes the blade's width and costs nothing else. It may fall between sections, and may
  leave one piece as an offcut with no boards.
- A `--cut-at` that's off the log, even a negative one, gets the same refusal as one that leaves a
  piece no length. If the log is too short to allow any, the refusal says that.
- Ties go to the full-length log, the earliest crosscut, the lowest angle, the fewest slab cuts and
  then, for each slab, the longest stock length, the earliest start and the widest boards. Those
  three decide how a slab is docked and edged where it finally lies, and not which of two equally
  good sets of slabs is sawn.
- Spare wood is shared evenly above and below the slabs, and left and right of each slab's boards.
  It's measured along each slab's own run.
- A slab gives one run, even if what's docked off is long enough for another.
- `--trim 0` needs `--lengths` too. A stock length that's too long for the log is just not used.
- The sketch leaves out empty lines, so a gap between slabs with no common wood in it looks smaller
  than it is.
- Neighboring slabs share one cut, unless a gap between them is worth more. Then each has its own.
- Each side of a band round an outline moves in to the deepest corner of the dents that it spans,
  and the wood is what's inside them all. So a side with no dent gives up nothing.
- The straightedge is as long as it needs to be, so a dent that runs on under the surface is
  measured square to the straightedge's line.
- An outline that comes back to a point that it has passed, or doubles back along itself, is refused
  as not convex, even if it doesn't cross.
- A refusal names the deepest corner of a dent that's too deep, or the corner nearest to where two
  edges cross. Repeated corners, and corners on a straight side, are fine. So is going round twice,
  if there's no dent.
- To keep the arithmetic exact, corners must be within 5 m of the axis in x and y, positions 0 to
  100 m, board sizes 1 mm to 10 m, minimum lengths up to 100 m, the blade 0 to 100 mm, and
  prices 0.01 to 1,000,000 a meter.
- Extra columns in the price list are ignored, whatever their names. A column that's used is refused
  if it appears twice.
- A carriage return by itself counts as a line end inside a quoted cell, so that cell is refused.
- `--svg` replaces an existing file, unless that's the log or the price list. If the report is
  redirected to that same file, the drawing replaces it.
