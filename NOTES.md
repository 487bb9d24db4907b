# Notes

## Rules that must always hold
1. Every board lies inside every measured section along its length, as it was measured, dents and
   all. With `--lengths`, that goes for its whole run, trim included, which is within its piece.
2. Neighboring boards are at least the blade's width apart: side by side, slab to slab, and end to
   end.
3. The log is shortened only when that's worth more than the best full-length plan found. That goes
   for `--cut-at` too, and then it's never crosscut anywhere but at the position that's given.
4. Every board is a size on the price list, is long enough to sell, and is valued at its price. With
   `--lengths`, it's a stock length, and the trim earns nothing and counts toward no minimum.
5. No blade position in a plan runs through a board.
6. No other way to place slabs and boards on a grid of 0.1 mm, in the directions that were tried, is
   worth more in the wood that's left once dents are allowed for. With `--lengths`, nor is any other
   choice of runs and crosscut. With `--cut-at`, the only crosscut that counts is the one it gives.
7. Every crosscut that a report names leaves two pieces, and `--cut-at` at that position gives the
   same value.
8. No price row or option is dropped without a refusal.

## Other rules
### The plan
- A direction is exact at 0 and 90 degrees.
- A board may touch an outline. Nothing is allowed for bark, shrinkage or measuring error.
- If a piece is worth the same several ways, it gets the lowest angle, and then the fewest slab
  cuts. With or without `--lengths`, a slab gets the widest boards that give its value.
- Neighboring slabs share one cut, unless a gap between them is worth more. Then each has its own.
- A stock length that's too long for the log is just not used.

### Outlines
- Each side of a band round an outline moves in to the deepest corner of the dents that it spans,
  and the wood is what's inside them all. So a side with no dent gives up nothing.
- The straightedge is as long as it needs to be, so a dent that runs on under the surface is
  measured square to the straightedge's line.
- An outline that comes back to a point that it has passed, or doubles back along itself, is refused
  as not convex, even if it doesn't cross. But a corner may be repeated or lie on a straight side,
  and an outline with no dent may go round twice.
- A refusal names the deepest corner of a dent that's too deep, or the corner nearest to where two
  edges cross.

### Other input
- To keep the arithmetic exact, corners must be within 5 m of the axis in x and y, positions 0 to
  100 m, board sizes 1 mm to 10 m, the blade 0 to 100 mm, and prices 0.01 to 1,000,000 a meter.
- Extra columns in the price list are ignored, whatever their names. A column that's used is refused
  if it appears twice.
- A carriage return by itself counts as a line end inside a quoted cell, so that cell is refused.
- Even `--trim 0` is refused without `--lengths`.
- A `--cut-at` that's off the log, even a negative one, gets the same refusal as one that leaves a
  piece no length. If the log is too short to allow any, the refusal says that.

### Output
- The sketch leaves out empty lines, so a gap between slabs with no common wood in it looks smaller
  than it is.
- `--svg` replaces an existing file, unless that's the log or the price list. If the report is
  redirected to that same file, the drawing replaces it.
