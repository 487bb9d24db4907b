# Notes

## Open questions
- **Is "cutting the log in two" a cut across it, or along it?** It's taken as one cut across, since
  the spec goes on to say that the log is "shortened". Each piece gets its own sawing direction.
- **What wood is there between two measured sections?** The spec only speaks of the sections along
  a board's length. A board that ends between two sections also has to fit the one beyond its end,
  so that it doesn't count on wood that nobody measured.
- **What is a board worth?** The spec doesn't say. The mill gives a price per meter for each
  thickness and width, and the shortest length that sells at that price.
- **Will the outlines come from a scanner?** A smooth oval of 360 points gets tiny dents when it's
  rounded to 0.1 mm, and is then refused as not convex. One of 180 points passes. The alternative is
  to saw from a convex outline just inside the measured one.

## Rules that must always hold
1. Every board lies inside every measured section along its length.
2. Neighboring boards are at least the blade's width apart: side by side, slab to slab, and end to
   end.
3. The log is shortened only when that's worth more than the best full-length plan found.
4. Every board is a size on the price list, is long enough to sell, and is valued at its price.
5. No blade position that I'm given runs through a board.
6. No other way to place slabs and boards, in the directions that were tried, is worth more.

## Other rules
- Cuts fall on a grid of 0.1 mm, and rule 6 is about that grid. A direction is within 0.0001 degrees
  of the angle that's printed, and is exact at 0 and 90.
- A board's thickness is its slab's. To allow 100 mm slabs edged into 50 mm boards, list 100 by 50.
- A board may touch an outline. Nothing is allowed for bark, shrinkage or measuring error.
- A board's value is rounded down to a cent, and the best price that its length earns is used. The
  search for a crosscut ignores that rounding, so it may miss the best by up to a cent a board.
- A crosscut takes the blade's width and costs nothing else. It may fall between sections, and may
  leave one piece as an offcut with no boards.
- Ties go to the full-length log, the earliest crosscut, the lowest angle, the fewest slab cuts and
  the widest boards. Widths decide how each slab is edged where it finally lies, and not which of
  two equally good sets of slabs is sawn.
- Spare wood is shared evenly above and below the slabs, and left and right of each slab's boards.
- Neighboring slabs share one cut, unless a gap between them is worth more. Then each has its own.
- An outline that isn't convex is refused and not repaired, even if the dent is only 0.1 mm. So is a
  number with too many decimal places. Repeated corners, and corners on a straight side, are fine.
- To keep the arithmetic exact, corners must be within 5 m of the axis in x and y, positions 0 to
  100 m, board sizes 1 mm to 10 m, minimum lengths 0.1 mm to 100 m, the blade 0 to 100 mm, and
  prices 0.01 to 1,000,000 a meter.
- Extra columns in the price list are ignored, whatever their names. A column that's used is refused
  if it appears twice.
- `--svg` replaces an existing file, unless that's the log or the price list. If the report is
  redirected to that same file, the drawing replaces it.
