# Notes

## Open questions
- **Is "cutting the log in two" a cut across it, or along it?** It's taken as one cut across, since
  the spec goes on to say that the log is "shortened". Each piece gets its own sawing direction.
- **What wood is there between two measured sections?** The spec only speaks of the sections along
  a board's length. A board that ends between two sections also has to fit the one beyond its end,
  so that it doesn't count on wood that nobody measured.
- **What is a board worth?** The spec doesn't say. The mill gives a price per meter for each
  thickness and width, and the shortest length that sells at that price.

## Rules that must always hold
1. Every board lies inside every measured section along its length.
2. Neighboring boards are at least the blade's width apart: side by side, slab to slab, and end to
   end.
3. The log is shortened only when that's worth more than the best full-length plan found.
4. Every board is a size on the price list, is long enough to sell, and is valued at its price.
5. No blade position that I'm given runs through a board.
6. No other way to place slabs and boards, in the directions that were tried, is worth more.
