Saw the log at full length, for 1 board worth 12.00.

Directions compared at full length
degrees  boards  value
      0       1  12.00
     90       1  12.00

== 0 to 3000 mm: 1 board worth 12.00 ==
Its sections have 106.1 sq cm of wood in common.
Saw it as it was measured, with level cuts.

Blade positions, in mm above the axis
cut  top face  bottom face  frees slab
  1       106          103
  2         0           -3           1

Boards, with their edges in mm to the right of the axis
board  slab  thickness  width  length  left  right  value
    1     1        103    100    3000   1.5  101.5  12.00

End view after turning, with the common wood dotted
 +-----------------------------------------------------------+
 |                                                           |
 |                                                           |
 |                                                           |
 |                                                           |
 |                                                           |
 |                                                           |
 |                                                           |
 |                                                           |
 |                                                           |
 |                                                           |
 |                                                           |
 |                                                           |
 |                                                           |
 |                                                           |
 |                             1                             |
 |                                                           |
 |                                                           |
 |                                                           |
 |                                                           |
 |                                                           |
 |                                                           |
 |                                                           |
 |                                                           |
 |                                                           |
 |                                                           |
 |                                                           |
 |                                                           |
 |                                                           |
 |                                                           |
 |                                                           |
 +-----------------------------------------------------------+
