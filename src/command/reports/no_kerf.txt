Saw the log at full length, for 4 boards worth 24.00.
Cut in two at 0.1 mm, it would be worth 23.96.

Directions compared at full length
degrees  boards  value
      0       4  24.00

== 0 to 3000 mm: 4 boards worth 24.00 ==
Its sections have 110.2 sq cm of wood in common.
Saw it as it was measured, with level cuts.

Blade positions, in mm above the axis
cut  top face  bottom face  frees slab
  1       103          103
  2        53           53           1
  3         3            3           2

Boards, with their edges in mm to the right of the axis
board  slab  thickness  width  length  left  right  value
    1     1         50     50    3000     2     52   6.00
    2     1         50     50    3000    52    102   6.00
    3     2         50     50    3000     2     52   6.00
    4     2         50     50    3000    52    102   6.00

End view after turning, with the common wood dotted
..............................................................
.+-----------------------------+----------------------------+.
.|                             |                            |.
.|                             |                            |.
.|                             |                            |.
.|                             |                            |.
.|                             |                            |.
.|                             |                            |.
.|              1              |             2              |.
.|                             |                            |.
.|                             |                            |.
.|                             |                            |.
.|                             |                            |.
.|                             |                            |.
.|                             |                            |.
.|                             |                            |.
.+-----------------------------+----------------------------+.
.|                             |                            |.
.|                             |                            |.
.|                             |                            |.
.|                             |                            |.
.|                             |                            |.
.|                             |                            |.
.|              3              |             4              |.
.|                             |                            |.
.|                             |                            |.
.|                             |                            |.
.|                             |                            |.
.|                             |                            |.
.|                             |                            |.
.+-----------------------------+----------------------------+.
..............................................................
