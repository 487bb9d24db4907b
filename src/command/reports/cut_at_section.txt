Cut the log in two, for 4 boards worth 36.14.
The blade takes from 2400 to 2403 mm along it.
At full length, the log would be worth 28.00.

Directions compared at full length
degrees  boards  value
      0       2  28.00
     90       2  28.00

== 0 to 2400 mm: 2 boards worth 21.60 ==
Its sections have 154.5 sq cm of wood in common.
Saw it as it was measured, with level cuts.

Blade positions, in mm above the axis
cut  top face  bottom face  frees slab
  1        56           53
  2         3            0           1
  3       -50          -53           2

Boards, with their edges in mm to the right of the axis
board  slab  thickness  width  length  left  right  value
    1     1         50    150    2400   -75     75  10.80
    2     2         50    150    2400   -75     75  10.80

End view after turning, with the common wood dotted
+---------------------------------------------------------------+
|                                                               |
|                                                               |
|                                                               |
|                                                               |
|                               1                               |
|                                                               |
|                                                               |
|                                                               |
|                                                               |
|                                                               |
+---------------------------------------------------------------+
|                                                               |
|                                                               |
|                                                               |
|                                                               |
|                               2                               |
|                                                               |
|                                                               |
|                                                               |
|                                                               |
|                                                               |
+---------------------------------------------------------------+

== 2403 to 5000 mm: 2 boards worth 14.54 ==
Its sections have 106.1 sq cm of wood in common.
Saw it as it was measured, with level cuts.

Blade positions, in mm above the axis
cut  top face  bottom face  frees slab
  1        56           53
  2         3            0           1
  3       -50          -53           2

Boards, with their edges in mm to the right of the axis
board  slab  thickness  width  length   left  right  value
    1     1         50    100    2597  -51.5   48.5   7.27
    2     2         50    100    2597  -51.5   48.5   7.27

End view after turning, with the common wood dotted
 +-----------------------------------------------------------+
 |                                                           |
 |                                                           |
 |                                                           |
 |                                                           |
 |                                                           |
 |                                                           |
 |                                                           |
 |                             1                             |
 |                                                           |
 |                                                           |
 |                                                           |
 |                                                           |
 |                                                           |
 |                                                           |
 |                                                           |
 +-----------------------------------------------------------+
 |                                                           |
 |                                                           |
 |                                                           |
 |                                                           |
 |                                                           |
 |                                                           |
 |                             2                             |
 |                                                           |
 |                                                           |
 |                                                           |
 |                                                           |
 |                                                           |
 |                                                           |
 |                                                           |
 +-----------------------------------------------------------+
