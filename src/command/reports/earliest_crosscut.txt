Cut the log in two, for 4 boards worth 32.40.
The blade takes from 1850 to 1853 mm along it.
At full length, the log would be worth 16.20.

Directions compared at full length
degrees  boards  value
      0       2  16.20
     90       2  16.20

== 0 to 1850 mm: 2 boards worth 16.20 ==
Its sections have 154.5 sq cm of wood in common.
Saw it as it was measured, with level cuts.

Blade positions, in mm above the axis
cut  top face  bottom face  frees slab
  1        56           53
  2         3            0           1
  3       -50          -53           2

Boards, with their edges in mm to the right of the axis
board  slab  thickness  width  length  from    to  left  right  value
    1     1         50    150    1800     0  1850   -75     75   8.10
    2     2         50    150    1800     0  1850   -75     75   8.10

End view after turning, with the common wood dotted
+---------------------------------------------------------------+
|                                                               |
|                                                               |
|                                                               |
|                                                               |
|                               1                               |
|                                                               |
|                                                               |
|                                                               |
|                                                               |
|                                                               |
+---------------------------------------------------------------+
|                                                               |
|                                                               |
|                                                               |
|                                                               |
|                               2                               |
|                                                               |
|                                                               |
|                                                               |
|                                                               |
|                                                               |
+---------------------------------------------------------------+

== 1853 to 4600 mm: 2 boards worth 16.20 ==
Its sections have 32.0 sq cm of wood in common.
Turn it 90 degrees clockwise, and saw with level cuts.

Blade positions, in mm above the axis
cut  top face  bottom face  frees slab
  1        56           53
  2         3            0           1
  3       -50          -53           2

Boards, with their edges in mm to the right of the axis
board  slab  thickness  width  length  from    to  left  right  value
    1     1         50    150    1800  2600  4450   -75     75   8.10
    2     2         50    150    1800  2600  4450   -75     75   8.10

End view after turning, with the common wood dotted
+---------------------------------------------------------------+
|                                                               |
|                                                               |
|                                                               |
|                                                               |
|                               1                               |
|                                                               |
|                                                               |
|                                                               |
|                                                               |
|                                                               |
+---------------------------------------------------------------+
|                                                               |
|                                                               |
|                                                               |
|                                                               |
|                               2                               |
|                                                               |
|                                                               |
|                                                               |
|                                                               |
|                                                               |
+---------------------------------------------------------------+
