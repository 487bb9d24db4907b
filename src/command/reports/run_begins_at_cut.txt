Cut the log in two, for 4 boards worth 37.80.
The blade takes from 3947.1 to 3950.1 mm along it.
At full length, the log would be worth 21.60.

Directions compared at full length
degrees  boards  value
      0       2  21.60
     90       2  21.60

== 1000 to 3947.1 mm: 2 boards worth 21.60 ==
Its sections have 106.1 sq cm of wood in common.
Saw it as it was measured, with level cuts.

Blade positions, in mm above the axis
cut  top face  bottom face  frees slab
  1        56           53
  2         3            0           1
  3       -50          -53           2

Boards, with their edges in mm to the right of the axis
board  slab  thickness  width  length  from    to  left  right  value
    1     1         50    150    2400  1000  3450   -75     75  10.80
    2     2         50    150    2400  1000  3450   -75     75  10.80

End view after turning, with the common wood dotted
+---------------------------------------------------------------+
|                                                               |
|                                                               |
|                                                               |
|                                                               |
|                               1                               |
|                                                               |
|                                                               |
|                                                               |
|                                                               |
|                                                               |
+---------------------------------------------------------------+
|                                                               |
|                                                               |
|                                                               |
|                                                               |
|                               2                               |
|                                                               |
|                                                               |
|                                                               |
|                                                               |
|                                                               |
+---------------------------------------------------------------+

== 3950.1 to 6400 mm: 2 boards worth 16.20 ==
Its sections have 154.5 sq cm of wood in common.
Turn it 90 degrees clockwise, and saw with level cuts.

Blade positions, in mm above the axis
cut  top face  bottom face  frees slab
  1        56           53
  2         3            0           1
  3       -50          -53           2

Boards, with their edges in mm to the right of the axis
board  slab  thickness  width  length    from      to  left  right  value
    1     1         50    150    1800  3950.1  5800.1   -75     75   8.10
    2     2         50    150    1800  3950.1  5800.1   -75     75   8.10

End view after turning, with the common wood dotted
+---------------------------------------------------------------+
|                                                               |
|                                                               |
|                                                               |
|                                                               |
|                               1                               |
|                                                               |
|                                                               |
|                                                               |
|                                                               |
|                                                               |
+---------------------------------------------------------------+
|                                                               |
|                                                               |
|                                                               |
|                                                               |
|                               2                               |
|                                                               |
|                                                               |
|                                                               |
|                                                               |
|                                                               |
+---------------------------------------------------------------+
