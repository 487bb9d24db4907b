Saw the log at full length, for 2 boards worth 27.00.
Cut in two at 0.1 mm, it would be worth 27.00.

Directions compared at full length
degrees  boards  value
      0       2  27.00
     90       0   0.00

== 0 to 3200 mm: 2 boards worth 27.00 ==
Its sections have 154.5 sq cm of wood in common.
Saw it as it was measured, with level cuts.

Blade positions, in mm above the axis
cut  top face  bottom face  frees slab
  1        56           53
  2         3            0           1
  3       -50          -53           2

Boards, with their edges in mm to the right of the axis
board  slab  thickness  width  length  from    to  left  right  value
    1     1         50    150    3000     0  3050   -75     75  13.50
    2     2         50    150    3000     0  3050   -75     75  13.50

End view after turning, with the common wood dotted
+---------------------------------------------------------------+
|                                                               |
|                                                               |
|                                                               |
|                                                               |
|                               1                               |
|                                                               |
|                                                               |
|                                                               |
|                                                               |
|                                                               |
+---------------------------------------------------------------+
|                                                               |
|                                                               |
|                                                               |
|                                                               |
|                               2                               |
|                                                               |
|                                                               |
|                                                               |
|                                                               |
|                                                               |
+---------------------------------------------------------------+
