Saw the log at full length, for 2 boards worth 12.06.

Directions compared at full length
degrees  boards  value
      0       2  12.06
     90       0   0.00

== 0 to 3800 mm: 2 boards worth 12.06 ==
Its sections have 0.0 sq cm of wood in common.
Saw it as it was measured, with level cuts.

Blade positions, in mm above the axis
cut  top face  bottom face  frees slab
  1        58           55
  2        30           27           1
  3         3            0
  4       -50          -53           2

Boards, with their edges in mm to the right of the axis
board  slab  thickness  width  length  from    to  left  right  value
    1     1         25    150    1800  2000  3800   -75     75   3.96
    2     2         50    150    1800     0  1800   -75     75   8.10

End view after turning, with the common wood dotted
+---------------------------------------------------------------+
|                                                               |
|                                                               |
|                               1                               |
|                                                               |
|                                                               |
+---------------------------------------------------------------+
+---------------------------------------------------------------+
|                                                               |
|                                                               |
|                                                               |
|                                                               |
|                                                               |
|                               2                               |
|                                                               |
|                                                               |
|                                                               |
|                                                               |
|                                                               |
+---------------------------------------------------------------+
