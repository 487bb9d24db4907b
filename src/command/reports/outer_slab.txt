Saw the log at full length, for 3 boards worth 48.96.
Cut in two at 1900 mm, it would be worth 36.36.

Directions compared at full length
degrees  boards  value
      0       3  48.96
     90       0   0.00

== 0 to 4300 mm: 3 boards worth 48.96 ==
Its sections have 154.5 sq cm of wood in common.
Saw it as it was measured, with level cuts.

Blade positions, in mm above the axis
cut  top face  bottom face  frees slab
  1        84           81
  2        56           53           1
  3         3            0           2
  4       -50          -53           3

Boards, with their edges in mm to the right of the axis
board  slab  thickness  width  length  from    to  left  right  value
    1     1         25    150    2400     0  2500   -75     75   5.28
    2     2         50    150    4200     0  4300   -75     75  21.84
    3     3         50    150    4200     0  4300   -75     75  21.84

End view after turning, with the common wood dotted
+---------------------------------------------------------------+
|                                                               |
|                                                               |
|                               1                               |
|                                                               |
|                                                               |
+---------------------------------------------------------------+
|                                                               |
|                                                               |
|                                                               |
|                                                               |
|                               2                               |
|                                                               |
|                                                               |
|                                                               |
|                                                               |
|                                                               |
+---------------------------------------------------------------+
|                                                               |
|                                                               |
|                                                               |
|                                                               |
|                               3                               |
|                                                               |
|                                                               |
|                                                               |
|                                                               |
|                                                               |
+---------------------------------------------------------------+
