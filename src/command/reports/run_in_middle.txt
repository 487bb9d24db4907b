Saw the log at full length, for 3 boards worth 47.64.
Cut in two at 2000 mm, it would be worth 32.40.

Directions compared at full length
degrees  boards  value
      0       0   0.00
     90       3  47.64

== 200 to 4400 mm: 3 boards worth 47.64 ==
Its sections have 154.5 sq cm of wood in common.
Turn it 90 degrees clockwise, and saw with level cuts.

Blade positions, in mm above the axis
cut  top face  bottom face  frees slab
  1        56           53
  2         3            0           1
  3       -50          -53           2
  4       -78          -81           3

Boards, with their edges in mm to the right of the axis
board  slab  thickness  width  length  from    to  left  right  value
    1     1         50    150    4200   200  4400   -75     75  21.84
    2     2         50    150    4200   200  4400   -75     75  21.84
    3     3         25    150    1800  1200  3000   -75     75   3.96

End view after turning, with the common wood dotted
+---------------------------------------------------------------+
|                                                               |
|                                                               |
|                                                               |
|                                                               |
|                               1                               |
|                                                               |
|                                                               |
|                                                               |
|                                                               |
|                                                               |
+---------------------------------------------------------------+
|                                                               |
|                                                               |
|                                                               |
|                                                               |
|                               2                               |
|                                                               |
|                                                               |
|                                                               |
|                                                               |
|                                                               |
+---------------------------------------------------------------+
|                                                               |
|                                                               |
|                               3                               |
|                                                               |
|                                                               |
+---------------------------------------------------------------+
