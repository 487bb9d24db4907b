Cut the log in two, for 2 boards worth 21.60.
The blade takes from 1196.5 to 1199.5 mm along it.
At full length, the log would be worth 0.00.

Directions compared at full length
degrees  boards  value
      0       0   0.00
     90       0   0.00

== 0 to 1196.5 mm: 0 boards worth 0.00 ==
This piece is an offcut.

== 1199.5 to 3600 mm: 2 boards worth 21.60 ==
Its sections have 154.5 sq cm of wood in common.
Saw it as it was measured, with level cuts.

Blade positions, in mm above the axis
cut  top face  bottom face  frees slab
  1        56           53
  2         3            0           1
  3       -50          -53           2

Boards, with their edges in mm to the right of the axis
board  slab  thickness  width  length  left  right  value
    1     1         50    150  2400.5   -75     75  10.80
    2     2         50    150  2400.5   -75     75  10.80

End view after turning, with the common wood dotted
+---------------------------------------------------------------+
|                                                               |
|                                                               |
|                                                               |
|                                                               |
|                               1                               |
|                                                               |
|                                                               |
|                                                               |
|                                                               |
|                                                               |
+---------------------------------------------------------------+
|                                                               |
|                                                               |
|                                                               |
|                                                               |
|                               2                               |
|                                                               |
|                                                               |
|                                                               |
|                                                               |
|                                                               |
+---------------------------------------------------------------+
