Cut the log in two, for 5 boards worth 47.66.
The blade takes from 2000 to 2003 mm along it.
At full length, the log would be worth 38.70.

Directions compared at full length
degrees  boards  value
      0       2  38.70
     90       0   0.00

== 0 to 2000 mm: 3 boards worth 27.00 ==
Its sections have 234.0 sq cm of wood in common.
Saw it as it was measured, with level cuts.

Blade positions, in mm above the axis
cut  top face  bottom face  frees slab
  1       109          106
  2        56           53           1
  3         3            0           2
  4       -50          -53           3

Boards, with their edges in mm to the right of the axis
board  slab  thickness  width  length  left  right  value
    1     1         50    150    2000   -75     75   9.00
    2     2         50    150    2000   -75     75   9.00
    3     3         50    150    2000   -75     75   9.00

End view after turning, with the common wood dotted
+------------------------------------------------------------+
|                                                            |
|                                                            |
|                                                            |
|                                                            |
|                             1                              |
|                                                            |
|                                                            |
|                                                            |
|                                                            |
|                                                            |
+------------------------------------------------------------+
|                                                            |
|                                                            |
|                                                            |
|                                                            |
|                             2                              |
|                                                            |
|                                                            |
|                                                            |
|                                                            |
+------------------------------------------------------------+
|                                                            |
|                                                            |
|                                                            |
|                                                            |
|                             3                              |
|                                                            |
|                                                            |
|                                                            |
|                                                            |
|                                                            |
+------------------------------------------------------------+

== 2003 to 4300 mm: 2 boards worth 20.66 ==
Its sections have 154.5 sq cm of wood in common.
Saw it as it was measured, with level cuts.

Blade positions, in mm above the axis
cut  top face  bottom face  frees slab
  1        56           53
  2         3            0           1
  3       -50          -53           2

Boards, with their edges in mm to the right of the axis
board  slab  thickness  width  length  left  right  value
    1     1         50    150    2297   -75     75  10.33
    2     2         50    150    2297   -75     75  10.33

End view after turning, with the common wood dotted
+---------------------------------------------------------------+
|                                                               |
|                                                               |
|                                                               |
|                                                               |
|                               1                               |
|                                                               |
|                                                               |
|                                                               |
|                                                               |
|                                                               |
+---------------------------------------------------------------+
|                                                               |
|                                                               |
|                                                               |
|                                                               |
|                               2                               |
|                                                               |
|                                                               |
|                                                               |
|                                                               |
|                                                               |
+---------------------------------------------------------------+
