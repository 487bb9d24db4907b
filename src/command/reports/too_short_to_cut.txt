Saw the log at full length, for 1 board worth 2.00.

Directions compared at full length
degrees  boards  value
      0       1   2.00
     90       1   2.00

== 0 to 100.1 mm: 1 board worth 2.00 ==
Its sections have 25.0 sq cm of wood in common.
Saw it as it was measured, with level cuts.

Blade positions, in mm above the axis
cut  top face  bottom face  frees slab
  1       150           50
  2         0         -100           1

Boards, with their edges in mm to the right of the axis
board  slab  thickness  width  length  left  right  value
    1     1         50     50   100.1     0     50   2.00

End view after turning, with the common wood dotted
+--------------------------------------------------------------+
|                                                              |
|                                                              |
|                                                              |
|                                                              |
|                                                              |
|                                                              |
|                                                              |
|                                                              |
|                                                              |
|                                                              |
|                                                              |
|                                                              |
|                                                              |
|                                                              |
|                              1                               |
|                                                              |
|                                                              |
|                                                              |
|                                                              |
|                                                              |
|                                                              |
|                                                              |
|                                                              |
|                                                              |
|                                                              |
|                                                              |
|                                                              |
|                                                              |
|                                                              |
|                                                              |
+--------------------------------------------------------------+
